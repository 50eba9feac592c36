expect parse(" Save ") == :word("save")
expect parse("save\u{a0}café") == :sequence([:word("save"), :word("café")])
expect parse("up|down") == :choice([:word("up"), :word("down")])
expect parse("go [to]") == :sequence([:word("go"), :choice([:word("to"), nothing])])
expect parse("<n:number>") == :number("n", 0, 999_999_999)
expect parse("< n : 1..9 >") == :number("n", 1, 9)
expect parse("<file:@files>") == :name("file", "files")
expect parse("up <n:number> | <n:number> up").slots().keys() == ["n"]
expect parse("go <n:number> [<n:@names>]") fails ParseError { column: 15, .. }

test "a bad pattern is refused" {
  text = each(
    "",
    "[please]",
    "go | [on]",
    "go |",
    "go ()",
    "go [to",
    "go to]",
    "(go]",
    "go >",
    "<n>",
    "<:number>",
    "<n:files>",
    "<n:@>",
    "<n:9..1>",
    "<n:1..>",
    "<n:0..1000000000>",
    "<n:number",
  )
  expect parse(text) fails ParseError { .. }
}

test "deep brackets are refused before they fill the stack" {
  expect parse("(".repeat(20) + "go" + ")".repeat(20)) == :word("go")
  expect parse("(".repeat(100_000)) fails ParseError {
    message: "the brackets are nested too deeply",
    ..,
  }
}

const tokens: List<Text> = [
  "go ",
  "é",
  "(",
  ")",
  "[",
  "]",
  "|",
  "<n:number>",
  "<n:",
  "@x",
  ">",
  "\u{2003}",
]

test "no jumble of tokens panics, or matches silence" (picks: List<u8>) {
  pattern = parse(picks.map(pick => tokens[Int(pick) % tokens.size]).join("")) catch _ { return }
  expect not pattern.can_be_silent()
}
