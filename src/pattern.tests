import random { Rng }

expect parse(" Save ") == :word("save")
expect parse("save\u{a0}café") == :sequence([:word("save"), :word("café")])
expect parse("Save, .env!?") == :sequence([:word("save"), :word(".env")])
expect parse("up|down") == :choice([:word("up"), :word("down")])
expect parse("go [to]") == :sequence([:word("go"), :choice([:word("to"), nothing])])
expect parse("<n:number>") == :number("n", 0, 999_999_999)
expect parse("< n : 1..9 >") == :number("n", 1, 9)
expect parse("<file:@files>") == :name("file", "files")
expect parse("say < t : text >") == :sequence([:word("say"), :text("t")])
expect parse("up <n:number> | <n:number> up").slots().keys() == ["n"]
expect parse("go <n:number> [<n:@names>]") fails ParseError { column: 15, .. }
expect parse("help ?") fails ParseError { column: 6, .. }

expect parse("say <t:txt>") fails ParseError {
  message: "expected number, text, LOW..HIGH or @LIST",
  ..,
}

test "a bad pattern is refused" {
  text = each(
    "",
    "[please]",
    "go | [on]",
    "go |",
    "go ()",
    "go [to",
    "go to]",
    "(go]",
    "go >",
    "go (on | ...)",
    "go [on].",
    "<n>",
    "<:number>",
    "<n:files>",
    "<n:@>",
    "<n:9..1>",
    "<n:1..>",
    "<n:0..1000000000>",
    "<n:number",
    "say <t:texts>",
    "say <t:text> <t:text>",
    "go | <t:text>",
    "[go] ([up] | on) [<t:text>] now",
  )
  expect parse(text) fails ParseError { .. }
}

test "deep brackets are refused before they fill the stack" {
  expect parse("(".repeat(31) + "go" + ")".repeat(31)) == :word("go")
  expect parse("(".repeat(32) + "go" + ")".repeat(32)) fails ParseError { .. }
  expect parse("(".repeat(100_000)) fails ParseError {
    message: "the brackets are nested too deeply",
    ..,
  }
}

const tokens: List<Text> = [
  "go ",
  "é",
  "(",
  ")",
  "[",
  "]",
  "|",
  "<n:number>",
  "<t:text>",
  "<n:",
  "@x",
  ">",
  "\u{2003}",
]

test "no jumble of tokens panics, or matches silence" (picks: List<u8>) {
  pattern = parse(picks.map(pick => tokens[Int(pick) % tokens.size]).join("")) catch _ { return }
  expect not pattern.can_be_silent()
}

// A pattern and its text. Each path is one way through it, as the words and slots that it passes.
data Sample { text: Text, pattern: Pattern, paths: List<List<Text>> }

const slot_names: List<Text> = ["a", "b", "c"]

fn random_sample(edit rng: Rng, depth: Int) -> Sample {
  if depth == 0 or rng.below(4) == 0 {
    slot = slot_names[rng.below(slot_names.size)]
    return match rng.below(5) {
      0 => Sample { text: "<{slot}:2..30>", pattern: :number(slot, 2, 30), paths: [[slot]] }
      1 => Sample { text: "<{slot}:@files>", pattern: :name(slot, "files"), paths: [[slot]] }
      2 => Sample { text: "Go", pattern: :word("go"), paths: [["go"]] }
      3 => Sample { text: "<{slot}:text>", pattern: :text(slot), paths: [["dictation", slot]] }
      else => Sample { text: "up", pattern: :word("up"), paths: [["up"]] }
    }
  }

  first = random_sample(edit rng, depth - 1)
  if rng.below(4) == 0 {
    return Sample {
      text: "[{first.text}]",
      pattern: :choice([first.pattern, nothing]),
      paths: first.paths + [[]],
    }
  }

  second = random_sample(edit rng, depth - 1)
  if rng.below(2) == 0 {
    return Sample {
      text: "({first.text}|{second.text})",
      pattern: :choice([first.pattern, second.pattern]),
      paths: first.paths + second.paths,
    }
  }

  Sample {
    text: "( {first.text} {second.text} )",
    pattern: :sequence([first.pattern, second.pattern]),
    paths: first.paths.flat_map(start => second.paths.map(rest => start + rest)),
  }
}

fn is_refused(path: [Text]) -> Bool {
  path.is_empty()
    or path[0] == "dictation"
    or slot_names.any(slot => path.count(step => step == slot) > 1)
}

test "a nested pattern reads back, unless a path is silent, begins with text or fills a slot twice" {
  var rng = random.new(1), refused = 0
  for _ in 0..1500 {
    sample = random_sample(edit rng, 4)
    if sample.paths.any(path => is_refused(path)) {
      expect parse(sample.text) fails ParseError { .. }
      refused += 1
    } else {
      expect parse(sample.text) == sample.pattern
    }
  }

  expect 300 < refused < 1200
}
