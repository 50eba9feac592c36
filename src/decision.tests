import ./samples { as_split, describe_rejection, grammar_of, said }
import ./speech

fn desk(focus: Text?) -> Contenders {
  var contenders = Contenders { focus }
  editor = [
    "save = save [file]",
    "go = [go to] line <n:number>",
    "close = close",
    "cut! = cut",
    "open = open <f:@names>",
  ]
  contenders.tools["editor"] = Frozen.of(grammar_of(editor, ["main", "notes = a", "notes = b"]))
  contenders.tools["shell"] =
    Frozen.of(grammar_of(["test = run tests", "close = close [pane]", "up = <n:1..9> up"]))
  contenders
}

fn heard(text: Str, focus: Text? = none) -> Text { verdict(desk(focus), text) }

fn verdict(contenders: Contenders, text: Str) -> Text {
  as_split(contenders.decide(said(text))) catch rejection {
    describe_rejection(rejection, as_split)
  }
}

test "a chain is split among the tools" {
  expect heard("save file run tests line five")
    == "editor: save file, shell: run tests, editor: line five"
}

test "a number gives up its last word if the next command needs it" {
  expect heard("line twenty one") == "editor: line twenty one"
  expect heard("line twenty one up", focus: "editor") == "editor: line twenty, shell: one up"
}

test "one stray word rejects the whole utterance" {
  expect heard("um save") == "unmatched after 0"
  expect heard("save file um run tests") == "unmatched after 2"
  expect heard("save run") == "unmatched after 1"
}

test "only the focus settles a phrase that two tools share" {
  expect heard("close", focus: "editor") == "editor: close"
  expect heard("close", focus: "shell") == "shell: close"
  expect heard("close") == "editor: close OR shell: close"
  expect heard("close", focus: "browser") == "editor: close OR shell: close"
}

test "the focused tool doesn't get words that would strand others" {
  expect heard("close pane", focus: "editor") == "shell: close pane"
}

test "the focus doesn't settle a tool's own ambiguity" {
  expect heard("open notes", focus: "editor") == "editor: open notes OR editor: open notes"
}

// Decides between a focused tool and one other, with a pattern each.
fn contested(focused: Str, other: Str, text: Str = "a b c") -> Text {
  var contenders = Contenders { focus: "front" }
  contenders.tools["front"] = Frozen.of(grammar_of(["rule = {focused}"]))
  contenders.tools["back"] = Frozen.of(grammar_of(["rule = {other}"]))
  verdict(contenders, text)
}

test "the focus can't take a command's beginning, its middle, or both of its ends" {
  expect contested("a", "[a] b c") == "front: a, back: b c OR back: a b c"
  expect contested("b", "a [b c] | c") == "back: a, front: b, back: c OR back: a b c"
  expect contested("a | c", "b | a b c") == "front: a, back: b, front: c OR back: a b c"
}

test "the focus can take all of a command's words as several commands" {
  expect contested("a | b c", "a b c") == "front: a, front: b c"
}

test "the focused tool's own commands can be cut" {
  expect contested("a b | b c d", "c d | a", "a b c d") == "back: a, front: b c d"
}

test "a rule that needs the focus never fires in the background" {
  expect heard("cut", focus: "editor") == "editor: cut"
  expect heard("cut", focus: "shell") == "unmatched after 0"
  expect heard("cut") == "unmatched after 0"
}

test "a grammar that takes too much work stops the utterance, and is named" {
  var contenders = desk(none)
  optional = "[<a:number>] " + "[save] ".repeat(100)
  rules = List.filled_by(100, i => "rule{i} = {optional} stop")
  contenders.tools["hog"] = Frozen.of(grammar_of(rules.map(rule => rule[..])))
  expect contenders.decide(said("save ".repeat(20))) fails :too_complex(Culprit { tool: "hog" })
}

fn editor_with_counted_rules(count: Size, slot: Str = "number") -> Contenders {
  var contenders = Contenders {}
  rules = List.filled_by(count, i => "rule{i} = [<count:{slot}>] verb{i}")
  contenders.tools["editor"] = Frozen.of(grammar_of(rules.map(rule => rule[..])))
  contenders
}

test "a large grammar of counted commands is within the budget, on the longest utterance" {
  contenders = editor_with_counted_rules(500)
  expect contenders.decide(said("twenty five verb7 ".repeat(33) + "verb8")).size == 34
}

test "a smaller one is within it whatever the numbers are" {
  contenders = editor_with_counted_rules(150)
  group = each("nine", "ninety nine", "nine hundred ninety nine", "nine hundred and ninety nine")
  number = each("{group}", "{group} thousand {group}", "{group} million {group} thousand {group}")
  count = 100 / speech.keys_in("{number} verb7").size
  expect contenders.decide(said("{number} verb7 ".repeat(count))).size == count
}

// README.md gives these figures. The numbers cost the most when no other word comes between them.
test "rules that begin with an optional number are within it, on 100 words of numbers" {
  (count, slot, numbers) = each(
    (450, "1..99", "twenty one "),
    (450, "number", "twenty one "),
    (150, "number", "nine hundred ninety nine million nine hundred ninety nine thousand "),
  )
  contenders = editor_with_counted_rules(count, slot)
  text = numbers.repeat(100 / speech.keys_in(numbers).size)
  expect verdict(contenders, text) == "unmatched after 0"
}
