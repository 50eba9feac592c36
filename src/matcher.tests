import ./samples { grammar_of, said }

// Describes each parse by its rule, its slots and how many words it takes.
fn matches(rules: [Str], text: Str, has_focus: Bool = true) -> List<Text> {
  grammar = grammar_of(rules, ["main", "main test = tests", "notes = a", "notes = b"])
  var budget = Budget()
  spoken = said(text)
  parses_at(grammar, has_focus, spoken, 0, edit budget).map(parse => {
    slots = parse.slots.map(slot => match slot.value {
      :number(number) => " {slot.name}={number}"
      :string(string) => " {slot.name}={string}"
    })

    "{parse.rule}{slots.join("")} /{parse.end}"
  })
}

expect matches(["go = go [to] line <n:number>"], "Go to line five") == ["go n=5 /4"]
expect matches(["go = go [to] line <n:number>"], "go line 12 save") == ["go n=12 /3"]
expect matches(["go = go [to] line <n:number>"], "go to line").is_empty()

expect matches(["up = up [<n:1..21>]"], "up twenty one") == ["up n=20 /2", "up n=21 /3", "up /1"]

expect matches(["up = up <n:1..20>"], "up twenty one") == ["up n=20 /2"]
expect matches(["up = up <n:1..20>"], "up zero").is_empty()

expect matches(["open = open <f:@names>"], "open main test")
  == ["open f=main /2", "open f=tests /3"]

expect matches(["open = open <f:@names>"], "open notes") == ["open f=a /2", "open f=b /2"]

expect matches(["open = open <f:@unset>"], "open main").is_empty()
expect matches(["a! = stop", "b = stop"], "stop") == ["a /1", "b /1"]
expect matches(["a! = stop", "b = stop"], "stop", has_focus: false) == ["b /1"]
expect matches(["a = stop", "b = stop", "c = stop"], "stop") == ["a /1", "b /1"]

expect matches(["a = type <t:text> [now]"], "type It now") == ["a t=It now /3"]
expect matches(["a = type <t:text> [now]"], "type It unquote now") == ["a t=It /4", "a t=It /3"]
expect matches(["a = type (<t:text> | stop)"], "type stop it") == ["a t=stop it /3", "a /2"]
expect matches(["a = type <t:text> unquote"], "type it unquote").is_empty()
expect matches(["a = type <t:text> unquote"], "type it unquote unquote") == ["a t=it /4"]

test "two ways to match a rule are one parse if they fill the slots alike" {
  expect matches(["go = [now] [now] (go | go)"], "now go") == ["go /2"]
  swapped = "at = <x:number> <y:number> | <y:number> <x:number>"
  expect matches([swapped], "one one").size == 1
  expect matches([swapped], "one two").size == 2
}

test "only the ways that dictate the fewest words count, wherever they're found" {
  (text, word) = ("a = go <t:text>", "b = go on")
  expect matches([text, word], "go on") == ["b /2"]
  expect matches([word, text], "go on") == ["b /2"]
  expect matches([text, "c = go <u:text>", word], "go on") == ["b /2"]
  expect matches(["a = go (<t:text> | <u:text> | on <v:text>)"], "go on up") == ["a v=up /3"]
  expect matches(["a = go (<t:text> | <t:@names>)"], "go Main") == ["a t=main /2"]
}

test "the words of all of a phrase's text slots are counted, but not their unquotes" {
  rules = ["a = go <s:text> <t:text>", "b = go <s:text> x y"]
  expect matches(rules, "go w unquote x y") == ["b s=w /5"]
  expect matches(["a = go <t:text> y", "b = go x unquote <t:text>"], "go x unquote y")
    == ["a t=x /4", "b t=y /4"]
}

test "dictated words fill a slot alike wherever they were, and like a name with that value" {
  either = "a = go [x unquote] <t:text> [x unquote]"
  expect matches([either], "go x unquote x unquote") == ["a t=x /5", "a t=x /3"]
  expect matches([either], "go X unquote x unquote") == ["a t=X /5", "a t=x /5", "a t=X /3"]

  swapped = "a = go (<s:@names> unquote <t:text> | <s:text> <t:@names>)"
  expect matches([swapped], "go main unquote main") == ["a s=main t=main /4"]
}

test "lone marks aren't counted among a slot's words" {
  expect matches(["a = go <t:text> y", "b = go x unquote <t:text>"], "go x , , unquote y .")
    == ["a t=x , , /4", "b t=y . /4"]
}

test "a slot of just marks counts for more than no slot, and less than a word" {
  expect matches(["a = go [<t:text>]"], "go .") == ["a /1"]
  expect matches(["a = go [to] <t:text>"], "go to ?") == ["a t=? /2"]
}

test "nothing can follow a slot that took the final marks" {
  next = each("<u:text>", "<u:number>", "<u:@names>", "main")
  expect matches(["a = go <t:text> {next}"], each("go ?", "go x ?")).is_empty()
  expect matches(["a = go <t:text> [{next}]"], "go ?") == ["a t=? /1"]
}

fn optional_numbers(count: Size) -> Text { List.filled_by(count, i => "[<n{i}:number>]").join(" ") }

test "a rule with millions of parses is found to be ambiguous" {
  found = matches(["many = go {optional_numbers(30)} stop"], "go {"one ".repeat(15)} stop")
  expect found.size == 2
}

test "a grammar that takes too much work is stopped" {
  rules = List.filled_by(200, i => "rule{i} = {optional_numbers(50)} stop")
  expect matches(rules.map(rule => rule[..]), "one ".repeat(50)) fails OverBudget {}
}
