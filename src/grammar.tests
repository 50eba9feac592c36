import ./protocol { NameSource }

fn numbered_rules(count: Size) -> List<RuleSource> {
  List.filled_by(count, i => RuleSource { name: "rule{i}", pattern: "go" })
}

fn numbered_names(count: Size) -> Names {
  Names(List.filled_by(count, i => NameSource { say: "{i}" }))
}

test "one bad rule keeps the old rules in place, and the error says where it is" {
  var grammar = Grammar()
  grammar.set_rules(numbered_rules(3))
  sources = numbered_rules(1) + [RuleSource { name: "jump", pattern: "go [to" }]
  expect grammar.set_rules(sources) fails Error {
    code: :bad_grammar,
    message: "rule jump, column 7: expected `]`",
  }

  expect grammar.set_rules(numbered_rules(1) + numbered_rules(1)) fails Error {
    code: :bad_grammar,
    ..,
  }

  expect grammar.rules.size == 3
}

test "rules are limited in number and size" {
  var grammar = Grammar()
  grammar.set_rules(numbered_rules(1000))
  expect grammar.set_rules(numbered_rules(1001)) fails Error { code: :over_limit, .. }
  grammar.set_rules([RuleSource { name: "long", pattern: "a".repeat(1024) }])
  too_long = RuleSource { name: "long", pattern: "a".repeat(1025) }
  expect grammar.set_rules([too_long]) fails Error { code: :over_limit, .. }
}

test "emptying a list makes room for another" {
  var grammar = Grammar()
  for i in 0..100 { grammar.set_list("list{i}", numbered_names(1)) }
  expect grammar.set_list("extra", numbered_names(1)) fails Error { code: :over_limit, .. }
  grammar.set_list("list0", numbered_names(2))
  grammar.set_list("list0", numbered_names(0))
  grammar.set_list("extra", numbered_names(1))
}

test "the names that a list replaces don't count against the limit" {
  var grammar = Grammar()
  half = numbered_names(25_000)
  for name in ["files", "symbols", "files"] { grammar.set_list(name, half) }
  expect grammar.set_list("extra", numbered_names(1)) fails Error { code: :over_limit, .. }
}
