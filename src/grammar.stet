// What one client has subscribed to: its rules, and the lists of names that they refer to.
import ./names { Names }
import ./pattern { Pattern }
import ./protocol { Error, RuleSource }

const max_rules = 1000
const max_pattern_size = 1024
const max_lists = 100
const max_names = 50_000  // in all of a client's lists together

// Each pattern is Frozen as it's read, or the memory for all of them would be needed twice.
pub data Rule { name: Text, pattern: Frozen<Pattern>, needs_focus: Bool }

// The large parts are Frozen, so that replacing one doesn't copy the others.
pub type Grammar {
  pub readonly rules: Frozen<List<Rule>>,
  pub readonly lists: Map<Text, Frozen<Names>>,
}

pub fn Grammar.new() -> Grammar { Grammar { rules: Frozen.of(List<Rule>()), lists: Map() } }

// The grammar's rules are these, in this order.
pub spec fn Grammar.has_rules(self, sources: [RuleSource]) -> Bool {
  @rules.size == sources.size
    and every index, rule in @rules.value { is_compiled_from(rule, sources[index]) }
}

spec fn is_compiled_from(rule: Rule, source: RuleSource) -> Bool {
  rule.name == source.name
    and rule.needs_focus == source.needs_focus
    and pattern.parse(source.pattern) returns parsed
    and identical(parsed, rule.pattern.value)
}

// Replaces all of the rules, and keeps the lists.
pub fn Grammar.set_rules(edit self, sources: [RuleSource]) fails Error {
  claim if fails { identical(self, old self) }
  claim if succeeds { @has_rules(sources) and identical(@lists, old @lists) }

  if sources.size > max_rules { fail over_limit("{max_rules} rules") }
  var rules = List<Rule>(), seen = Set<Text>()
  for source in sources {
    if not seen.add(source.name) {
      fail Error { code: :bad_grammar, message: "two rules are named {source.name}" }
    }

    rules.push(compile_rule(source))
  }

  @rules = Frozen.of(rules)
}

fn compile_rule(source: RuleSource) -> Rule fails Error {
  if source.pattern.size > max_pattern_size {
    fail over_limit("{max_pattern_size} bytes in a pattern")
  }

  parsed = pattern.parse(source.pattern) catch e {
    fail Error { code: :bad_grammar, message: "rule {source.name}, column {e.column}: {e.message}" }
  }

  Rule { name: source.name, pattern: Frozen.of(parsed), needs_focus: source.needs_focus }
}

// Replaces one list. An empty list is the same as one that was never set.
pub fn Grammar.set_list(edit self, name: Str, take list: Names) fails Error {
  claim if fails { identical(self, old self) }
  claim if succeeds {
    if list.size() == 0 {
      not @lists.has(name)
    } else {
      @lists.get(name) is some(kept) and identical(kept.value, list)
    }
  }

  claim identical(@rules, old @rules)
  claim every other: Text {
    other == name or identical(@lists.get(other), (old @lists).get(other))
  }

  if list.size() == 0 {
    @lists.swap_remove(name)
    return
  }

  if @lists.size >= max_lists and not @lists.has(name) { fail over_limit("{max_lists} lists") }
  var total = list.size()
  for other_name, other in @lists {
    if other_name != name { total += other.size() }
  }

  if total > max_names { fail over_limit("{max_names} names") }
  @lists[name] = Frozen.of(list)
}

fn over_limit(limit: Str) -> Error {
  Error { code: :over_limit, message: "a grammar can have at most {limit}" }
}
