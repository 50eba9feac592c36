// Why dictated words are never also another command's. A reading's phrases don't overlap, and a
// phrase dictates only from between its own first and last words.
part of matcher

pub proof fn dictates_only_its_own_words(
  grammar: Grammar,
  has_focus: Bool,
  spoken: Utterance,
  start: Size,
  parse: Parse,
) {
  require is_parse_at(grammar, has_focus, spoken, start, parse)
  claim every slot in parse.slots { is_filled_from(slot, start, parse.end, grammar, spoken) }

  prove every rule in grammar.rules.value {
    if matches_rule(rule, start, parse, grammar, spoken) {
      every slot in parse.slots { is_filled_from(slot, start, parse.end, grammar, spoken) }
    }
  } by {
    spec empty = Parse { rule: rule.name, slots: [], end: start, dictated: 0 }
    prove every matched: Parse {
      if matches_pattern(rule.pattern.value, empty, matched, grammar, spoken) {
        fills_within(empty, matched, grammar, spoken)
      }
    } by {
      pattern_fills_within(rule.pattern.value, empty, matched, grammar, spoken)
    }
  }
}

// If the slot has a string, that's a value from a list, or a whole dictation within these words.
pub spec fn is_filled_from(
  slot: Slot,
  start: Size,
  end: Size,
  grammar: Grammar,
  spoken: Utterance,
) -> Bool {
  :string(string) = slot.value else return true
  is_listed(string, grammar, spoken) or any first: Size {
    any dictation: Dictation {
      spoken.has_dictation(first, dictation)
        and dictation.text == string
        and start <= first
        and dictation.end <= end
    }
  }
}

spec fn is_listed(value: Str, grammar: Grammar, spoken: Utterance) -> Bool {
  any list_name: Text {
    grammar.lists.get(list_name) is some(list) and any start: Size {
      any name: Name {
        list.value.has_at(spoken.keys, start, name) and name.value == value
      }
    }
  }
}

spec fn fills_within(before: Parse, after: Parse, grammar: Grammar, spoken: Utterance) -> Bool {
  before.end <= after.end and every slot in after.slots {
    before.slots.has(slot) or is_filled_from(slot, before.end, after.end, grammar, spoken)
  }
}

proof fn pattern_fills_within(
  pattern: Pattern,
  before: Parse,
  after: Parse,
  grammar: Grammar,
  spoken: Utterance,
) {
  require matches_pattern(pattern, before, after, grammar, spoken)
  claim fills_within(before, after, grammar, spoken)

  match pattern {
    :choice(options) => {
      prove every option in options {
        if matches_pattern(option, before, after, grammar, spoken) {
          fills_within(before, after, grammar, spoken)
        }
      } by {
        pattern_fills_within(option, before, after, grammar, spoken)
      }
    }
    :sequence(parts) => parts_fill_within(parts, parts.size, before, after, grammar, spoken)
    else => {}
  }
}

proof fn parts_fill_within(
  parts: [Pattern],
  count: Int,
  before: Parse,
  after: Parse,
  grammar: Grammar,
  spoken: Utterance,
) {
  require matches_parts(parts, count, before, after, grammar, spoken)
  claim fills_within(before, after, grammar, spoken)

  if 0 < count <= parts.size {
    prove every middle: Parse {
      if matches_parts(parts, count - 1, before, middle, grammar, spoken)
          and matches_pattern(parts[count - 1], middle, after, grammar, spoken) {
        fills_within(before, after, grammar, spoken)
      }
    } by {
      parts_fill_within(parts, count - 1, before, middle, grammar, spoken)
      pattern_fills_within(parts[count - 1], middle, after, grammar, spoken)
    }
  }
}
