// What it means for a pattern to match, with no limit on the number of parses or on the work.
part of matcher

// No other parse of the very same words, by any rule that the focus allows, dictates fewer of them.
pub spec fn counts_at(
  grammar: Grammar,
  has_focus: Bool,
  spoken: Utterance,
  start: Size,
  parse: Parse,
) -> Bool {
  opaque

  is_parse_at(grammar, has_focus, spoken, start, parse) and every other: Parse {
    if is_parse_at(grammar, has_focus, spoken, start, other) and other.end == parse.end {
      parse.dictated <= other.dictated
    }
  }
}

// One of the rules that the focus allows matches the words from `start`, and gives this parse.
pub spec fn is_parse_at(
  grammar: Grammar,
  has_focus: Bool,
  spoken: Utterance,
  start: Size,
  parse: Parse,
) -> Bool {
  opaque

  claim if result { not parse.has_final_marks }

  any rule in grammar.rules.value {
    (has_focus or not rule.needs_focus) and matches_rule(rule, start, parse, grammar, spoken)
  }
}

spec fn matches_rule(
  rule: Rule,
  start: Size,
  parse: Parse,
  grammar: Grammar,
  spoken: Utterance,
) -> Bool {
  empty = Parse { rule: rule.name, slots: [], end: start, dictated: 0 }
  any matched: Parse {
    matches_pattern(rule.pattern.value, empty, matched, grammar, spoken)
      and is_finished(matched, parse)
  }
}

// `after` is `before`, but no longer says whether it has the final marks.
spec fn is_finished(before: Parse, after: Parse) -> Bool {
  after.rule == before.rule
    and after.slots == before.slots
    and after.end == before.end
    and after.dictated == before.dictated
    and not after.has_final_marks
}

// The pattern matches the words that come next after `before`, and makes it into `after`.
spec fn matches_pattern(
  pattern: Pattern,
  before: Parse,
  after: Parse,
  grammar: Grammar,
  spoken: Utterance,
) -> Bool {
  claim if result { after.rule == before.rule }

  match pattern {
    :word(key) => matches_word(key, before, after, spoken.keys)
    :number(slot, low, high) => matches_number(slot, low, high, before, after, spoken.keys)
    :name(slot, list_name) => grammar.lists.get(list_name) is some(list)
      and matches_name(slot, list.value, before, after, spoken.keys)
    :text(slot) => matches_text(slot, before, after, spoken)
    :choice(options) => any option in options {
      matches_pattern(option, before, after, grammar, spoken)
    }
    :sequence(parts) => matches_parts(parts, parts.size, before, after, grammar, spoken)
  }
}

// The first `count` parts match, one after another.
spec fn matches_parts(
  parts: [Pattern],
  count: Int,
  before: Parse,
  after: Parse,
  grammar: Grammar,
  spoken: Utterance,
) -> Bool {
  claim if result { after.rule == before.rule }

  if not (0 < count <= parts.size) { return after == before }
  any middle: Parse {
    matches_parts(parts, count - 1, before, middle, grammar, spoken)
      and matches_pattern(parts[count - 1], middle, after, grammar, spoken)
  }
}

spec fn matches_word(key: Text, before: Parse, after: Parse, keys: [Text]) -> Bool {
  keys.get(before.end) == key and is_step(before, after, none, before.end + 1, 0, false)
}

spec fn matches_number(
  slot: Str,
  low: Int,
  high: Int,
  before: Parse,
  after: Parse,
  keys: [Text],
) -> Bool {
  not before.has_final_marks and any number: Number {
    speech.is_number_at(keys, before.end, number)
      and low <= number.value <= high
      and is_step(
        before,
        after,
        Slot { name: slot, value: :number(number.value) },
        number.end,
        0,
        false,
      )
  }
}

spec fn matches_name(slot: Str, list: Names, before: Parse, after: Parse, keys: [Text]) -> Bool {
  any name: Name {
    list.has_at(keys, before.end, name)
      and is_step(
        before,
        after,
        Slot { name: slot, value: :string(name.value) },
        name.end,
        0,
        false,
      )
  }
}

spec fn matches_text(slot: Str, before: Parse, after: Parse, spoken: Utterance) -> Bool {
  not before.has_final_marks and any dictation: Dictation {
    spoken.has_dictation(before.end, dictation)
      and is_step(
        before,
        after,
        Slot { name: slot, value: :string(dictation.text) },
        dictation.end,
        if dictation.word_count == 0 { 1 } else { 2 * dictation.word_count },
        dictation.has_final_marks,
      )
  }
}

// `after` is `before`, carried on to `end`, and with one more slot if one was filled. It puts
// `dictated` more half words into text slots, and may take the final marks.
spec fn is_step(
  before: Parse,
  after: Parse,
  filled: Slot?,
  end: Int,
  dictated: Int,
  takes_marks: Bool,
) -> Bool {
  after.rule == before.rule
    and after.end == end
    and after.dictated == before.dictated + dictated
    and after.has_final_marks == (before.has_final_marks or takes_marks)
    and match filled {
      some(slot) => after.slots == with_slot(before.slots, slot)
      none => after.slots == before.slots
    }
}

spec fn with_slot(slots: [Slot], slot: Slot) -> [Slot] {
  place = place_of(slots, slot.name)
  slots[..place] + [slot] + slots[place..]
}

spec fn place_of(slots: [Slot], name: Str) -> Int {
  slots.find_where(other => other.name >= name) else slots.size
}

// `longer` is what `parses` lead to. It has nothing else, and it accounts even for what the parses
// that were dropped would have led to.
spec fn carries_on(parses: [Parse], longer: [Parse], leads_to: fn(Parse, Parse) -> Bool) -> Bool {
  every after in longer {
    any before in parses { leads_to(before, after) }
  }
    and every before: Parse {
      every after: Parse {
        if accounts_for(parses, before) and leads_to(before, after) { accounts_for(longer, after) }
      }
    }
}

// The parse was kept, or else others were that make it needless.
pub spec fn accounts_for(parses: [Parse], parse: Parse) -> Bool {
  parses.has(parse) or is_crowded_out(parses, parse.end, parse.has_final_marks, parse.dictated)
}

// Of the parses that stop here, one dictates fewer words than this, or two dictate just as many.
spec fn is_crowded_out(parses: [Parse], end: Int, has_marks: Bool, dictated: Int) -> Bool {
  any first in parses {
    stops_at(first, end, has_marks)
      and (first.dictated < dictated
        or (first.dictated == dictated and any second in parses {
          first != second and stops_at(second, end, has_marks) and second.dictated == dictated
        }))
  }
}

spec fn stops_at(parse: Parse, end: Int, has_marks: Bool) -> Bool {
  parse.end == end and parse.has_final_marks == has_marks
}

// The parse was kept, or else two others were that end at the same word.
pub spec fn has_or_ties(parses: [Parse], parse: Parse) -> Bool {
  parses.has(parse) or is_ambiguous_at(parses, parse.end)
}

pub spec fn is_ambiguous_at(parses: [Parse], end: Int) -> Bool {
  any first in parses {
    any second in parses { first != second and first.end == end and second.end == end }
  }
}

pub spec fn has_no_repeats(parses: [Parse]) -> Bool {
  every j in 0..parses.size {
    every i in 0..j { parses[i] != parses[j] }
  }
}

// No parse is there twice, and none dictates more than another that stops at the same place.
spec fn is_tidy(parses: [Parse]) -> Bool {
  has_no_repeats(parses) and every first in parses {
    every second in parses {
      if stops_at(first, second.end, second.has_final_marks) { first.dictated == second.dictated }
    }
  }
}
