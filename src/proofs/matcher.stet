// Why two parses for each end are enough: whatever can follow a parse that was dropped can also
// follow those that were kept, and adds as many dictated words to each. So one that dictated fewer
// still does afterward, and two that were different still are.
part of matcher

// `longer` accounts for this parse, taken one step further.
spec fn has_stepped(
  longer: [Parse],
  parse: Parse,
  filled: Slot?,
  end: Int,
  dictated: Int,
  takes_marks: Bool,
) -> Bool {
  is_crowded_out(longer, end, parse.has_final_marks or takes_marks, parse.dictated + dictated)
    or any next in longer { is_step(parse, next, filled, end, dictated, takes_marks) }
}

spec fn has_taken_number(longer: [Parse], parse: Parse, slot: Str, number: Number) -> Bool {
  has_stepped(
    longer,
    parse,
    Slot { name: slot, value: :number(number.value) },
    number.end,
    0,
    false,
  )
}

spec fn has_taken_name(longer: [Parse], parse: Parse, slot: Str, name: Name) -> Bool {
  has_stepped(longer, parse, Slot { name: slot, value: :string(name.value) }, name.end, 0, false)
}

spec fn has_taken_text(longer: [Parse], parse: Parse, slot: Str, dictation: Dictation) -> Bool {
  filled = Slot { name: slot, value: :string(dictation.text) }
  has_stepped(
    longer,
    parse,
    filled,
    dictation.end,
    dictation.half_words(),
    dictation.has_final_marks,
  )
}

proof fn step_hides_nothing(
  parses: [Parse],
  longer: [Parse],
  before: Parse,
  after: Parse,
  filled: Slot?,
  end: Int,
  dictated: Int,
  takes_marks: Bool,
) {
  about accounts_for(parses, before),
    is_step(before, after, filled, end, dictated, takes_marks),
    accounts_for(longer, after)

  require accounts_for(parses, before), is_step(before, after, filled, end, dictated, takes_marks)
  require every parse in parses {
    if stops_at(parse, before.end, before.has_final_marks) {
      has_stepped(longer, parse, filled, after.end, dictated, takes_marks)
    }
  }

  claim accounts_for(longer, after)
}

proof fn dropped_names_hide_nothing(longer: [Parse], parse: Parse, slot: Str, found: [Name]) {
  require every name in found { has_taken_name(longer, parse, slot, name) }
  claim every name: Name {
    if names.accounts_for(found, name) { has_taken_name(longer, parse, slot, name) }
  }
}

proof fn only_the_fewest_are_kept(
  found: [Parse],
  grammar: Grammar,
  has_focus: Bool,
  spoken: Utterance,
  start: Size,
) {
  require is_tidy(found)
  require every parse in found { is_parse_at(grammar, has_focus, spoken, start, parse) }
  require every parse: Parse {
    if is_parse_at(grammar, has_focus, spoken, start, parse) { accounts_for(found, parse) }
  }

  claim every parse in found { counts_at(grammar, has_focus, spoken, start, parse) }
  claim every parse: Parse {
    if counts_at(grammar, has_focus, spoken, start, parse) { has_or_ties(found, parse) }
  }
}

spec fn is_dead_end(
  parses: [Parse],
  parts: [Pattern],
  count: Int,
  grammar: Grammar,
  spoken: Utterance,
) -> Bool {
  carries_on(
    parses,
    [],
    (before, after) => matches_parts(parts, count, before, after, grammar, spoken),
  )
}

proof fn dead_end_stays_dead(
  parses: [Parse],
  parts: [Pattern],
  done: Size,
  count: Size,
  grammar: Grammar,
  spoken: Utterance,
) {
  require done <= count <= parts.size, is_dead_end(parses, parts, done, grammar, spoken)
  claim is_dead_end(parses, parts, count, grammar, spoken)

  if done < count {
    dead_end_stays_dead(parses, parts, done, count - 1, grammar, spoken)
  }
}
