// Finds the phrases of one grammar that begin at a given word.
//
// All the partial parses of a rule move through its pattern together, and at most two are kept for
// each end position. Two show an ambiguity, and keeping them all would take exponential time.
// They're from those that have dictated the fewest words so far, since the same words can follow
// them all.
part matcher_spec, proofs/dictation, proofs/matcher

import ./grammar { Grammar, Rule }
import ./names { Name, Names }
import ./pattern { Pattern }
import ./speech { Number }
import ./utterance { Dictation, Utterance }

// A name's value and dictated words are both strings, since a tool can't tell them apart.
pub type SlotValue = number(Int) | string(Str)
pub data Slot { name: Str, value: SlotValue }

// The slots are sorted by name, so parses that mean the same are equal. `end` is the position after
// the last word, and `dictated` is how much is in text slots, in half words. While a rule is being
// matched, `has_final_marks` keeps a second text slot from taking those marks again.
pub type Parse {
  pub readonly rule: Str,
  pub readonly slots: List<Slot>,
  pub readonly end: Size,
  pub readonly dictated: Size,
  pub readonly has_final_marks: Bool = false,
}
  claim every j in 0..@slots.size {
    every i in 0..j { @slots[i].name <= @slots[j].name }
  }

// The work that one grammar may still do on an utterance. Every client waits while it's matched.
pub type Budget { steps_left: Int }
pub data OverBudget {}

pub fn Budget.new() -> Budget { Budget { steps_left: 4_000_000 } }

fn Budget.spend(edit self, steps: Int) fails OverBudget {
  if steps > @steps_left { fail OverBudget {} }
  @steps_left -= steps
}

// A step is about the work of comparing two words. These cost more.
const allocation_steps = 10
const search_steps = 50

// What it costs besides to read these words as a number or a name. An ordinary word adds nothing.
fn long_word_steps(keys: [Text]) -> Int { keys.sum(key => key.size / 32 * 10) }

// What it costs besides to compare this parse with another.
fn Parse.long_value_steps(self) -> Int {
  @slots.sum(slot => if slot.value is :string(value) { value.size / 256 } else { 0 })
}

// Returns up to two different parses of each phrase that begins at `start`. They're from those
// that put the fewest of its words into text slots.
pub fn parses_at(
  grammar: Grammar,
  has_focus: Bool,
  spoken: Utterance,
  start: Size,
  edit budget: Budget,
) -> List<Parse> fails OverBudget {
  from grammar, spoken
  claim if succeeds {
    has_no_repeats(result)
      and every parse in result { counts_at(grammar, has_focus, spoken, start, parse) }
  }

  claim if succeeds {
    every parse: Parse {
      if counts_at(grammar, has_focus, spoken, start, parse) { has_or_ties(result, parse) }
    }
  }

  claim if succeeds {
    every parse: Parse {
      if is_parse_at(grammar, has_focus, spoken, start, parse) { accounts_for(result, parse) }
    }
  }

  var found = List<Parse>()
  for rule in grammar.rules.value {
    if rule.needs_focus and not has_focus { continue }
    empty = Parse { rule: rule.name, slots: [], end: start, dictated: 0 }
    matched = advance(rule.pattern.value, [empty], grammar, spoken, edit budget)
    keep_all(edit found, finished(matched), edit budget)
  }

  proof only_the_fewest_are_kept(found, grammar, has_focus, spoken, start)
  found
}

// A whole phrase has the same words whether or not it dictates the final marks.
fn finished(take parses: List<Parse>) -> List<Parse> {
  from parses
  claim carries_on(old parses, result, (before, after) => is_finished(before, after))

  for edit parse in parses { parse.has_final_marks = false }
  parses
}

// Returns true if one of the rules matches exactly these words, whether or not it needs the focus.
pub fn has_phrase(grammar: Grammar, phrase: Utterance, edit budget: Budget) -> Bool
    fails OverBudget {
  claim if succeeds {
    result == any parse: Parse {
      parse.end == phrase.keys.size and is_parse_at(grammar, true, phrase, 0, parse)
    }
  }

  parses_at(grammar, true, phrase, 0, edit budget).any(parse => parse.end == phrase.keys.size)
}

// Extends each parse in every way that `pattern` matches the words after it.
fn advance(
  pattern: Pattern,
  parses: [Parse],
  grammar: Grammar,
  spoken: Utterance,
  edit budget: Budget,
) -> List<Parse> fails OverBudget {
  from pattern, parses, grammar, spoken
  claim if succeeds {
    carries_on(
      parses,
      result,
      (before, after) => matches_pattern(pattern, before, after, grammar, spoken),
    )
  }

  budget.spend(parses.size)
  match pattern {
    :word(key) => after_word(key, parses, spoken.keys, edit budget)
    :number(slot, low, high) => after_number(slot, low, high, parses, spoken.keys, edit budget)
    :name(slot, list_name) => {
      list = grammar.lists.get(list_name) else return []
      after_name(slot, list.value, parses, spoken.keys, edit budget)
    }
    :text(slot) => after_text(slot, parses, spoken, edit budget)
    :choice(options) => {
      var longer = List<Parse>()
      for at, option in options {
        invariant carries_on(parses, longer, (before, after) => any i in 0..at {
          matches_pattern(options[i], before, after, grammar, spoken)
        })

        keep_all(edit longer, advance(option, parses, grammar, spoken, edit budget), edit budget)
      }

      longer
    }
    :sequence([]) => {
      var same = List<Parse>()
      for at, parse in parses {
        invariant every i in 0..at { accounts_for(same, parses[i]) }

        keep(edit same, parse, edit budget)
      }

      same
    }
    :sequence(parts) => {
      var longer = advance(parts[0], parses, grammar, spoken, edit budget)
      for index, part in parts[1..] {
        invariant carries_on(
          parses,
          longer,
          (before, after) => matches_parts(parts, index + 1, before, after, grammar, spoken),
        )

        if longer.is_empty() {
          proof dead_end_stays_dead(parses, parts, index + 1, parts.size, grammar, spoken)
          break
        }

        longer = advance(part, longer, grammar, spoken, edit budget)
      }

      longer
    }
  }
}

fn after_word(key: Text, parses: [Parse], keys: [Text], edit budget: Budget) -> List<Parse>
    fails OverBudget {
  from parses
  claim if succeeds {
    carries_on(parses, result, (before, after) => matches_word(key, before, after, keys))
  }

  var longer = List<Parse>()
  for at, parse in parses {
    invariant every i in 0..at {
      if keys.get(parses[i].end) == key {
        has_stepped(longer, parses[i], none, parses[i].end + 1, 0, false)
      }
    }

    if keys.get(parse.end) == key {
      keep(edit longer, Parse { ..parse, end: parse.end + 1 }, edit budget)
    }
  }

  longer
}

fn after_number(
  slot: Str,
  low: Int,
  high: Int,
  parses: [Parse],
  keys: [Text],
  edit budget: Budget,
) -> List<Parse> fails OverBudget {
  from slot, parses
  claim if succeeds {
    carries_on(
      parses,
      result,
      (before, after) => matches_number(slot, low, high, before, after, keys),
    )
  }

  var longer = List<Parse>()
  for at, parse in parses {
    if parse.has_final_marks { continue }  // No word is left, so this takes no steps.
    numbers = speech.numbers_at(keys, parse.end)
    budget.spend(allocation_steps * (numbers.size + 1))
    budget.spend(long_word_steps(keys[parse.end..].first_items(1)))
    for done, number in numbers {
      invariant every after in longer {
        any before in parses { matches_number(slot, low, high, before, after, keys) }
      }

      invariant every i in 0..at {
        every earlier: Number {
          if not parses[i].has_final_marks
              and speech.is_number_at(keys, parses[i].end, earlier)
              and low <= earlier.value <= high {
            has_taken_number(longer, parses[i], slot, earlier)
          }
        }
      }

      invariant every i in 0..done {
        if low <= numbers[i].value <= high { has_taken_number(longer, parse, slot, numbers[i]) }
      }

      if low <= number.value <= high {
        keep(edit longer, parse.filling(slot, :number(number.value), number.end), edit budget)
      }
    }
  }

  longer
}

fn after_name(
  slot: Str,
  list: Names,
  parses: [Parse],
  keys: [Text],
  edit budget: Budget,
) -> List<Parse> fails OverBudget {
  from slot, list, parses
  claim if succeeds {
    carries_on(parses, result, (before, after) => matches_name(slot, list, before, after, keys))
  }

  var longer = List<Parse>()
  for at, parse in parses {
    invariant every i in 0..at {
      every name: Name {
        if list.has_at(keys, parses[i].end, name) { has_taken_name(longer, parses[i], slot, name) }
      }
    }

    search = list.search(keys, parse.end)
    budget.spend(search_steps * search.words_read)
    budget.spend(long_word_steps(keys[parse.end..].first_items(search.words_read)))
    for done, name in search.found {
      invariant every i in 0..done { has_taken_name(longer, parse, slot, search.found[i]) }

      keep(edit longer, parse.filling(slot, :string(name.value), name.end), edit budget)
    }

    proof dropped_names_hide_nothing(longer, parse, slot, search.found)
  }

  longer
}

fn after_text(slot: Str, parses: [Parse], spoken: Utterance, edit budget: Budget) -> List<Parse>
    fails OverBudget {
  from slot, parses, spoken
  claim if succeeds {
    carries_on(parses, result, (before, after) => matches_text(slot, before, after, spoken))
  }

  var longer = List<Parse>()
  for at, parse in parses {
    invariant every i in 0..at {
      every dictation: Dictation {
        if not parses[i].has_final_marks and spoken.has_dictation(parses[i].end, dictation) {
          has_taken_text(longer, parses[i], slot, dictation)
        }
      }
    }

    if parse.has_final_marks { continue }
    dictation = spoken.dictation_at(parse.end) else continue
    next = parse.filling(
      slot,
      :string(dictation.text),
      dictation.end,
      dictation.half_words(),
      dictation.has_final_marks,
    )
    keep(edit longer, next, edit budget)
  }

  longer
}

fn Parse.filling(
  self,
  slot: Str,
  value: SlotValue,
  end: Size,
  dictated: Size = 0,
  takes_marks: Bool = false,
) -> Parse {
  claim is_step(self, result, Slot { name: slot, value }, end, dictated, takes_marks)

  var slots = @slots
  slots.insert(@slots.partition_point(other => other.name < slot), Slot { name: slot, value })
  Parse {
    rule: @rule,
    slots,
    end,
    dictated: @dictated + dictated,
    has_final_marks: @has_final_marks or takes_marks,
  }
}

// Whatever can follow one of these parses can follow the other.
fn Parse.stops_with(self, other: Parse) -> Bool {
  @end == other.end and @has_final_marks == other.has_final_marks
}

inline fn keep_all(edit parses: List<Parse>, take more: List<Parse>, edit budget: Budget)
    fails OverBudget {
  from more

  proved require is_tidy(parses)
  claim is_tidy(parses)
  claim every parse in parses { (old parses).has(parse) or (old more).has(parse) }
  claim if succeeds {
    every parse: Parse {
      if accounts_for(old parses, parse) or accounts_for(old more, parse) {
        accounts_for(parses, parse)
      }
    }
  }

  for parse in take more { keep(edit parses, parse, edit budget) }
}

// Adds a parse unless it's already there, or is crowded out. It displaces any that stop at the same
// place and dictate more.
fn keep(edit parses: List<Parse>, take parse: Parse, edit budget: Budget) fails OverBudget {
  proved require is_tidy(parses)
  claim is_tidy(parses)
  claim every kept in parses { (old parses).has(kept) or kept == old parse }
  claim every other: Parse {
    if accounts_for(old parses, other) { accounts_for(parses, other) }
  }

  claim every end: Size {
    every has_marks: Bool {
      every dictated: Size {
        if is_crowded_out(old parses, end, has_marks, dictated) {
          is_crowded_out(parses, end, has_marks, dictated)
        }
      }
    }
  }

  claim if succeeds { accounts_for(parses, old parse) }

  budget.spend(allocation_steps + (parses.size + parse.slots.size) / 4 + parse.long_value_steps())
  if parses.first_where(other => other.stops_with(parse)) is some(rival) {
    if rival.dictated < parse.dictated { return }
    if rival.dictated > parse.dictated {
      parses.retain(other => not other.stops_with(parse))
    } else if parses.count(other => other.stops_with(parse)) >= 2 or rival == parse {
      return
    }
  }

  parses.push(parse)
}
