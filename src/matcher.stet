// Finds the phrases of one grammar that begin at a given word.
//
// All the partial parses of a rule move through its pattern together, and at most two are kept for
// each end position. Two show an ambiguity, and keeping them all would take exponential time.
import ./grammar { Grammar }
import ./pattern { Pattern }
import ./speech

pub type SlotValue = number(Int) | name(Str)
pub data Slot { name: Str, value: SlotValue }

// The slots are sorted by name, so parses that mean the same are equal. `end` is the position after
// the last word.
pub data Parse { rule: Str, slots: List<Slot>, end: Size }

// The work that one grammar may still do on an utterance. Every client waits while it's matched.
pub type Budget { steps_left: Int }
pub data OverBudget {}

pub fn Budget.new() -> Budget { Budget { steps_left: 4_000_000 } }

fn Budget.spend(edit self, steps: Int) fails OverBudget {
  if steps > @steps_left { fail OverBudget {} }
  @steps_left -= steps
}

// A step is about the work of comparing two words. These cost more.
const allocation_steps = 10
const search_steps = 50

// Returns up to two different parses of each phrase that begins at `start`.
pub fn parses_at(
  grammar: Grammar,
  has_focus: Bool,
  spoken: [Text],
  start: Size,
  edit budget: Budget,
) -> List<Parse> fails OverBudget {
  from grammar

  var found = List<Parse>()
  for rule in grammar.rules.value {
    if rule.needs_focus and not has_focus { continue }
    empty = Parse { rule: rule.name, slots: [], end: start }
    for parse in advance(rule.pattern, [empty], grammar, spoken, edit budget) {
      keep(edit found, parse, edit budget)
    }
  }

  found
}

// Returns true if one of the rules matches exactly these words, whether or not it needs the focus.
pub fn has_phrase(grammar: Grammar, words: [Text], edit budget: Budget) -> Bool fails OverBudget {
  parses_at(grammar, true, words, 0, edit budget).any(parse => parse.end == words.size)
}

// Extends each parse in every way that `pattern` matches the words after it.
fn advance(
  pattern: Pattern,
  parses: [Parse],
  grammar: Grammar,
  spoken: [Text],
  edit budget: Budget,
) -> List<Parse> fails OverBudget {
  from pattern, parses, grammar

  budget.spend(parses.size)
  var longer = List<Parse>()
  match pattern {
    :word(word) => for parse in parses {
      if spoken.get(parse.end) == word {
        keep(edit longer, Parse { ..parse, end: parse.end + 1 }, edit budget)
      }
    }
    :number(slot, low, high) => for parse in parses {
      numbers = speech.numbers_at(spoken, parse.end)
      budget.spend(allocation_steps * (numbers.size + 1))
      for number in numbers {
        if low <= number.value <= high {
          keep(edit longer, parse.filling(slot, :number(number.value), number.end), edit budget)
        }
      }
    }
    :name(slot, list) => for parse in parses {
      names = grammar.lists.get(list) else break
      search = names.search(spoken, parse.end)
      budget.spend(search_steps * search.words_read)
      for name in search.found {
        keep(edit longer, parse.filling(slot, :name(name.value), name.end), edit budget)
      }
    }
    :choice(options) => for option in options {
      for parse in advance(option, parses, grammar, spoken, edit budget) {
        keep(edit longer, parse, edit budget)
      }
    }
    :sequence([]) => for parse in parses { keep(edit longer, parse, edit budget) }
    :sequence(parts) => {
      longer = advance(parts[0], parses, grammar, spoken, edit budget)
      for part in parts[1..] {
        if longer.is_empty() { break }
        longer = advance(part, longer, grammar, spoken, edit budget)
      }
    }
  }

  longer
}

fn Parse.filling(self, slot: Str, value: SlotValue, end: Size) -> Parse {
  var slots = @slots
  slots.insert(@slots.partition_point(other => other.name < slot), Slot { name: slot, value })
  Parse { rule: @rule, slots, end }
}

// Adds a parse unless it's already there, or two others end at the same word.
fn keep(edit parses: List<Parse>, take parse: Parse, edit budget: Budget) fails OverBudget {
  budget.spend(allocation_steps + (parses.size + parse.slots.size) / 4)
  if parses.count(other => other.end == parse.end) >= 2 { return }
  if not parses.any(other => other.end == parse.end and other == parse) { parses.push(parse) }
}
