// Decides what an utterance means. It's given the tools that can act, and never sees an observer.
part decision_spec, proofs/decision

import ./chain { Choice, Phrase }
import ./grammar { Grammar }
import ./matcher { Budget, Parse, SlotValue }
import ./protocol { Ambiguous, Command, Culprit, Rejection, Unmatched, Value }
import ./utterance { Utterance }

// Everything that has a say in which parse wins. The focus may name a tool that isn't connected.
pub data Contenders { tools: Map<Text, Frozen<Grammar>> = Map(), focus: Text? = none }

data Candidate { phrase: Phrase, tool: Str, parse: Parse }

pub fn Contenders.decide(self, spoken: Utterance) -> List<Command> fails Rejection {
  // The commands use all of the words, once each and in order.
  claim if succeeds { uses_all_words(result, spoken.spellings) }

  // They're the one reading that beats every other that the grammars allow. It never gives the
  // focused tool just part of a command that another reading gives to another tool.
  claim if succeeds {
    any reading: List<Candidate> {
      @beats_all_others(reading, spoken)
        and @cuts_no_reading(reading, spoken)
        and follows(result, reading, spoken.spellings)
    }
  }

  // A tool is never given a rule that it doesn't have, or one that mustn't fire in the background.
  claim if succeeds {
    every command in result {
      @tools.get(command.tool) is some(grammar) and any rule in grammar.rules.value {
        rule.name == command.rule and (@focus == command.tool or not rule.needs_focus)
      }
    }
  }

  // An utterance is called ambiguous only if two readings tie for best, or the one best reading
  // cuts another, and those two are reported.
  claim if fails :ambiguous(report) {
    report.readings is [one, other] and any first: List<Candidate> {
      any second: List<Candidate> {
        first != second
          and @is_unbeaten(first, spoken)
          and follows(one, first, spoken.spellings)
          and @is_reading(second, spoken)
          and follows(other, second, spoken.spellings)
          and (@is_unbeaten(second, spoken)
            or (@beats_all_others(first, spoken) and cuts(first, second)))
      }
    }
  }

  // Marks with no words are unmatched. Words are called that only if they have no reading at all.
  claim if spoken.keys.is_empty() { fails :unmatched(report) and report.understood == 0 }
  claim if fails :unmatched(_) and not spoken.keys.is_empty() {
    every reading: List<Candidate> { not @is_reading(reading, spoken) }
  }

  // The one other reason to reject it is that a grammar ran out of budget.
  claim if fails rejection {
    rejection is :ambiguous(_) | :unmatched(_)
      or (rejection is :too_complex(_) and matcher.parses_at failed _)
  }

  if spoken.keys.is_empty() { fail Rejection.unmatched(Unmatched { understood: 0 }) }
  candidates = @candidates(spoken)
  (first, second) = match @choose(candidates, spoken) {
    :chosen(best) => match @find_cut_reading(candidates, best, spoken) {
      some(cut) => (best, cut)
      none => return commands_of(best, candidates, spoken.spellings)
    }
    :tied(first, second) => (first, second)
    :unmatched(understood) => fail Rejection.unmatched(Unmatched { understood })
  }

  fail Rejection.ambiguous(Ambiguous {
    readings: [
      commands_of(first, candidates, spoken.spellings),
      commands_of(second, candidates, spoken.spellings),
    ],
  })
}

// Chooses among the candidates that were found, which comes to the same as choosing among them all.
fn Contenders.choose(self, found: [Candidate], spoken: Utterance) -> Choice {
  proved require @is_summed_up_by(found, spoken)
  claim match result {
    :chosen(reading) => @beats_all_others(picked(found, reading), spoken)
    :tied(first, second) => picked(found, first) != picked(found, second)
      and @is_unbeaten(picked(found, first), spoken)
      and @is_unbeaten(picked(found, second), spoken)
    :unmatched(_) => every reading: List<Candidate> { not @is_reading(reading, spoken) }
  }

  choice = chain.choose(found.map(candidate => candidate.phrase), spoken.keys.size)
  proof if choice is :chosen(reading) {
    found_reading_is_real(self, found, reading, spoken)
    prove every rival: List<Candidate> {
      if @is_reading(rival, spoken) and rival != picked(found, reading) {
        focused_words(rival) < focused_words(picked(found, reading))
      }
    } by {
      real_reading_is_found_or_tied(self, found, rival, spoken)
    }
  }

  proof if choice is :tied(first, second) {
    found_reading_is_real(self, found, first, spoken)
    found_reading_is_real(self, found, second, spoken)
    prove every rival: List<Candidate> {
      if @is_reading(rival, spoken) { focused_words(rival) <= focused_words(picked(found, first)) }
    } by {
      real_reading_is_found_or_tied(self, found, rival, spoken)
    }
  }

  // Any real reading has a stand-in among those that were found, so it isn't left unmatched.
  prove every rival: List<Candidate> {
    if @is_reading(rival, spoken) { choice is not :unmatched(_) }
  } by {
    real_reading_is_found_or_tied(self, found, rival, spoken)
  }

  choice
}

// Finds a reading that has a command for another tool, of which `best` gives the focus just a part.
fn Contenders.find_cut_reading(
  self,
  found: [Candidate],
  best: [Size],
  spoken: Utterance,
) -> List<Size>? {
  proved require @is_summed_up_by(found, spoken)
  proved require chain.covers(phrases_of(found), best, spoken.keys.size)
  claim match result {
    some(cut) => chain.covers(phrases_of(found), cut, spoken.keys.size)
      and @is_reading(picked(found, cut), spoken)
      and picked(found, cut) != picked(found, best)
      and cuts(picked(found, best), picked(found, cut))
    none => @cuts_no_reading(picked(found, best), spoken)
  }

  proof found_reading_is_real(self, found, best, spoken)
  phrases = found.map(candidate => candidate.phrase)
  is_taken = words_taken(found, best, spoken.keys.size)
  is_cut = phrases.map(phrase => is_partly_taken(phrase, is_taken))
  prove every i, phrase in phrases { is_cut[i] == cuts_phrase(picked(found, best), phrase) }

  cut = chain.reading_with_any(phrases, is_cut, spoken.keys.size)
  proof if cut is some(reading) {
    found_reading_is_real(self, found, reading, spoken)
    no_reading_cuts_itself(picked(found, best), spoken.keys.size)
  }

  prove every rival: List<Candidate> {
    if @is_reading(rival, spoken) and cuts(picked(found, best), rival) { cut is not none }
  } by {
    real_reading_is_found_or_tied(self, found, rival, spoken)
  }

  cut
}

// Whether the reading gives each word to the focused tool.
fn words_taken(found: [Candidate], reading: [Size], word_count: Size) -> List<Bool> {
  proved require every index in reading { index < found.size }
  claim result.size == word_count
  claim every word, is_taken in result { is_taken == gives_to_focus(picked(found, reading), word) }

  List.filled_by(word_count, word => reading.any(index => {
    phrase = found[index].phrase
    phrase.is_focused and phrase.start <= word < phrase.end
  }))
}

fn is_partly_taken(phrase: Phrase, is_taken: [Bool]) -> Bool {
  words = is_taken[phrase.start..phrase.end]
  not phrase.is_focused and words.has(true) and words.has(false)
}

// If one grammar runs out of budget, the whole utterance fails, since that tool might have won.
fn Contenders.candidates(self, spoken: Utterance) -> List<Candidate> fails Rejection {
  from self, spoken
  claim if succeeds { @is_summed_up_by(result, spoken) }
  claim if fails rejection { rejection is :too_complex(_) and matcher.parses_at failed _ }

  var candidates = List<Candidate>()
  for tool, grammar in @tools {
    invariant has_no_repeats(candidates)
    invariant every found in candidates { @allows(found, spoken) and not _rest.has(found.tool) }
    invariant every other: Candidate {
      if @allows(other, spoken) and not _rest.has(other.tool) { accounts_for(candidates, other) }
    }

    is_focused = @focus == tool
    var budget = Budget()
    spec earlier_tools = candidates
    for start in 0..spoken.keys.size {
      invariant every found in candidates {
        if found.tool == tool { found.phrase.start < start } else { earlier_tools.has(found) }
      }

      invariant every other: Candidate {
        if @allows(other, spoken) and other.tool == tool and other.phrase.start < start {
          accounts_for(candidates, other)
        }
      }

      parses = matcher.parses_at(grammar.value, is_focused, spoken, start, edit budget) catch _ {
        fail Rejection.too_complex(Culprit { tool })
      }

      add_candidates(edit candidates, parses, tool, start, is_focused)
    }
  }

  candidates
}

fn add_candidates(
  edit candidates: List<Candidate>,
  take parses: List<Parse>,
  tool: Str,
  start: Size,
  is_focused: Bool,
) {
  from parses, tool
  proved require has_no_repeats(candidates) and matcher.has_no_repeats(parses)
  proved require every found in candidates { found.tool != tool or found.phrase.start != start }
  claim has_no_repeats(candidates)
  claim every found in candidates {
    (old candidates).has(found)
      or (is_from(found, tool, start, is_focused) and (old parses).has(found.parse))
  }

  claim every other: Candidate {
    if accounts_for(old candidates, other)
        or (is_from(other, tool, start, is_focused)
          and matcher.has_or_ties(old parses, other.parse)) {
      accounts_for(candidates, other)
    }
  }

  for at, parse in take parses {
    invariant candidates.size == old candidates.size + at
      and (old candidates).is_prefix_of(candidates)
    invariant every i in 0..at {
      is_from(candidates[old candidates.size + i], tool, start, is_focused)
        and candidates[old candidates.size + i].parse == (old parses)[i]
    }

    candidates.push(Candidate { phrase: Phrase { start, end: parse.end, is_focused }, tool, parse })
  }
}

fn commands_of(reading: [Size], candidates: [Candidate], spellings: [Text]) -> List<Command> {
  spec phrases = candidates.map(candidate => candidate.phrase)
  proved require chain.covers(phrases, reading, spellings.size)
  claim uses_all_words(result, spellings)
    and follows(result, picked(candidates, reading), spellings)
  claim terminates

  place = reading.size - 1
  Candidate { phrase, tool, parse } = candidates[reading.last() else return []]

  // allow(deep-input): a reading has at most one phrase for each word of the utterance
  var commands = commands_of(reading[..place], candidates, spellings[..phrase.start])
  commands.push(Command {
    place,
    tool,
    rule: parse.rule,
    words: spellings[phrase.start..phrase.end],
    slots: slots_of(parse),
  })

  commands
}

fn slots_of(parse: Parse) -> Map<Text, Value> {
  claim has_slots_of(result, parse)

  var slots = Map<Text, Value>()
  for slot in parse.slots {
    slots[slot.name] = match slot.value {
      :number(number) => :number(number)
      :string(string) => :string(string)
    }
  }

  slots
}
