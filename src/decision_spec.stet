// What an utterance can mean, said of the grammars themselves and not of what a search finds.
part of decision

// A connected tool has a rule that matches these words, and that the focus allows. No other way
// that the tool has to match them puts fewer into text slots.
spec fn Contenders.allows(self, candidate: Candidate, spoken: Utterance) -> Bool {
  Candidate { phrase, tool, parse } = candidate
  @tools.get(tool) is some(grammar)
    and phrase.is_focused == (@focus == tool)
    and phrase.start < spoken.keys.size
    and phrase.end == parse.end
    and matcher.counts_at(grammar.value, phrase.is_focused, spoken, phrase.start, parse)
}

// The phrases follow one another from the first word, with no gap or overlap.
spec fn covers(reading: [Candidate], word_count: Int) -> Bool {
  last = reading.last() else return word_count == 0
  last.phrase.end == word_count and covers(reading[..reading.size - 1], last.phrase.start)
}

spec fn Contenders.is_reading(self, reading: [Candidate], spoken: Utterance) -> Bool {
  covers(reading, spoken.keys.size) and every candidate in reading { @allows(candidate, spoken) }
}

spec fn focused_words(reading: [Candidate]) -> Int {
  reading.sum(candidate => if candidate.phrase.is_focused {
    candidate.phrase.end - candidate.phrase.start
  } else {
    0
  })
}

spec fn Contenders.is_unbeaten(self, reading: [Candidate], spoken: Utterance) -> Bool {
  @is_reading(reading, spoken) and every rival: List<Candidate> {
    if @is_reading(rival, spoken) { focused_words(rival) <= focused_words(reading) }
  }
}

spec fn Contenders.beats_all_others(self, reading: [Candidate], spoken: Utterance) -> Bool {
  @is_reading(reading, spoken) and every rival: List<Candidate> {
    if @is_reading(rival, spoken) and rival != reading {
      focused_words(rival) < focused_words(reading)
    }
  }
}

spec fn gives_to_focus(reading: [Candidate], word: Int) -> Bool {
  any candidate in reading {
    candidate.phrase.is_focused and candidate.phrase.start <= word < candidate.phrase.end
  }
}

// `best` gives the focused tool some of the words of another tool's phrase, but not all.
spec fn cuts_phrase(best: [Candidate], phrase: Phrase) -> Bool {
  not phrase.is_focused
    and any word in phrase.start..phrase.end { gives_to_focus(best, word) }
    and any word in phrase.start..phrase.end { not gives_to_focus(best, word) }
}

spec fn cuts(best: [Candidate], rival: [Candidate]) -> Bool {
  any candidate in rival { cuts_phrase(best, candidate.phrase) }
}

spec fn Contenders.cuts_no_reading(self, best: [Candidate], spoken: Utterance) -> Bool {
  every rival: List<Candidate> {
    if @is_reading(rival, spoken) { not cuts(best, rival) }
  }
}

pub spec fn uses_all_words(commands: [Command], spellings: [Text]) -> Bool {
  commands.flat_map(command => command.words) == spellings
}

spec fn follows(commands: [Command], reading: [Candidate], spellings: [Text]) -> Bool {
  commands.size == reading.size and every place, command in commands {
    command.place == place and expresses(command, reading[place], spellings)
  }
}

// The command has the candidate's tool, rule, words and slots.
spec fn expresses(command: Command, candidate: Candidate, spellings: [Text]) -> Bool {
  Candidate { phrase, tool, parse } = candidate
  command.tool == tool
    and command.rule == parse.rule
    and phrase.end <= spellings.size
    and command.words == spellings[phrase.start..phrase.end]
    and has_slots_of(command.slots, parse)
}

spec fn has_slots_of(slots: Map<Text, Value>, parse: Parse) -> Bool {
  every slot in parse.slots { slots.has(slot.name) } and every name, value in slots {
    any slot in parse.slots { slot.name == name and is_same_value(slot.value, value) }
  }
}

spec fn is_same_value(matched: SlotValue, sent: Value) -> Bool {
  match matched {
    :number(number) => sent is :number(other) and other == number
    :string(string) => sent is :string(other) and other == string
  }
}
