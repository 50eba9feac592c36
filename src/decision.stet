// Decides what an utterance means. It's given the tools that can act, and never sees an observer.
import ./chain { Phrase }
import ./grammar { Grammar }
import ./matcher { Budget, Parse, SlotValue }
import ./protocol { Ambiguous, Command, Culprit, Rejection, Unmatched, Value }

// Everything that has a say in which parse wins. The focus may name a tool that isn't connected.
pub data Contenders { tools: Map<Text, Frozen<Grammar>> = Map(), focus: Text? = none }

data Candidate { phrase: Phrase, tool: Str, parse: Parse }

pub spec fn uses_all_words(commands: [Command], spoken: [Text]) -> Bool {
  commands.flat_map(command => command.words) == spoken
}

spec fn follows(
  commands: [Command],
  reading: [Size],
  candidates: [Candidate],
  spoken: [Text],
) -> Bool {
  commands.size == reading.size and every place, command in commands {
    candidates.get(reading[place]) is some(candidate)
      and command.place == place
      and expresses(command, candidate, spoken)
  }
}

// The command has the candidate's tool, rule, words and slots.
spec fn expresses(command: Command, candidate: Candidate, spoken: [Text]) -> Bool {
  Candidate { phrase, tool, parse } = candidate
  command.tool == tool
    and command.rule == parse.rule
    and phrase.end <= spoken.size
    and command.words == spoken[phrase.start..phrase.end]
    and has_slots_of(command.slots, parse)
}

spec fn has_slots_of(slots: Map<Text, Value>, parse: Parse) -> Bool {
  every slot in parse.slots { slots.has(slot.name) } and every name, value in slots {
    any slot in parse.slots { slot.name == name and is_same_value(slot.value, value) }
  }
}

spec fn is_same_value(matched: SlotValue, sent: Value) -> Bool {
  match matched {
    :number(number) => sent is :number(other) and other == number
    :name(name) => sent is :name(other) and other == name
  }
}

pub fn Contenders.decide(self, spoken: [Text]) -> List<Command> fails Rejection {
  // The commands use all of the words, once each and in order.
  claim if succeeds { uses_all_words(result, spoken) }

  // They're the one reading that beat all the others, out of every phrase that was found.
  claim if succeeds {
    any Contenders.candidates(_, _) returned found {
      any chain.choose(phrases, word_count) returned :chosen(reading) {
        phrases == found.map(candidate => candidate.phrase)
          and word_count == spoken.size
          and follows(result, reading, found, spoken)
      }
    }
  }

  // If there is such a reading, the utterance isn't rejected.
  claim if fails { chain.choose never returned :chosen(_) }

  candidates = @candidates(spoken)
  match chain.choose(candidates.map(candidate => candidate.phrase), spoken.size) {
    :chosen(reading) => commands_of(reading, candidates, spoken)
    :tied(first, second) => fail Rejection.ambiguous(Ambiguous {
      readings: [commands_of(first, candidates, spoken), commands_of(second, candidates, spoken)],
    })
    :unmatched(understood) => fail Rejection.unmatched(Unmatched { understood })
  }
}

// If one grammar runs out of budget, the whole utterance fails, since that tool might have won.
fn Contenders.candidates(self, spoken: [Text]) -> List<Candidate> fails Rejection {
  from self
  claim if succeeds {
    every candidate in result { candidate.phrase.is_focused == (@focus == candidate.tool) }
  }

  var candidates = List<Candidate>()
  for tool, grammar in @tools {
    is_focused = @focus == tool
    var budget = Budget()
    for start in 0..spoken.size {
      parses = matcher.parses_at(grammar.value, is_focused, spoken, start, edit budget) catch _ {
        fail Rejection.too_complex(Culprit { tool })
      }

      for parse in take parses {
        candidates.push(Candidate {
          phrase: Phrase { start, end: parse.end, is_focused },
          tool,
          parse,
        })
      }
    }
  }

  candidates
}

fn commands_of(reading: [Size], candidates: [Candidate], spoken: [Text]) -> List<Command> {
  spec phrases = candidates.map(candidate => candidate.phrase)
  proved require chain.covers(phrases, reading, spoken.size)
  claim uses_all_words(result, spoken) and follows(result, reading, candidates, spoken)
  claim terminates

  place = reading.size - 1
  Candidate { phrase, tool, parse } = candidates[reading.last() else return []]

  // allow(deep-input): a reading has at most one phrase for each word of the utterance
  var commands = commands_of(reading[..place], candidates, spoken[..phrase.start])
  commands.push(Command {
    place,
    tool,
    rule: parse.rule,
    words: spoken[phrase.start..phrase.end],
    slots: slots_of(parse),
  })

  commands
}

fn slots_of(parse: Parse) -> Map<Text, Value> {
  claim has_slots_of(result, parse)

  var slots = Map<Text, Value>()
  for slot in parse.slots {
    slots[slot.name] = match slot.value {
      :number(number) => :number(number)
      :name(name) => :name(name)
    }
  }

  slots
}
