// Compares the broker's decisions with a slow, plain model. The model writes out every phrase of
// every rule, and tries every way to join them. It shares no code with the matcher or the chain.
import random { Rng }
import ./decision { Contenders }
import ./protocol { Command, Value }
import ./samples { grammar_of }

const names: List<Text> = ["red = a", "red one = b", "up = c", "up = d"]

data Saying { words: List<Text>, slots: Map<Text, Value> = Map() }

// A pattern's text, and all that it matches.
data Fragment { text: Text, sayings: List<Saying> }

fn slot_saying(text: Str, slot: Str, take value: Value) -> Saying {
  var saying = Saying { words: text.words().map(word => "{word}") }
  saying.slots[slot] = value
  saying
}

fn random_atom(edit rng: Rng, slot: Str) -> Fragment {
  match rng.below(6) {
    0 => Fragment {
      text: "<{slot}:1..21>",
      sayings: [("one", 1), ("twenty", 20), ("twenty one", 21)].map(
        ((text, number)) => slot_saying(text, slot, :number(number))
      ),
    }
    1 => Fragment {
      text: "<{slot}:@names>",
      sayings: [("red", "a"), ("red one", "b"), ("up", "c"), ("up", "d")].map(
        ((text, name)) => slot_saying(text, slot, :name(name))
      ),
    }
    else => {
      word = ["go", "up", "one", "red"][rng.below(4)]
      Fragment { text: word, sayings: [Saying { words: [word] }] }
    }
  }
}

fn random_part(edit rng: Rng, slot: Str, may_be_silent: Bool) -> Fragment {
  var part = random_atom(edit rng, slot)
  if rng.below(4) == 0 {
    other = random_atom(edit rng, slot).then(random_atom(edit rng, "{slot}b"))
    part = Fragment { text: "({part.text} | {other.text})", sayings: part.sayings + other.sayings }
  }

  if not may_be_silent or rng.below(2) == 0 { return part }
  Fragment { text: "[{part.text}]", sayings: part.sayings + [Saying { words: [] }] }
}

fn Fragment.then(self, next: Fragment) -> Fragment {
  var sayings = List<Saying>()
  for first in @sayings {
    for second in next.sayings {
      var both = Saying { words: first.words + second.words, slots: first.slots }
      for slot, value in second.slots { both.slots[slot] = value }
      sayings.push(both)
    }
  }

  Fragment { text: "{@text} {next.text}", sayings }
}

fn random_pattern(edit rng: Rng) -> Fragment {
  size = 1 + rng.below(3)
  required = rng.below(size)
  var pattern = random_part(edit rng, "s0", required != 0)
  for i in 1..size {
    pattern = pattern.then(random_part(edit rng, "s{i}", required != i))
  }

  pattern
}

// Returns some tools, and every command that they could be given under their focus.
fn random_desk(edit rng: Rng) -> (Contenders, List<Command>) {
  var contenders = Contenders { focus: "tool{rng.below(4)}" }, commands = List<Command>()
  for tool_number in 0..1 + rng.below(3) {
    tool = "tool{tool_number}"
    var rules = List<Text>()
    for rule_number in 0..1 + rng.below(2) {
      rule = "rule{rule_number}"
      pattern = random_pattern(edit rng)
      needs_focus = rng.below(5) == 0
      rules.push(rule + (if needs_focus { "! = " } else { " = " }) + pattern.text)
      if needs_focus and contenders.focus != tool { continue }
      for saying in pattern.sayings {
        commands.push_unique(Command {
          place: 0,
          tool,
          rule,
          words: saying.words,
          slots: saying.slots,
        })
      }
    }

    contenders.tools[tool] =
      Frozen.of(grammar_of(rules.map(rule => rule[..]), names.map(name => name[..])))
  }

  (contenders, commands)
}

fn all_readings(commands: [Command], spoken: [Text], place: Size) -> List<List<Command>> {
  if spoken.is_empty() { return [[]] }
  var readings = List<List<Command>>()
  for command in commands {
    if spoken.first_items(command.words.size) != command.words { continue }
    for rest in all_readings(commands, spoken[command.words.size..], place + 1) {
      readings.push([Command { ..command, place }] + rest)
    }
  }

  readings
}

fn focused_words(reading: [Command], focus: Text?) -> Int {
  reading.sum(command => if focus == command.tool { command.words.size } else { 0 })
}

// Checks one random utterance, and returns the kind of outcome that it had.
fn compare(edit rng: Rng) -> Str {
  (contenders, commands) = random_desk(edit rng)
  var spoken = List<Text>()
  for _ in 0..1 + rng.below(3) {
    if rng.below(6) > 0 and rng.choice(commands) is some(command) {
      spoken.extend(command.words)
    } else {
      spoken.push(["go", "up", "one", "twenty"][rng.below(4)])
    }
  }

  spoken.truncate(6)  // The model takes exponential time.
  readings = all_readings(commands, spoken, 0)
  most = readings.map(reading => focused_words(reading, contenders.focus)).max()
  best = readings.filter(reading => most == focused_words(reading, contenders.focus))
  decided = contenders.decide(spoken) catch rejection {
    if rejection is :ambiguous(ambiguous) {
      expect ambiguous.readings is [first, second]
        and first != second
        and best.has(first)
        and best.has(second)
      return "ambiguous"
    }

    expect best.is_empty()
    var understood = spoken.size
    while all_readings(commands, spoken[..understood], 0).is_empty() { understood -= 1 }
    expect rejection is :unmatched(unmatched) and unmatched.understood == understood
    return "unmatched"
  }

  expect best == [decided]
  "accepted"
}

test "decisions agree with the model" {
  var rng = random.new(1), outcomes = Map<Text, Int>()
  for _ in 0..2000 { outcomes.increment(compare(edit rng)) }
  for outcome in ["accepted", "ambiguous", "unmatched"] { expect outcomes[outcome] > 200 }
}
