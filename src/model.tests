// Compares the broker's decisions with a slow, plain model. The model writes out every phrase of
// every rule, and tries every way to join them. It shares no code with the matcher or the chain.
import random { Rng }
import ./decision { Contenders }
import ./numerals
import ./protocol { Command, Value }
import ./samples { grammar_of, said }

// A kind of slot, as a pattern writes it, and all that can be said for it.
data SlotKind { notation: Text, meanings: List<(Text, Value)> }

// What the random patterns are made from, besides a few plain words.
data Vocabulary { numbers: List<SlotKind>, names: List<(Text, Text)> }

// No other number up to 21 is ever spoken with this one.
fn small_vocabulary() -> Vocabulary {
  numbers = SlotKind {
    notation: "1..21",
    meanings: [("one", :number(1)), ("twenty", :number(20)), ("twenty one", :number(21))],
  }

  Vocabulary {
    numbers: [numbers],
    names: [("red", "a"), ("red one", "b"), ("up", "c"), ("up", "d")],
  }
}

fn large_vocabulary() -> Vocabulary {
  numbers = [0, 1, 19, 20, 99, 100, 120, 1000, 2100, 1_000_000].map(low => SlotKind {
    notation: "{low}..{low + 1}",
    meanings: [low, low + 1].flat_map(
      number => (numerals.spellings(number) + ["{number}"]).map(
        text => (text, Value.number(number))
      )
    ),
  })

  names: List<(Text, Text)> = [
    ("red one", "b"),
    ("red", "a"),
    ("red", "a"),
    ("red one up", "a"),
    ("go red", "c"),
    ("up up", "d"),
    ("up up", "e"),
    ("up up", "f"),
    ("up up go", "g"),
    ("hundred", "h"),
  ]
  Vocabulary { numbers, names }
}

data Saying { words: List<Text>, slots: Map<Text, Value> = Map() }

// A pattern's text, and all that it matches.
data Fragment { text: Text, sayings: List<Saying> }

fn slot_saying(text: Str, slot: Str, take value: Value) -> Saying {
  var saying = Saying { words: text.words().map(word => "{word}") }
  saying.slots[slot] = value
  saying
}

fn SlotKind.fragment(self, slot: Str) -> Fragment {
  Fragment {
    text: "<{slot}:{@notation}>",
    sayings: @meanings.map(((text, value)) => slot_saying(text, slot, value)),
  }
}

fn Vocabulary.random_atom(self, edit rng: Rng, slot: Str) -> Fragment {
  match rng.below(6) {
    0 => @numbers[rng.below(@numbers.size)].fragment(slot)
    1 => {
      meanings = @names.map(((say, value)) => (say, Value.string(value)))
      SlotKind { notation: "@names", meanings }.fragment(slot)
    }
    else => {
      word = ["go", "up", "one", "red"][rng.below(4)]
      Fragment { text: word, sayings: [Saying { words: [word] }] }
    }
  }
}

fn Vocabulary.random_part(self, edit rng: Rng, slot: Str, may_be_silent: Bool) -> Fragment {
  var part = @random_atom(edit rng, slot)
  if rng.below(4) == 0 {
    other = @random_atom(edit rng, slot).then(@random_atom(edit rng, "{slot}b"))
    part = Fragment { text: "({part.text} | {other.text})", sayings: part.sayings + other.sayings }
  }

  if not may_be_silent or rng.below(2) == 0 { return part }
  Fragment { text: "[{part.text}]", sayings: part.sayings + [Saying { words: [] }] }
}

fn Fragment.then(self, next: Fragment) -> Fragment {
  var sayings = List<Saying>()
  for first in @sayings {
    for second in next.sayings {
      var both = Saying { words: first.words + second.words, slots: first.slots }
      for slot, value in second.slots { both.slots[slot] = value }
      sayings.push(both)
    }
  }

  Fragment { text: "{@text} {next.text}", sayings }
}

fn Vocabulary.random_pattern(self, edit rng: Rng) -> Fragment {
  size = 1 + rng.below(3)
  required = rng.below(size)
  var pattern = @random_part(edit rng, "s0", required != 0)
  for i in 1..size {
    pattern = pattern.then(@random_part(edit rng, "s{i}", required != i))
  }

  pattern
}

// Returns some tools, and every command that they could be given under their focus.
fn Vocabulary.random_desk(self, edit rng: Rng) -> (Contenders, List<Command>) {
  var contenders = Contenders { focus: "tool{rng.below(4)}" }, commands = List<Command>()
  names = @names.map(((say, value)) => "{say} = {value}")
  for tool_number in 0..1 + rng.below(3) {
    tool = "tool{tool_number}"
    var rules = List<Text>()
    for rule_number in 0..1 + rng.below(2) {
      rule = "rule{rule_number}"
      pattern = @random_pattern(edit rng)
      needs_focus = rng.below(5) == 0
      rules.push(rule + (if needs_focus { "! = " } else { " = " }) + pattern.text)
      if needs_focus and contenders.focus != tool { continue }
      for saying in pattern.sayings {
        commands.push_unique(Command {
          place: 0,
          tool,
          rule,
          words: saying.words,
          slots: saying.slots,
        })
      }
    }

    contenders.tools[tool] =
      Frozen.of(grammar_of(rules.map(rule => rule[..]), names.map(name => name[..])))
  }

  (contenders, commands)
}

fn all_readings(commands: [Command], spoken: [Text], place: Size) -> List<List<Command>> {
  if spoken.is_empty() { return [[]] }
  var readings = List<List<Command>>()
  for command in commands {
    if spoken.first_items(command.words.size) != command.words { continue }
    for rest in all_readings(commands, spoken[command.words.size..], place + 1) {
      readings.push([Command { ..command, place }] + rest)
    }
  }

  readings
}

fn focused_words(reading: [Command], focus: Text?) -> Int {
  reading.sum(command => if focus == command.tool { command.words.size } else { 0 })
}

// Whether the focused tool gets each word.
fn focus_by_word(reading: [Command], focus: Text?) -> List<Bool> {
  reading.flat_map(command => command.words.map(_ => focus == command.tool))
}

// `taken` begins at the command's first word, and says which words the best gives to the focus.
fn is_cut_command(command: Command, taken: [Bool], focus: Text?) -> Bool {
  lost = taken[..command.words.size].count(is_taken => is_taken)
  focus != command.tool and 0 < lost < command.words.size
}

fn is_cut(reading: [Command], best: [Command], focus: Text?) -> Bool {
  taken = focus_by_word(best, focus)
  var start = 0
  for command in reading {
    if is_cut_command(command, taken[start..], focus) { return true }
    start += command.words.size
  }

  false
}

// Checks one random utterance, and returns the kind of outcome that it had.
fn compare(edit rng: Rng) -> Str {
  (contenders, commands) = small_vocabulary().random_desk(edit rng)
  var spoken = List<Text>()
  for _ in 0..1 + rng.below(3) {
    if rng.below(6) > 0 and rng.choice(commands) is some(command) {
      spoken.extend(command.words)
    } else {
      spoken.push(["go", "up", "one", "twenty"][rng.below(4)])
    }
  }

  spoken.truncate(6)  // The model takes exponential time.
  readings = all_readings(commands, spoken, 0)
  most = readings.map(reading => focused_words(reading, contenders.focus)).max()
  best = readings.filter(reading => most == focused_words(reading, contenders.focus))
  if best is [winner] {
    cut = readings.filter(reading => is_cut(reading, winner, contenders.focus))
    if not cut.is_empty() {
      expect contenders.decide(said(spoken.join(" "))) fails :ambiguous(report)
        and report.readings is [first, second]
        and first == winner
        and cut.has(second)
      return "cut"
    }
  }

  decided = contenders.decide(said(spoken.join(" "))) catch rejection {
    if rejection is :ambiguous(ambiguous) {
      expect ambiguous.readings is [first, second]
        and first != second
        and best.has(first)
        and best.has(second)
      return "ambiguous"
    }

    expect best.is_empty()
    var understood = spoken.size
    while all_readings(commands, spoken[..understood], 0).is_empty() { understood -= 1 }
    expect rejection is :unmatched(unmatched) and unmatched.understood == understood
    return "unmatched"
  }

  expect best == [decided]
  "accepted"
}

test "decisions agree with the model" {
  var rng = random.new(1), outcomes = Map<Text, Int>()
  for _ in 0..2000 { outcomes.increment(compare(edit rng)) }
  for outcome in ["accepted", "ambiguous", "unmatched"] { expect outcomes[outcome] > 200 }
  expect outcomes["cut"] > 20
}

// A long utterance has too many readings to list, so this model only counts the best, up to two.
data Tally { focused_words: Int, readings: Int }

// Item n of the result is about the first n words, and is none if they have no reading.
fn tally_readings(commands: [Command], spoken: [Text], focus: Text?) -> List<Tally?> {
  var arrivals = List.filled(spoken.size + 1, List<Tally>()), tallies = List<Tally?>()
  arrivals[0].push(Tally { focused_words: 0, readings: 1 })
  for start in 0..=spoken.size {
    most = arrivals[start].map(tally => tally.focused_words).max() else {
      tallies.push(none)
      continue
    }

    best = arrivals[start].filter(tally => tally.focused_words == most)
    readings = min(2, best.sum(tally => tally.readings))
    tallies.push(Tally { focused_words: most, readings })
    for command in commands {
      if spoken[start..].first_items(command.words.size) != command.words { continue }
      longer = Tally { focused_words: most + focused_words([command], focus), readings }
      arrivals[start + command.words.size].push(longer)
    }
  }

  tallies
}

// A command is in some reading if the words before it have a reading, and so do those after it.
fn has_cut_reading(commands: [Command], spoken: [Text], best: [Command], focus: Text?) -> Bool {
  taken = focus_by_word(best, focus)
  for start, before in tally_readings(commands, spoken, focus) {
    if before is none { continue }
    for command in commands {
      if spoken[start..].first_items(command.words.size) != command.words { continue }
      if not is_cut_command(command, taken[start..], focus) { continue }
      rest = spoken[start + command.words.size..]
      if tally_readings(commands, rest, focus)[rest.size] is not none { return true }
    }
  }

  false
}

fn check_is_reading(reading: [Command], commands: [Command], spoken: [Text]) {
  expect reading.flat_map(command => command.words) == spoken
  for place, command in reading {
    expect command.place == place and commands.has(Command { ..command, place: 0 })
  }
}

fn check_is_best(
  reading: [Command],
  commands: [Command],
  spoken: [Text],
  focus: Text?,
  best: Tally,
) {
  check_is_reading(reading, commands, spoken)
  expect focused_words(reading, focus) == best.focused_words
}

// Chains a few of the commands over and over, since many different ones would nearly always tie.
fn long_utterance(edit rng: Rng, commands: [Command]) -> List<Text> {
  favorites = List.filled_by(3, _ => rng.choice(commands)?.words else ["go"])
  size = 20 + rng.below(81)
  var spoken = List<Text>()
  loop {
    words = favorites[rng.below(3)]
    if spoken.size + words.size > size { break }
    spoken.extend(words)
  }

  if rng.below(4) == 0 and not spoken.is_empty() {
    spoken[rng.below(spoken.size)] = ["go", "one", "hundred", "and"][rng.below(4)]
  }

  spoken
}

fn compare_long(edit rng: Rng, vocabulary: Vocabulary) -> Str {
  (contenders, commands) = vocabulary.random_desk(edit rng)
  spoken = long_utterance(edit rng, commands)
  tallies = tally_readings(commands, spoken, contenders.focus)
  best = tallies[spoken.size] else {
    understood = tallies.find_last_where(tally => tally is not none)
    expect contenders.decide(said(spoken.join(" "))) fails :unmatched(report)
      and understood == report.understood
    return "unmatched"
  }

  decided = contenders.decide(said(spoken.join(" "))) catch :ambiguous(report) {
    [first, second] = report.readings else panic("a report has two readings")
    expect first != second
    check_is_best(first, commands, spoken, contenders.focus, best)
    if best.readings == 2 {
      check_is_best(second, commands, spoken, contenders.focus, best)
      return "ambiguous"
    }

    check_is_reading(second, commands, spoken)
    expect is_cut(second, first, contenders.focus)
    return "cut"
  }

  expect best.readings == 1
  check_is_best(decided, commands, spoken, contenders.focus, best)
  expect not has_cut_reading(commands, spoken, decided, contenders.focus)
  "accepted"
}

test "so do decisions on up to 100 words, with large numbers and names that sound alike" {
  vocabulary = large_vocabulary()
  var rng = random.new(2), outcomes = Map<Text, Int>()
  for _ in 0..500 { outcomes.increment(compare_long(edit rng, vocabulary)) }
  for outcome in ["accepted", "ambiguous", "unmatched"] { expect outcomes[outcome] > 50 }
  expect outcomes["cut"] > 5
}
