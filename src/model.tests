// Compares the broker's decisions with a slow, plain model. The model writes out every phrase of
// every rule, and tries every way to join them. It shares no code with the matcher or the chain.
import random { Rng }
import ./decision { Contenders }
import ./numerals
import ./protocol { Command, Value }
import ./samples { grammar_of, said }

// A kind of slot, as a pattern writes it, and all that can be said for it.
data SlotKind { notation: Text, meanings: List<(Text, Value)> }

// What the random patterns are made from.
data Vocabulary {
  numbers: List<SlotKind>,
  names: List<(Text, Text)>,
  words: List<Text> = ["go", "up", "one", "red"],
  has_text: Bool = false,
  has_marks: Bool = false,  // in patterns, names and utterances
}

// No other number up to 21 is ever spoken with this one.
fn small_vocabulary() -> Vocabulary {
  numbers = SlotKind {
    notation: "1..21",
    meanings: [("one", :number(1)), ("twenty", :number(20)), ("twenty one", :number(21))],
  }

  Vocabulary {
    numbers: [numbers],
    names: [("red", "a"), ("red one", "b"), ("up", "c"), ("up", "d")],
  }
}

fn large_vocabulary() -> Vocabulary {
  numbers = [0, 1, 19, 20, 99, 100, 120, 1000, 2100, 1_000_000].map(low => SlotKind {
    notation: "{low}..{low + 1}",
    meanings: [low, low + 1].flat_map(
      number => (numerals.spellings(number) + ["{number}"]).map(
        text => (text, Value.number(number))
      )
    ),
  })

  names: List<(Text, Text)> = [
    ("red one", "b"),
    ("red", "a"),
    ("red", "a"),
    ("red one up", "a"),
    ("go red", "c"),
    ("up up", "d"),
    ("up up", "e"),
    ("up up", "f"),
    ("up up go", "g"),
    ("hundred", "h"),
  ]
  Vocabulary { numbers, names }
}

// It has few words, so that one tool's rules often match the same ones.
fn dictating_vocabulary() -> Vocabulary {
  Vocabulary {
    ..small_vocabulary(),
    names: [("go", "go"), ("up", "c"), ("up", "d"), ("up unquote", "up")],
    words: ["go", "go", "up", "up", "unquote"],
    has_text: true,
  }
}

// A text slot is written as one word, such as "<s1", until there's an utterance to fill it from.
data Saying { words: List<Text>, slots: Map<Text, Value> = Map() }

// A pattern's text, and all that it matches.
data Fragment { text: Text, sayings: List<Saying> }

fn slot_saying(text: Str, slot: Str, take value: Value) -> Saying {
  var saying = Saying { words: text.words().map(word => "{word}") }
  saying.slots[slot] = value
  saying
}

fn SlotKind.fragment(self, slot: Str) -> Fragment {
  Fragment {
    text: "<{slot}:{@notation}>",
    sayings: @meanings.map(((text, value)) => slot_saying(text, slot, value)),
  }
}

fn Vocabulary.random_atom(self, edit rng: Rng, slot: Str) -> Fragment {
  match rng.below(if @has_text { 9 } else { 6 }) {
    0 => @numbers[rng.below(@numbers.size)].fragment(slot)
    1 => {
      meanings = @names.map(((say, value)) => (say, Value.string(value)))
      SlotKind { notation: "@names", meanings }.fragment(slot)
    }
    6..=8 => Fragment { text: "<{slot}:text>", sayings: [Saying { words: ["<{slot}"] }] }
    else => {
      word = @words[rng.below(@words.size)]
      text = if @has_marks { with_marks(edit rng, word) } else { word }
      Fragment { text, sayings: [Saying { words: [word] }] }
    }
  }
}

fn Vocabulary.random_part(self, edit rng: Rng, slot: Str, may_be_silent: Bool) -> Fragment {
  var part = @random_atom(edit rng, slot)
  if rng.below(4) == 0 {
    other = @random_atom(edit rng, slot).then(@random_atom(edit rng, "{slot}b"))
    part = Fragment { text: "({part.text} | {other.text})", sayings: part.sayings + other.sayings }
  }

  if not may_be_silent or rng.below(2) == 0 { return part }
  Fragment { text: "[{part.text}]", sayings: part.sayings + [Saying { words: [] }] }
}

fn Fragment.then(self, next: Fragment) -> Fragment {
  var sayings = List<Saying>()
  for first in @sayings {
    for second in next.sayings {
      var both = Saying { words: first.words + second.words, slots: first.slots }
      for slot, value in second.slots { both.slots[slot] = value }
      sayings.push(both)
    }
  }

  Fragment { text: "{@text} {next.text}", sayings }
}

fn Vocabulary.random_pattern(self, edit rng: Rng) -> Fragment {
  size = 1 + rng.below(3)
  required = rng.below(size)
  var pattern = @random_part(edit rng, "s0", required != 0)
  for i in 1..size {
    pattern = pattern.then(@random_part(edit rng, "s{i}", required != i))
  }

  if not pattern.sayings.any(saying => saying.words[0].starts_with("<")) { return pattern }
  Fragment { text: "go", sayings: [Saying { words: ["go"] }] }.then(pattern)
}

// Returns some tools, and every command that they could be given under their focus.
fn Vocabulary.random_desk(self, edit rng: Rng) -> (Contenders, List<Command>) {
  var contenders = Contenders { focus: "tool{rng.below(4)}" }, commands = List<Command>()
  names = @names.map(((say, value)) => {
    written = @punctuate(edit rng, say.words().map(word => "{word}"))
    "{written.join(" ")} = {value}"
  })

  for tool_number in 0..1 + rng.below(3) {
    tool = "tool{tool_number}"
    var rules = List<Text>()
    for rule_number in 0..1 + rng.below(2) {
      rule = "rule{rule_number}"
      pattern = @random_pattern(edit rng)
      needs_focus = rng.below(5) == 0
      rules.push(rule + (if needs_focus { "! = " } else { " = " }) + pattern.text)
      if needs_focus and contenders.focus != tool { continue }
      for saying in pattern.sayings {
        commands.push_unique(Command {
          place: 0,
          tool,
          rule,
          words: saying.words,
          slots: saying.slots,
        })
      }
    }

    contenders.tools[tool] =
      Frozen.of(grammar_of(rules.map(rule => rule[..]), names.map(name => name[..])))
  }

  (contenders, commands)
}

fn plain(word: Str) -> Text {
  var letters = word.lower_ascii()
  while letters.bytes.last() is some('.' | ',' | ';' | ':' | '?' | '!') { _ = letters.pop() }
  letters
}

fn plain_words(written: [Text]) -> List<Text> {
  written.map(word => plain(word)).filter(word => word != "")
}

const sample_marks: List<Text> = [".", ",", ";", ":", "?", "!", "?!", "..."]

fn with_marks(edit rng: Rng, word: Str) -> Text {
  if rng.below(3) == 0 { word + sample_marks[rng.below(sample_marks.size)] } else { word }
}

// Puts marks at the ends of some words, and before, between and after them.
fn Vocabulary.punctuate(self, edit rng: Rng, words: [Text]) -> List<Text> {
  if not @has_marks { return words }
  var written = List<Text>()
  for word in words {
    written += [with_marks(edit rng, ""), with_marks(edit rng, word)]
  }

  written.push(with_marks(edit rng, ""))
  written.filter(word => word != "")
}

// One way to match some words, and how many of them it puts into text slots.
data Way { command: Command, dictated: F64 }

// Matches a command with the start of these words, which go on to the end of the utterance.
fn way_to_match(template: Command, written: [Text]) -> Way? {
  var way = Way { command: Command { ..template, words: [] }, dictated: 0.0 }, rest = written
  for expected in template.words {
    slot = expected.strip_prefix("<") else {
      while plain(try rest.first()) == "" { rest = rest[1..] }
      if plain(rest[0]) != expected { return none }
      way.command.words.push(expected)
      rest = rest[1..]
      continue
    }

    var taken = List<Text>()
    while rest.first() is some(word) {
      rest = rest[1..]
      way.command.words += plain_words([word])
      if plain(word) == "unquote" { break }
      taken.push(word)
    }

    if taken.is_empty() { return none }
    way.command.slots[slot] = :string(taken.join(" "))
    way.dictated += max(F64(plain_words(taken).size), 0.5)
  }

  way
}

fn Way.displaces(self, other: Way) -> Bool {
  @command.tool == other.command.tool
    and @command.words == other.command.words
    and @dictated < other.dictated
}

// Item n of the result has the commands that can begin after the first n words.
fn options_in(written: [Text], templates: [Command]) -> List<List<Command>> {
  starts = List.filled_by(written.size, i => i).filter(i => plain(written[i]) != "")
  starts.map(start => {
    ways = templates.filter_map(template => way_to_match(template, written[start..]))
    var commands = List<Command>()
    for way in ways {
      if not ways.any(other => other.displaces(way)) { commands.push_unique(way.command) }
    }

    commands
  })
}

// Puts a few words in place of each text slot, and usually an "unquote".
fn Vocabulary.speak(self, edit rng: Rng, template: [Text]) -> List<Text> {
  var written = List<Text>()
  for word in template {
    if not word.starts_with("<") {
      written.push(word)
      continue
    }

    for _ in 0..1 + rng.below(2) {
      written.push(["go", "Go", "up", "Hi!", "?", "."][rng.below(if @has_marks { 6 } else { 4 })])
    }

    if rng.below(4) > 0 { written.push(["unquote", "Unquote"][rng.below(2)]) }
  }

  written
}

fn all_readings(options: [List<Command>], place: Size) -> List<List<Command>> {
  if options.is_empty() { return [[]] }
  var readings = List<List<Command>>()
  for command in options[0] {
    if command.words.size > options.size { continue }
    for rest in all_readings(options[command.words.size..], place + 1) {
      readings.push([Command { ..command, place }] + rest)
    }
  }

  readings
}

fn focused_words(reading: [Command], focus: Text?) -> Int {
  reading.sum(command => if focus == command.tool { command.words.size } else { 0 })
}

// Whether the focused tool gets each word.
fn focus_by_word(reading: [Command], focus: Text?) -> List<Bool> {
  reading.flat_map(command => command.words.map(_ => focus == command.tool))
}

// `taken` begins at the command's first word, and says which words the best gives to the focus.
fn is_cut_command(command: Command, taken: [Bool], focus: Text?) -> Bool {
  lost = taken[..command.words.size].count(is_taken => is_taken)
  focus != command.tool and 0 < lost < command.words.size
}

fn is_cut(reading: [Command], best: [Command], focus: Text?) -> Bool {
  taken = focus_by_word(best, focus)
  var start = 0
  for command in reading {
    if is_cut_command(command, taken[start..], focus) { return true }
    start += command.words.size
  }

  false
}

// Checks one random utterance, and returns the kind of outcome that it had.
fn compare(edit rng: Rng, vocabulary: Vocabulary, max_words: Size) -> Str {
  (contenders, commands) = vocabulary.random_desk(edit rng)
  var written = List<Text>()
  for _ in 0..1 + rng.below(3) {
    if rng.below(6) > 0 and rng.choice(commands) is some(command) {
      written.extend(vocabulary.speak(edit rng, command.words))
    } else {
      written.push(["go", "up", "one", "twenty"][rng.below(4)])
    }
  }

  written.truncate(max_words)  // The model takes exponential time.
  written = vocabulary.punctuate(edit rng, written)
  options = options_in(written, commands)
  readings = all_readings(options, 0)
  most = readings.map(reading => focused_words(reading, contenders.focus)).max()
  best = readings.filter(reading => most == focused_words(reading, contenders.focus))
  if best is [winner] {
    cut = readings.filter(reading => is_cut(reading, winner, contenders.focus))
    if not cut.is_empty() {
      expect contenders.decide(said(written.join(" "))) fails :ambiguous(report)
        and report.readings is [first, second]
        and first == winner
        and cut.has(second)
      return "cut"
    }
  }

  decided = contenders.decide(said(written.join(" "))) catch rejection {
    if rejection is :ambiguous(ambiguous) {
      expect ambiguous.readings is [first, second]
        and first != second
        and best.has(first)
        and best.has(second)
      return "ambiguous"
    }

    expect best.is_empty()
    var understood = options.size
    while all_readings(options[..understood], 0).is_empty() { understood -= 1 }
    expect rejection is :unmatched(unmatched) and unmatched.understood == understood
    return "unmatched"
  }

  expect best == [decided]
  "accepted"
}

test "decisions agree with the model" {
  var rng = random.new(1), outcomes = Map<Text, Int>()
  for _ in 0..2000 { outcomes.increment(compare(edit rng, small_vocabulary(), 6)) }
  for outcome in ["accepted", "ambiguous", "unmatched"] { expect outcomes[outcome] > 200 }
  expect outcomes["cut"] > 20
}

test "so do decisions with text slots" {
  var rng = random.new(3), outcomes = Map<Text, Int>()
  for _ in 0..4000 {
    outcomes.increment(compare(edit rng, dictating_vocabulary(), 8))
  }

  for outcome in ["accepted", "ambiguous", "unmatched"] { expect outcomes[outcome] > 400 }
  expect outcomes["cut"] > 40
}

test "so do decisions with marks" {
  vocabulary = Vocabulary { ..each(small_vocabulary(), dictating_vocabulary()), has_marks: true }
  var rng = random.new(5), outcomes = Map<Text, Int>()
  for _ in 0..2000 { outcomes.increment(compare(edit rng, vocabulary, 7)) }
  for outcome in ["accepted", "ambiguous", "unmatched"] { expect outcomes[outcome] > 200 }
  expect outcomes["cut"] > 20
}

// A long utterance has too many readings to list, so this model only counts the best, up to two.
data Tally { focused_words: Int, readings: Int }

// Item n of the result is about the first n words, and is none if they have no reading.
fn tally_readings(options: [List<Command>], focus: Text?) -> List<Tally?> {
  var arrivals = List.filled(options.size + 1, List<Tally>()), tallies = List<Tally?>()
  arrivals[0].push(Tally { focused_words: 0, readings: 1 })
  for start in 0..=options.size {
    most = arrivals[start].map(tally => tally.focused_words).max() else {
      tallies.push(none)
      continue
    }

    best = arrivals[start].filter(tally => tally.focused_words == most)
    readings = min(2, best.sum(tally => tally.readings))
    tallies.push(Tally { focused_words: most, readings })
    if start == options.size { break }
    for command in options[start] {
      longer = Tally { focused_words: most + focused_words([command], focus), readings }
      arrivals[start + command.words.size].push(longer)
    }
  }

  tallies
}

// A command is in some reading if the words before it have a reading, and so do those after it.
fn has_cut_reading(options: [List<Command>], best: [Command], focus: Text?) -> Bool {
  taken = focus_by_word(best, focus)
  for start, before in tally_readings(options, focus) {
    if before is none { continue }
    if start == options.size { break }
    for command in options[start] {
      if not is_cut_command(command, taken[start..], focus) { continue }
      rest = options[start + command.words.size..]
      if tally_readings(rest, focus)[rest.size] is not none { return true }
    }
  }

  false
}

fn check_is_reading(reading: [Command], options: [List<Command>], written: [Text]) {
  expect reading.flat_map(command => command.words) == plain_words(written)
  var start = 0
  for place, command in reading {
    expect command.place == place and options[start].has(Command { ..command, place: 0 })
    start += command.words.size
  }
}

fn check_is_best(
  reading: [Command],
  options: [List<Command>],
  written: [Text],
  focus: Text?,
  best: Tally,
) {
  check_is_reading(reading, options, written)
  expect focused_words(reading, focus) == best.focused_words
}

// Chains a few of the commands over and over, since many different ones would nearly always tie.
fn Vocabulary.long_utterance(self, edit rng: Rng, commands: [Command]) -> List<Text> {
  favorites = List.filled_by(3, _ => rng.choice(commands)?.words else ["go"])
  size = 20 + rng.below(81)
  var written = List<Text>()
  loop {
    words = @speak(edit rng, favorites[rng.below(3)])
    if written.size + words.size > size { break }
    written.extend(words)
  }

  if rng.below(4) == 0 and not written.is_empty() {
    written[rng.below(written.size)] = ["go", "one", "hundred", "and"][rng.below(4)]
  }

  written
}

fn compare_long(edit rng: Rng, vocabulary: Vocabulary) -> Str {
  (contenders, commands) = vocabulary.random_desk(edit rng)
  written = vocabulary.punctuate(edit rng, vocabulary.long_utterance(edit rng, commands))
  options = options_in(written, commands)
  tallies = tally_readings(options, contenders.focus)
  best = tallies[options.size] else {
    understood = tallies.find_last_where(tally => tally is not none)
    expect contenders.decide(said(written.join(" "))) fails :unmatched(report)
      and understood == report.understood
    return "unmatched"
  }

  decided = contenders.decide(said(written.join(" "))) catch :ambiguous(report) {
    [first, second] = report.readings else panic("a report has two readings")
    expect first != second
    check_is_best(first, options, written, contenders.focus, best)
    if best.readings == 2 {
      check_is_best(second, options, written, contenders.focus, best)
      return "ambiguous"
    }

    check_is_reading(second, options, written)
    expect is_cut(second, first, contenders.focus)
    return "cut"
  }

  expect best.readings == 1
  check_is_best(decided, options, written, contenders.focus, best)
  expect not has_cut_reading(options, decided, contenders.focus)
  "accepted"
}

test "so do decisions on up to 100 words, with large numbers and names that sound alike" {
  vocabulary = large_vocabulary()
  var rng = random.new(2), outcomes = Map<Text, Int>()
  for _ in 0..500 { outcomes.increment(compare_long(edit rng, vocabulary)) }
  for outcome in ["accepted", "ambiguous", "unmatched"] { expect outcomes[outcome] > 50 }
  expect outcomes["cut"] > 5
}

test "so do decisions on up to 100 words, with text slots" {
  var rng = random.new(4), outcomes = Map<Text, Int>()
  for _ in 0..1000 {
    outcomes.increment(compare_long(edit rng, dictating_vocabulary()))
  }

  for outcome in ["accepted", "ambiguous", "unmatched"] { expect outcomes[outcome] > 50 }
  expect outcomes["cut"] > 5
}

test "so do decisions on up to 100 words, with marks" {
  vocabulary = Vocabulary { ..each(large_vocabulary(), dictating_vocabulary()), has_marks: true }
  var rng = random.new(6), outcomes = Map<Text, Int>()
  for _ in 0..250 { outcomes.increment(compare_long(edit rng, vocabulary)) }
  for outcome in ["accepted", "ambiguous", "unmatched"] { expect outcomes[outcome] > 15 }
}
