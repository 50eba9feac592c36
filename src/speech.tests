import random
import ./numerals

expect keys_in("  Open\tREADME \u{a0}Cafe\u{301} ") == ["open", "readme", "café"]
expect keys_in(" ").is_empty()
expect keys_in("A. b, c; d: e? f! g?!...") == ["a", "b", "c", "d", "e", "f", "g"]
expect keys_in("... a , ?! b - .") == ["a", "b", "-"]

expect keys_in(".env, Main.py. 1,200 a.) a… a。")
  == [".env", "main.py", "1,200", "a.)", "a…", "a。"]

// A Greek question mark isn't a mark, though its key is a semicolon.
expect keys_in("a\u{37e} \u{37e}.") == ["a;", ";"]

fn values(text: Str) -> List<Int> {
  numbers_at(keys_in(text), 0).map(number => number.value).sorted()
}

expect values("zero five") == [0]
expect values("twenty one") == [20, 21]
expect values("twenty zero") == [20]
expect values("twenty ten") == [20]
expect values("one two") == [1]
expect values("one hundred and") == [1, 100]
expect values("one hundred zero") == [1, 100]
expect values("one hundred and five") == [1, 100, 105]
expect values("twelve hundred thousand") == [12, 1200]
expect values("one thousand twelve hundred") == [1, 1000, 1012]
expect values("one thousand two thousand") == [1, 1000, 1002]
expect values("42 hundred") == [42]
expect values("999999999") == [999_999_999]

test "other words aren't numbers" {
  expect values(each("", "hundred", "and one", "-1", "+1", "1000000000", "99999999999999999999"))
    .is_empty()
}

fn spell(number: Int, joiner: Str) -> Text {
  for (size, name) in [(1_000_000, "million"), (1000, "thousand"), (100, "hundred")] {
    if number < size { continue }
    round = "{spell(number / size, joiner)} {name}"
    return if number % size == 0 { round } else { round + joiner + spell(number % size, joiner) }
  }

  small = "zero one two three four five six seven eight nine ten eleven twelve thirteen fourteen "
    + "fifteen sixteen seventeen eighteen nineteen"
  if number < 20 { return small.words().list()[number] }
  ten = "- - twenty thirty forty fifty sixty seventy eighty ninety".words().list()[number / 10]
  if number % 10 == 0 { ten } else { "{ten} {spell(number % 10, joiner)}" }
}

fn reads_back(value: Int, joiner: Str) -> Bool {
  keys = keys_in("line {spell(value, joiner)}")
  numbers_at(keys, 1).filter(number => number.end == keys.size)
    == [Number { value, end: keys.size }]
}

type Speakable = Int where 0 <= it <= 999_999_999

test "a number that's spelled out reads back in one way" (value: Speakable, says_and: Bool) {
  expect reads_back(value, if says_and { " and " } else { " " })
}

test "so does every small number" {
  for value in 0..2100 { expect reads_back(value, " ") }
}

// The numbers that are found are just those that the first few words say, once each.
fn check_against_model(keys: [Text]) {
  var expected = List<Number>()
  for end in 1..=keys.size {
    if numerals.value_of(keys[..end]) is some(value) { expected.push(Number { value, end }) }
  }

  expect numbers_at(keys, 0).sorted_by(number => number.end) == expected
}

const number_words: List<Text> = [
  "zero", "one", "nine", "ten", "ninety", "hundred", "thousand", "million", "and",
]

test "no jumble of four number words is misread" {
  count = number_words.size
  for jumble in 0..count.pow(4) {
    check_against_model(List.filled_by(4, i => number_words[jumble / count.pow(i) % count]))
  }
}

test "nor is a long number with a word added, changed or left out" {
  var rng = random.new(1)
  for _ in 0..500 {
    var value = 0
    for _ in 0..1 + rng.below(9) { value = 10 * value + rng.below(2) * rng.below(10) }
    ways = numerals.spellings(value)
    var keys = keys_in(ways[rng.below(ways.size)])
    check_against_model(keys)

    (at, stray) = (rng.below(keys.size), number_words[rng.below(number_words.size)])
    match rng.below(3) {
      0 => keys.insert(at + 1, stray)
      1 => keys[at] = stray
      else => keys.remove(at)
    }

    check_against_model(keys)
  }
}
