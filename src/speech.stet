// Spoken words, and the English numbers among them.
import unicode

pub const max_number = 999_999_999

const below_twenty: List<Text> = [
  "zero", "one", "two", "three", "four", "five", "six", "seven", "eight", "nine", "ten", "eleven",
  "twelve", "thirteen", "fourteen", "fifteen", "sixteen", "seventeen", "eighteen", "nineteen",
]

const tens: List<Text> = [
  "twenty", "thirty", "forty", "fifty", "sixty", "seventy", "eighty", "ninety",
]

data Scale { word: Text, value: Int }

const all_scales: List<Scale> = [
  Scale { word: "million", value: 1_000_000 },
  Scale { word: "thousand", value: 1000 },
  Scale { word: "hundred", value: 100 },
]

// The punctuation that a recognizer adds as it writes sentences.
const marks = ascii_set(".,;:?!")

// Words can be compared by their keys, whatever their case and the marks at their ends. A *lone
// mark* is a word of nothing but marks, and has no key.
pub fn key(word: Str) -> Text? {
  // It depends only on what comes before the last run of marks.
  claim (result is none) == every byte in word.bytes { is_mark(byte) }
  claim every size in 1..=word.size {
    if not is_mark(word[size - 1]) and every i in size..word.size { is_mark(word[i]) } {
      word.slice(0, size) is some(bare) and result == unicode.name_key(bare)
    }
  }

  // The marks go first, since `name_key` turns a Greek question mark into a semicolon.
  bare = word.trim_end_chars(marks)
  if bare.is_empty() { none } else { unicode.name_key(bare) }
}

// How a word is written in a message. Its key won't do, since that turns "größer" into "grösser".
pub fn spelling(word: Str) -> Text {
  claim every size in 1..=word.size {
    if not is_mark(word[size - 1]) and every i in size..word.size { is_mark(word[i]) } {
      word.slice(0, size) is some(bare) and result == unicode.nfc(unicode.lower(bare))
    }
  }

  unicode.nfc(unicode.lower(word.trim_end_chars(marks)))
}

spec fn is_mark(byte: u8) -> Bool { byte is '.' | ',' | ';' | ':' | '?' | '!' }

// Splits text into words and returns their keys, passing over the lone marks.
pub fn keys_in(text: Str) -> List<Text> { unicode.words(text).filter_map(word => key(word)) }

// The words as they were written, with their capitals, accents and marks, and the lone marks too.
pub fn written_words(text: Str) -> List<Text> { unicode.words(text).map(word => "{word}") }

// A number, and the position after its last word.
pub data Number { value: Int, end: Size }

// Returns every number that begins at `start`. "twenty one" gives both 20 and 21, since "one" might
// begin the next command.
pub fn numbers_at(keys: [Text], start: Size) -> List<Number> {
  claim every number in result { number.end > start }

  first = keys.get(start) else return []
  if first == "zero" { return [Number { value: 0, end: start + 1 }] }
  if first.parse_digits(10) is some(value) and value <= max_number {
    return [Number { value, end: start + 1 }]
  }

  positive_numbers_at(keys, start, all_scales)
}

// For a proof, a number is whatever `numbers_at` finds.
pub spec fn is_number_at(keys: [Text], start: Size, number: Number) -> Bool {
  numbers_at(keys, start) returns _ and numbers_at(keys, start).has(number)
}

// Finds the numbers that use only these scales, which are in falling order.
fn positive_numbers_at(keys: [Text], start: Size, scales: [Scale]) -> List<Number> {
  claim every number in result { number.end > start }
  claim terminates

  scale = scales.first() else return below_hundred_at(keys, start)

  // allow(deep-input): there are only three scales
  counts = positive_numbers_at(keys, start, scales[1..])
  if not counts.any(count => keys.get(count.end) == scale.word) { return counts }

  var found = List<Number>()
  for count in counts {
    found.push(count)

    // "twelve hundred" is a number, but "twelve hundred thousand" isn't.
    if keys.get(count.end) != scale.word or count.value >= 1000 { continue }
    round = Number { value: count.value * scale.value, end: count.end + 1 }
    found.push(round)

    rest_start = if keys.get(round.end) == "and" { round.end + 1 } else { round.end }
    for rest in positive_numbers_at(keys, rest_start, scales[1..]) {
      if rest.value < scale.value {
        found.push(Number { value: round.value + rest.value, end: rest.end })
      }
    }
  }

  found
}

fn below_hundred_at(keys: [Text], start: Size) -> List<Number> {
  first = keys.get(start) else return []
  if below_twenty.find(first) is some(value) and value > 0 {
    return [Number { value, end: start + 1 }]
  }

  round = 20 + 10 * (tens.find(first) else return [])
  var found: List<Number> = [Number { value: round, end: start + 1 }]
  if keys.get(start + 1) is some(next)
      and below_twenty.find(next) is some(unit)
      and 1 <= unit <= 9 {
    found.push(Number { value: round + unit, end: start + 2 })
  }

  found
}
