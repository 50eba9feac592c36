// A model of English numbers. It goes from a number to its words, the other way from speech.stet.
const small = "zero one two three four five six seven eight nine ten eleven twelve thirteen "
  + "fourteen fifteen sixteen seventeen eighteen nineteen"

const tens = "- - twenty thirty forty fifty sixty seventy eighty ninety"

// Every way to say the number in words.
pub fn spellings(number: Int) -> List<Text> {
  if number < 20 { return [small.words().list()[number]] }
  if number < 100 {
    ten = tens.words().list()[number / 10]
    return [if number % 10 == 0 { ten } else { "{ten} {spellings(number % 10)[0]}" }]
  }

  if number >= 1_000_000 { return counted_in("million", 1_000_000, number) }

  // 1,200 is both "twelve hundred" and "one thousand two hundred".
  var ways = List<Text>()
  if number < 10_000 { ways += counted_in("hundred", 100, number) }
  if number >= 1000 { ways += counted_in("thousand", 1000, number) }
  ways
}

fn counted_in(unit: Str, size: Int, number: Int) -> List<Text> {
  rounds = spellings(number / size).map(count => "{count} {unit}")
  if number % size == 0 { return rounds }
  var ways = List<Text>()
  for rest in spellings(number % size) {
    for round in rounds { ways += ["{round} {rest}", "{round} and {rest}"] }
  }

  ways
}

// The number that these words say, if they say one.
pub fn value_of(words: [Text]) -> Int? {
  var total = 0, group = 0
  for word in words {
    match word {
      "million" => (total, group) = (total + group * 1_000_000, 0)
      "thousand" => (total, group) = (total + group * 1000, 0)
      "hundred" => group *= 100
      "and" => {}
      else =>
        group += small.words().list().find(word) else (10 * try tens.words().list().find(word))
    }

    if total + group > 999_999_999 { return none }
  }

  if spellings(total + group).has(words.join(" ")) { total + group } else { none }
}

expect spellings(21) == ["twenty one"]
expect spellings(105) == ["one hundred five", "one hundred and five"]

expect spellings(1200)
  == ["twelve hundred", "one thousand two hundred", "one thousand and two hundred"]
