// Splits an utterance into phrases, given every phrase that some tool has matched in it.
//
// A *reading* is a list of phrases, by their indexes, that covers the words with no gap or overlap.
// Its *score* is how many words it gives to the focused tool.

// One parse of the words from `start` up to `end`.
pub data Phrase { start: Size, end: Size, is_focused: Bool } where start < end

pub type Choice =
  | chosen(List<Size>)
  | tied(List<Size>, List<Size>)
  | unmatched(words_understood: Size)

pub spec fn covers(phrases: [Phrase], reading: [Size], word_count: Int) -> Bool {
  last = reading.last() else return word_count == 0
  phrase = phrases.get(last) else return false
  phrase.end == word_count and covers(phrases, reading[..reading.size - 1], phrase.start)
}

pub spec fn score(phrases: [Phrase], reading: [Size]) -> Int {
  last = reading.last() else return 0
  phrase = phrases.get(last) else return 0
  focused_words = if phrase.is_focused { phrase.end - phrase.start } else { 0 }
  score(phrases, reading[..reading.size - 1]) + focused_words
}

pub spec fn has_any(reading: [Size], is_wanted: [Bool]) -> Bool {
  any index in reading { is_wanted.get(index) == true }
}

pub fn choose(phrases: [Phrase], word_count: Size) -> Choice {
  // A reading is chosen only if it uses every word and beats every other reading.
  claim if result is :chosen(reading) {
    covers(phrases, reading, word_count) and every rival: List<Size> {
      if covers(phrases, rival, word_count) and rival != reading {
        score(phrases, rival) < score(phrases, reading)
      }
    }
  }

  // A tie is between two different readings that nothing beats.
  claim if result is :tied(first, second) {
    first != second
      and covers(phrases, first, word_count)
      and covers(phrases, second, word_count)
      and score(phrases, first) == score(phrases, second)
      and every rival: List<Size> {
        if covers(phrases, rival, word_count) { score(phrases, rival) <= score(phrases, first) }
      }
  }

  // The words are called unmatched only if they have no reading at all.
  claim if result is :unmatched(_) {
    every rival: List<Size> { not covers(phrases, rival, word_count) }
  }

  is_focused = phrases.map(phrase => phrase.is_focused)
  bests = best_of_each_prefix(phrases, is_focused, word_count)
  prove every reading: List<Size> {
    scored_words(phrases, is_focused, reading) == score(phrases, reading)
  }

  prove every rival: List<Size> {
    if covers(phrases, rival, word_count) {
      accounts_for(bests[word_count], rival, score(phrases, rival), false)
    }
  } by {
    no_reading_is_missed(phrases, is_focused, bests, rival, word_count)
  }

  best = bests[word_count] else return :unmatched(
    bests.find_last_where(prefix => prefix is not none) else panic("the empty prefix has a reading")
  )

  if best.tie is some(tie) { :tied(best.reading, tie) } else { :chosen(best.reading) }
}

// Finds a reading that has one of the wanted phrases, whatever its score.
pub fn reading_with_any(phrases: [Phrase], is_wanted: [Bool], word_count: Size) -> List<Size>? {
  require is_wanted.size == phrases.size
  claim match result {
    some(reading) => covers(phrases, reading, word_count) and has_any(reading, is_wanted)
    none => every reading: List<Size> {
      if covers(phrases, reading, word_count) { not has_any(reading, is_wanted) }
    }
  }

  if not is_wanted.has(true) { return none }

  // If only the wanted phrases score, the best reading has one whenever any reading does.
  bests = best_of_each_prefix(phrases, is_wanted, word_count)
  prove every reading: List<Size> {
    if covers(phrases, reading, word_count) and has_any(reading, is_wanted) {
      bests[word_count] is some(best) and best.score > 0
    }
  } by {
    only_wanted_phrases_score(phrases, is_wanted, reading, word_count)
    no_reading_is_missed(phrases, is_wanted, bests, reading, word_count)
  }

  best = try bests[word_count]
  proof only_wanted_phrases_score(phrases, is_wanted, best.reading, word_count)
  if best.score > 0 { best.reading } else { none }
}

// The best reading of some words, and another with the same score if there is one.
data Best { score: Int, reading: List<Size>, tie: List<Size>? }

// Item n of the result is about the first n words. Here a reading scores for the words of each
// phrase that `is_scored` picks.
fn best_of_each_prefix(phrases: [Phrase], is_scored: [Bool], word_count: Size) -> List<Best?> {
  claim result.size == word_count + 1 and is_settled(phrases, is_scored, result)

  var bests: List<Best?> = [Best { score: 0, reading: [], tie: none }]
  while bests.size <= word_count { bests.push(next_best(phrases, is_scored, bests)) }

  bests
}

// Finds the best reading of one more word than the last of `bests` has.
fn next_best(phrases: [Phrase], is_scored: [Bool], bests: [Best?]) -> Best? {
  proved require every end in 0..bests.size { is_sound(phrases, is_scored, bests[end], end) }
  claim is_sound(phrases, is_scored, result, bests.size)
  claim every index, phrase in phrases {
    if phrase.end == bests.size {
      has_tried(result, bests[phrase.start], phrase, is_scored, index)
    }
  }

  var best: Best? = none
  for index, phrase in phrases {
    // The leader ends in an earlier phrase, so a challenger that ties it is a different reading.
    invariant if best is some(leader) { leader.reading.last() is some(last) and last < index }

    if phrase.end == bests.size and bests[phrase.start] is some(prefix) {
      best = better(best, prefix.followed_by(phrases, is_scored, index))
    }
  }

  best
}

fn Best.followed_by(self, phrases: [Phrase], is_scored: [Bool], index: Size) -> Best {
  require index < phrases.size
  claim if is_sound(phrases, is_scored, self, phrases[index].start) {
    is_sound(phrases, is_scored, result, phrases[index].end)
  }

  phrase = phrases[index]
  Best {
    score: if is_scored[index] { @score + phrase.end - phrase.start } else { @score },
    reading: @reading + [index],
    tie: @tie.map(tie => tie + [index]),
  }
}

fn better(take so_far: Best?, take challenger: Best) -> Best {
  leader = so_far else return challenger
  if challenger.score > leader.score { return challenger }
  if challenger.score == leader.score { Best { ..leader, tie: challenger.reading } } else { leader }
}

// The rest of this file is the proof of `choose` and `reading_with_any`.

spec fn scored_words(phrases: [Phrase], is_scored: [Bool], reading: [Size]) -> Int {
  last = reading.last() else return 0
  phrase = phrases.get(last) else return 0
  words = if is_scored.get(last) == true { phrase.end - phrase.start } else { 0 }
  scored_words(phrases, is_scored, reading[..reading.size - 1]) + words
}

// The readings in `best` are real, and have its score.
spec fn is_sound(phrases: [Phrase], is_scored: [Bool], best: Best?, word_count: Int) -> Bool {
  found = best else return true
  covers(phrases, found.reading, word_count)
    and scored_words(phrases, is_scored, found.reading) == found.score
    and if found.tie is some(tie) {
      tie != found.reading
        and covers(phrases, tie, word_count)
        and scored_words(phrases, is_scored, tie) == found.score
    }
}

// `best` beats this rival, or is this rival, or knows that it has a tie.
spec fn accounts_for(best: Best?, rival: [Size], rival_score: Int, is_rival_tied: Bool) -> Bool {
  found = best else return false
  rival_score < found.score
    or (rival_score == found.score
      and (found.tie is not none or (found.reading == rival and not is_rival_tied)))
}

// `best` accounts for `prefix` followed by this phrase.
spec fn has_tried(
  best: Best?,
  prefix: Best?,
  phrase: Phrase,
  is_scored: [Bool],
  index: Size,
) -> Bool {
  before = prefix else return true
  words = if is_scored.get(index) == true { phrase.end - phrase.start } else { 0 }
  accounts_for(best, before.reading + [index], before.score + words, before.tie is not none)
}

spec fn is_settled(phrases: [Phrase], is_scored: [Bool], bests: [Best?]) -> Bool {
  bests.size >= 1
    and accounts_for(bests[0], [], 0, false)
    and every end in 0..bests.size { is_sound(phrases, is_scored, bests[end], end) }
    and every index: Size {
      if phrases.get(index) is some(phrase) and phrase.end < bests.size {
        has_tried(bests[phrase.end], bests[phrase.start], phrase, is_scored, index)
      }
    }
}

proof fn no_reading_is_missed(
  phrases: [Phrase],
  is_scored: [Bool],
  bests: [Best?],
  rival: [Size],
  word_count: Size,
) {
  require is_settled(phrases, is_scored, bests), word_count < bests.size
  claim if covers(phrases, rival, word_count) {
    accounts_for(bests[word_count], rival, scored_words(phrases, is_scored, rival), false)
  }

  if covers(phrases, rival, word_count) and rival.last() is some(last) {
    no_reading_is_missed(phrases, is_scored, bests, rival[..rival.size - 1], phrases[last].start)
  }
}

proof fn only_wanted_phrases_score(
  phrases: [Phrase],
  is_wanted: [Bool],
  reading: [Size],
  word_count: Int,
) {
  claim scored_words(phrases, is_wanted, reading) >= 0
  claim if covers(phrases, reading, word_count) {
    (scored_words(phrases, is_wanted, reading) > 0) == has_any(reading, is_wanted)
  }

  if reading.last() is some(last) and phrases.get(last) is some(phrase) {
    only_wanted_phrases_score(phrases, is_wanted, reading[..reading.size - 1], phrase.start)
  }
}
