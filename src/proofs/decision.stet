// Why the best reading of the candidates that were found is the best of all. Where a reading has a
// candidate that was dropped, either of two others can stand in for it, and so it has a tie.
part of decision

spec fn accounts_for(found: [Candidate], candidate: Candidate) -> Bool {
  found.has(candidate) or any first in found {
    any second in found {
      first != second and first.phrase == candidate.phrase and second.phrase == candidate.phrase
    }
  }
}

spec fn has_no_repeats(found: [Candidate]) -> Bool {
  every j in 0..found.size {
    every i in 0..j { found[i] != found[j] }
  }
}

spec fn Contenders.is_summed_up_by(self, found: [Candidate], spoken: Utterance) -> Bool {
  has_no_repeats(found)
    and every candidate in found { @allows(candidate, spoken) }
    and every candidate: Candidate {
      if @allows(candidate, spoken) { accounts_for(found, candidate) }
    }
}

spec fn is_from(candidate: Candidate, tool: Str, start: Size, is_focused: Bool) -> Bool {
  phrase = candidate.phrase
  candidate.tool == tool
    and phrase.start == start
    and phrase.end == candidate.parse.end
    and phrase.is_focused == is_focused
}

spec fn phrases_of(found: [Candidate]) -> [Phrase] { found.map(candidate => candidate.phrase) }

spec fn picked(found: [Candidate], indexes: [Size]) -> [Candidate] {
  claim if every index in indexes { index < found.size } {
    result.size == indexes.size and every place, index in indexes { result[place] == found[index] }
  }

  last = indexes.last() else return []
  candidate = found.get(last) else return []
  picked(found, indexes[..indexes.size - 1]) + [candidate]
}

spec fn first_stand_in(found: [Candidate], candidate: Candidate) -> Size {
  Size.of(
    found.find(candidate) else found.find_where(other => other.phrase == candidate.phrase) else 0
  ) else 0
}

spec fn last_stand_in(found: [Candidate], candidate: Candidate) -> Size {
  Size.of(
    found.find(candidate)
      else found.find_last_where(other => other.phrase == candidate.phrase)
      else 0
  ) else 0
}

proof fn same_phrases_score_alike(
  phrases: [Phrase],
  indexes: [Size],
  reading: [Candidate],
  word_count: Int,
) {
  require indexes.size == reading.size
  require every place, index in indexes { phrases.get(index) == reading[place].phrase }
  claim chain.covers(phrases, indexes, word_count) == covers(reading, word_count)
  claim chain.score(phrases, indexes) == focused_words(reading)

  if reading.last() is some(last) {
    place = reading.size - 1
    same_phrases_score_alike(phrases, indexes[..place], reading[..place], last.phrase.start)
  }
}

proof fn indexes_are_in_range(phrases: [Phrase], indexes: [Size], word_count: Int) {
  require chain.covers(phrases, indexes, word_count)
  claim every index in indexes { index < phrases.size }

  if indexes.last() is some(last) {
    indexes_are_in_range(phrases, indexes[..indexes.size - 1], phrases[last].start)
  }
}

proof fn found_reading_is_real(
  contenders: Contenders,
  found: [Candidate],
  indexes: [Size],
  spoken: Utterance,
) {
  require contenders.is_summed_up_by(found, spoken)
  require chain.covers(phrases_of(found), indexes, spoken.keys.size)
  claim every index in indexes { index < found.size }
  claim contenders.is_reading(picked(found, indexes), spoken)
  claim focused_words(picked(found, indexes)) == chain.score(phrases_of(found), indexes)

  indexes_are_in_range(phrases_of(found), indexes, spoken.keys.size)
  same_phrases_score_alike(phrases_of(found), indexes, picked(found, indexes), spoken.keys.size)
}

proof fn real_reading_is_found_or_tied(
  contenders: Contenders,
  found: [Candidate],
  reading: [Candidate],
  spoken: Utterance,
) {
  require found.size <= 1 << 56
  require contenders.is_summed_up_by(found, spoken), contenders.is_reading(reading, spoken)

  spec phrases = phrases_of(found)
  spec first = reading.map(candidate => first_stand_in(found, candidate))
  spec second = reading.map(candidate => last_stand_in(found, candidate))
  claim chain.covers(phrases, first, spoken.keys.size)
    and chain.score(phrases, first) == focused_words(reading)
  claim chain.covers(phrases, second, spoken.keys.size)
    and chain.score(phrases, second) == focused_words(reading)
  claim first != second or picked(found, first) == reading
  claim every place, candidate in reading { phrases.get(first[place]) == candidate.phrase }

  prove every candidate in reading {
    first_stand_in(found, candidate) != last_stand_in(found, candidate)
      or found.get(first_stand_in(found, candidate)) == candidate
  }

  same_phrases_score_alike(phrases, first, reading, spoken.keys.size)
  same_phrases_score_alike(phrases, second, reading, spoken.keys.size)
}

// Its phrases don't overlap.
proof fn no_reading_cuts_itself(reading: [Candidate], word_count: Int) {
  require covers(reading, word_count)
  claim every candidate in reading { candidate.phrase.end <= word_count }
  claim every j in 0..reading.size {
    every i in 0..j { reading[i].phrase.end <= reading[j].phrase.start }
  }

  claim not cuts(reading, reading)

  if reading.last() is some(last) {
    no_reading_cuts_itself(reading[..reading.size - 1], last.phrase.start)
  }
}
