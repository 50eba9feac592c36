// What was said, and what a text slot would take from each place in it.
import ./speech

const closing_word = "unquote"

// What a text slot takes. `word_count` leaves out its lone marks. `end` is the position after its
// last word, or after its "unquote". The *final marks* are the lone marks that follow the
// utterance's last word.
pub data Dictation { text: Text, word_count: Size, end: Size, has_final_marks: Bool }

// Marks by themselves count for more than nothing, and less than a word.
pub fn Dictation.half_words(self) -> Size { max(2 * @word_count, 1) }

// `written` is all that the recognizer wrote, split at whitespace. Each of its words that isn't a
// lone mark has a key for comparing, a spelling for a message's `words`, and a place in `written`.
// So only a text slot ever sees a lone mark. Each dictation is found just once, however many rules
// ask for it.
pub type Utterance {
  pub readonly written: List<Text>,
  pub readonly keys: List<Text>,
  pub readonly spellings: List<Text>,
  places: List<Size>,
  dictations: List<Dictation?>,
}
  claim are_keys_of(@written, @keys, @places)
  claim @spellings.size == @keys.size
    and every i, place in @places { @spellings[i] == speech.spelling(@written[place]) }
  claim @dictations.size == @keys.size + 1
  claim every start in 0..@dictations.size {
    every dictation: Dictation {
      (@dictations[start] == dictation) == is_dictation(@written, @keys, @places, start, dictation)
    }
  }

// These are the keys of all that's written, apart from the lone marks, once each and in order.
spec fn are_keys_of(written: [Text], keys: [Text], places: [Size]) -> Bool {
  places.size == keys.size
    and every i, place in places {
      place < written.size and speech.key(written[place]) == keys[i]
    }
    and every j in 0..places.size {
      every i in 0..j { places[i] < places[j] }
    }
    and every place, word in written { places.has(place) or speech.key(word) is none }
}

pub fn Utterance.new(take written: List<Text>) -> Utterance {
  claim result.written == old written

  var keys = List<Text>(), places = List<Size>()
  for place, word in written {
    keys.push(speech.key(word) else continue)
    places.push(place)
  }

  spellings = places.map(place => speech.spelling(written[place]))
  dictations = List.filled_by(keys.size + 1, start => find_dictation(written, keys, places, start))
  Utterance { written, keys: keys, spellings, places, dictations }
}

// The words from `start` up to `end`, and the lone marks between them.
pub fn Utterance.excerpt(self, start: Size, end: Size) -> Utterance {
  Utterance(@written[@places[start]..@places[end - 1] + 1])
}

// All that's written from the word at `start` on.
pub fn Utterance.rest(self, start: Size) -> Utterance { Utterance(@written[@places[start]..]) }

pub fn Utterance.dictation_at(self, start: Size) -> read Dictation? {
  claim every dictation: Dictation { (result == dictation) == @has_dictation(start, dictation) }

  try @dictations.get(start)
}

pub spec fn Utterance.has_dictation(self, start: Size, dictation: Dictation) -> Bool {
  is_dictation(@written, @keys, @places, start, dictation)
}

// It stops only at the first "unquote" or the end. Its text is all that was written between the
// word before it and there.
spec fn is_dictation(
  written: [Text],
  keys: [Text],
  places: [Size],
  start: Size,
  dictation: Dictation,
) -> Bool {
  stop = start + dictation.word_count
  if stop > keys.size or places.size != keys.size { return false }

  first = if start == 0 { 0 } else { places[start - 1] + 1 }
  after_last = places.get(stop) else written.size
  first < after_last <= written.size
    and every i in start..stop { keys[i] != "unquote" }
    and dictation.text == written[first..after_last].join(" ")
    and dictation.has_final_marks == (stop == keys.size and not places.has(written.size - 1))
    and if stop == keys.size {
      dictation.end == stop
    } else {
      keys[stop] == "unquote" and dictation.end == stop + 1
    }
}

fn find_dictation(written: [Text], keys: [Text], places: [Size], start: Size) -> Dictation? {
  rest = keys[start..]
  word_count = rest.find(closing_word) else rest.size
  stop = start + word_count
  first = if start == 0 { 0 } else { places[start - 1] + 1 }
  taken = written[first..(places.get(stop) else written.size)]
  if taken.is_empty() { return none }

  is_closed = stop < keys.size
  Dictation {
    text: taken.join(" "),
    word_count,
    end: if is_closed { stop + 1 } else { stop },
    has_final_marks: not is_closed and places.last() != written.size - 1,
  }
}
