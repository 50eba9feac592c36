// What was said, and what a text slot would take from each place in it.

const closing_word = "unquote"

// What a text slot takes. `end` is the position after its last word, or after its "unquote".
pub data Dictation { text: Text, word_count: Size, end: Size }

// `words` are for comparing, and `written` are the same words as the recognizer wrote them. Each
// dictation is found just once, however many rules ask for it.
pub type Utterance {
  pub readonly words: List<Text>,
  pub readonly written: List<Text>,
  dictations: List<Dictation?>,
}
  claim @written.size == @words.size and @dictations.size == @words.size
  claim every start in 0..@words.size {
    every dictation: Dictation {
      (@dictations[start] == dictation) == is_dictation(@words, @written, start, dictation)
    }
  }

pub fn Utterance.new(take words: List<Text>, take written: List<Text>) -> Utterance {
  require words.size == written.size
  claim result.words == old words and result.written == old written

  dictations = List.filled_by(words.size, start => find_dictation(words, written, start))
  Utterance { words, written, dictations }
}

pub fn Utterance.dictation_at(self, start: Size) -> read Dictation? {
  claim every dictation: Dictation {
    (result == dictation) == is_dictation(@words, @written, start, dictation)
  }

  try @dictations.get(start)
}

// It has one or more words, as they were written, and stops only at the first "unquote" or the end.
pub spec fn is_dictation(
  words: [Text],
  written: [Text],
  start: Size,
  dictation: Dictation,
) -> Bool {
  stop = start + dictation.word_count
  start < stop <= words.size
    and written.size == words.size
    and every i in start..stop { words[i] != "unquote" }
    and dictation.text == written[start..stop].join(" ")
    and if stop == words.size {
      dictation.end == stop
    } else {
      words[stop] == "unquote" and dictation.end == stop + 1
    }
}

fn find_dictation(words: [Text], written: [Text], start: Size) -> Dictation? {
  rest = words[start..]
  word_count = rest.find(closing_word) else rest.size
  if word_count == 0 { return none }

  stop = start + word_count
  Dictation {
    text: written[start..stop].join(" "),
    word_count,
    end: if stop < words.size { stop + 1 } else { stop },
  }
}
