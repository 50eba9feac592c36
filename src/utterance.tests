import ./samples { said }

// Describes the dictation by its text, its count of words and its end.
fn dictated(text: Str, start: Size) -> Text {
  utterance = said(text)
  dictation = utterance.dictation_at(start) else return "nothing"
  marks = if dictation.has_final_marks { " with the final marks" } else { "" }
  "{dictation.text} ({dictation.word_count}) /{dictation.end}{marks}"
}

expect dictated("type  Hello,\tWorld!\u{a0}twenty one ", 1) == "Hello, World! twenty one (4) /5"
expect dictated("type Cafe\u{301}", 1) == "Cafe\u{301} (1) /2"
expect dictated("type a b UnQuote c unquote", 1) == "a b (2) /4"
expect dictated("type a b UnQuote c unquote", 4) == "c (1) /6"
expect dictated("type a unquote. unquoted", 1) == "a (1) /3"
expect dictated("type: a, .unquote unquoted.", 1) == "a, .unquote unquoted. (3) /4"
expect dictated(". type , a ; b ! unquote ?", 1) == ", a ; b ! (2) /4"
expect dictated("type a unquote ? b . .", 3) == "? b . . (1) /4 with the final marks"
expect dictated("type ? ! unquote a", 1) == "? ! (0) /2"
expect dictated("type ? !", 1) == "? ! (0) /1 with the final marks"
expect dictated("type ? !", 2) == "nothing"
expect dictated("type unquote a", 1) == "nothing"
expect dictated("type", 1) == "nothing"
