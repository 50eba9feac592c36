// The notation for a rule's phrases, such as `(go | jump) [to] line <line:number>`.
import scan { ParseError, Scanner }
import ./speech

pub type Pattern =
  | word(key: Text)
  | number(slot: Text, low: Int, high: Int)
  | name(slot: Text, list: Text)
  | text(slot: Text)
  | sequence(List<Pattern>)
  | choice(List<Pattern>)

const nothing: Pattern = :sequence([])
const label_letters = ascii_set_where(c => c is 'a'..='z' | 'A'..='Z' | '0'..='9' | '_' | '-')
const digits = ascii_set("0123456789")

// Every phrase of the result has at least one word, doesn't begin with a text slot, and fills no
// slot twice.
pub fn parse(text: Str) -> Pattern fails ParseError {
  var input = scan.new(text)
  pattern = parse_choice(edit input) catch TooDeep(_) {
    fail input.error("the brackets are nested too deeply")
  }

  input.expect_end()
  if pattern.can_be_silent() { fail input.error_at(0, "a phrase needs at least one word") }

  // Every misheard utterance would match such a phrase.
  if pattern.can_begin_with_text() {
    fail input.error_at(0, "a phrase can't begin with a text slot")
  }

  pattern
}

fn parse_choice(edit input: Scanner) -> Pattern {
  max_depth 32

  var options: List<Pattern> = [parse_sequence(edit input)]
  while input.eat_token("|") { options.push(parse_sequence(edit input)) }
  if options.size == 1 { options.remove(0) } else { :choice(options) }
}

fn parse_sequence(edit input: Scanner) -> Pattern {
  var parts = List<Pattern>(), filled = Set<Text>()
  loop {
    _ = input.eat_chars_while(c => c.is_space())
    if not parts.is_empty() and input.peek() is none | some('|' | ')' | ']') { break }

    start = input.offset()
    part = parse_part(edit input)
    for slot in part.slots() {
      if not filled.add(slot) {
        fail input.error_at(start, "the slot {slot} is filled twice")
      }
    }

    parts.push(part)
  }

  if parts.size == 1 { parts.remove(0) } else { :sequence(parts) }
}

fn parse_part(edit input: Scanner) -> Pattern {
  if input.eat("(") {
    group = parse_choice(edit input)
    input.expect_token(")")
    return group
  }

  if input.eat("[") {
    optional = parse_choice(edit input)
    input.expect_token("]")
    return :choice([optional, nothing])
  }

  if input.eat("<") {
    slot = parse_slot(edit input)
    input.expect_token(">")
    return slot
  }

  start = input.offset()
  word = input.eat_chars_while(
    c => not c.is_space() and c is not '(' | ')' | '[' | ']' | '<' | '>' | '|'
  )
  if word.is_empty() { fail input.error("expected a word, a slot or a bracket") }
  :word(speech.key(word) else fail input.error_at(start, "a word can't be nothing but marks"))
}

// Reads `count:number`, `count:1..99`, `file:@files` or `message:text`.
fn parse_slot(edit input: Scanner) -> Pattern {
  slot = parse_label(edit input, "slot")
  input.expect_token(":")
  if input.eat_token("@") { return :name(slot, parse_label(edit input, "list")) }
  if input.eat_keyword("number", label_letters) { return :number(slot, 0, speech.max_number) }
  if input.eat_keyword("text", label_letters) { return :text(slot) }

  start = input.offset()
  low = input.eat_word(digits).to_int()
    else fail input.error_at(start, "expected number, text, LOW..HIGH or @LIST")
  input.expect_token("..")
  if input.eat_word(digits).to_int() is some(high) and low <= high <= speech.max_number {
    return :number(slot, low, high)
  }

  fail input.error_at(start, "expected a range from low to high, within 0..{speech.max_number}")
}

fn parse_label(edit input: Scanner, kind: Str) -> Text {
  label = input.eat_word(label_letters)
  if not (1 <= label.size <= 64) {
    fail input.error("expected a {kind}'s name, of up to 64 letters")
  }

  label
}

fn Pattern.can_be_silent(self) -> Bool {
  match self {
    :word(_) | :number(_, _, _) | :name(_, _) | :text(_) => false
    :sequence(parts) => parts.all(part => part.can_be_silent())
    :choice(options) => options.any(option => option.can_be_silent())
  }
}

fn Pattern.can_begin_with_text(self) -> Bool {
  match self {
    :word(_) | :number(_, _, _) | :name(_, _) => false
    :text(_) => true
    :sequence(parts) => {
      for part in parts {
        if part.can_begin_with_text() { return true }
        if not part.can_be_silent() { break }
      }

      false
    }
    :choice(options) => options.any(option => option.can_begin_with_text())
  }
}

fn Pattern.slots(self) -> Set<Text> {
  var slots = Set<Text>()
  match self {
    :word(_) => {}
    :number(slot, _, _) | :name(slot, _) | :text(slot) => slots.add(slot)
    :sequence(inner) | :choice(inner) => for pattern in inner { slots.add_all(pattern.slots()) }
  }

  slots
}
