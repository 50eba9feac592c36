// Short ways for tests to write a grammar, an utterance and a verdict.
import json
import ./grammar { Grammar }
import ./names { Names }
import ./protocol { Command, NameSource, Rejection, RuleSource }
import ./speech
import ./utterance { Utterance }

// Each rule is written "NAME = PATTERN", or "NAME! = PATTERN" if it needs the focus.
pub fn rule_sources(rules: [Str]) -> List<RuleSource> {
  rules.map(rule => {
    (name, pattern) = rule.cut_text(" = ")
    RuleSource {
      name: name.trim_suffix("!"),
      pattern: pattern else panic("no pattern"),
      needs_focus: name.ends_with("!"),
    }
  })
}

// Each name is written "SAY" or "SAY = VALUE".
pub fn name_sources(names: [Str]) -> List<NameSource> {
  names.map(name => match name.cut_text(" = ") {
    (say, some(value)) => NameSource { say, value }
    (say, none) => NameSource { say }
  })
}

// The names go in a list that's called "names".
pub fn grammar_of(rules: [Str], names: [Str] = []) -> Grammar {
  var grammar = Grammar()
  grammar.set_rules(rule_sources(rules))
  grammar.set_list("names", Names(name_sources(names)))
  grammar
}

pub fn said(text: Str) -> Utterance { Utterance(speech.written_words(text)) }

// Says how the words were split, as in "editor: line five, menu: one".
pub fn as_split(reading: [Command]) -> Text {
  reading.map(command => "{command.tool}: {command.words.join(" ")}").join(", ")
}

// Says what they were taken to mean, as in `editor.line(n=5) menu.pick(n=1)`.
pub fn as_calls(reading: [Command]) -> Text {
  reading
    .map(command => {
      slots = command.slots.map((name, value) => "{name}={json.encode(value)}")
      "{command.tool}.{command.rule}({slots.join(" ")})"
    })
    .join(" ")
}

pub fn describe_rejection(rejection: Rejection, describe: fn([Command]) -> Text) -> Text {
  match rejection {
    :unmatched(unmatched) => "unmatched after {unmatched.understood}"
    :ambiguous(ambiguous) => ambiguous.readings.map(reading => describe(reading)).join(" OR ")
    :too_complex(_) | :tool_behind(_) => panic("these words are within the limits")
  }
}
