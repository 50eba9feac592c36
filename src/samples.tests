// Short ways for tests to write a grammar, an utterance and a reading.
import ./grammar { Grammar }
import ./names { Names }
import ./protocol { Command, NameSource, RuleSource }
import ./speech
import ./utterance { Utterance }

// Each rule is written "NAME = PATTERN", or "NAME! = PATTERN" if it needs the focus.
pub fn rule_sources(rules: [Str]) -> List<RuleSource> {
  rules.map(rule => {
    (name, pattern) = rule.cut_text(" = ")
    RuleSource {
      name: name.trim_suffix("!"),
      pattern: pattern else panic("no pattern"),
      needs_focus: name.ends_with("!"),
    }
  })
}

// Each name is written "SAY" or "SAY = VALUE".
pub fn name_sources(names: [Str]) -> List<NameSource> {
  names.map(name => match name.cut_text(" = ") {
    (say, some(value)) => NameSource { say, value }
    (say, none) => NameSource { say }
  })
}

// The names go in a list that's called "names".
pub fn grammar_of(rules: [Str], names: [Str] = []) -> Grammar {
  var grammar = Grammar()
  grammar.set_rules(rule_sources(rules))
  grammar.set_list("names", Names(name_sources(names)))
  grammar
}

pub fn said(text: Str) -> Utterance { Utterance(speech.written_words(text)) }

pub fn describe(commands: [Command]) -> Text {
  commands.map(command => "{command.tool}: {command.words.join(" ")}").join(", ")
}
