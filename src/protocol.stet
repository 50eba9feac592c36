// The messages between a client and the broker. Each is a JSON object on a line of its own.
import format
import json { Json }

const max_label_size = 64
const max_text_size = 4096

pub type Role = tool | observer | recognizer

pub data Hello { role: Role, name: Text, token: Text = "" }

// A rule that `needs_focus` can win only while its tool has the focus.
pub data RuleSource { name: Text, pattern: Text, needs_focus: Bool = false }

// An entry in a list. Saying `say` fills a slot with `value`, or with `say` if there's no value.
pub data NameSource { say: Text, value: Text? = none }

pub data SetRules { rules: List<RuleSource> }
pub data SetList { list: Text, names: List<NameSource> }
pub data Focus { tool: Text }
pub data Say { words: Text }

// A line that doesn't fit these types is a `bad_request`, so sizes go in `check_sizes` instead.
pub type Request =
  | hello(Hello)
  | subscribe(SetRules)
  | list(SetList)
  | focus(Focus)
  | blur(Focus)
  | say(Say)

pub Request is Json { tag = :member("type") }

pub type ErrorCode = bad_request | bad_grammar | name_taken | not_allowed | over_limit

// Why a request was turned down. Such a request changes nothing.
pub data Error { code: ErrorCode, message: Text }

pub type Value = number(Int) | string(Text)
pub Value is Json { tag = :untagged }

// One parsed phrase. `place` is how many commands come before it in the utterance.
pub data Command { place: Size, tool: Text, rule: Text, words: List<Text>, slots: Map<Text, Value> }

// `understood` is the most words, from the start, that make whole commands.
pub data Unmatched { understood: Size }
pub data Ambiguous { readings: List<List<Command>> }
pub data Culprit { tool: Text }

// Why no tool acts on an utterance.
pub type Rejection =
  | unmatched(Unmatched)
  | ambiguous(Ambiguous)
  | too_complex(Culprit)
  | tool_behind(Culprit)

pub Rejection is Json { tag = :member("reason") }

// Some or all of one utterance's commands, in the order that they were spoken.
pub data Batch { utterance: Int, commands: List<Command> }
pub data Rejected { utterance: Int, words: List<Text>, why: format.Flat<Rejection> }

// How many `heard` and `rejected` messages couldn't be sent to this client.
pub data Missed { count: Int }

pub type Message =
  | ok
  | error(Error)
  | accepted(Batch)
  | rejected(Rejected)
  | act(Batch)
  | heard(Batch)
  | missed(Missed)

pub Message is Json { tag = :member("type") }

pub fn parse_request(line: [u8]) -> Request fails Error {
  json.decode_strict<Request>(line) catch e { fail Error { code: :bad_request, message: "{e}" } }
}

pub fn Request.check_sizes(self) fails Error {
  claim succeeds == match self {
    :hello(hello) => 1 <= hello.name.size <= 64
    :subscribe(subscription) => every rule in subscription.rules { 1 <= rule.name.size <= 64 }
    :list(update) => 1 <= update.list.size <= 64
      and every name in update.names { name.say.size <= 4096 and (name.value?.size else 0) <= 4096 }
    :focus(focus) | :blur(focus) => 1 <= focus.tool.size <= 64
    :say(say) => say.words.size <= 4096
  }

  match self {
    :hello(hello) => check_label(hello.name, () => "name")
    :subscribe(subscription) => for i, rule in subscription.rules {
      check_label(rule.name, () => "rules[{i}].name")
    }
    :list(update) => {
      check_label(update.list, () => "list")
      for i, name in update.names {
        check_text(name.say, () => "names[{i}].say")
        if name.value is some(value) { check_text(value, () => "names[{i}].value") }
      }
    }
    :focus(focus) | :blur(focus) => check_label(focus.tool, () => "tool")
    :say(say) => check_text(say.words, () => "words")
  }
}

fn check_label(label: Str, field: fn() -> Text) fails Error {
  if 1 <= label.size <= max_label_size { return }
  fail Error {
    code: if label.is_empty() { :bad_request } else { :over_limit },
    message: "\"{field()}\": must have 1 to {max_label_size} bytes",
  }
}

fn check_text(text: Str, field: fn() -> Text) fails Error {
  if text.size <= max_text_size { return }
  fail Error {
    code: :over_limit,
    message: "\"{field()}\": must have at most {max_text_size} bytes",
  }
}

pub fn Message.line(self) -> Text { json.encode(self) + "\n" }
