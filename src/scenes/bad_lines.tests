// Lines that aren't requests, and fields of the wrong size.
import json
import random { Rng }
import server/scenarios { write_bytes }
import ../protocol { Focus, Hello, Request, Say }
import ./clients {
  ask, error_code, file_list, join, meaning_of, ok, receive, received, say, send, subscription,
  summary, with_broker,
}
import ./setups { rivals, tabs, with_setup }

with scenarios

fn check_bad_line(sender: Str, line: [u8]) {
  reply = write_bytes(sender, concat([line, "\n"]), 1s)
  expect summary(reply.bytes().utf8_lossy()) == ["error bad_request"] and not reply.is_closed()
}

fn check_editor_still_acts() {
  expect meaning_of("close tab") == "editor.close()"
  expect meaning_of("open main") == `editor.open(f="old.py")`
  expect received("editor") == ["act 0:editor.close", "act 0:editor.open"]
}

fn is_request(line: [u8]) -> Bool {
  _ = json.decode_strict<Request>(line) catch _ { return false }
  true
}

// Cuts a request short, or changes, adds or removes one of its bytes.
fn damaged(edit rng: Rng, request: Request) -> List<u8> {
  var line = json.encode(request).into_bytes()
  (at, byte) = (rng.below(line.size), u8(rng.below(256)))
  match rng.below(4) {
    0 => line.truncate(at)
    1 => line[at] = byte
    2 => line.insert(at, byte)
    else => line.remove(at)
  }

  line
}

fn notes_list(value_size: Size) -> Text {
  `{"type":"list","list":"files","names":[{"say":"notes","value":"`
    + "x".repeat(value_size)
    + `"}]}`
}

// Every field that has a size of its own, apart from a pattern. In a request, it's written "@".
data SizedField { path: Text, least: Size, most: Size, request: Text }

fn sized_fields() -> List<SizedField> {
  rules = `"rules":[{"name":"a","pattern":"a"},{"name":"@","pattern":"b"}]`
  names = `"type":"list","list":"files","names":[{"say":"a"},`
  [
    ("name", 1, 64, `"type":"hello","role":"tool","name":"@"`),
    ("rules[1].name", 1, 64, `"type":"subscribe",` + rules),
    ("list", 1, 64, `"type":"list","list":"@","names":[{"say":"a"}]`),
    ("names[1].say", 0, 4096, names + `{"say":"@"}]`),
    ("names[1].value", 0, 4096, names + `{"say":"b","value":"@"}]`),
    ("tool", 1, 64, `"type":"focus","tool":"@"`),
    ("tool", 1, 64, `"type":"blur","tool":"@"`),
    ("words", 0, 4096, `"type":"say","words":"@"`),
  ].map(((path, least, most, request)) => SizedField { path, least, most, request })
}

// The field has `size` bytes, but only about half as many letters.
fn SizedField.line(self, size: Size, more_fields: Str = "") -> Text {
  "\{" + @request.replace("@", "é".repeat(size / 2) + "x".repeat(size % 2)) + more_fields + "}"
}

test "a line that isn't a request closes the connection only if it's the first" {
  line = each(
    "save file",
    "",
    `{"type":"dance"}`,
    `{"type":"subscribe","rules":[{"name":"cut","pattern":"cut","need_focus":true}]}`,
  )
  has_joined = each(false, true)
  with_broker(() => {
    if has_joined { join("tool", "editor") }
    reply = write_bytes("editor", "{line}\n", 1s)
    expect error_code(reply.bytes()) == "bad_request"
    expect reply.is_closed() == not has_joined
  })
}

test "an editor that lists a file whose name isn't UTF-8 gets an error, and carries on" {
  with_setup(tabs, () => {
    names = `{"type":"list","list":"files","names":[{"say":"caf`
    check_bad_line("editor", names + `e","value":"caf\udce9"}]}`)
    check_bad_line("editor", names + `e","value":1}]}`)
    check_bad_line("editor", concat([names, [0xe9], `"}]}`]))
    check_bad_line("editor", `{"type":"dance"}`)
    check_bad_line("editor", `{"type":"focus","tool":"terminal","now":true}`)
    check_bad_line("editor", "not json")
    check_bad_line("editor", "")
    check_editor_still_acts()

    reply = write_bytes("stranger", "not json\n", 1s)
    expect error_code(reply.bytes()) == "bad_request" and reply.is_closed()
  })
}

test "after the hello, any line that isn't a request gets one error, and changes nothing" {
  requests = [
    subscription(["close = close window"]),
    file_list(["main = new.py"]),
    Request.focus(Focus { tool: "terminal" }),
    Request.blur(Focus { tool: "editor" }),
    Request.say(Say { words: "run test" }),
    Request.hello(Hello { role: :tool, name: "editor" }),
  ]
  sender = each("editor", "display", "mic")
  var rng = random.new(1)
  with_setup(tabs, () => {
    join("observer", "display")
    for line in ["GET / HTTP/1.1", "\r", "\0", "[".repeat(5000)] { check_bad_line(sender, line) }
    for _ in 0..300 {
      line = damaged(edit rng, requests[rng.below(requests.size)])
      if line.has('\n') or is_request(line) { continue }
      check_bad_line(sender, line)
    }

    for client in ["editor", "terminal", "display"] { expect receive(client) == "" }
    check_editor_still_acts()
  })
}

test "a tool whose list has too long a value keeps its connection, its focus and its old list" {
  with_setup(rivals("editor"), () => {
    expect summary(send("editor", notes_list(4097))) == ["error over_limit"]
    expect say("close tab") == ["accepted 0:editor.close"]
    expect say("open main") == ["accepted 0:editor.open"]
    expect say("open notes") == ["rejected unmatched"]
    expect received("editor") == ["act 0:editor.close", "act 0:editor.open"]
    expect send("editor", notes_list(4096)) == ok
    expect send("editor", notes_list(0)) == ok
  })
}

test "an utterance that's too long takes no number, and no observer hears of it" {
  with_setup(rivals("editor"), () => {
    join("observer", "display")
    first = ask("mic", :say(Say { words: "test" }))
    expect summary(send("mic", `{"type":"say","words":"` + "x".repeat(4097) + `"}`))
      == ["error over_limit"]
    second = ask("mic", :say(Say { words: "test" }))
    expect summary(first + second) == ["accepted 0:terminal.test", "accepted 0:terminal.test"]
    expect [first, second].map(reply => json.parse(reply).at("utterance").int()) == [1, 2]
    expect receive("display") == (first + second).replace("accepted", "heard")
  })
}

test "a name of the wrong size leaves the connection open, and so does an unknown field" {
  with_setup(rivals("editor"), () => {
    for template in [
      `{"type":"subscribe","rules":[{"name":"@","pattern":"test"}]}`,
      `{"type":"list","list":"@","names":[]}`,
      `{"type":"focus","tool":"@"}`,
    ] {
      expect summary(send("terminal", template.replace("@", "x".repeat(65))))
        == ["error over_limit"]
    }

    expect summary(send("terminal", `{"type":"blur","tool":""}`)) == ["error bad_request"]
    expect say("close tab test") == ["accepted 0:editor.close 1:terminal.test"]
    expect received("editor") == ["act 0:editor.close"]
    expect received("terminal") == ["act 1:terminal.test", "heard 0:editor.close"]

    check_bad_line("terminal", `{"type":"focus","tool":"menu","now":true}`)
  })
}

test "whoever sends a field of the wrong size is told which, and nothing else happens" {
  field = each(sized_fields())
  sender = each("editor", "display", "mic")
  with_setup(rivals("editor"), () => {
    join("observer", "display")
    for size in [0, field.most + 1, 20_000] {
      if field.least <= size <= field.most { continue }
      reply = send(sender, field.line(size))
      expect summary(reply) == [if size == 0 { "error bad_request" } else { "error over_limit" }]
      expect json.parse(reply).at("message").text().starts_with("\"{field.path}\": ")
    }

    reply = ask("mic", :say(Say { words: "close tab open main" }))
    expect summary(reply) == ["accepted 0:editor.close 1:editor.open"]
    expect json.parse(reply).at("utterance").int() == 1
    expect receive("editor") == reply.replace("accepted", "act")
    expect receive("display") == reply.replace("accepted", "heard")
  })
}

test "a field can have one byte, or its greatest size" {
  field = each(sized_fields())
  (sender, expected) = match field.path {
    "name" => ("editor", "error not_allowed")
    "words" => ("mic", "rejected unmatched")
    else => ("editor", "ok")
  }

  with_setup(rivals("editor"), () => {
    for size in [1, field.most] { expect summary(send(sender, field.line(size))) == [expected] }
  })
}

test "a field's size doesn't excuse a line that's no request for another reason" {
  field = each(sized_fields())
  fault = each(`,"now":true`, `,`)
  with_broker(() => {
    join("tool", "editor")
    check_bad_line("editor", field.line(field.most + 1, fault))
  })
}

test "before the hello, a name of the wrong size closes the connection" {
  field = each(sized_fields().filter(field => field.most == 64))
  size = each(0, 65)
  with_broker(() => {
    reply = write_bytes("editor", field.line(size) + "\n", 1s)
    expect error_code(reply.bytes()) == "bad_request" and reply.is_closed()
  })
}
