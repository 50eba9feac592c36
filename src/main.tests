// These tests run the real main on a simulated network and clock.
import json
import tasks
import server/scenarios { checkpoint, close, send_sigterm, wait, write_bytes }

with scenarios

const ok = `{"type":"ok"}` + "\n"

fn with_broker(scenario: fn()) { scenarios.run(main, settings: ["--port", "8090"], scenario) }

// Sends a line on the named connection, which stays open, and returns what arrives within a second.
fn send(connection: Str, line: Str) -> Text {
  write_bytes(connection, "{line}\n", 1s).bytes().utf8_lossy()
}

fn hello(role: Str, name: Str) -> Text {
  json.object().put("type", "hello").put("role", role).put("name", name).finish()
}

fn join(role: Str, name: Str) { expect send(name, hello(role, name)) == ok }

fn error_code(reply: [u8]) -> Text { json.parse(reply).at("code").text() }

test "a tool keeps its name while it's connected, however long it's silent" {
  with_broker(() => {
    join("tool", "editor")
    wait(1h)
    expect error_code(send("second", hello("tool", "editor"))) == "name_taken"
    close("editor")
    expect send("third", hello("tool", "editor")) == ok
  })
}

test "of the tools that ask for a name at once, one gets it" {
  with_broker(() => {
    replies =
      simulate(only: [], () => tasks.map_index(3, i => send("{i}", hello("tool", "editor"))))
    expect replies.count(reply => reply == ok) == 1
  })
}

test "observers take neither a tool's name nor its place" {
  with_broker(() => {
    for i in 0..64 { expect send("{i}", hello("observer", "editor")) == ok }
    expect error_code(send("extra", hello("observer", "extra"))) == "over_limit"
    join("tool", "editor")
  })
}

test "a line that isn't a request closes the connection" {
  line = each("save file", "", `{"type":"dance"}`, `{"type":"hello","role":"tool","name":""}`)
  has_joined = each(false, true)
  with_broker(() => {
    if has_joined { join("tool", "editor") }
    reply = write_bytes("editor", "{line}\n", 1s)
    expect error_code(reply.bytes()) == "bad_request"
    expect reply.is_closed()
  })
}

test "a client can't change its role" {
  with_broker(() => {
    join("observer", "log")
    expect error_code(send("log", hello("tool", "log"))) == "not_allowed"
  })
}

test "a shutdown doesn't wait for an idle client" {
  with_broker(() => {
    join("tool", "editor")
    since = checkpoint()
    send_sigterm()
    expect since.exit_codes() == [0]
    elapsed_ms = checkpoint().at - since.at
    expect elapsed_ms < 1000
  })
}
