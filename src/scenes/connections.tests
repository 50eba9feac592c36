// Joining and leaving: names, places, roles, tokens and silence.
import json
import tasks
import server/scenarios { checkpoint, close, send_sigterm, start, wait, write_bytes }
import ../main
import ../protocol { Focus, Hello, Request, Role, Say }
import ./clients {
  ask, error_code, hello, join, ok, receive, say, send, subscription, summary, with_broker,
}
import ./setups { desk, with_setup }

with scenarios

fn sign_in(role: Role, token: Str) -> Text {
  ask("{role.name} {token}", :hello(Hello { role, name: "client", token }))
}

test "a client says hello first, and keeps to its role" {
  with_setup(desk, () => {
    expect summary(ask("stranger", :say(Say { words: "save" }))) == ["error not_allowed"]
    expect summary(ask("shell", :say(Say { words: "save" }))) == ["error not_allowed"]
    expect summary(ask("mic", subscription(["save = save"]))) == ["error not_allowed"]
    expect receive("editor") == ""
  })
}

test "a client can't change its role" {
  with_broker(() => {
    join("observer", "log")
    expect error_code(send("log", hello("tool", "log"))) == "not_allowed"
  })
}

test "a tool keeps its name while it's connected, however long it's silent" {
  with_broker(() => {
    join("tool", "editor")
    wait(1h)
    expect error_code(send("second", hello("tool", "editor"))) == "name_taken"
    close("editor")
    expect send("third", hello("tool", "editor")) == ok
  })
}

test "of the tools that ask for a name at once, one gets it" {
  with_broker(() => {
    replies =
      simulate(only: [], () => tasks.map_index(3, i => send("{i}", hello("tool", "editor"))))
    expect replies.count(reply => reply == ok) == 1
  })
}

test "what's sent along with a refused hello isn't carried out" {
  with_setup(desk, () => {
    lines = hello("tool", "editor") + "\n" + json.encode(Request.focus(Focus { tool: "shell" }))
    expect summary(send("impostor", lines)) == ["error name_taken"]
    expect say("close") == ["rejected ambiguous"]
  })
}

test "observers take neither a tool's name nor its place" {
  with_broker(() => {
    for i in 0..64 { expect send("{i}", hello("observer", "editor")) == ok }
    expect error_code(send("extra", hello("observer", "extra"))) == "over_limit"
    join("tool", "editor")
  })
}

test "a client that leaves gives up its place" {
  role = each("tool", "observer")
  with_broker(() => {
    for i in 0..64 { join(role, "{i}") }
    refusal = write_bytes("extra", hello(role, "extra") + "\n", 1s)
    expect error_code(refusal.bytes()) == "over_limit" and refusal.is_closed()
    close("0")
    join(role, "late")
  })
}

test "a tool's grammar goes when it disconnects" {
  with_setup(desk, () => {
    close("shell")
    wait(1s)
    expect say("save run tests") == ["rejected unmatched"]
    expect say("close") == ["accepted 0:editor.close"]
  })
}

test "a client is dropped after 60 s of silence before its hello, or in the middle of a line" {
  has_joined = each(false, true)
  with_broker(() => {
    if has_joined { join("tool", "editor") }
    expect not write_bytes("editor", if has_joined { `{"type":` } else { "" }, 59s).is_closed()
    expect write_bytes("editor", "", 2s).is_closed()
    expect send("again", hello("tool", "editor")) == ok
  })
}

test "a shutdown doesn't wait for an idle client" {
  with_broker(() => {
    join("tool", "editor")
    since = checkpoint()
    send_sigterm()
    expect since.exit_codes() == [0]
    elapsed_ms = checkpoint().at - since.at
    expect elapsed_ms < 1000
  })
}

test "with TOKENS set, a client needs a token for its own role" {
  tokens = "TOKENS=recognizer:for-the-microphone,observer:for-the-observers"
  scenarios.run(main.main, settings: ["--port", "8090", tokens], () => {
    for token in ["", "a-guess-at-the-token", "for-the-observers"] {
      expect summary(sign_in(:recognizer, token)) == ["error not_allowed"]
    }

    expect sign_in(:recognizer, "for-the-microphone") == ok
    expect sign_in(:observer, "for-the-observers") == ok
  })
}

test "the broker won't start with a TOKENS that it can't use" {
  tokens = each("TOKENS= ", "TOKENS=tool:", "TOKENS=a-token-with-no-role")
  scenarios.run(main.main, autostart: false, settings: ["--port", "8090", tokens], () => {
    since = checkpoint()
    start([])
    expect since.exit_codes() == [2]
  })
}
