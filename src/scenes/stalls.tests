// Clients that stop reading, and utterances that meet a shutdown or a bad line.
import json
import tasks
import server/scenarios { send_sigterm, wait, write_bytes }
import ../protocol { Focus, Request, Say }
import ./clients {
  ask, file_list, hello, join, ok, receive, received, say, send, summary, utterances_received,
}
import ./setups { desk, with_setup }

with scenarios

// Gives the editor a name with a long value, and returns an utterance whose commands take 200 KB.
fn bulky_utterance() -> Text {
  expect ask("editor", file_list(["main = {"x".repeat(4000)}"])) == ok
  "open main ".repeat(50)
}

// Leaves the editor behind, with utterances 1 to 3 unread.
fn stall_editor() {
  bulky = bulky_utterance()
  for _ in 0..3 { expect say(bulky)[0].starts_with("accepted ") }
}

test "no tool acts on an utterance that a stalled tool has a share in" {
  with_setup(desk, () => {
    stall_editor()
    expect say("run tests save") == ["rejected tool_behind"]
    expect receive("shell") == ""
    expect say("close") == ["rejected ambiguous"]
    expect say("run tests") == ["accepted 0:shell.test"]

    expect received("editor").size == 3
    expect say("save") == ["accepted 0:editor.save"]
  })
}

test "a stalled tool gets its commands once and in order, even if the broker is shutting down" {
  is_stopping = each(false, true)
  with_setup(desk, () => {
    stall_editor()
    (_, utterances) = tasks.all(
      () => if is_stopping { send_sigterm() },
      () => {
        wait(1s)
        utterances_received("editor")
      },
    )

    expect utterances == [1, 2, 3]
  })
}

test "a stalled tool keeps its phrases for 60 s, and its successor gets none of its commands" {
  with_setup(desk, () => {
    expect ask("mic", :focus(Focus { tool: "editor" })) == ok
    stall_editor()
    wait(58s)
    expect say("close") == ["rejected tool_behind"]
    expect receive("shell") == ""

    wait(2s)
    expect say("close") == ["accepted 0:shell.close"]
    expect send("successor", hello("tool", "editor")) == ok
    expect receive("successor") == ""
  })
}

test "a stalled tool that would only get a copy holds nothing up" {
  with_setup(desk, () => {
    expect ask("mic", :focus(Focus { tool: "shell" })) == ok
    stall_editor()
    expect say("close") == ["accepted 0:shell.close"]
    expect received("editor") is [_, _, _, "missed 1"]
  })
}

test "a stalled observer holds nothing up, and learns how much it missed" {
  with_setup(desk, () => {
    join("observer", "log")
    bulky = bulky_utterance()
    for _ in 0..5 {
      expect say(bulky)[0].starts_with("accepted ")
      expect received("editor").size == 1
    }

    expect received("log") is [_, _, _, "missed 2"]
  })
}

test "an utterance that races a shutdown goes to all of the right tools, or to none" {
  with_setup(desk, () => {
    expect ask("mic", :focus(Focus { tool: "editor" })) == ok
    burst = (json.encode(Request.say(Say { words: "close run tests" })) + "\n").repeat(3)
    (replies, _) = simulate(
      only: [],
      () => tasks.all(
        () => write_bytes("mic", burst, 1s).bytes().utf8_lossy(),
        () => send_sigterm(),
      ),
    )
    verdicts = summary(replies)
    expect verdicts.all(verdict => verdict == "accepted 0:editor.close 1:shell.test")
    for tool in ["editor", "shell"] {
      expect received(tool).count(message => message.starts_with("act ")) == verdicts.size
    }
  })
}

test "an utterance that races a tool's bad line goes to all of the right tools, or to none" {
  with_setup(desk, () => {
    words = "run tests " + bulky_utterance().trim_suffix("open main ")
    burst = (json.encode(Request.say(Say { words })) + "\n").repeat(3)
    (replies, to_editor) = simulate(
      only: [],
      () => tasks.all(
        () => write_bytes("mic", burst, 1s).bytes().utf8_lossy(),
        () => send("editor", "oops"),
      ),
    )
    accepted = summary(replies).count(verdict => verdict.starts_with("accepted "))
    expect received("shell").size == accepted
    messages = summary(to_editor + receive("editor"))
    expect messages.count(message => message.starts_with("act ")) == accepted
    expect messages.filter(message => not message.starts_with("act ")) == ["error bad_request"]
  })
}
