// Which tool wins a phrase, and how the focus moves.
import tasks
import server/scenarios { close, write_bytes }
import ../protocol { Focus }
import ./clients {
  ask, join, meaning_of, ok, receive, say, send, split_of, subscribe, subscription, summary,
}
import ./setups { desk, rivals, with_setup, workbench }

with scenarios

test "the focused tool gets a phrase that two tools share, and the other keeps its own" {
  with_setup(desk, () => {
    expect send("mic", `{"type":"focus","tool":"editor"}`) == ok
    expect say("close run tests") == ["accepted 0:editor.close 1:shell.test"]
    expect ask("mic", :focus(Focus { tool: "shell" })) == ok
    expect say("save close") == ["accepted 0:editor.save 1:shell.close"]
    expect send("mic", `{"type":"blur","tool":"shell"}`) == ok
    expect say("close") == ["rejected ambiguous"]
  })
}

test "the focus may take another tool's command whole" {
  with_setup(rivals("terminal"), () => {
    expect split_of("close tab line five") == "terminal: close tab, editor: line five"

    expect ask("mic", :focus(Focus { tool: "editor" })) == ok
    expect split_of("open main test") == "editor: open main test"
    expect split_of("line twenty one") == "editor: line twenty one"
  })
}

test "no tool acts if the focus would take part of another tool's command" {
  (focus, words, readings) = each(
    ("menu", "line twenty one", "editor: line twenty, menu: one OR editor: line twenty one"),
    ("terminal", "open main test", "editor: open main, terminal: test OR editor: open main test"),
  )
  with_setup(rivals(focus), () => {
    expect split_of(words) == readings
    for tool in ["editor", "menu", "terminal"] { expect receive(tool) == "" }
  })
}

test "a phrase that fits into no reading doesn't hold the focus back" {
  with_setup(rivals("menu"), () => {
    expect split_of("line five one") == "editor: line five, menu: one"
    expect split_of("line twenty one more") == "editor: line twenty, menu: one more"
  })
}

test "only a rule that could act holds the focus back" {
  with_setup(rivals("menu"), () => {
    best = "editor: line five, menu: one"
    join("observer", "log")
    expect ask("log", subscription(["all = line five one"])) == ok
    expect split_of("line five one") == best
    expect ask("terminal", subscription(["all! = line five one"])) == ok
    expect split_of("line five one") == best
    expect ask("terminal", subscription(["all = line five one"])) == ok
    expect split_of("line five one") == "{best} OR terminal: line five one"
  })
}

test "one tool's blur and the next one's focus can arrive in either order" {
  with_setup(desk, () => {
    expect ask("editor", :focus(Focus { tool: "editor" })) == ok
    replies = simulate(
      only: [],
      () => tasks.all(
        () => ask("shell", :focus(Focus { tool: "shell" })),
        () => ask("editor", :blur(Focus { tool: "editor" })),
      ),
    )
    expect replies == (ok, ok)
    expect say("close") == ["accepted 0:shell.close"]
  })
}

test "a tool that restarts still has the focus" {
  with_setup(desk, () => {
    expect ask("shell", :focus(Focus { tool: "shell" })) == ok
    close("shell")
    join("tool", "shell")
    expect ask("shell", subscription(["close = close"])) == ok
    expect say("close") == ["accepted 0:shell.close"]
  })
}

test "when the focused tool is gone, another acts in its place, unless its rule needs the focus" {
  with_setup(workbench, () => {
    reply = write_bytes("editor", " ".repeat(1_048_577) + "\n", 1s)
    expect summary(reply.bytes().utf8_lossy()) == ["error over_limit"] and reply.is_closed()
    expect meaning_of("close tab") == "terminal.close()"
    subscribe("terminal", ["close! = close tab", "cd = cd <d:@dirs>"])
    expect meaning_of("close tab") == "unmatched after 0"
  })
}
