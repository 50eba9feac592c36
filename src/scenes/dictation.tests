// Text slots, and what ends them.
import json
import server/scenarios
import ../protocol { Focus, Say }
import ./clients {
  ask, meaning_of, ok, receive, received, say, split_of, subscribe, subscription, summary,
}
import ./setups {
  dictating_editor, dictating_terminal, dictation, with_setup, workbench, workbench_editor,
}

with scenarios

test "a text slot takes the words as they were written, even ones that make commands" {
  with_setup(dictation, () => {
    batch = `"utterance":1,"commands":[{"place":0,"tool":"editor","rule":"type",`
      + `"words":["type","hello","world","twenty","one"],`
      + `"slots":{"t":"Hello, World! twenty one"}}]}`
      + "\n"
    expect ask("mic", :say(Say { words: "Type  Hello, World! twenty one" }))
      == `{"type":"accepted",` + batch
    expect receive("editor") == `{"type":"act",` + batch
    expect meaning_of("type delete line save") == `editor.type(t="delete line save")`
    expect meaning_of("type 42") == `editor.type(t="42")`
  })
}

test "after an unquote, the next command may begin" {
  with_setup(dictation, () => {
    words = "save commit Fix the parser UNQUOTE run test"
    expect meaning_of(words)
      == `editor.save() terminal.commit(message="Fix the parser") terminal.test()`
    expect split_of(words)
      == "editor: save, terminal: commit fix the parser unquote, terminal: run test"
  })
}

test "nothing is typed if a slot is empty, or the words after it are unmatched" {
  with_setup(dictation, () => {
    expect meaning_of("type hello unquote banana") == "unmatched after 3"
    expect meaning_of("type") == "unmatched after 0"
    expect meaning_of("type unquote") == "unmatched after 0"
    expect receive("editor") == "" and receive("terminal") == ""
  })
}

test "a pattern goes on after a text slot only if I say unquote" {
  with_setup(dictation, () => {
    expect meaning_of("replace foo bar unquote with baz")
      == `editor.replace(new="baz" old="foo bar")`
    expect meaning_of("replace foo with baz") == "unmatched after 0"
  })
}

test "of one tool's ways to match the same words, the one that dictates fewest wins" {
  with_setup(dictation, () => {
    expect meaning_of("search for cats") == `editor.search(t="cats")`
    expect meaning_of("search for for loops") == `editor.search(t="for loops")`
    expect meaning_of("search next") == "editor.next()"
    expect meaning_of("search next unquote") == `editor.search(t="next")`
    expect meaning_of("search next save")
      == `editor.search(t="next save") OR editor.next() editor.save()`
  })
}

test "dictation is displaced only by a rule of the same tool that could act" {
  with_setup(dictation, () => {
    expect ask("mic", :focus(Focus { tool: "terminal" })) == ok
    expect meaning_of("search next") == "editor.next()"
    subscribe("editor", dictating_editor.map(rule => rule.replace("next =", "next! =")))
    expect meaning_of("search next") == `editor.search(t="next")`

    subscribe("editor", dictating_editor)
    subscribe("terminal", dictating_terminal + ["search = search <t:text>"])
    expect meaning_of("search next") == `terminal.search(t="next")`
    expect ask("mic", :blur(Focus { tool: "terminal" })) == ok
    expect meaning_of("search next") == `editor.next() OR terminal.search(t="next")`
  })
}

test "the focus can't cut another tool's dictation" {
  with_setup(dictation, () => {
    commit = `terminal.commit(message="delete line")`
    expect meaning_of("commit delete line") == "terminal.commit() editor.delete() OR {commit}"
    expect meaning_of("commit delete line unquote") == commit
    expect ask("mic", :focus(Focus { tool: "terminal" })) == ok
    expect meaning_of("commit delete line") == commit
  })
}

test "no phrase can begin with a text slot" {
  with_setup(dictation, () => {
    for pattern in ["<t:text>", "[say] <t:text>", "(say | <t:text>) now"] {
      expect summary(ask("terminal", subscription(["any = {pattern}"]))) == ["error bad_grammar"]
      expect meaning_of("run test") == "terminal.test()"
      expect received("terminal") == ["act 0:terminal.test"]
    }

    subscribe("terminal", ["any = <n:number> <t:text>"])
  })
}

test "1,000 rules with text slots are within the steps, on the longest utterance" {
  with_setup(dictation, () => {
    subscribe("terminal", List.filled_by(1000, i => "rule{i + 1} = w{i + 1} <t:text>"))
    words = List.filled_by(100, i => "w{i + 1}")
    expect meaning_of(words.join(" ")) == "terminal.rule1(t=\"{words[1..].join(" ")}\")"
  })
}

test "punctuation that isn't a mark hides an unquote, so the next command is dictated" {
  text = each(`"hello unquote" save`, "hello unquote… save")
  with_setup(workbench, () => {
    expect meaning_of("type {text}") == "editor.type(t={json.encode(text)})"
  })
}

test "control characters are dictated like any others" {
  with_setup(workbench, () => {
    expect meaning_of("type a\u{1b}\u{3}") == `editor.type(t="a\u001b\u0003")`
  })
}

test "a pattern's own unquote is said as well as its text slot's" {
  with_setup(workbench, () => {
    subscribe("editor", workbench_editor + ["quote = quote <t:text> unquote"])
    expect meaning_of("quote hello unquote") == "unmatched after 0"
    expect meaning_of("quote hello unquote unquote") == `editor.quote(t="hello")`
  })
}

test "dictated numbers use up the steps of rules that begin with a number" {
  rules = List.filled_by(499, i => "rule{i} = [<n:1..99>] w{i}") + ["type = type <t:text>"]
  with_setup(workbench, () => {
    subscribe("editor", rules)
    expect say("type" + " twenty one".repeat(48)) == ["accepted 0:editor.type"]
    reply = json.parse(ask("mic", :say(Say { words: "type" + " twenty one".repeat(49) })))
    expect reply.at("reason").text() == "too_complex" and reply.at("tool").text() == "editor"
  })
}
