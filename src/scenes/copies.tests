// Observers, and who gets a copy of a command.
import json
import server/scenarios
import ../protocol { Focus, Message, Say }
import ../samples
import ./clients {
  ask, join, meaning_of, ok, receive, received, say, subscribe, subscription, summary,
}
import ./setups { desk, dictation, sentences, with_setup, workbench }

with scenarios

test "an observer can't speak, move the focus, or add a parse" {
  with_setup(desk, () => {
    join("observer", "log")
    expect summary(ask("log", :focus(Focus { tool: "editor" }))) == ["error not_allowed"]
    expect summary(ask("log", :blur(Focus { tool: "editor" }))) == ["error not_allowed"]
    expect summary(ask("log", :say(Say { words: "save" }))) == ["error not_allowed"]

    expect ask("log", subscription(["any = save | close | dance"])) == ok
    expect ask("mic", :focus(Focus { tool: "log" })) == ok
    expect say("save") == ["accepted 0:editor.save"]
    expect say("close") == ["rejected ambiguous"]
    expect say("dance") == ["rejected unmatched"]
  })
}

test "a tool that loses a phrase gets a copy of the winner's parse" {
  with_setup(desk, () => {
    expect ask("shell", subscription(["test = run tests", each("quit = close", "quit! = close")]))
      == ok
    expect ask("mic", :focus(Focus { tool: "editor" })) == ok
    expect say("save close run tests") == ["accepted 0:editor.save 1:editor.close 2:shell.test"]
    expect received("editor") == ["act 0:editor.save 1:editor.close"]
    expect received("shell") == ["act 2:shell.test", "heard 1:editor.close"]
  })
}

test "an observer gets the commands that are whole phrases of its grammar" {
  with_setup(desk, () => {
    join("observer", "log")
    expect ask("log", subscription(["any = save | run tests | file run"])) == ok
    _ = say("save file run tests save")
    _ = say("save file")
    _ = say("save um")
    expect received("log") == ["heard 1:shell.test 2:editor.save"]
  })
}

test "an observer with no rules gets every utterance, and both readings of an ambiguous one" {
  with_setup(desk, () => {
    join("observer", "display")
    _ = say("save run tests")
    expect received("display") == ["heard 0:editor.save 1:shell.test"]

    report = ask("mic", :say(Say { words: "close" }))
    expect receive("display") == report
    expect report
      == `{"type":"rejected","reason":"ambiguous","utterance":2,"words":["close"],"readings":[`
        + `[{"place":0,"tool":"editor","rule":"close","words":["close"],"slots":{}}],`
        + `[{"place":0,"tool":"shell","rule":"close","words":["close"],"slots":{}}]]}`
        + "\n"
  })
}

test "an observer whose grammar takes too much work only loses its own copy" {
  with_setup(desk, () => {
    join("observer", "hog")
    rules = List.filled_by(80, i => "rule{i} = {"[save] ".repeat(100)} stop")
    expect ask("hog", subscription(rules.map(rule => rule[..]))) == ok
    join("observer", "log")
    for client in ["shell", "log"] { expect ask(client, subscription(["save! = save"])) == ok }
    expect say("save ".repeat(50))[0].starts_with("accepted ")
    expect received("editor")[0].ends_with(" 49:editor.save")
    expect received("hog") == ["missed 1"]
    for client in ["shell", "log"] {
      expect received(client) is [heard]
        and heard.starts_with("heard 0:")
        and heard.ends_with(" 49:editor.save")
    }
  })
}

test "an observer's text slot runs to the end of a command, and adds no parse" {
  with_setup(dictation, () => {
    join("observer", "log")
    subscribe("log", ["any = run <rest:text>"])
    expect meaning_of("run test save") == "terminal.test() editor.save()"
    expect receive("log")
      == `{"type":"heard","utterance":1,"commands":[`
        + `{"place":0,"tool":"terminal","rule":"test","words":["run","test"],"slots":{}}]}`
        + "\n"
    expect meaning_of("run away") == "unmatched after 0"
    expect receive("log") == ""
  })
}

test "a copy of a dictation has the winner's slots, and goes only where all of its words match" {
  with_setup(dictation, () => {
    for observer in ["log", "short"] { join("observer", observer) }
    subscribe("log", ["any = replace <a:text> <b:text>"])
    subscribe("short", ["any = replace <a:text>"])
    expect say("replace Foo unquote with Bar unquote save").size == 1
    expect json.decode<Message>(receive("log")) is :heard(batch)
      and samples.as_calls(batch.commands) == `editor.replace(new="Bar" old="Foo")`
    expect receive("short") == ""
  })
}

test "marks make no difference to who gets a copy" {
  words = each("Save, run test.", "save run test", ". Save , run ; test .")
  with_setup(sentences, () => {
    join("observer", "log")
    subscribe("log", ["any = run test!"])
    expect say(words) == ["accepted 0:editor.save 1:terminal.test"]
    expect receive("log")
      == `{"type":"heard","utterance":1,"commands":[`
        + `{"place":1,"tool":"terminal","rule":"test","words":["run","test"],"slots":{}}]}`
        + "\n"
  })
}

test "a text slot gets a copy of marks that were dictated, and not of a final full stop" {
  with_setup(dictation, () => {
    join("observer", "log")
    subscribe("log", ["any = (type | save) <t:text>"])
    for words in ["save , type ; unquote save .", "save . type ?"] {
      _ = say(words)
      expect received("log") == ["heard 1:editor.type"]
    }
  })
}

test "final marks count for a copy even if they only equal a slot's value" {
  with_setup(workbench, () => {
    join("observer", "log")
    subscribe("log", ["any = cd here <t:text>"])
    for words in ["cd here", "cd here !"] {
      expect meaning_of(words) == `terminal.cd(d=".")`
      expect receive("log") == ""
    }

    expect meaning_of("cd here .") == `terminal.cd(d=".")`
    expect received("log") == ["heard 0:terminal.cd"]
  })
}
