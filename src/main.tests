// These tests run the real main on a simulated network and clock.
import json
import random { Rng }
import tasks
import unicode
import server/scenarios { checkpoint, close, send_sigterm, start, wait, write_bytes }
import ./desk_model { Desk, Seat, Verb }
import ./protocol { Focus, Hello, Message, Request, Role, RuleSource, Say, SetList, SetRules }
import ./samples
import ./scenes/clients {
  ask, error_code, file_list, hello, join, meaning_of, ok, receive, received, say, send, split_of,
  subscribe, subscription, summary, utterances_received, with_broker,
}
import ./scenes/setups {
  desk, dictating_editor, dictating_terminal, dictation, rivals, sentences, tabs, with_setup,
}

with scenarios

test "a text slot takes the words as they were written, even ones that make commands" {
  with_setup(dictation, () => {
    batch = `"utterance":1,"commands":[{"place":0,"tool":"editor","rule":"type",`
      + `"words":["type","hello","world","twenty","one"],`
      + `"slots":{"t":"Hello, World! twenty one"}}]}`
      + "\n"
    expect ask("mic", :say(Say { words: "Type  Hello, World! twenty one" }))
      == `{"type":"accepted",` + batch
    expect receive("editor") == `{"type":"act",` + batch
    expect meaning_of("type delete line save") == `editor.type(t="delete line save")`
    expect meaning_of("type 42") == `editor.type(t="42")`
  })
}

test "after an unquote, the next command may begin" {
  with_setup(dictation, () => {
    words = "save commit Fix the parser UNQUOTE run test"
    expect meaning_of(words)
      == `editor.save() terminal.commit(message="Fix the parser") terminal.test()`
    expect split_of(words)
      == "editor: save, terminal: commit fix the parser unquote, terminal: run test"
  })
}

test "nothing is typed if a slot is empty, or the words after it are unmatched" {
  with_setup(dictation, () => {
    expect meaning_of("type hello unquote banana") == "unmatched after 3"
    expect meaning_of("type") == "unmatched after 0"
    expect meaning_of("type unquote") == "unmatched after 0"
    expect receive("editor") == "" and receive("terminal") == ""
  })
}

test "a pattern goes on after a text slot only if I say unquote" {
  with_setup(dictation, () => {
    expect meaning_of("replace foo bar unquote with baz")
      == `editor.replace(new="baz" old="foo bar")`
    expect meaning_of("replace foo with baz") == "unmatched after 0"
  })
}

test "of one tool's ways to match the same words, the one that dictates fewest wins" {
  with_setup(dictation, () => {
    expect meaning_of("search for cats") == `editor.search(t="cats")`
    expect meaning_of("search for for loops") == `editor.search(t="for loops")`
    expect meaning_of("search next") == "editor.next()"
    expect meaning_of("search next unquote") == `editor.search(t="next")`
    expect meaning_of("search next save")
      == `editor.search(t="next save") OR editor.next() editor.save()`
  })
}

test "dictation is displaced only by a rule of the same tool that could act" {
  with_setup(dictation, () => {
    expect ask("mic", :focus(Focus { tool: "terminal" })) == ok
    expect meaning_of("search next") == "editor.next()"
    subscribe("editor", dictating_editor.map(rule => rule.replace("next =", "next! =")))
    expect meaning_of("search next") == `editor.search(t="next")`

    subscribe("editor", dictating_editor)
    subscribe("terminal", dictating_terminal + ["search = search <t:text>"])
    expect meaning_of("search next") == `terminal.search(t="next")`
    expect ask("mic", :blur(Focus { tool: "terminal" })) == ok
    expect meaning_of("search next") == `editor.next() OR terminal.search(t="next")`
  })
}

test "the focus can't cut another tool's dictation" {
  with_setup(dictation, () => {
    commit = `terminal.commit(message="delete line")`
    expect meaning_of("commit delete line") == "terminal.commit() editor.delete() OR {commit}"
    expect meaning_of("commit delete line unquote") == commit
    expect ask("mic", :focus(Focus { tool: "terminal" })) == ok
    expect meaning_of("commit delete line") == commit
  })
}

test "an observer's text slot runs to the end of a command, and adds no parse" {
  with_setup(dictation, () => {
    join("observer", "log")
    subscribe("log", ["any = run <rest:text>"])
    expect meaning_of("run test save") == "terminal.test() editor.save()"
    expect receive("log")
      == `{"type":"heard","utterance":1,"commands":[`
        + `{"place":0,"tool":"terminal","rule":"test","words":["run","test"],"slots":{}}]}`
        + "\n"
    expect meaning_of("run away") == "unmatched after 0"
    expect receive("log") == ""
  })
}

test "a copy of a dictation has the winner's slots, and goes only where all of its words match" {
  with_setup(dictation, () => {
    for observer in ["log", "short"] { join("observer", observer) }
    subscribe("log", ["any = replace <a:text> <b:text>"])
    subscribe("short", ["any = replace <a:text>"])
    expect say("replace Foo unquote with Bar unquote save").size == 1
    expect json.decode<Message>(receive("log")) is :heard(batch)
      and samples.as_calls(batch.commands) == `editor.replace(new="Bar" old="Foo")`
    expect receive("short") == ""
  })
}

test "no phrase can begin with a text slot" {
  with_setup(dictation, () => {
    for pattern in ["<t:text>", "[say] <t:text>", "(say | <t:text>) now"] {
      expect summary(ask("terminal", subscription(["any = {pattern}"]))) == ["error bad_grammar"]
      expect meaning_of("run test") == "terminal.test()"
      expect received("terminal") == ["act 0:terminal.test"]
    }

    subscribe("terminal", ["any = <n:number> <t:text>"])
  })
}

test "1,000 rules with text slots are within the steps, on the longest utterance" {
  with_setup(dictation, () => {
    subscribe("terminal", List.filled_by(1000, i => "rule{i + 1} = w{i + 1} <t:text>"))
    words = List.filled_by(100, i => "w{i + 1}")
    expect meaning_of(words.join(" ")) == "terminal.rule1(t=\"{words[1..].join(" ")}\")"
  })
}

test "the marks at the end of a word are ignored, and left out of a command's words" {
  with_setup(sentences, () => {
    expect meaning_of("Save file.") == "editor.save()"
    expect split_of("Save file.") == "editor: save file"
    expect split_of("Delete line, down; RUN TEST?!")
      == "editor: delete line, editor: down, terminal: run test"
  })
}

test "a mark doesn't show where a number ends" {
  with_setup(sentences, () => {
    expect meaning_of("Line 42.") == "editor.line(n=42)"
    expect meaning_of("Line two hundred, and five...") == "editor.line(n=205)"
    expect say("Line twenty, two down.") == ["rejected ambiguous"]
    expect split_of("Line twenty, two down.") == split_of("line twenty two down")
    expect meaning_of("Line 1,200.") == "unmatched after 0"
    expect meaning_of("Line twenty-one.") == "unmatched after 0"
  })
}

test "a name keeps its other marks, and sounds like one that differs only at its words' ends" {
  with_setup(sentences, () => {
    expect meaning_of("Open main.py.") == `editor.open(f="main.py")`
    expect meaning_of("Open .env,") == `editor.open(f=".env")`
    expect meaning_of("Open env") == "unmatched after 0"
    spellings = ["open dr who", "Open Dr. Who?"]
    for words in spellings { expect meaning_of(words) == `editor.open(f="Dr. Who")` }
    _ = receive("editor")
    expect ask("editor", file_list(["main.py", ".env", "Dr. Who", "dr who"])) == ok
    for words in spellings { expect say(words) == ["rejected ambiguous"] }
  })
}

test "a mark doesn't hide an unquote or a rule, but stays on a dictated word" {
  with_setup(sentences, () => {
    expect meaning_of("Search next.") == "editor.next()"
    expect meaning_of("Search red cats unquote. Save.")
      == `editor.search(t="red cats") editor.save()`
    expect meaning_of("Search: Red, cats!") == `editor.search(t="Red, cats!")`
  })
}

test "lone marks are passed over, and aren't counted or reported" {
  with_setup(sentences, () => {
    join("observer", "display")
    rejected = `{"type":"rejected","reason":"unmatched",`
    for (words, report) in [
      ("Save , banana .", `"utterance":1,"words":["save","banana"],"understood":1}`),
      (". ?", `"utterance":2,"words":[],"understood":0}`),
    ] {
      expect ask("mic", :say(Say { words })) == "{rejected}{report}\n"
      expect receive("display") == "{rejected}{report}\n"
    }

    expect receive("editor") == "" and receive("terminal") == ""
    expect split_of("... Delete , line . Run test !") == "editor: delete line, terminal: run test"
    expect meaning_of("Line two hundred . and , five") == "editor.line(n=205)"
    expect meaning_of("Search , next .") == "editor.next()"
  })
}

test "lone marks count toward an utterance's 100 words" {
  with_setup(sentences, () => {
    expect say("save" + " .".repeat(99)) == ["accepted 0:editor.save"]
    expect say("save" + " .".repeat(100)) == ["error over_limit"]
    expect say(". ".repeat(101)) == ["error over_limit"]
  })
}

test "a text slot keeps its lone marks" {
  with_setup(sentences, () => {
    expect meaning_of("Search , red ; cats !") == `editor.search(t=", red ; cats !")`
    expect meaning_of("Search cats ? unquote . Save .") == `editor.search(t="cats ?") editor.save()`
    expect split_of("Search cats ? unquote .") == "editor: search cats unquote"
  })
}

test "marks can be dictated by themselves, but a final one doesn't fill a slot that's optional" {
  with_setup(dictation, () => {
    expect meaning_of("type ?") == `editor.type(t="?")`
    expect split_of("type ?") == "editor: type"
    expect meaning_of("replace , unquote with ;") == `editor.replace(new=";" old=",")`
    expect meaning_of("Commit .") == "terminal.commit()"
    expect meaning_of("Type?") == "unmatched after 0"
  })
}

test "a final lone mark competes with another tool's plain rule, and needs an unquote in its own" {
  with_setup(dictation, () => {
    subscribe("terminal", ["search = search", "cd = cd [<d:text>]"])
    expect meaning_of("Search .") == `editor.search(t=".")`
    expect meaning_of("cd ..") == "terminal.cd()"
    expect meaning_of("cd .. unquote") == `terminal.cd(d="..")`
    expect ask("mic", :blur(Focus { tool: "editor" })) == ok
    expect meaning_of("Search .") == `editor.search(t=".") OR terminal.search()`
  })
}

test "a text slot gets a copy of marks that were dictated, and not of a final full stop" {
  with_setup(dictation, () => {
    join("observer", "log")
    subscribe("log", ["any = (type | save) <t:text>"])
    for words in ["save , type ; unquote save .", "save . type ?"] {
      _ = say(words)
      expect received("log") == ["heard 1:editor.type"]
    }
  })
}

test "a lone mark in a name is passed over, and a name of just marks can't be spoken" {
  with_setup(sentences, () => {
    expect ask("editor", file_list(["..", "what ? now", "main.py"])) == ok
    expect meaning_of("Open what now") == `editor.open(f="what ? now")`
    expect meaning_of("Open ..") == "unmatched after 0"
  })
}

test "a pattern is refused for a lone mark, or a kind of slot that's unknown" {
  with_setup(sentences, () => {
    expect summary(ask("terminal", subscription(["help = help ?"]))) == ["error bad_grammar"]
    expect meaning_of("Run test.") == "terminal.test()"
    expect received("terminal") == ["act 0:terminal.test"]
    expect json.decode<Message>(ask("terminal", subscription(["say = say <t:txt>"])))
        is :error(error)
      and error.code == :bad_grammar
      and error.message.contains("text")
  })
}

test "marks make no difference to who gets a copy" {
  words = each("Save, run test.", "save run test", ". Save , run ; test .")
  with_setup(sentences, () => {
    join("observer", "log")
    subscribe("log", ["any = run test!"])
    expect say(words) == ["accepted 0:editor.save 1:terminal.test"]
    expect receive("log")
      == `{"type":"heard","utterance":1,"commands":[`
        + `{"place":1,"tool":"terminal","rule":"test","words":["run","test"],"slots":{}}]}`
        + "\n"
  })
}

test "words aren't respelled, though they match as their capitals would" {
  (said, words) = each(
    ("Schrift Größer.", `["schrift","größer"]`),
    ("Schrift Gro\u{308}ßer.", `["schrift","größer"]`),
    ("SCHRIFT GRÖSSER", `["schrift","grösser"]`),
    ("τέλος", `["τέλος"]`),
    ("ΤΈΛΟΣ", `["τέλος"]`),
  )
  with_setup(tabs, () => {
    subscribe("editor", ["font = schrift (größer | kleiner)", "end = τέλος"])
    join("observer", "log")
    subscribe("log", ["any = schrift grösser | τέλοσ"])
    reply = ask("mic", :say(Say { words: said }))
    expect reply.starts_with(`{"type":"accepted"`) and reply.contains(`"words":` + words)
    expect receive("editor") == reply.replace("accepted", "act")
    expect receive("log") == reply.replace("accepted", "heard")

    expect ask("mic", :say(Say { words: "Groß" }))
      == `{"type":"rejected","reason":"unmatched","utterance":2,"words":["groß"],"understood":0}`
        + "\n"
  })
}

// The words of each reading in a message, and of a rejected utterance itself.
fn words_in(line: Str) -> List<List<Text>> {
  match json.decode<Message>(line) {
    :accepted(batch) | :act(batch) | :heard(batch) => [
      batch.commands.flat_map(command => command.words),
    ]
    :rejected(report) if report.why.value is :ambiguous(ambiguous) =>
      [report.words] + ambiguous.readings.map(reading => reading.flat_map(command => command.words))
    :rejected(report) => [report.words]
    else => []
  }
}

test "every message has the words as I said them, in lower case, whatever their letters" {
  (verb, lists_of_words) = each(("type", 3), ("search", 6), ("banana", 2))
  letters = List
    .filled_by(0x1f000, code => Char.of(u32(code)) else 'a')
    .map(letter => "{letter}")
    .filter(letter => unicode.upper(letter) != unicode.lower(letter))
  with_broker(() => {
    join("recognizer", "mic")
    join("observer", "display")
    for tool in ["editor", "terminal"] { join("tool", tool) }
    subscribe("editor", ["type = type <t:text>", "search = search <t:text>"])
    subscribe("terminal", ["search = search <t:text>"])
    for batch in letters.chunks(99) {
      said = batch.map(letter => "{letter}A\u{301}{unicode.nfd(letter)}")
      reply = ask("mic", :say(Say { words: "{verb} {said.join(", ")}." }))
      found = (reply + receive("editor") + receive("display")).lines().flat_map(words_in)
      expected = ["{verb}"] + said.map(word => unicode.nfc(unicode.lower(word)))
      expect found == List.filled(lists_of_words, expected)
    }
  })
}

test "an observer can't speak, move the focus, or add a parse" {
  with_setup(desk, () => {
    join("observer", "log")
    expect summary(ask("log", :focus(Focus { tool: "editor" }))) == ["error not_allowed"]
    expect summary(ask("log", :blur(Focus { tool: "editor" }))) == ["error not_allowed"]
    expect summary(ask("log", :say(Say { words: "save" }))) == ["error not_allowed"]

    expect ask("log", subscription(["any = save | close | dance"])) == ok
    expect ask("mic", :focus(Focus { tool: "log" })) == ok
    expect say("save") == ["accepted 0:editor.save"]
    expect say("close") == ["rejected ambiguous"]
    expect say("dance") == ["rejected unmatched"]
  })
}

test "a tool that loses a phrase gets a copy of the winner's parse" {
  with_setup(desk, () => {
    expect ask("shell", subscription(["test = run tests", each("quit = close", "quit! = close")]))
      == ok
    expect ask("mic", :focus(Focus { tool: "editor" })) == ok
    expect say("save close run tests") == ["accepted 0:editor.save 1:editor.close 2:shell.test"]
    expect received("editor") == ["act 0:editor.save 1:editor.close"]
    expect received("shell") == ["act 2:shell.test", "heard 1:editor.close"]
  })
}

test "an observer gets the commands that are whole phrases of its grammar" {
  with_setup(desk, () => {
    join("observer", "log")
    expect ask("log", subscription(["any = save | run tests | file run"])) == ok
    _ = say("save file run tests save")
    _ = say("save file")
    _ = say("save um")
    expect received("log") == ["heard 1:shell.test 2:editor.save"]
  })
}

test "an observer with no rules gets every utterance, and both readings of an ambiguous one" {
  with_setup(desk, () => {
    join("observer", "display")
    _ = say("save run tests")
    expect received("display") == ["heard 0:editor.save 1:shell.test"]

    report = ask("mic", :say(Say { words: "close" }))
    expect receive("display") == report
    expect report
      == `{"type":"rejected","reason":"ambiguous","utterance":2,"words":["close"],"readings":[`
        + `[{"place":0,"tool":"editor","rule":"close","words":["close"],"slots":{}}],`
        + `[{"place":0,"tool":"shell","rule":"close","words":["close"],"slots":{}}]]}`
        + "\n"
  })
}

test "an observer whose grammar takes too much work only loses its own copy" {
  with_setup(desk, () => {
    join("observer", "hog")
    rules = List.filled_by(80, i => "rule{i} = {"[save] ".repeat(100)} stop")
    expect ask("hog", subscription(rules.map(rule => rule[..]))) == ok
    join("observer", "log")
    for client in ["shell", "log"] { expect ask(client, subscription(["save! = save"])) == ok }
    expect say("save ".repeat(50))[0].starts_with("accepted ")
    expect received("editor")[0].ends_with(" 49:editor.save")
    expect received("hog") == ["missed 1"]
    for client in ["shell", "log"] {
      expect received(client) is [heard]
        and heard.starts_with("heard 0:")
        and heard.ends_with(" 49:editor.save")
    }
  })
}

// Has one client do something at random, to both the broker and the model.
fn take_turn(edit model: Desk, edit rng: Rng) {
  seat = Seat.all[rng.below(Seat.all.size)]
  if not model.is_connected(seat) {
    join(if seat.is_tool { "tool" } else { "observer" }, seat.name)
    model.join(seat)
    return
  }

  target = Seat.all[rng.below(Seat.all.size)]
  arrived = match rng.below(12) {
    0 => {
      close(seat.name)
      wait(1s)
      model.leave(seat)
      return
    }
    1..=4 => {
      verbs = Verb.all.filter(_ => rng.below(3) > 0)
      rules = Map.of_pairs(verbs.map(verb => (verb, rng.below(4) == 0)))
      model.subscribe(seat, rules)
      sources = rules.map((verb, needs_focus) => RuleSource {
        name: verb.name,
        pattern: verb.pattern,
        needs_focus,
      })

      ask(seat.name, :subscribe(SetRules { rules: sources }))
    }
    5 | 6 => {
      lists_main = rng.below(3) > 0
      model.set_list(seat, lists_main)
      ask(seat.name, if lists_main { file_list(["main"]) } else { file_list([]) })
    }
    7 | 8 => {
      model.focus_on(seat, target)
      ask(seat.name, :focus(Focus { tool: target.name }))
    }
    9 => {
      model.blur(seat, target)
      ask(seat.name, :blur(Focus { tool: target.name }))
    }
    else => receive(seat.name)
  }

  expect summary(arrived) == model.take_unread(seat)
}

test "each client gets just what a plain model says, as all of them come, change and go" {
  (seed, mark) = each((1, ""), (2, ""), (3, ""), (4, "?!"), (5, " ,"))
  var rng = random.new(seed), model = Desk(), verdicts = Map<Text, Int>()
  with_broker(() => {
    join("recognizer", "mic")
    for _ in 0..500 {
      take_turn(edit model, edit rng)
      verbs = List.filled_by(1 + rng.below(3), _ => Verb.all[rng.below(Verb.all.size)])
      verdict = model.say(verbs)
      expect say(verbs.map(verb => verb.words.replace(" ", "{mark} ") + mark).join(" "))
        == [verdict]
      verdicts.increment(if verdict.starts_with("accepted") { "accepted" } else { verdict })
    }

    for seat in Seat.all {
      if model.is_connected(seat) { expect received(seat.name) == model.take_unread(seat) }
    }
  })

  for kind in ["accepted", "rejected ambiguous", "rejected unmatched"] {
    expect verdicts[kind] > 20
  }
}
