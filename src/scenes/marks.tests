// The punctuation that a recognizer adds.
import json
import server/scenarios
import ../protocol { Focus, Message, Say }
import ./clients {
  ask, file_list, join, meaning_of, ok, receive, received, say, split_of, subscribe, subscription,
  summary,
}
import ./setups { dictation, sentences, with_setup }

with scenarios

test "the marks at the end of a word are ignored, and left out of a command's words" {
  with_setup(sentences, () => {
    expect meaning_of("Save file.") == "editor.save()"
    expect split_of("Save file.") == "editor: save file"
    expect split_of("Delete line, down; RUN TEST?!")
      == "editor: delete line, editor: down, terminal: run test"
  })
}

test "a mark doesn't show where a number ends" {
  with_setup(sentences, () => {
    expect meaning_of("Line 42.") == "editor.line(n=42)"
    expect meaning_of("Line two hundred, and five...") == "editor.line(n=205)"
    expect say("Line twenty, two down.") == ["rejected ambiguous"]
    expect split_of("Line twenty, two down.") == split_of("line twenty two down")
    expect meaning_of("Line 1,200.") == "unmatched after 0"
    expect meaning_of("Line twenty-one.") == "unmatched after 0"
  })
}

test "a name keeps its other marks, and sounds like one that differs only at its words' ends" {
  with_setup(sentences, () => {
    expect meaning_of("Open main.py.") == `editor.open(f="main.py")`
    expect meaning_of("Open .env,") == `editor.open(f=".env")`
    expect meaning_of("Open env") == "unmatched after 0"
    spellings = ["open dr who", "Open Dr. Who?"]
    for words in spellings { expect meaning_of(words) == `editor.open(f="Dr. Who")` }
    _ = receive("editor")
    expect ask("editor", file_list(["main.py", ".env", "Dr. Who", "dr who"])) == ok
    for words in spellings { expect say(words) == ["rejected ambiguous"] }
  })
}

test "a lone mark in a name is passed over, and a name of just marks can't be spoken" {
  with_setup(sentences, () => {
    expect ask("editor", file_list(["..", "what ? now", "main.py"])) == ok
    expect meaning_of("Open what now") == `editor.open(f="what ? now")`
    expect meaning_of("Open ..") == "unmatched after 0"
  })
}

test "a mark doesn't hide an unquote or a rule, but stays on a dictated word" {
  with_setup(sentences, () => {
    expect meaning_of("Search next.") == "editor.next()"
    expect meaning_of("Search red cats unquote. Save.")
      == `editor.search(t="red cats") editor.save()`
    expect meaning_of("Search: Red, cats!") == `editor.search(t="Red, cats!")`
  })
}

test "lone marks are passed over, and aren't counted or reported" {
  with_setup(sentences, () => {
    join("observer", "display")
    rejected = `{"type":"rejected","reason":"unmatched",`
    for (words, report) in [
      ("Save , banana .", `"utterance":1,"words":["save","banana"],"understood":1}`),
      (". ?", `"utterance":2,"words":[],"understood":0}`),
    ] {
      expect ask("mic", :say(Say { words })) == "{rejected}{report}\n"
      expect receive("display") == "{rejected}{report}\n"
    }

    expect receive("editor") == "" and receive("terminal") == ""
    expect split_of("... Delete , line . Run test !") == "editor: delete line, terminal: run test"
    expect meaning_of("Line two hundred . and , five") == "editor.line(n=205)"
    expect meaning_of("Search , next .") == "editor.next()"
  })
}

test "lone marks count toward an utterance's 100 words" {
  with_setup(sentences, () => {
    expect say("save" + " .".repeat(99)) == ["accepted 0:editor.save"]
    expect say("save" + " .".repeat(100)) == ["error over_limit"]
    expect say(". ".repeat(101)) == ["error over_limit"]
  })
}

test "a pattern is refused for a lone mark, or a kind of slot that's unknown" {
  with_setup(sentences, () => {
    expect summary(ask("terminal", subscription(["help = help ?"]))) == ["error bad_grammar"]
    expect meaning_of("Run test.") == "terminal.test()"
    expect received("terminal") == ["act 0:terminal.test"]
    expect json.decode<Message>(ask("terminal", subscription(["say = say <t:txt>"])))
        is :error(error)
      and error.code == :bad_grammar
      and error.message.contains("text")
  })
}

test "a text slot keeps its lone marks" {
  with_setup(sentences, () => {
    expect meaning_of("Search , red ; cats !") == `editor.search(t=", red ; cats !")`
    expect meaning_of("Search cats ? unquote . Save .") == `editor.search(t="cats ?") editor.save()`
    expect split_of("Search cats ? unquote .") == "editor: search cats unquote"
  })
}

test "marks can be dictated by themselves, but a final one doesn't fill a slot that's optional" {
  with_setup(dictation, () => {
    expect meaning_of("type ?") == `editor.type(t="?")`
    expect split_of("type ?") == "editor: type"
    expect meaning_of("replace , unquote with ;") == `editor.replace(new=";" old=",")`
    expect meaning_of("Commit .") == "terminal.commit()"
    expect meaning_of("Type?") == "unmatched after 0"
  })
}

test "a final lone mark competes with another tool's plain rule, and needs an unquote in its own" {
  with_setup(dictation, () => {
    subscribe("terminal", ["search = search", "cd = cd [<d:text>]"])
    expect meaning_of("Search .") == `editor.search(t=".")`
    expect meaning_of("cd ..") == "terminal.cd()"
    expect meaning_of("cd .. unquote") == `terminal.cd(d="..")`
    expect ask("mic", :blur(Focus { tool: "editor" })) == ok
    expect meaning_of("Search .") == `editor.search(t=".") OR terminal.search()`
  })
}
