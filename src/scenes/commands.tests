// An utterance's way from the recognizer to the tools that act on it.
import json
import tasks
import server/scenarios { write_bytes }
import ../protocol { Focus, Request, Say }
import ./clients {
  ask, file_list, join, meaning_of, ok, receive, received, say, send, subscription, summary,
  utterances_received,
}
import ./setups { desk, with_setup, workbench }

with scenarios

test "a tool receives its phrase already parsed" {
  with_setup(desk, () => {
    list = `{"type":"list","list":"files","names":[{"say":"read me","value":"README.md"}]}`
    expect send("editor", list) == ok
    batch = `"utterance":1,"commands":[{"place":0,"tool":"editor","rule":"open",`
      + `"words":["open","read","me","line","forty","two"],"slots":{"file":"README.md","line":42}}]}`
      + "\n"
    expect send("mic", `{"type":"say","words":"Open read me line forty two"}`)
      == `{"type":"accepted",` + batch
    expect receive("editor") == `{"type":"act",` + batch
    expect receive("shell") == ""
  })
}

test "each tool gets its share of a chain in one message" {
  with_setup(desk, () => {
    expect say("save file run tests save") == ["accepted 0:editor.save 1:shell.test 2:editor.save"]
    expect received("editor") == ["act 0:editor.save 2:editor.save"]
    expect received("shell") == ["act 1:shell.test"]
  })
}

test "no tool hears of an utterance that's partly unmatched or ambiguous" {
  with_setup(desk, () => {
    expect ask("mic", :say(Say { words: "save um" }))
      == `{"type":"rejected","reason":"unmatched","utterance":1,"words":["save","um"],"understood":1}`
        + "\n"
    expect say("save run tests close") == ["rejected ambiguous"]
    expect receive("editor") == "" and receive("shell") == ""
  })
}

test "an utterance has from 1 to 100 words" {
  with_setup(desk, () => {
    expect say(" ") == ["error bad_request"]
    expect say("save ".repeat(101)) == ["error over_limit"]
    expect receive("editor") == ""
    expect say("save ".repeat(100))[0].ends_with(" 99:editor.save")
  })
}

test "a changed list or grammar holds from the next utterance" {
  with_setup(desk, () => {
    expect say("open main") == ["rejected unmatched"]
    expect ask("editor", file_list(["main"])) == ok
    expect say("open main") == ["accepted 0:editor.open"]
    expect summary(ask("editor", file_list(["notes"]))) == ["act 0:editor.open", "ok"]
    expect say("open main") == ["rejected unmatched"]

    expect ask("editor", subscription(["show = show <file:@files>"])) == ok
    expect summary(ask("editor", subscription(["save = save", "bad = ["]))) == ["error bad_grammar"]
    expect say("save") == ["rejected unmatched"]
    expect say("show notes") == ["accepted 0:editor.show"]
  })
}

test "a name that's removed as it's spoken never arrives after the ok" {
  with_setup(desk, () => {
    expect ask("editor", file_list(["main"])) == ok
    (verdict, to_editor) = simulate(
      only: [],
      () => tasks.all(() => say("open main"), () => summary(ask("editor", file_list([])))),
    )
    was_in_time = verdict == ["accepted 0:editor.open"]
    expect was_in_time or verdict == ["rejected unmatched"]
    expected: List<Text> = if was_in_time { ["act 0:editor.open", "ok"] } else { ["ok"] }
    expect to_editor + received("editor") == expected
  })
}

test "utterances that arrive at once reach every tool once, in the same order" {
  with_setup(desk, () => {
    for i in 0..3 { join("recognizer", "mic{i}") }
    _ = simulate(only: [], () => tasks.map_index(3, i => ask("mic{i}", :say(Say {
      words: "save run tests",
    }))))

    for tool in ["editor", "shell"] { expect utterances_received(tool) == [1, 2, 3] }
  })
}

test "a tool that's partway through a request still gets its commands" {
  with_setup(desk, () => {
    _ = write_bytes("editor", `{"type":"focus",`, 1s)
    _ = say("save")
    expect received("editor") == ["act 0:editor.save"]
    expect send("editor", `"tool":"editor"}`) == ok
  })
}

test "a client that sends more requests than can wait gets every reply, in order" {
  with_setup(desk, () => {
    pair = json.encode(Request.focus(Focus { tool: "editor" })) + "\noops\n"
    replies = write_bytes("editor", pair.repeat(1100), 1s).bytes().utf8_lossy()
    expect summary(replies).join(",") == List.filled(1100, "ok,error bad_request").join(",")
  })
}

test "hundreds can follow a million, but not a thousand" {
  with_setup(workbench, () => {
    expect meaning_of("line one million twelve hundred") == "editor.line(n=1001200)"
    expect meaning_of("line one thousand twelve hundred") == "unmatched after 4"
  })
}

test "a name whose value is null fills its slot with its own words" {
  with_setup(workbench, () => {
    expect send("editor", `{"type":"list","list":"files","names":[{"say":"Main","value":null}]}`)
      == ok
    expect meaning_of("open main") == `editor.open(f="Main")`
  })
}
