// How words are compared, and how they're written in messages.
import json
import unicode
import server/scenarios
import ../protocol { Message, Say }
import ./clients { ask, join, meaning_of, receive, subscribe, with_broker }
import ./setups { tabs, with_setup, workbench, workbench_editor }

with scenarios

// The words of each reading in a message, and of a rejected utterance itself.
fn words_in(line: Str) -> List<List<Text>> {
  match json.decode<Message>(line) {
    :accepted(batch) | :act(batch) | :heard(batch) => [
      batch.commands.flat_map(command => command.words),
    ]
    :rejected(report) if report.why.value is :ambiguous(ambiguous) =>
      [report.words] + ambiguous.readings.map(reading => reading.flat_map(command => command.words))
    :rejected(report) => [report.words]
    else => []
  }
}

test "words aren't respelled, though they match as their capitals would" {
  (said, words) = each(
    ("Schrift Größer.", `["schrift","größer"]`),
    ("Schrift Gro\u{308}ßer.", `["schrift","größer"]`),
    ("SCHRIFT GRÖSSER", `["schrift","grösser"]`),
    ("τέλος", `["τέλος"]`),
    ("ΤΈΛΟΣ", `["τέλος"]`),
  )
  with_setup(tabs, () => {
    subscribe("editor", ["font = schrift (größer | kleiner)", "end = τέλος"])
    join("observer", "log")
    subscribe("log", ["any = schrift grösser | τέλοσ"])
    reply = ask("mic", :say(Say { words: said }))
    expect reply.starts_with(`{"type":"accepted"`) and reply.contains(`"words":` + words)
    expect receive("editor") == reply.replace("accepted", "act")
    expect receive("log") == reply.replace("accepted", "heard")

    expect ask("mic", :say(Say { words: "Groß" }))
      == `{"type":"rejected","reason":"unmatched","utterance":2,"words":["groß"],"understood":0}`
        + "\n"
  })
}

test "every message has the words as I said them, in lower case, whatever their letters" {
  (verb, lists_of_words) = each(("type", 3), ("search", 6), ("banana", 2))
  letters = List
    .filled_by(0x1f000, code => Char.of(u32(code)) else 'a')
    .map(letter => "{letter}")
    .filter(letter => unicode.upper(letter) != unicode.lower(letter))
  with_broker(() => {
    join("recognizer", "mic")
    join("observer", "display")
    for tool in ["editor", "terminal"] { join("tool", tool) }
    subscribe("editor", ["type = type <t:text>", "search = search <t:text>"])
    subscribe("terminal", ["search = search <t:text>"])
    for batch in letters.chunks(99) {
      said = batch.map(letter => "{letter}A\u{301}{unicode.nfd(letter)}")
      reply = ask("mic", :say(Say { words: "{verb} {said.join(", ")}." }))
      found = (reply + receive("editor") + receive("display")).lines().flat_map(words_in)
      expected = ["{verb}"] + said.map(word => unicode.nfc(unicode.lower(word)))
      expect found == List.filled(lists_of_words, expected)
    }
  })
}

test "a curly apostrophe isn't a straight one, and a Turkish capital isn't its small letter" {
  with_setup(workbench, () => {
    subscribe("editor", workbench_editor + ["discard = don't save", "cancel = iptal"])
    expect meaning_of("Don't save") == "editor.discard()"
    expect meaning_of("Don\u{2019}t save") == "unmatched after 0"
    expect meaning_of("İptal.") == "unmatched after 0"
  })
}
