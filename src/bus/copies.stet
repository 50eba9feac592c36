// Who gets a copy of an utterance's commands. Nothing here affects which tools act.
part of bus

// The tools come first, so no observer takes the room for a tool's copy.
fn Bus.send_copies(edit self, batch: Batch, spoken: Utterance, edit room: Int) {
  phrases = phrases_of(batch.commands, spoken)
  subscribers = @contenders.tools.map((name, grammar) => (Client.tool(name), grammar))
    + @observers.map((id, grammar) => (Client.observer(id), grammar))
  for (client, grammar) in subscribers {
    commands = copies_for(client, grammar.value, batch.commands, phrases) catch _ {
      @outboxes.count_missed(client)
      continue
    }

    if not commands.is_empty() {
      @outboxes.inform(client, :heard(Batch { utterance: batch.utterance, commands }), edit room)
    }
  }
}

// For a copy, each command's words are matched by themselves. The lone marks that end an utterance
// are among them only if they fill one of the command's slots.
fn phrases_of(commands: [Command], spoken: Utterance) -> List<Utterance> {
  var phrases = List<Utterance>(), start = 0
  for command in commands {
    end = start + command.words.size
    has_final_marks = end == spoken.keys.size
      and spoken.dictation_at(end) is some(marks)
      and command.slots.any((_, value) => value is :string(text) and text == marks.text)
    phrases.push(if has_final_marks { spoken.rest(start) } else { spoken.excerpt(start, end) })
    start = end
  }

  phrases
}

// A client is interested in other tools' commands whose words are one of its own phrases.
fn copies_for(
  client: Client,
  grammar: Grammar,
  commands: [Command],
  phrases: [Utterance],
) -> List<Command> {
  var budget = Budget()
  commands.filter(
    command => client != :tool(command.tool)
      and matcher.has_phrase(grammar, phrases[command.place], edit budget)
  )
}

// An observer with no rules is interested in every utterance, even a rejected one.
fn Bus.tell_observers_of_everything(edit self, message: Message, edit room: Int) {
  proved require message is not :act(_)

  for id, grammar in @observers {
    if grammar.rules.is_empty() { @outboxes.inform(:observer(id), message, edit room) }
  }
}
