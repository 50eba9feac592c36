// Who gets a copy of an utterance's commands. Nothing here affects which tools act.
part of bus

// The tools come first, so no observer takes the room for a tool's copy.
fn Bus.send_copies(edit self, batch: Batch, spoken: Utterance, edit room: Int) {
  excerpts = excerpts_of(batch.commands, spoken)
  subscribers = @contenders.tools.map((name, grammar) => (Client.tool(name), grammar))
    + @observers.map((id, grammar) => (Client.observer(id), grammar))
  for (client, grammar) in subscribers {
    commands = copies_for(client, grammar.value, batch.commands, excerpts) catch _ {
      @outboxes.count_missed(client)
      continue
    }

    if not commands.is_empty() {
      @outboxes.inform(client, :heard(Batch { utterance: batch.utterance, commands }), edit room)
    }
  }
}

// For a copy, each command's words are matched by themselves. The last command's may include the
// utterance's final marks.
fn excerpts_of(commands: [Command], spoken: Utterance) -> List<Utterance> {
  var excerpts = List<Utterance>(), start = 0
  for command in commands {
    end = start + command.words.size
    has_final_marks = end == spoken.keys.size and seems_to_dictate_final_marks(command, spoken)
    excerpts.push(if has_final_marks { spoken.rest(start) } else { spoken.excerpt(start, end) })
    start = end
  }

  excerpts
}

// This is a guess, since a command doesn't say how its slots were filled. It's true if a slot's
// value equals the final marks, even if that value came from a name or from earlier marks. Clients
// can see the difference, so NOTES.md gives it as the rule.
fn seems_to_dictate_final_marks(command: Command, spoken: Utterance) -> Bool {
  spoken.dictation_at(spoken.keys.size) is some(marks)
    and command.slots.any((_, value) => value is :string(text) and text == marks.text)
}

// A client is interested in other tools' commands whose words are one of its own phrases.
fn copies_for(
  client: Client,
  grammar: Grammar,
  commands: [Command],
  excerpts: [Utterance],
) -> List<Command> {
  var budget = Budget()
  commands.filter(
    command => client != :tool(command.tool)
      and matcher.has_phrase(grammar, excerpts[command.place], edit budget)
  )
}

// An observer with no rules is interested in every utterance, even a rejected one.
fn Bus.tell_observers_of_everything(edit self, message: Message, edit room: Int) {
  proved require message is not :act(_)

  for id, grammar in @observers {
    if grammar.rules.is_empty() { @outboxes.inform(:observer(id), message, edit room) }
  }
}
