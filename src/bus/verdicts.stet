// An utterance's verdict, and the handing out of its commands.
part of bus

spec fn Bus.is_behind(self, tool: Text) -> Bool {
  @outboxes.waiting(:tool(tool)).size >= 256 * 1024
}

fn Bus.hear(edit self, spoken: Utterance, room_for_copies: Int) -> Message {
  claim if result is :accepted(batch) { decision.uses_all_words(batch.commands, spoken.spellings) }
  claim if result is :rejected(report) { report.words == spoken.spellings }

  // The grammars and the focus alone decide the verdict, unless a tool that has to act is behind.
  spec decided = (old @contenders).decide(spoken)
  claim if decided fails rejection {
    result is :rejected(report) and report.why.value == rejection
  }

  claim if decided succeeds {
    if any command in decided { (old self).is_behind(command.tool) } {
      result is :rejected(report)
        and report.why.value is :tool_behind(culprit)
        and (old self).is_behind(culprit.tool)
        and any command in decided { command.tool == culprit.tool }
    } else {
      result is :accepted(batch) and batch.commands == decided
    }
  }

  // An accepted utterance is handed out once, and any other isn't handed out at all.
  claim if result is :accepted(batch) {
    Bus.hand_out(batch: batch) called
  } else {
    Bus.hand_out never called and @is_same_for_tools(old self)
  }

  claim Bus.hand_out.calls.size <= 1
  claim every Bus.hand_out(bus, _) returned _ { @outboxes.extends(bus.outboxes) }

  @utterances_heard += 1
  utterance = @utterances_heard
  var room = room_for_copies
  commands = @deliverable_commands(spoken) catch rejection {
    report =
      Message.rejected(Rejected { utterance, words: spoken.spellings, why: format.Flat(rejection) })
    @tell_observers_of_everything(report, edit room)
    return report
  }

  batch = Batch { utterance, commands }
  @hand_out(batch)
  @send_copies(batch, spoken, edit room)
  @tell_observers_of_everything(:heard(batch), edit room)
  :accepted(batch)
}

// If one tool can't take its share, the others mustn't act on theirs.
fn Bus.deliverable_commands(self, spoken: Utterance) -> List<Command> fails Rejection {
  commands = @contenders.decide(spoken)
  for command in commands {
    if @outboxes.is_behind(:tool(command.tool)) {
      fail Rejection.tool_behind(Culprit { tool: command.tool })
    }
  }

  commands
}

// Each tool gets one message, so a broken connection can't leave it with half of its share.
fn Bus.hand_out(edit self, batch: Batch) {
  // A tool is told to act on all of its own commands, in order, and on no others.
  claim before Outboxes.post(_, client, message) {
    client is :tool(tool)
      and message is :act(share)
      and share.utterance == batch.utterance
      and share.commands == batch.commands.filter(command => command.tool == tool)
  }

  // Every tool that has a command is told, and none is told twice.
  claim every command in batch.commands { Outboxes.post(client: :tool(command.tool)) called }
  claim before Outboxes.post(_, told, _) { Outboxes.post(client: told) never called }

  // Nothing that's been posted is taken back.
  claim every Outboxes.post(outboxes, _, _) returned _ { @outboxes.extends(outboxes) }

  for tool, commands in batch.commands.group_by(command => command.tool) {
    @outboxes.post(:tool(tool), :act(Batch { utterance: batch.utterance, commands }))
  }
}
