// The broker's state, which the worker owns. Each request changes a draft of it, so an
// utterance's commands go into all of their outboxes or into none.
import format
import ./decision { Contenders }
import ./grammar { Grammar }
import ./matcher { Budget }
import ./names { Names }
import ./outboxes { Client, Outboxes }
import ./protocol { Batch, Command, Culprit, Error, Hello, Message, Rejected, Rejection, Request }
import ./speech
import ./utterance { Utterance }

// Each role has places of its own, so that observers can't keep a tool out.
const max_per_role = 64
const max_words = 100

pub type Bus {
  contenders: Contenders = Contenders {},
  observers: Map<Int, Frozen<Grammar>> = Map(),
  outboxes: Outboxes = Outboxes(),
  clients_joined: Int = 0,
  utterances_heard: Int = 0,
}
  // Each tool and observer has an outbox, and a newcomer never takes over someone else's.
  claim every name: Text {
    @outboxes.is_open(:tool(name)) == @contenders.tools.has(name)
  }
  claim every id: Int { @outboxes.is_open(:observer(id)) == @observers.has(id) }
  claim every id: Int {
    if id > @clients_joined {
      not @observers.has(id) and not @outboxes.is_open(:recognizer(id))
    }
  }
  // What's queued stays queued, in order, until its own client takes it or leaves.
  claim every method except [leave, take_output, sign_off] { @outboxes.extends(old @outboxes) }

pub fn Bus.new() -> Bus { Bus {} }

// These are all that an utterance's verdict depends on: the tools' grammars and outboxes, and the
// focus.
pub spec fn Bus.is_same_for_tools(self, earlier: Bus) -> Bool {
  identical(@contenders, earlier.contenders)
    and every name: Text { @outboxes.is_same_for(earlier.outboxes, :tool(name)) }
}

// This is none for a recognizer, and for a client that isn't connected.
pub spec fn Bus.grammar_of(self, client: Client) -> Frozen<Grammar>? {
  match client {
    :tool(name) => @contenders.tools.get(name)
    :observer(id) => @observers.get(id)
    :recognizer(_) => none
  }
}

pub spec fn Bus.has_same_grammars_except_for(self, earlier: Bus, client: Client) -> Bool {
  every other: Client {
    other == client or identical(@grammar_of(other), earlier.grammar_of(other))
  }
}

pub fn Bus.join(edit self, hello: Hello) -> Client fails Error {
  claim if hello.role is not :tool { @is_same_for_tools(old self) }
  claim if succeeds {
    match hello.role {
      :tool => result == :tool(hello.name)
      :observer => result is :observer(_)
      :recognizer => result is :recognizer(_)
    }
  }

  // A newcomer displaces nobody.
  claim @contenders.focus == old @contenders.focus
  claim if succeeds {
    not (old @outboxes).is_open(result)
      and @outboxes.is_same_except_for(old @outboxes, result)
      and @has_same_grammars_except_for(old self, result)
  }

  // Only other tools can keep a tool out.
  claim if hello.role is :tool {
    fails == ((old @contenders.tools).has(hello.name) or old @contenders.tools.size >= 64)
  }

  @clients_joined += 1
  client: Client = match hello.role {
    :tool => {
      if @contenders.tools.has(hello.name) {
        fail Error { code: :name_taken, message: "a tool named {hello.name} is already connected" }
      }

      check_room(@contenders.tools.size, "tools")
      @contenders.tools[hello.name] = Frozen.of(Grammar())
      :tool(hello.name)
    }
    :observer => {
      check_room(@observers.size, "observers")
      @observers[@clients_joined] = Frozen.of(Grammar())
      :observer(@clients_joined)
    }
    :recognizer => :recognizer(@clients_joined)
  }

  @outboxes.open(client)
  client
}

fn check_room(connected: Size, kind: Str) fails Error {
  if connected >= max_per_role {
    fail Error { code: :over_limit, message: "at most {max_per_role} {kind} can be connected" }
  }
}

pub fn Bus.leave(edit self, client: Client) {
  claim if client is not :tool(_) { @is_same_for_tools(old self) }

  // The client's own grammar and outbox go, and nothing else does.
  claim @grammar_of(client) is none and @has_same_grammars_except_for(old self, client)
  claim not @outboxes.is_open(client) and @outboxes.is_same_except_for(old @outboxes, client)
  claim @contenders.focus == old @contenders.focus

  @outboxes.close(client)
  match client {
    :tool(name) => @contenders.tools.swap_remove(name)
    :observer(id) => @observers.swap_remove(id)
    :recognizer(_) => {}
  }
}

pub fn Bus.has_output(self, client: Client) -> Bool { @outboxes.has_output(client) }

pub fn Bus.take_output(edit self, client: Client) -> Text {
  // The client gets all that was waiting for it, and none of that is left to be sent again.
  claim (old @outboxes).waiting(client).is_prefix_of(result.bytes)
  claim any Outboxes.take_output(_, owner) returned lines { owner == client and lines == result }
  claim @outboxes.waiting(client).is_empty()

  // Nothing else changes, so it doesn't matter to the tools how fast an observer reads.
  claim @outboxes.is_same_except_for(old @outboxes, client)
  claim identical(@contenders, old @contenders) and identical(@observers, old @observers)
  claim if client is not :tool(_) { @is_same_for_tools(old self) }

  @outboxes.take_output(client)
}

// Takes the client's output as it leaves, so that nothing can be queued in between.
pub fn Bus.sign_off(edit self, client: Client) -> Text {
  claim (old @outboxes).waiting(client).is_prefix_of(result.bytes)
  claim any Outboxes.take_output(_, owner) returned lines { owner == client and lines == result }

  // In all else, it's like any other way of leaving.
  claim if client is not :tool(_) { @is_same_for_tools(old self) }
  claim @grammar_of(client) is none and @has_same_grammars_except_for(old self, client)
  claim not @outboxes.is_open(client) and @outboxes.is_same_except_for(old @outboxes, client)
  claim @contenders.focus == old @contenders.focus

  unsent = @take_output(client)
  @leave(client)
  unsent
}

// Carries out a request from a client that has joined, and returns the reply. An utterance's copies
// stop once they've taken `room_for_copies` bytes.
pub fn Bus.handle(edit self, client: Client, request: Request, room_for_copies: Int) -> Message
    fails Error {
  // Nothing that an observer sends changes what decides a verdict, or makes a tool act.
  claim if client is :observer(_) { @is_same_for_tools(old self) }
  claim if client is not :recognizer(_) { Outboxes.post never called }

  // A client can change only its own grammar, and only by asking to.
  claim @has_same_grammars_except_for(old self, client)
  claim if fails or request is not :subscribe(_) | :list(_) {
    identical(@grammar_of(client), (old self).grammar_of(client))
  }

  // New rules and lists are in force by the time of their "ok".
  claim if succeeds and request is :subscribe(subscription) {
    @grammar_of(client) is some(grammar) and grammar.has_rules(subscription.rules)
  }

  claim if succeeds and request is :list(update) {
    @grammar_of(client) is some(grammar) and match grammar.lists.get(update.list) {
      some(list) => identical(list.value, Names(update.names))
      none => update.names.is_empty()
    }
  }

  // The focus moves only when it's asked to.
  claim match request {
    :focus(focus) if succeeds => @contenders.focus == focus.tool
    :blur(blur) if succeeds and old @contenders.focus == blur.tool => @contenders.focus is none
    else => @contenders.focus == old @contenders.focus
  }

  // A request is heard at most once, and the reply is that verdict. A reply is never an "act".
  claim Bus.hear.calls.size <= 1
  claim every Bus.hear(bus, _, _) returned verdict {
    succeeds and result == verdict and identical(self, bus)
  }

  claim if succeeds { result is not :act(_) }

  // A recognizer's 1 to 100 words are always heard, just as they were said and as things stood.
  claim before Bus.hear(bus, spoken, _) {
    request is :say(say)
      and spoken.written == speech.written_words(say.words)
      and identical(bus, old self)
  }

  claim if client is :recognizer(_) and request is :say(say) {
    if 1 <= speech.written_words(say.words).size <= 100 { Bus.hear called } else { fails }
  }

  match request {
    :hello(_) => fail not_allowed("you have already said hello")
    :subscribe(subscription) =>
      @edit_grammar(client, grammar => grammar.set_rules(subscription.rules))
    :list(update) =>
      @edit_grammar(client, grammar => grammar.set_list(update.list, Names(update.names)))
    :focus(_) | :blur(_) if client is :observer(_) =>
      fail not_allowed("an observer can't move the focus")
    :focus(focus) => @contenders.focus = focus.tool

    // A tool's blur may arrive after the next tool's focus, and mustn't undo it.
    :blur(blur) => if @contenders.focus == blur.tool { @contenders.focus = none }
    :say(say) => {
      if client is not :recognizer(_) { fail not_allowed("only a recognizer can say words") }
      return @hear(read_utterance(say.words), room_for_copies)
    }
  }

  :ok
}

fn not_allowed(message: Str) -> Error { Error { code: :not_allowed, message } }

fn Bus.edit_grammar(edit self, client: Client, change: fn(edit Grammar) fails Error) fails Error {
  match client {
    :tool(name) => @contenders.tools[name].edit_value(change)
    :observer(id) => @observers[id].edit_value(change)
    :recognizer(_) => fail not_allowed("a recognizer has no grammar")
  }
}

fn read_utterance(text: Str) -> Utterance fails Error {
  written = speech.written_words(text)
  if written.is_empty() {
    fail Error { code: :bad_request, message: "an utterance needs a word" }
  }

  if written.size > max_words {
    fail Error { code: :over_limit, message: "an utterance can have at most {max_words} words" }
  }

  Utterance(written)
}

spec fn Bus.is_behind(self, tool: Text) -> Bool {
  @outboxes.waiting(:tool(tool)).size >= 256 * 1024
}

fn Bus.hear(edit self, spoken: Utterance, room_for_copies: Int) -> Message {
  claim if result is :accepted(batch) { decision.uses_all_words(batch.commands, spoken.spellings) }
  claim if result is :rejected(report) { report.words == spoken.spellings }

  // The grammars and the focus alone decide the verdict, unless a tool that has to act is behind.
  spec decided = (old @contenders).decide(spoken)
  claim if decided fails rejection {
    result is :rejected(report) and report.why.value == rejection
  }

  claim if decided succeeds {
    if any command in decided { (old self).is_behind(command.tool) } {
      result is :rejected(report)
        and report.why.value is :tool_behind(culprit)
        and (old self).is_behind(culprit.tool)
        and any command in decided { command.tool == culprit.tool }
    } else {
      result is :accepted(batch) and batch.commands == decided
    }
  }

  // An accepted utterance is handed out once, and any other isn't handed out at all.
  claim if result is :accepted(batch) {
    Bus.hand_out(batch: batch) called
  } else {
    Bus.hand_out never called and @is_same_for_tools(old self)
  }

  claim Bus.hand_out.calls.size <= 1
  claim every Bus.hand_out(bus, _) returned _ { @outboxes.extends(bus.outboxes) }

  @utterances_heard += 1
  utterance = @utterances_heard
  var room = room_for_copies
  commands = @deliverable_commands(spoken) catch rejection {
    report =
      Message.rejected(Rejected { utterance, words: spoken.spellings, why: format.Flat(rejection) })
    @tell_observers_of_everything(report, edit room)
    return report
  }

  batch = Batch { utterance, commands }
  @hand_out(batch)
  @send_copies(batch, spoken, edit room)
  @tell_observers_of_everything(:heard(batch), edit room)
  :accepted(batch)
}

// If one tool can't take its share, the others mustn't act on theirs.
fn Bus.deliverable_commands(self, spoken: Utterance) -> List<Command> fails Rejection {
  commands = @contenders.decide(spoken)
  for command in commands {
    if @outboxes.is_behind(:tool(command.tool)) {
      fail Rejection.tool_behind(Culprit { tool: command.tool })
    }
  }

  commands
}

// Each tool gets one message, so a broken connection can't leave it with half of its share.
fn Bus.hand_out(edit self, batch: Batch) {
  // A tool is told to act on all of its own commands, in order, and on no others.
  claim before Outboxes.post(_, client, message) {
    client is :tool(tool)
      and message is :act(share)
      and share.utterance == batch.utterance
      and share.commands == batch.commands.filter(command => command.tool == tool)
  }

  // Every tool that has a command is told, and none is told twice.
  claim every command in batch.commands { Outboxes.post(client: :tool(command.tool)) called }
  claim before Outboxes.post(_, told, _) { Outboxes.post(client: told) never called }

  // Nothing that's been posted is taken back.
  claim every Outboxes.post(outboxes, _, _) returned _ { @outboxes.extends(outboxes) }

  for tool, commands in batch.commands.group_by(command => command.tool) {
    @outboxes.post(:tool(tool), :act(Batch { utterance: batch.utterance, commands }))
  }
}

// The tools come first, so no observer takes the room for a tool's copy.
fn Bus.send_copies(edit self, batch: Batch, spoken: Utterance, edit room: Int) {
  phrases = phrases_of(batch.commands, spoken)
  subscribers = @contenders.tools.map((name, grammar) => (Client.tool(name), grammar))
    + @observers.map((id, grammar) => (Client.observer(id), grammar))
  for (client, grammar) in subscribers {
    commands = copies_for(client, grammar.value, batch.commands, phrases) catch _ {
      @outboxes.count_missed(client)
      continue
    }

    if not commands.is_empty() {
      @outboxes.inform(client, :heard(Batch { utterance: batch.utterance, commands }), edit room)
    }
  }
}

// For a copy, each command's words are matched by themselves. The lone marks that end an utterance
// are among them only if they fill one of the command's slots.
fn phrases_of(commands: [Command], spoken: Utterance) -> List<Utterance> {
  var phrases = List<Utterance>(), start = 0
  for command in commands {
    end = start + command.words.size
    has_final_marks = end == spoken.keys.size
      and spoken.dictation_at(end) is some(marks)
      and command.slots.any((_, value) => value is :string(text) and text == marks.text)
    phrases.push(if has_final_marks { spoken.rest(start) } else { spoken.excerpt(start, end) })
    start = end
  }

  phrases
}

// A client is interested in other tools' commands whose words are one of its own phrases.
fn copies_for(
  client: Client,
  grammar: Grammar,
  commands: [Command],
  phrases: [Utterance],
) -> List<Command> {
  var budget = Budget()
  commands.filter(
    command => client != :tool(command.tool)
      and matcher.has_phrase(grammar, phrases[command.place], edit budget)
  )
}

// An observer with no rules is interested in every utterance, even a rejected one.
fn Bus.tell_observers_of_everything(edit self, message: Message, edit room: Int) {
  proved require message is not :act(_)

  for id, grammar in @observers {
    if grammar.rules.is_empty() { @outboxes.inform(:observer(id), message, edit room) }
  }
}
