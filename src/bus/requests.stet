// What each request does, and who may make it.
part of bus

const max_words = 100

// Carries out a request from a client that has joined, and returns the reply. An utterance's copies
// stop once they've taken `room_for_copies` bytes.
pub fn Bus.handle(edit self, client: Client, request: Request, room_for_copies: Int) -> Message
    fails Error {
  // Nothing that an observer sends changes what decides a verdict, or makes a tool act.
  claim if client is :observer(_) { @is_same_for_tools(old self) }
  claim if client is not :recognizer(_) { Outboxes.post never called }

  // A client can change only its own grammar, and only by asking to.
  claim @has_same_grammars_except_for(old self, client)
  claim if fails or request is not :subscribe(_) | :list(_) {
    identical(@grammar_of(client), (old self).grammar_of(client))
  }

  // New rules and lists are in force by the time of their "ok".
  claim if succeeds and request is :subscribe(subscription) {
    @grammar_of(client) is some(grammar) and grammar.has_rules(subscription.rules)
  }

  claim if succeeds and request is :list(update) {
    @grammar_of(client) is some(grammar) and match grammar.lists.get(update.list) {
      some(list) => identical(list.value, Names(update.names))
      none => update.names.is_empty()
    }
  }

  // The focus moves only when it's asked to.
  claim match request {
    :focus(focus) if succeeds => @contenders.focus == focus.tool
    :blur(blur) if succeeds and old @contenders.focus == blur.tool => @contenders.focus is none
    else => @contenders.focus == old @contenders.focus
  }

  // A request is heard at most once, and the reply is that verdict. A reply is never an "act".
  claim Bus.hear.calls.size <= 1
  claim every Bus.hear(bus, _, _) returned verdict {
    succeeds and result == verdict and identical(self, bus)
  }

  claim if succeeds { result is not :act(_) }

  // A recognizer's 1 to 100 words are always heard, just as they were said and as things stood.
  claim before Bus.hear(bus, spoken, _) {
    request is :say(say)
      and spoken.written == speech.written_words(say.words)
      and identical(bus, old self)
  }

  claim if client is :recognizer(_) and request is :say(say) {
    if 1 <= speech.written_words(say.words).size <= 100 { Bus.hear called } else { fails }
  }

  match request {
    :hello(_) => fail not_allowed("you have already said hello")
    :subscribe(subscription) =>
      @edit_grammar(client, grammar => grammar.set_rules(subscription.rules))
    :list(update) =>
      @edit_grammar(client, grammar => grammar.set_list(update.list, Names(update.names)))
    :focus(_) | :blur(_) if client is :observer(_) =>
      fail not_allowed("an observer can't move the focus")
    :focus(focus) => @contenders.focus = focus.tool

    // A tool's blur may arrive after the next tool's focus, and mustn't undo it.
    :blur(blur) => if @contenders.focus == blur.tool { @contenders.focus = none }
    :say(say) => {
      if client is not :recognizer(_) { fail not_allowed("only a recognizer can say words") }
      return @hear(read_utterance(say.words), room_for_copies)
    }
  }

  :ok
}

fn not_allowed(message: Str) -> Error { Error { code: :not_allowed, message } }

fn Bus.edit_grammar(edit self, client: Client, change: fn(edit Grammar) fails Error) fails Error {
  match client {
    :tool(name) => @contenders.tools[name].edit_value(change)
    :observer(id) => @observers[id].edit_value(change)
    :recognizer(_) => fail not_allowed("a recognizer has no grammar")
  }
}

fn read_utterance(text: Str) -> Utterance fails Error {
  written = speech.written_words(text)
  if written.is_empty() {
    fail Error { code: :bad_request, message: "an utterance needs a word" }
  }

  if written.size > max_words {
    fail Error { code: :over_limit, message: "an utterance can have at most {max_words} words" }
  }

  Utterance(written)
}
