// The broker's state, which the worker owns. Each request changes a draft of it, so an
// utterance's commands go into all of their outboxes or into none.
//
// This file says who is connected. The parts say what a request does, what an utterance's verdict
// is, and who gets a copy.
part bus/requests, bus/verdicts, bus/copies

import format
import ./decision { Contenders }
import ./grammar { Grammar }
import ./matcher { Budget }
import ./names { Names }
import ./outboxes { Client, Outboxes }
import ./protocol { Batch, Command, Culprit, Error, Hello, Message, Rejected, Rejection, Request }
import ./speech
import ./utterance { Utterance }

// Each role has places of its own, so that observers can't keep a tool out.
pub const max_per_role = 64

pub type Bus {
  contenders: Contenders = Contenders {},
  observers: Map<Int, Frozen<Grammar>> = Map(),
  outboxes: Outboxes = Outboxes(),
  clients_joined: Int = 0,
  utterances_heard: Int = 0,
}
  // Each tool and observer has an outbox, and a newcomer never takes over someone else's.
  claim every name: Text {
    @outboxes.is_open(:tool(name)) == @contenders.tools.has(name)
  }
  claim every id: Int { @outboxes.is_open(:observer(id)) == @observers.has(id) }
  claim every id: Int {
    if id > @clients_joined {
      not @observers.has(id) and not @outboxes.is_open(:recognizer(id))
    }
  }
  // What's queued stays queued, in order, until its own client takes it or leaves.
  claim every method except [take_queued, leave] { @outboxes.extends(old @outboxes) }
  claim every method except [join, leave] {
    every client: Client { @is_connected(client) == (old self).is_connected(client) }
  }

pub fn Bus.new() -> Bus { Bus {} }

pub spec fn Bus.is_connected(self, client: Client) -> Bool { @outboxes.is_open(client) }

// These are all that an utterance's verdict depends on: the tools' grammars and outboxes, and the
// focus.
pub spec fn Bus.is_same_for_tools(self, earlier: Bus) -> Bool {
  identical(@contenders, earlier.contenders)
    and every name: Text { @outboxes.is_same_for(earlier.outboxes, :tool(name)) }
}

// This is none for a recognizer, and for a client that isn't connected.
pub spec fn Bus.grammar_of(self, client: Client) -> Frozen<Grammar>? {
  match client {
    :tool(name) => @contenders.tools.get(name)
    :observer(id) => @observers.get(id)
    :recognizer(_) => none
  }
}

pub spec fn Bus.has_same_grammars_except_for(self, earlier: Bus, client: Client) -> Bool {
  every other: Client {
    other == client or identical(@grammar_of(other), earlier.grammar_of(other))
  }
}

pub fn Bus.join(edit self, hello: Hello) -> Client fails Error {
  claim if hello.role is not :tool { @is_same_for_tools(old self) }
  claim if succeeds {
    match hello.role {
      :tool => result == :tool(hello.name)
      :observer => result is :observer(_)
      :recognizer => result is :recognizer(_)
    }
  }

  // A newcomer displaces nobody.
  claim @contenders.focus == old @contenders.focus
  claim if succeeds {
    not (old self).is_connected(result)
      and @is_connected(result)
      and @outboxes.is_same_except_for(old @outboxes, result)
      and @has_same_grammars_except_for(old self, result)
  }

  // Only other tools can keep a tool out.
  claim if hello.role is :tool {
    fails == ((old @contenders.tools).has(hello.name) or old @contenders.tools.size >= 64)
  }

  @clients_joined += 1
  client: Client = match hello.role {
    :tool => {
      if @contenders.tools.has(hello.name) {
        fail Error { code: :name_taken, message: "a tool named {hello.name} is already connected" }
      }

      check_room(@contenders.tools.size, "tools")
      @contenders.tools[hello.name] = Frozen.of(Grammar())
      :tool(hello.name)
    }
    :observer => {
      check_room(@observers.size, "observers")
      @observers[@clients_joined] = Frozen.of(Grammar())
      :observer(@clients_joined)
    }
    :recognizer => :recognizer(@clients_joined)
  }

  @outboxes.open(client)
  client
}

fn check_room(connected: Size, kind: Str) fails Error {
  if connected >= max_per_role {
    fail Error { code: :over_limit, message: "at most {max_per_role} {kind} can be connected" }
  }
}

pub fn Bus.has_queued(self, client: Client) -> Bool { @outboxes.has_messages(client) }

pub fn Bus.take_queued(edit self, client: Client) -> Text {
  // The client gets all that was waiting for it, and none of that is left to be sent again.
  claim (old @outboxes).waiting(client).is_prefix_of(result.bytes)
  claim any Outboxes.take_messages(_, owner) returned lines { owner == client and lines == result }
  claim @outboxes.waiting(client).is_empty()

  // Nothing else changes, so it doesn't matter to the tools how fast an observer reads.
  claim @outboxes.is_same_except_for(old @outboxes, client)
  claim identical(@contenders, old @contenders) and identical(@observers, old @observers)
  claim if client is not :tool(_) { @is_same_for_tools(old self) }

  @outboxes.take_messages(client)
}

// Returns what was still in the client's outbox, so that nothing can be queued after that's taken.
pub fn Bus.leave(edit self, client: Client) -> Text {
  claim (old @outboxes).waiting(client).is_prefix_of(result.bytes)
  claim any Outboxes.take_messages(_, owner) returned lines { owner == client and lines == result }

  // The client's own grammar and outbox go, and nothing else does.
  claim if client is not :tool(_) { @is_same_for_tools(old self) }
  claim @grammar_of(client) is none and @has_same_grammars_except_for(old self, client)
  claim not @outboxes.is_open(client) and @outboxes.is_same_except_for(old @outboxes, client)
  claim @contenders.focus == old @contenders.focus

  unsent = @take_queued(client)
  @outboxes.close(client)
  match client {
    :tool(name) => @contenders.tools.swap_remove(name)
    :observer(id) => @observers.swap_remove(id)
    :recognizer(_) => {}
  }

  unsent
}
