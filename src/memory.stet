// Shares out the broker's memory. The runtime begins to stop tasks once three quarters of it is in
// use, so whatever clients can add is refused before that, and the least important first.
import runtime
import ./outboxes { Client }
import ./protocol { Request }
import ./speech

// The most that the observers' waiting lines can hold.
const observers_lines = 64 << 20

fn room_until_short() -> Int { room_under(limit => limit / 4 * 3) }

pub fn is_short() -> Bool { room_until_short() <= 0 }

// A message takes up to twice its size, since its outbox grows by doubling.
pub fn room_for_copies() -> Int { room_until_short() / 2 }

pub fn has_room_for(client: Client, request: Request) -> Bool {
  // By now the memory is full of messages that nobody is reading, and an utterance would add more.
  if request is :say(_) { return room_under(limit => limit / 5 * 4) > 0 }

  size = size_when_built(request)
  size == 0 or size <= room_under(limit => most_for_grammars(client, limit))
}

// A tool whose change is refused keeps its old grammar, so observers mustn't use up its room.
fn most_for_grammars(client: Client, limit: Int) -> Int {
  if client is :observer(_) {
    max(limit / 4 - observers_lines, limit / 8)
  } else {
    limit / 100 * 70
  }
}

// How many more bytes fit under a ceiling that depends on the process's limit.
fn room_under(ceiling: fn(Int) -> Int) -> Int {
  limit = runtime.read(:memory_limit) else return Int.max_value()
  ceiling(limit) - (runtime.read(:memory_long_lived) else 0)
}

// About the most that a request takes while it's built, beside what it replaces. The figures were
// measured on the costliest requests, which are in test/memory.py.
fn size_when_built(request: Request) -> Int {
  match request {
    :subscribe(subscription) => subscription.rules.sum(rule => 256 + 72 * rule.pattern.size)
    :list(update) => update.names.sum(name => {
      bytes = name.say.size + (name.value?.size else 0)
      256 + 128 * speech.written_words(name.say).size + 4 * bytes
    })
    :hello(_) | :focus(_) | :blur(_) | :say(_) => 0
  }
}
