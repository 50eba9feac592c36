// Shares out the broker's memory. As it fills, what clients add is refused, the least important
// first: observers' grammars, then tools' grammars, then long lines and copies. That's all by three
// quarters, where the runtime begins to stop tasks. An utterance is still tried until four fifths.
import runtime
import ./bus
import ./outboxes { Client }
import ./protocol { NameSource, Request, Role, RuleSource }
import ./speech

// How much of the memory may be in use, as a fraction of the process's limit.
table Threshold   | numerator: Int | denominator: Int {
  observers_least | 1              | 8  // Observers' grammars may always go this far,
  observers_share | 1              | 4  // and on to here, less the room for their waiting lines.
  tools_grammars  | 70             | 100
  short           | 3              | 4  // Long lines and copies are dropped from here on.
  utterances      | 4              | 5  // By now it's full of messages that nobody is reading.
}

fn Threshold.bytes(self, limit: Int) -> Int { limit / @denominator * @numerator }

// How many bytes of a client's lines may wait for their turn. An observer's place matters to nobody
// else, so it gets less.
pub fn max_waiting_bytes(role: Role) -> Size {
  if role is :observer { 1 << 20 } else { 4 << 20 }
}

// When memory is short, this is the most that's kept of a client's waiting lines, or of one line.
pub const max_bytes_when_short = 64 << 10

const observers_lines = bus.max_per_role * max_waiting_bytes(:observer)

pub fn is_short() -> Bool { room_until(:short) <= 0 }

// A message takes up to twice its size, since its outbox grows by doubling.
pub fn room_for_copies() -> Int { room_until(:short) / 2 }

pub fn has_room_for(client: Client, request: Request) -> Bool {
  match request {
    :subscribe(subscription) => has_room_in_grammar(client, subscription.rules.sum(rule_size))
    :list(update) => has_room_in_grammar(client, update.names.sum(name_size))
    :say(_) => room_until(:utterances) > 0
    :hello(_) | :focus(_) | :blur(_) => true
  }
}

// A client can always empty its rules or a list.
fn has_room_in_grammar(client: Client, size: Int) -> Bool {
  size == 0 or size <= room_under(limit => grammar_ceiling(client, limit))
}

// A tool whose change is refused keeps its old grammar, so observers mustn't use up its room.
fn grammar_ceiling(client: Client, limit: Int) -> Int {
  if client is not :observer(_) { return Threshold.tools_grammars.bytes(limit) }
  max(
    Threshold.observers_least.bytes(limit),
    Threshold.observers_share.bytes(limit) - observers_lines,
  )
}

fn room_until(threshold: Threshold) -> Int { room_under(limit => threshold.bytes(limit)) }

// How many more bytes fit under a ceiling that depends on the process's limit.
fn room_under(ceiling: fn(Int) -> Int) -> Int {
  limit = runtime.read(:memory_limit) else return Int.max_value()
  ceiling(limit) - (runtime.read(:memory_long_lived) else 0)
}

// About the most that a rule or a name takes while it's built, beside what it replaces. The figures
// were measured on the costliest requests, which are in test/memory.py.
fn rule_size(rule: RuleSource) -> Int { 256 + 72 * rule.pattern.size }

fn name_size(name: NameSource) -> Int {
  bytes = name.say.size + (name.value?.size else 0)
  256 + 128 * speech.written_words(name.say).size + 4 * bytes
}
