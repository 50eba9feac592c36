// The messages that each client has yet to be sent. They stay here while its socket is full, so a
// slow one delays nobody else. worker.stet says how they go on from here.
import ./protocol { Message, Missed }

const max_backlog = 256 << 10  // A client with this many bytes waiting is behind.

// Only a tool is known by its name, so no other client can take that name from it.
pub type Client = tool(Text) | observer(Int) | recognizer(Int)

// The lines are Frozen, since each request works on a copy of the bus.
data Outbox { lines: Frozen<Text> = Frozen.of(""), missed: Int = 0 }

pub type Outboxes { by_client: Map<Client, Outbox> }
  // A line keeps its place until it's taken, or its client leaves.
  claim every method except [close, take_messages] { @extends(old self) }
  claim every method except [open, close] {
    every client: Client { @is_open(client) == (old self).is_open(client) }
  }

pub spec fn Outboxes.is_open(self, client: Client) -> Bool { @by_client.has(client) }

// The lines that a client has yet to be sent, oldest first.
pub spec fn Outboxes.waiting(self, client: Client) -> [u8] {
  outbox = @by_client.get(client) else return []
  outbox.lines.value.bytes
}

// How many copies the client has missed, and has yet to be told about.
pub spec fn Outboxes.missed(self, client: Client) -> Int { @by_client.get(client)?.missed else 0 }

// Each outbox begins with all that it held earlier.
pub spec fn Outboxes.extends(self, earlier: Outboxes) -> Bool {
  every client: Client { earlier.waiting(client).is_prefix_of(@waiting(client)) }
}

pub spec fn Outboxes.is_same_for(self, earlier: Outboxes, client: Client) -> Bool {
  @by_client.get(client) == earlier.by_client.get(client)
}

pub spec fn Outboxes.is_same_except_for(self, earlier: Outboxes, client: Client) -> Bool {
  every other: Client { other == client or @is_same_for(earlier, other) }
}

pub fn Outboxes.new() -> Outboxes {
  claim every client: Client { not result.is_open(client) }

  Outboxes { by_client: Map() }
}

pub fn Outboxes.open(edit self, client: Client) {
  proved require not @is_open(client)
  claim @is_open(client) and @waiting(client).is_empty()
  claim @is_same_except_for(old self, client)

  @by_client[client] = Outbox {}
}

pub fn Outboxes.close(edit self, client: Client) {
  claim not @is_open(client)
  claim @is_same_except_for(old self, client)

  @by_client.swap_remove(client)
}

pub fn Outboxes.is_behind(self, client: Client) -> Bool {
  claim result == (@waiting(client).size >= 256 * 1024)

  @size_for(client) >= max_backlog
}

fn Outboxes.size_for(self, client: Client) -> Size { @by_client[client].lines.value.size }

// This never drops a message, so ask `is_behind` first.
pub fn Outboxes.post(edit self, client: Client, message: Message) {
  claim @waiting(client) == (old self).waiting(client) + message.line().bytes
  claim @is_same_except_for(old self, client)

  @by_client[client].lines.edit_value(lines => lines.add(message.line()))
}

// Posts a message that's only for the client's information, unless the client is behind or
// earlier ones have used up the `room`, in bytes.
pub fn Outboxes.inform(edit self, client: Client, message: Message, edit room: Int) {
  proved require message is not :act(_)
  claim before Outboxes.post(_, _, posted) { posted is not :act(_) }
  claim if (old self).is_behind(client) or old room <= 0 {
    @waiting(client) == (old self).waiting(client)
      and @missed(client) == (old self).missed(client) + 1
  } else {
    @waiting(client) == (old self).waiting(client) + message.line().bytes
  }

  claim @is_same_except_for(old self, client)

  if @is_behind(client) or room <= 0 { return @count_missed(client) }
  size_before = @size_for(client)
  @post(client, message)
  room -= @size_for(client) - size_before
}

pub fn Outboxes.count_missed(edit self, client: Client) {
  claim @missed(client) == (old self).missed(client) + 1
  claim @waiting(client) == (old self).waiting(client)
  claim @is_same_except_for(old self, client)

  @by_client[client].missed += 1
}

pub fn Outboxes.has_messages(self, client: Client) -> Bool {
  claim result == (not @waiting(client).is_empty() or @missed(client) != 0)

  outbox = @by_client[client]
  not outbox.lines.value.is_empty() or outbox.missed != 0
}

pub fn Outboxes.take_messages(edit self, client: Client) -> Text {
  // Each line is taken once, in order. Only a count of those that were missed may follow them.
  spec queued = (old self).waiting(client)
  claim result.bytes == queued or any count: Int {
    result.bytes == queued + Message.missed(Missed { count }).line().bytes
  }

  claim @waiting(client).is_empty()
  claim @is_same_except_for(old self, client)

  Outbox { lines, missed } = replace(edit @by_client[client], Outbox {})
  if missed == 0 {
    lines.value
  } else {
    lines.value + Message.missed(Missed { count: missed }).line()
  }
}
