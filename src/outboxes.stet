// The messages that each client has yet to be sent. Only a client's own task writes to its socket,
// so a slow one delays nobody else.
import shared_state { Table, Tx, Visitor }
import tasks
import ./protocol { Message, Missed }

const max_backlog = 256 << 10  // A client with this many bytes waiting is behind.
const any_output_added = tasks.Notify.new()

// Only a tool is known by its name, so no other client can take that name from it.
pub type Client = tool(Text) | observer(Int) | recognizer(Int)

pub fn Client.output_added(self) -> tasks.Notify { any_output_added.derive_from_text("{self}") }

data Outbox { lines: Text = "", missed: Int = 0 }

pub type Outboxes { by_client: Table<Client, Outbox> }

pub fn Outboxes.new() -> Outboxes { Outboxes { by_client: Table() } }

pub fn Outboxes.visit(edit self, edit visitor: Visitor) { @by_client.visit(edit visitor) }

pub fn Outboxes.open(edit self, client: Client) { @by_client.put(client, Outbox {}) }

pub fn Outboxes.close(edit self, client: Client) { @by_client.remove(client) }

pub fn Outboxes.is_behind(self, client: Client) -> Bool {
  @by_client.at(client).lines.size >= max_backlog
}

// This never drops a message, so ask `is_behind` first.
pub fn Outboxes.post(edit self, edit tx: Tx, client: Client, message: Message) {
  @by_client.at_to_edit(client).lines.add(message.line())
  tx.wake_all(client.output_added())
}

// Posts a message that's only for the client's information, unless the client is behind.
pub fn Outboxes.inform(edit self, edit tx: Tx, client: Client, message: Message) {
  proved require message is not :act(_)

  if @is_behind(client) { @count_missed(edit tx, client) } else { @post(edit tx, client, message) }
}

pub fn Outboxes.count_missed(edit self, edit tx: Tx, client: Client) {
  @by_client.at_to_edit(client).missed += 1
  tx.wake_all(client.output_added())
}

pub fn Outboxes.has_output(self, client: Client) -> Bool { @by_client.at(client) != Outbox {} }

pub fn Outboxes.take_output(edit self, client: Client) -> Text {
  Outbox { lines, missed } = replace(edit @by_client.at_to_edit(client), Outbox {})
  if missed == 0 { lines } else { lines + Message.missed(Missed { count: missed }).line() }
}
