// The messages that each client has yet to be sent. Only a client's own task writes to its socket,
// so a slow one delays nobody else.
import shared_state { Table, Tx, Visitor }
import tasks
import ./protocol { Message }

const any_output_added = tasks.Notify.new()

// Only a tool is known by its name, so no other client can take that name from it.
pub type Client = tool(Text) | observer(Int) | recognizer(Int)

pub fn Client.output_added(self) -> tasks.Notify { any_output_added.derive_from_text("{self}") }

data Outbox { lines: Text = "" }

pub type Outboxes { by_client: Table<Client, Outbox> }

pub fn Outboxes.new() -> Outboxes { Outboxes { by_client: Table() } }

pub fn Outboxes.visit(edit self, edit visitor: Visitor) { @by_client.visit(edit visitor) }

pub fn Outboxes.open(edit self, client: Client) { @by_client.put(client, Outbox {}) }

pub fn Outboxes.close(edit self, client: Client) { @by_client.remove(client) }

pub fn Outboxes.post(edit self, edit tx: Tx, client: Client, message: Message) {
  @by_client.at_to_edit(client).lines.add(message.line())
  tx.wake_all(client.output_added())
}

pub fn Outboxes.has_output(self, client: Client) -> Bool {
  not @by_client.at(client).lines.is_empty()
}

pub fn Outboxes.take_output(edit self, client: Client) -> Text {
  replace(edit @by_client.at_to_edit(client), Outbox {}).lines
}
