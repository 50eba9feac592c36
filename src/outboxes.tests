import ./protocol { Error }

fn message_of_size(size: Size) -> Message {
  overhead = Message.error(Error { code: :over_limit, message: "" }).line().size
  :error(Error { code: :over_limit, message: "x".repeat(size - overhead) })
}

test "copies are dropped from 256 KiB on, and each is reported once" {
  var outboxes = Outboxes(), room = 1000
  (client, size) = (Client.observer(1), each(262_143, 262_144))
  backlog = message_of_size(size)
  outboxes.open(client)
  outboxes.post(client, backlog)
  for _ in 0..2 { outboxes.inform(client, :ok, edit room) }

  rest = if size == 262_143 {
    `{"type":"ok"}` + "\n" + `{"type":"missed","count":1}` + "\n"
  } else {
    `{"type":"missed","count":2}` + "\n"
  }

  expect outboxes.take_messages(client) == backlog.line() + rest
  expect not outboxes.has_messages(client)
}

test "copies are dropped once they've used up their room" {
  var outboxes = Outboxes(), room = 200
  clients = List.filled_by(3, id => Client.observer(id))
  message = message_of_size(100)
  for client in clients {
    outboxes.open(client)
    outboxes.inform(client, message, edit room)
  }

  expect clients.map(client => outboxes.take_messages(client))
    == [message.line(), message.line(), `{"type":"missed","count":1}` + "\n"]
}
