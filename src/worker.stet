// Carries out what the clients send, one thing at a time and in the order that it arrived. It has a
// thread of its own, so the connections go on reading however long a request takes.
//
// A client's way in and out has three layers: its connection, this worker, and the bus.
//
//   Coming in    talk.admit opens a link, and then answer_hello calls Bus.join.
//   Being sent   send_outbox moves Bus.take_queued to the link, for talk.send_output to write.
//   Going out    talk.wind_down hangs up the link, and then dismiss calls Bus.leave.
//
// So output waits in two places. An *outbox* is part of the bus, which only this thread can touch,
// so that one change to a draft can queue all of an utterance's commands, or none. A *link* is in
// the switchboard, which the connections share, and holds only output that can't be taken back.
// Output moves there after each turn. But while a client's socket is full it stays in the outbox,
// unless a reply has to follow it, and that's how the bus can tell that the client is behind.
import tasks
import server/listener
import ./bus { Bus }
import ./inbox { Arrival }
import ./memory
import ./outboxes { Client }
import ./protocol { Error, Hello, Message, Request }
import ./switchboard { Board, LinkId, turn_ready }

const short_of_memory = Error { code: :over_limit, message: "the broker is short of memory" }

// The bus, and the client that each link joined it as.
type Worker { bus: Bus = Bus(), clients: Map<LinkId, Client> = Map() }
  // No two links have the same client, even when a tool comes back under its old name.
  claim every _, client in @clients { @bus.is_connected(client) }
  claim every link, client in @clients {
    every other: LinkId { other == link or @clients.get(other) != client }
  }
  claim every method except [take_turn] { @clients == old @clients }

pub fn run() {
  // An arrival is taken as coming from the link that the switchboard gave with it.
  claim before Worker.take_turn(_, link, arrival) {
    Board.next_turn returned some(:arrival(link, arrival))
  }

  var worker = Worker {}
  while turn_ready.wait_for_item(() => Board.next_turn()) is :ok(turn) {
    if turn is :arrival(link, arrival) { worker.take_turn(link, arrival) }
    worker.send_outboxes()
  }
}

fn Worker.take_turn(edit self, link: LinkId, arrival: Arrival) {
  // A link gets its client from its own hello, and keeps it until it leaves.
  claim every other: LinkId {
    other == link or @clients.get(other) == (old @clients).get(other)
  }

  claim before Bus.join(_, hello) { arrival == :hello(hello) }
  claim match arrival {
    :hello(_) => every Bus.join(_, _) returned client { @clients.get(link) == client }
      and (Bus.join returned _ or @clients.get(link) == (old @clients).get(link))
    :line(_) | :dropped_line => @clients.get(link) == (old @clients).get(link)
    :leave => not @clients.has(link)
  }

  // An outbox goes only to its own client's link.
  claim before send_outbox(_, to, client) { (old @clients).get(to) == client }
  claim before dismiss(_, to, client) { (old @clients).get(to) == client }

  match arrival {
    :hello(hello) => if answer_hello(edit @bus, link, hello) is some(client) {
      @clients[link] = client
    }

    // The connections have only a few seconds left, in which to send what's been accepted.
    :line(_) | :dropped_line if listener.is_stopping() => {}
    :line(line) => {
      reply = carry_out(edit @bus, @clients[link], line) catch e { :error(e) }
      send_reply(edit @bus, link, @clients[link], reply)
    }
    :dropped_line => send_reply(edit @bus, link, @clients[link], :error(short_of_memory))
    :leave => {
      dismiss(edit @bus, link, @clients[link])
      @clients.swap_remove(link)
    }
  }
}

fn Worker.send_outboxes(edit self) {
  // An outbox goes only to its own client's link.
  claim before send_outbox(_, to, client) { (old @clients).get(to) == client }

  for link, client in @clients {
    if @bus.has_queued(client) and not Board.is_full(link) { send_outbox(edit @bus, link, client) }
  }
}

fn answer_hello(edit bus: Bus, link: LinkId, hello: Hello) -> Client? {
  client = bus.join(hello) catch e {
    Board.finish(link, Message.error(e).line())
    return none
  }

  Board.deliver(link, Message.ok.line())
  client
}

// Other tools may already have their shares of an utterance that's still in this outbox.
fn dismiss(edit bus: Bus, link: LinkId, client: Client) {
  claim before Bus.leave(_, owner) { owner == client }
  claim Bus.leave called
  claim after Bus.leave(_, _) returned lines { Board.finish(link, lines) called }
  claim Board.finish.calls.size <= 1

  Board.finish(link, bus.leave(client))
}

// A request that fails, panics or runs out of memory leaves only its draft half changed.
fn carry_out(edit bus: Bus, client: Client, line: [u8]) -> Message fails Error {
  claim if fails { identical(bus, old bus) }
  claim every other: Client { bus.is_connected(other) == (old bus).is_connected(other) }

  (changed, reply) = tasks.isolated(() => {
    request = protocol.parse_request(line)
    request.check_sizes()
    if not memory.has_room_for(client, request) { fail short_of_memory }

    var draft = copy bus
    verdict = draft.handle(client, request, memory.room_for_copies())
    (draft, verdict)
  }) catch tasks.StopReport(stop) {
    fail Error { code: :over_limit, message: "the request was stopped: {stop.reason}" }
  }

  bus = changed
  reply
}

// What's waiting goes first, so a command from an old grammar never follows the new one's "ok".
fn send_reply(edit bus: Bus, link: LinkId, client: Client, reply: Message) {
  send_outbox(edit bus, link, client)
  Board.deliver(link, reply.line())
}

fn send_outbox(edit bus: Bus, link: LinkId, client: Client) {
  // It always looks, and takes whatever it finds.
  claim Bus.has_queued returned false or Bus.take_queued called

  // What's taken is this client's own, and is all given to its link, once.
  claim before Bus.take_queued(_, owner) { owner == client }
  claim after Bus.take_queued(_, _) returned lines { Board.deliver(link, lines) called }
  claim Board.deliver.calls.size <= 1

  if bus.has_queued(client) { Board.deliver(link, bus.take_queued(client)) }
}
