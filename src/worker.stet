// Carries out what the clients send, one thing at a time and in the order that it arrived. It has a
// thread of its own, so the connections go on reading however long a request takes.
import shared_state
import tasks
import server/listener
import ./bus { Bus, Shared }
import ./inbox { Arrival }
import ./memory
import ./outboxes { Client }
import ./protocol { Error, Hello, Message, Request }
import ./switchboard { Board, LinkId, turn_ready }

pub fn run() {
  var clients = Map<LinkId, Client>()
  with Shared = bus.new() {
    while turn_ready.wait_for_item(() => Board.next_turn()) is :ok(turn) {
      if turn is :arrival(link, arrival) { take_turn(edit clients, link, arrival) }
      for link, client in clients {
        if has_output(client) and not Board.is_full(link) { send_outbox(link, client) }
      }
    }
  }
}

fn take_turn(edit clients: Map<LinkId, Client>, link: LinkId, arrival: Arrival) {
  match arrival {
    :hello(hello) => if join(link, hello) is some(client) { clients[link] = client }
    :line(line) => answer(link, clients[link], line)
    :leave => sign_off(link, clients.swap_remove(link) else panic("a link begins with its hello"))
  }
}

fn join(link: LinkId, hello: Hello) -> Client? {
  client = shared_state.change(Shared, (state, _) => state.join(hello)) catch e {
    Board.finish(link, Message.error(e).line())
    return none
  }

  Board.deliver(link, Message.ok.line())
  client
}

// Other tools may already have their shares of an utterance that's still in this outbox.
fn sign_off(link: LinkId, client: Client) {
  claim before Bus.sign_off(_, owner) { owner == client }
  claim shared_state.change<Bus, Text> called
  claim after shared_state.change<Bus, Text>(_, _) returned lines {
    Board.finish(link, lines) called
  }

  claim Board.finish.calls.size <= 1

  Board.finish(link, shared_state.change(Shared, (state, _) => state.sign_off(client)))
}

fn answer(link: LinkId, client: Client, line: [u8]) {
  // The connections have only a few seconds left, in which to send what's been accepted.
  if listener.is_stopping() { return }

  reply = tasks.isolated(() => run_request(client, protocol.parse_request(line))) catch e {
    match e {
      Error(error) => Message.error(error)
      tasks.StopReport(stop) => Message.error(Error {
        code: :over_limit,
        message: "the request was stopped: {stop.reason}",
      })
    }
  }

  // What's waiting goes first, so a command from an old grammar never follows the new one's "ok".
  send_outbox(link, client)
  Board.deliver(link, reply.line())
}

fn run_request(client: Client, request: Request) -> Message fails Error {
  request.check_sizes()
  if not memory.has_room_for(client, request) {
    fail Error { code: :over_limit, message: "the broker is short of memory" }
  }

  shared_state.change(Shared, (state, _) => state.handle(client, request))
}

fn has_output(client: Client) -> Bool {
  shared_state.read(Shared, state => state.has_output(client))
}

fn send_outbox(link: LinkId, client: Client) {
  // It always looks, and takes whatever it finds.
  claim shared_state.read<Bus, Bool> returned false or shared_state.change<Bus, Text> called

  // What's taken is this client's own, and is all given to its link, once.
  claim before Bus.take_output(_, owner) { owner == client }
  claim after shared_state.change<Bus, Text>(_, _) returned lines {
    Board.deliver(link, lines) called
  }

  claim Board.deliver.calls.size <= 1

  if has_output(client) {
    Board.deliver(link, shared_state.change(Shared, (state, _) => state.take_output(client)))
  }
}
