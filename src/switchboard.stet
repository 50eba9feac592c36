// Stands between the connections and the worker, which run on different threads. It keeps what
// arrives in order, however long the worker takes, and holds what's to be sent back.
//
// A panic in one of these methods would end the broker.
must only panic explicitly

import tasks
import ./inbox { Arrival, Inbox, LineTooLong }
import ./memory
import ./protocol { Hello }

const max_output_size = 64 << 10  // No request adds to a link's output once it has this much.
const any_link_changed = tasks.Notify.new()
pub const turn_ready = tasks.Notify.new()

pub locked port Board = Switchboard {
  open,
  can_receive,
  is_mid_line,
  receive,
  hang_up,
  has_output,
  take_output,
  is_finished,
  set_full,
  close,
  wake_links,
  next_turn,
  is_full,
  deliver,
  finish,
}

pub data LinkId { number: Int }

pub fn LinkId.changed(self) -> tasks.Notify { any_link_changed.derive(@number) }

// One connection, from its hello until both sides are done with it.
data Link {
  inbox: Inbox,
  output: Text = "",
  is_full: Bool = false,      // The connection is waiting for room in its socket.
  is_closed: Bool = false,    // The connection has ended.
  is_finished: Bool = false,  // The worker has delivered its last output.
}

// `clock` counts the links and the arrivals, and so numbers them in order.
pub type Switchboard { links: Map<LinkId, Link> = Map(), clock: Int = 0, has_drained: Bool = false }
  claim every id, _ in @links { id.number <= @clock }
  // What's been delivered stays, in order, until its own connection takes it or ends.
  claim every method except [link, take_output, close] {
    every id: LinkId { @keeps_output(old self, id) }
  }
  // Only the worker adds to it.
  claim every method except [link, deliver, finish] {
    every id: LinkId { @gains_no_output(old self, id) }
  }
  // A link keeps the hello that opened it, and its id is never used for another.
  claim every method except [link] {
    @clock >= old @clock and every id, link in @links {
      match (old @links).get(id) {
        some(earlier) => link.inbox.hello() == earlier.inbox.hello()
        none => id.number > old @clock
      }
    }
  }

spec fn Switchboard.gains_no_output(self, earlier: Switchboard, id: LinkId) -> Bool {
  link = @links.get(id) else return true
  link.output.is_empty() or (earlier.links.has(id) and link.output == earlier.links[id].output)
}

spec fn Switchboard.keeps_output(self, earlier: Switchboard, id: LinkId) -> Bool {
  link = earlier.links.get(id) else return true
  link.is_closed or (@links.has(id) and link.output.bytes.is_prefix_of(@links[id].output.bytes))
}

// What the worker does next. After `drained`, a socket that was full can take more.
pub type Turn = arrival(LinkId, Arrival) | drained

pub fn Switchboard.new() -> Switchboard { Switchboard {} }

fn Switchboard.link(self, id: LinkId) -> edit Link {
  @links.get(id) else panic("a link stays until both sides are done with it")
}

fn Switchboard.tick(edit self) -> Int {
  @clock += 1
  @clock
}

// These are for a connection.

pub fn Switchboard.open(edit self, take hello: Hello) -> LinkId {
  claim result.number > old @clock and @links[result].inbox.hello() == old hello

  now = @tick()
  id = LinkId { number: now }
  @links[id] = Link { inbox: Inbox(now, hello) }
  turn_ready.wake_all()
  id
}

pub fn Switchboard.can_receive(self, id: LinkId) -> Bool {
  @link(id).inbox.has_room(memory.is_short())
}

pub fn Switchboard.is_mid_line(self, id: LinkId) -> Bool { @link(id).inbox.is_mid_line() }

// Returns how much of the input there was room for.
pub fn Switchboard.receive(edit self, id: LinkId, input: [u8]) -> Size fails LineTooLong {
  now = @tick()
  turn_ready.wake_all()
  @link(id).inbox.receive(now, input, memory.is_short())
}

// The client leaves in its turn, after the requests that it sent.
pub fn Switchboard.hang_up(edit self, id: LinkId) {
  now = @tick()
  @link(id).inbox.add(now, :leave)
  turn_ready.wake_all()
}

pub fn Switchboard.has_output(self, id: LinkId) -> Bool { not @link(id).output.is_empty() }

// As a Frozen, it still counts as memory in use while a slow connection holds it.
pub fn Switchboard.take_output(edit self, id: LinkId) -> Frozen<Text> {
  claim result.value == (old self).links[id].output and @links[id].output.is_empty()
  claim every other: LinkId { other == id or @keeps_output(old self, other) }

  output = replace(edit @link(id).output, "")
  if output.size >= max_output_size { turn_ready.wake_all() }
  Frozen.of(output)
}

// Whether the connection has taken all that it will ever be given.
pub fn Switchboard.is_finished(self, id: LinkId) -> Bool {
  claim result == (@links[id].is_finished and @links[id].output.is_empty())

  @link(id).is_finished and not @has_output(id)
}

pub fn Switchboard.set_full(edit self, id: LinkId, is_full: Bool) {
  @link(id).is_full = is_full
  if not is_full { @has_drained = true }
  turn_ready.wake_all()
}

pub fn Switchboard.close(edit self, id: LinkId) {
  claim every other: LinkId { other == id or @keeps_output(old self, other) }

  @hang_up(id)
  edit link = @link(id)
  link.output = ""
  link.is_full = false
  link.is_closed = true
  if link.is_finished { @links.swap_remove(id) }
}

pub fn Switchboard.wake_links(self) {
  for id, _ in @links { id.changed().wake_all() }
}

// These are for the worker.

pub fn Switchboard.next_turn(edit self) -> Turn? {
  // A hello comes with its own link.
  claim if result is some(:arrival(id, :hello(hello))) { hello == @links[id].inbox.hello() }

  if replace(edit @has_drained, false) { return :drained }

  // Until its connection has tried to send this, there's no telling whether a client is behind.
  if @links.any((_, link) => link.output.size >= max_output_size and not link.is_full) {
    return none
  }

  id = try @first_in_line()
  now = @tick()
  arrival = @link(id).inbox.take_next(now)
  id.changed().wake_all()
  :arrival(id, arrival)
}

fn Switchboard.first_in_line(self) -> LinkId? {
  // Nobody goes ahead of a client that's been waiting for longer.
  claim every _, link in @links {
    if link.place() is some(place) {
      result is some(id) and @links[id].place() is some(best) and best <= place
    }
  }

  var first: (Int, LinkId)? = none
  for id, link in @links {
    // `first` is a link's real place.
    invariant if first is some((best, chosen)) { @links.get(chosen)?.place() == best }

    // It's the lowest of those seen so far.
    invariant every other, earlier in @links {
      if not _rest.has(other) and earlier.place() is some(place) {
        first is some((best, _)) and best <= place
      }
    }

    place = link.place() else continue
    if first is some((best, _)) and best <= place { continue }
    first = (place, id)
  }

  (try first).1
}

// A client that isn't reading its replies is passed over, or they would pile up.
fn Link.place(self) -> Int? {
  if @is_finished or @output.size >= max_output_size { none } else { @inbox.place() }
}

pub fn Switchboard.is_full(self, id: LinkId) -> Bool { @link(id).is_full }

pub fn Switchboard.deliver(edit self, id: LinkId, lines: Str) {
  claim @links[id].is_closed or @links[id].output == (old self).links[id].output + lines
  claim every other: LinkId { other == id or @gains_no_output(old self, other) }

  edit link = @link(id)
  if not link.is_closed { link.output.add(lines) }
  id.changed().wake_all()
}

// Delivers a link's last lines. It gets no more turns.
pub fn Switchboard.finish(edit self, id: LinkId, lines: Str) {
  claim (old self).links[id].is_closed or @links[id].output == (old self).links[id].output + lines
  claim every other: LinkId { other == id or @gains_no_output(old self, other) }

  @deliver(id, lines)
  @link(id).is_finished = true
  if @link(id).is_closed { @links.swap_remove(id) }
}
