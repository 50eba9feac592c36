// What one client has sent, and the worker has yet to take.
import ./protocol { Hello }

pub const max_line_size = 1 << 20
const max_waiting = 1000

// An observer's place matters to nobody else, so it gets less of the memory.
const max_observer_bytes = 1 << 20
const max_other_bytes = 4 << 20

pub type Arrival = hello(Hello) | line(List<u8>) | leave

fn Arrival.size(self) -> Size {
  if self is :line(line) { line.size } else { 0 }
}

// Of all clients' arrivals, the one with the lowest `place` goes first.
data Waiting { place: Int, arrival: Arrival }

// A client is flooding from when it runs out of room until the worker has caught up with it.
pub type Inbox {
  waiting: Deque<Waiting>,
  unfinished_line: List<u8> = [],
  max_bytes: Size,
  bytes: Int = 0,
  is_flooding: Bool = false,
}

pub fn Inbox.new(now: Int, take hello: Hello) -> Inbox {
  max_bytes = if hello.role is :observer { max_observer_bytes } else { max_other_bytes }
  Inbox { waiting: Deque.of([Waiting { place: now, arrival: :hello(hello) }]), max_bytes }
}

pub fn Inbox.has_room(self) -> Bool {
  @waiting.is_empty()
    or (@waiting.size < max_waiting and @bytes + @unfinished_line.size < @max_bytes)
}

pub fn Inbox.is_mid_line(self) -> Bool { not @unfinished_line.is_empty() }

pub data LineTooLong {}

// Splits the input into lines for as long as there's room, and returns how many bytes it took.
pub fn Inbox.receive(edit self, now: Int, input: [u8]) -> Size fails LineTooLong {
  var rest = input
  while not rest.is_empty() and @has_room() {
    (piece, after) = rest.cut('\n')
    @unfinished_line.extend(piece)
    ending_size = if @unfinished_line.ends_with("\r") { 1 } else { 0 }
    if @unfinished_line.size - ending_size > max_line_size { fail LineTooLong {} }
    rest = after else return input.size
    @add(now, :line(replace(edit @unfinished_line, [])))
  }

  input.size - rest.size
}

pub fn Inbox.add(edit self, now: Int, take arrival: Arrival) {
  @bytes += arrival.size()
  @waiting.push_back(Waiting { place: now, arrival })
}

pub fn Inbox.place(self) -> Int? { @waiting.first()?.place }

// A flooding client then goes to the back of the line, so nobody waits for the whole of its flood.
pub fn Inbox.take_next(edit self, now: Int) -> Arrival {
  if not @has_room() { @is_flooding = true }
  Waiting { arrival, .. } =
    @waiting.pop_front() else panic("only a client that's waiting has a turn")
  @bytes -= arrival.size()
  if @waiting.is_empty() { @is_flooding = false }
  if @is_flooding and edit @waiting.first() is some(next) { next.place = now }
  arrival
}
