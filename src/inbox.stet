// What one client has sent, and the worker has yet to take.
import ./memory { max_bytes_when_short }
import ./protocol { Hello }

pub const max_line_size = 1 << 20
const max_waiting = 1000

// A line is dropped if there's no memory to keep it.
pub type Arrival = hello(Hello) | line(List<u8>) | dropped_line | leave

fn Arrival.size(self) -> Size {
  if self is :line(line) { line.size } else { 0 }
}

// Of all clients' arrivals, the one with the lowest `place` goes first.
data Waiting { place: Int, arrival: Arrival }

// A client is flooding from when it reaches its limit until the worker has caught up with it.
pub type Inbox {
  opened_by: ProofOnly<Hello>,
  waiting: Deque<Waiting>,
  unfinished_line: List<u8> = [],
  bytes_dropped: Int = 0,  // from the unfinished line
  max_bytes: Size,
  bytes: Int = 0,
  is_flooding: Bool = false,
}
  // It holds no hello but the one that opened it.
  claim every item in @waiting {
    if item.arrival is :hello(hello) { hello == @opened_by }
  }

pub spec fn Inbox.hello(self) -> Hello { @opened_by }

pub fn Inbox.new(now: Int, take hello: Hello) -> Inbox {
  max_bytes = memory.max_waiting_bytes(hello.role)
  Inbox {
    opened_by: proof_only(hello),
    waiting: Deque.of([Waiting { place: now, arrival: :hello(hello) }]),
    max_bytes,
  }
}

fn Inbox.size(self) -> Int { @bytes + @unfinished_line.size }

fn Inbox.is_at_limit(self) -> Bool { @waiting.size >= max_waiting or @size() >= @max_bytes }

// With nothing waiting, there's always room to go on with a line, or it would never end.
pub fn Inbox.has_room(self, is_memory_short: Bool) -> Bool {
  @waiting.is_empty()
    or not (@is_at_limit() or (is_memory_short and @size() >= max_bytes_when_short))
}

pub fn Inbox.is_mid_line(self) -> Bool { not @unfinished_line.is_empty() or @bytes_dropped > 0 }

pub data LineTooLong {}

// Splits the input into lines for as long as there's room, and returns how many bytes it took.
pub fn Inbox.receive(edit self, now: Int, input: [u8], is_memory_short: Bool) -> Size
    fails LineTooLong {
  var rest = input
  while not rest.is_empty() and @has_room(is_memory_short) {
    (piece, after) = rest.cut('\n')
    if not piece.is_empty() { @extend_line(piece, is_memory_short) }
    rest = after else return input.size
    @end_line(now)
  }

  input.size - rest.size
}

fn Inbox.extend_line(edit self, piece: [u8], is_memory_short: Bool) fails LineTooLong {
  size = @bytes_dropped + @unfinished_line.size + piece.size
  if size - (if piece.ends_with("\r") { 1 } else { 0 }) > max_line_size { fail LineTooLong {} }
  if @bytes_dropped > 0 or (is_memory_short and size > max_bytes_when_short) {
    @bytes_dropped = size
    @unfinished_line = []
  } else {
    @unfinished_line.extend(piece)
  }
}

fn Inbox.end_line(edit self, now: Int) {
  line = replace(edit @unfinished_line, [])
  @add(now, if replace(edit @bytes_dropped, 0) > 0 { :dropped_line } else { :line(line) })
}

pub fn Inbox.add(edit self, now: Int, take arrival: Arrival) {
  proved require arrival is not :hello(_)

  @bytes += arrival.size()
  @waiting.push_back(Waiting { place: now, arrival })
}

pub fn Inbox.place(self) -> Int? { @waiting.first()?.place }

// A flooding client then goes to the back of the line, so nobody waits for the whole of its flood.
pub fn Inbox.take_next(edit self, now: Int) -> Arrival {
  if @is_at_limit() { @is_flooding = true }
  Waiting { arrival, .. } =
    @waiting.pop_front() else panic("only a client that's waiting has a turn")
  @bytes -= arrival.size()
  if @waiting.is_empty() { @is_flooding = false }
  if @is_flooding and edit @waiting.first() is some(next) { next.place = now }
  arrival
}
