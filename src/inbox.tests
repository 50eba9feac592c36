fn new_inbox() -> Inbox {
  var inbox = Inbox(0, Hello { role: :tool, name: "editor" })
  _ = inbox.take_next(0)
  inbox
}

test "lines come out whole, however they were split on the way" (pieces: List<List<Bool>>) {
  var inbox = new_inbox(), sent = List<u8>(), taken = List<u8>()
  for piece in pieces {
    input = piece.map(ends_line => if ends_line { u8('\n') } else { u8('a') })
    expect inbox.receive(0, input, false) == input.size
    sent += input
    while inbox.place() is not none and inbox.take_next(0) is :line(line) {
      taken += concat([line, "\n"])
    }
  }

  expect taken + inbox.unfinished_line == sent
}

test "a line can have 1 MiB besides its ending" {
  (line, ending) = ("x".repeat(1 << 20), each("\n", "\r\n"))
  is_short = each(false, true)
  var inbox = new_inbox()
  expect inbox.receive(0, line + ending, is_short) == line.size + ending.size
  expect inbox.receive(0, line + "x" + ending, is_short) fails LineTooLong {}
}

test "when memory is short, a long line is dropped whole, and the next waits for its turn" {
  var inbox = new_inbox()
  piece = "x".repeat(64 << 10)
  for is_short in [false, true, false] { _ = inbox.receive(0, piece, is_short) }
  expect inbox.is_mid_line() and inbox.size() == 0
  expect inbox.receive(0, "\n{piece}\nnext\n", true) == piece.size + 2
  expect inbox.take_next(0) is :dropped_line
  expect inbox.take_next(0) is :line(line) and line == piece.bytes
  expect inbox.has_room(true) and not inbox.is_mid_line()
}
