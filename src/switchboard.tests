fn Switchboard.connect(edit self) -> LinkId {
  id = @open(Hello { role: :tool, name: "tool" })
  expect @next_turn() is some(:arrival(_, :hello(_)))
  id
}

// Takes all of the turns that are ready, and returns their lines.
fn Switchboard.take_lines(edit self, most: Int = 10_000) -> List<Text> {
  var lines = List<Text>()
  while lines.size < most and @next_turn() is some(turn) {
    if turn is :arrival(_, :line(line)) { lines.push(line.utf8_lossy()) }
  }

  lines
}

fn Switchboard.send(edit self, id: LinkId, line: Str) {
  expect @receive(id, "{line}\n") == line.size + 1
}

type Sender = Int where 0 <= it < 3
type Step = send(Sender) | work

test "lines are taken in the order that they came, whoever sent them" (steps: List<Step>) {
  var board = Switchboard(), sent = List<Text>(), taken = List<Text>()
  links = List.filled_by(3, _ => board.connect())
  for i, step in steps {
    match step {
      :send(sender) => {
        board.send(links[sender], "{i}")
        sent.push("{i}")
      }
      :work => taken += board.take_lines(most: 1)
    }
  }

  expect taken + board.take_lines() == sent
}

test "a burst keeps its place, and a flood waits for the others until it's over" {
  (count, size, ahead) = each((999, 1, 999), (1000, 1, 1), (3, 1 << 20, 3), (4, 1 << 20, 1))
  var board = Switchboard()
  (flooder, other) = (board.connect(), board.connect())
  for _ in 0..count { board.send(flooder, "x".repeat(size)) }
  expect board.can_receive(flooder) == (ahead == count)
  board.send(other, "focus")
  expect board.take_lines().find("focus") == ahead

  for (id, line) in [(flooder, "a"), (flooder, "b"), (other, "c")] { board.send(id, line) }
  expect board.take_lines() == ["a", "b", "c"]
}

test "a client loses its place only once its socket is full, and its replies have piled up" {
  var board = Switchboard()
  (stalled, other) = (board.connect(), board.connect())
  board.set_full(stalled, true)
  board.send(stalled, "a")
  board.send(other, "b")
  expect board.take_lines() == ["a", "b"]

  board.deliver(stalled, "x".repeat(64 << 10))
  board.send(stalled, "c")
  board.send(other, "d")
  expect board.take_lines() == ["d"]

  board.set_full(stalled, false)
  board.send(other, "e")
  expect board.take_lines().is_empty()
  _ = board.take_output(stalled)
  expect board.take_lines() == ["c", "e"]
}

test "a client whose connection breaks leaves after its lines, and nothing is kept of it" {
  var board = Switchboard()
  id = board.connect()
  board.send(id, "a")
  board.set_full(id, true)
  board.deliver(id, "x".repeat(64 << 10))
  board.close(id)
  expect board.take_lines(most: 1) == ["a"]
  expect board.next_turn() is some(:arrival(_, :leave))
  board.finish(id, "unsent")
  expect board.links.is_empty()
}
