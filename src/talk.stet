// Handles one connection: it checks the client's hello, and then passes lines to the switchboard
// and back. Nothing here takes long, so each line gets its place as soon as it arrives.
import net
import server/auth_throttle
import server/config
import server/listener
import ./inbox
import ./protocol { Error, Hello, Message }
import ./switchboard { Board, LinkId }

const max_hello_size = 4096
const max_silence = 60s

pub const options: listener.Options = listener.Options {
  shutdown_timeout: 4s,  // Of this, a client has a little over 3 s to read.
  files_per_connection: 0,
  memory_per_connection: inbox.max_line_size,
}

// However the connection ends, even in a panic, its client leaves the bus.
unique type Member { link: LinkId } cleanup Board.close(link)

fn admit(socket: net.Conn, line: [u8], tokens: config.Tokens?) -> Member fails Error {
  claim before Board.open(hello) { protocol.parse_request(line) returned :hello(hello) }

  request = protocol.parse_request(line)

  // To a hello, `over_limit` would mean that there's no room for the client.
  request.check_sizes() catch e { fail Error { ..e, code: :bad_request } }
  :hello(hello) = request else fail Error { code: :not_allowed, message: "say hello first" }
  if tokens is some(required) { check_token(socket, hello, required) }
  Member { link: Board.open(hello) }
}

// A token's name is the one role that it admits, so an observer's can't be used to act or speak.
fn check_token(socket: net.Conn, hello: Hello, tokens: config.Tokens) fails Error {
  message = match auth_throttle.verify_token_text(socket, hello.token, tokens) {
    :valid(role) if role == hello.role.name => return
    :valid(_) | :invalid => "that isn't a token for this role"
    :try_later => "too many wrong tokens, so try again later"
  }

  fail Error { code: :not_allowed, message }
}

pub fn handle_connection(edit connection: listener.Connection, tokens: config.Tokens?) {
  // Unless its connection broke, a client that joined is sent all of its output.
  claim if not (fails :aborted) {
    after admit(_, _, _) returned _ { Board.is_finished returned true }
  }

  // It opens one link, and sends no other's output.
  claim Board.open.calls.size <= 1
  claim before Board.take_output(link) { Board.open returned link }

  connection.mark_idle()
  first_line = connection.read_line(max_hello_size)
  member = admit(connection.socket, first_line, tokens) catch e {
    return connection.send(Message.error(e).line())
  }

  serve(edit connection, member.link) catch reason {
    if reason is not :aborted {
      wind_down(edit connection, member.link) catch _ { fail listener.EndReason.aborted }
    }

    fail reason
  }
}

// It returns only if the worker refuses the hello. It never marks the connection as idle, since a
// shutdown would then cancel it while the worker may still have commands for it.
fn serve(edit connection: listener.Connection, link: LinkId) fails listener.EndReason {
  claim if succeeds { Board.is_finished(link) returned true }

  var silence = 0s
  while not Board.is_finished(link) {
    if listener.is_stopping() { fail listener.EndReason.draining }
    if Board.has_output(link) {
      send_output(edit connection, link)
    } else if Board.can_receive(link) {
      receive_input(edit connection, link, edit silence)
    } else {
      _ = connection.wait_for(
        link.changed(),
        forever,
        () => needs_serving(link) or Board.can_receive(link),
      )
    }
  }
}

// A client may be silent all day, though not in the middle of a line.
fn receive_input(edit connection: listener.Connection, link: LinkId, edit silence: Duration) {
  timeout = if Board.is_mid_line(link) { max_silence - silence } else { forever }
  started = Clock.monotonic()
  match connection.wait_for_more_input_or(link.changed(), timeout, () => needs_serving(link)) {
    :input => {
      silence = 0s
      size = Board.receive(link, connection.buffered()) catch _ { fail listener.EndReason.too_long }
      connection.skip(size)
    }
    :condition_met => silence += Clock.monotonic() - started
    :timed_out => fail listener.EndReason.idle
  }
}

fn needs_serving(link: LinkId) -> Bool { has_news(link) or listener.is_stopping() }

pub fn wake_all_at_shutdown() {
  if Signal.wait_for_term() is :stop { Board.wake_links() }
}

// The client's requests are answered first, and it's sent all that's queued for it until then.
fn wind_down(edit connection: listener.Connection, link: LinkId) {
  claim if succeeds { Board.is_finished(link) returned true }

  Board.hang_up(link)
  while not Board.is_finished(link) {
    _ = connection.wait_for(link.changed(), forever, () => has_news(link))
    send_output(edit connection, link)
  }

  connection.mark_idle()
}

fn has_news(link: LinkId) -> Bool { Board.has_output(link) or Board.is_finished(link) }

fn send_output(edit connection: listener.Connection, link: LinkId) {
  // What's taken is this link's own, and is all given to its connection, once and in order.
  claim before Board.take_output(id) { id == link }
  claim before Net.write_some(socket, _) { socket == (old connection).socket }
  claim before Net.write_some(_, bytes) {
    any Board.take_output(_) returned taken { bytes == taken.value.bytes }
  }

  claim if succeeds {
    after Net.write_some(_, bytes) returned written {
      written is :sent(size)
        and (size == bytes.size or listener.Connection.send(_, bytes[size..]) called)
    }
  }

  claim Board.take_output.calls.size == 1 and Net.write_some.calls.size == 1
  claim listener.Connection.send.calls.size <= 1

  output = Board.take_output(link)
  lines = output.value

  // The worker has to know whether the socket is full, which `send` wouldn't say.
  :sent(size) = Net.write_some(connection.socket, lines) else fail listener.EndReason.aborted
  if size < lines.size {
    Board.set_full(link, true)
    connection.send(lines.bytes[size..])
    connection.flush()
    Board.set_full(link, false)
  }
}

// The listener calls this whenever a connection ends, unless handle_connection returned normally.
pub fn send_goodbye(socket: net.Conn, reason: listener.EndReason) {
  message = match reason {
    :full => "the broker is full"
    :too_long => "the line is too long"
    :draining | :idle | :stopped(_) | :closed | :aborted => return
  }

  _ = Net.write(socket, Message.error(Error { code: :over_limit, message }).line())
}
