// Handles one connection: it reads the client's hello, and then answers each request.
import net
import shared_state
import server/listener
import ./bus { Client, Shared }
import ./protocol { Error, Message }

const max_hello_size = 4096
const max_line_size = 1 << 20

pub const options: listener.Options = listener.Options {
  shutdown_timeout: 4s,
  files_per_connection: 0,
  memory_per_connection: max_line_size,
}

// However the connection ends, even in a panic, its client leaves the bus.
unique type Member { client: Client } cleanup leave(client)

fn leave(client: Client) {
  shared_state.change(Shared, (state, _) => state.leave(client))
}

fn join(line: [u8]) -> Member fails Error {
  :hello(hello) = protocol.parse_request(line)
  Member { client: shared_state.change(Shared, (state, _) => state.join(hello)) }
}

pub fn handle_connection(edit connection: listener.Connection) {
  connection.mark_idle()
  first_line = connection.read_line(max_hello_size)
  _member = join(first_line) catch e { return connection.send(Message.error(e).line()) }
  connection.send(Message.ok.line())

  // A client may be silent all day, though not in the middle of a line.
  connection.read_timeout = connection.idle_timeout
  connection.idle_timeout = forever
  loop {
    connection.mark_idle()
    line = connection.read_line(max_line_size)

    // A bad line closes the connection, since the client may be speaking some other protocol.
    _ = protocol.parse_request(line) catch e { return connection.send(Message.error(e).line()) }
    error = Error { code: :not_allowed, message: "you have already said hello" }
    connection.send(Message.error(error).line())
  }
}

// The listener calls this whenever a connection ends, unless handle_connection returned normally.
pub fn send_goodbye(socket: net.Conn, reason: listener.EndReason) {
  message = match reason {
    :full => "the broker is full"
    :too_long => "the line is too long"
    :draining | :idle | :stopped(_) | :closed | :aborted => return
  }

  _ = Net.write(socket, Message.error(Error { code: :over_limit, message }).line())
}
