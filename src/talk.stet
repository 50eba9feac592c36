// Handles one connection: it reads the client's hello, and then takes turns between its
// requests and its outbox.
import net
import runtime
import shared_state
import tasks
import server/auth_throttle
import server/config
import server/listener
import ./bus { Bus, Shared }
import ./outboxes { Client }
import ./protocol { Error, Hello, Message, Request }

const max_hello_size = 4096
const max_line_size = 1 << 20

pub const options: listener.Options = listener.Options {
  // The grammars' steps bound an utterance's work, to about 10 s. If this stopped it first, costly
  // observers could keep the tools from acting.
  limits: tasks.Limits { cpu: :per_slice(2m) },
  shutdown_timeout: 4s,
  files_per_connection: 0,
  memory_per_connection: max_line_size,
}

// However the connection ends, even in a panic, its client leaves the bus.
unique type Member { client: Client } cleanup leave(client)

fn leave(client: Client) {
  shared_state.change(Shared, (state, _) => state.leave(client))
}

fn join(socket: net.Conn, line: [u8], tokens: config.Tokens?) -> Member fails Error {
  request = protocol.parse_request(line)

  // To a hello, `over_limit` would mean that there's no room for the client.
  request.check_sizes() catch e { fail Error { ..e, code: :bad_request } }
  :hello(hello) = request else fail Error { code: :not_allowed, message: "say hello first" }
  if tokens is some(required) { check_token(socket, hello, required) }
  Member { client: shared_state.change(Shared, (state, _) => state.join(hello)) }
}

// A token's name is the one role that it admits, so an observer's can't be used to act or speak.
fn check_token(socket: net.Conn, hello: Hello, tokens: config.Tokens) fails Error {
  message = match auth_throttle.verify_token_text(socket, hello.token, tokens) {
    :valid(role) if role == hello.role.name => return
    :valid(_) | :invalid => "that isn't a token for this role"
    :try_later => "too many wrong tokens, so try again later"
  }

  fail Error { code: :not_allowed, message }
}

pub fn handle_connection(edit connection: listener.Connection, tokens: config.Tokens?) {
  // Unless its connection broke, a client that joined is signed off, and so is sent all of its
  // outbox.
  claim if not (fails :aborted) {
    after join(_, _, _) returned _ { sign_off called }
  }

  connection.mark_idle()
  first_line = connection.read_line(max_hello_size)
  member = join(connection.socket, first_line, tokens) catch e {
    return connection.send(Message.error(e).line())
  }

  serve(edit connection, member.client) catch reason {
    if reason is not :aborted { sign_off(edit connection, take member) }
    fail reason
  }
}

// Other tools may already have their shares of an utterance that's still in this outbox. The client
// leaves before that's sent, since more could be queued for it during the wait.
fn sign_off(edit connection: listener.Connection, take member: Member) {
  claim before Bus.sign_off(_, owner) { owner == (old member).client }
  claim shared_state.change<Bus, Text> called
  claim after shared_state.change<Bus, Text>(_, _) returned lines {
    listener.Connection.send(_, lines.bytes) called
  }

  claim listener.Connection.send.calls.size <= 1

  client = member.client
  unsent = shared_state.change(Shared, (state, _) => state.sign_off(client))
  member.cancel_cleanup()
  connection.send(unsent)
  connection.flush()
  connection.mark_idle()
}

// Answers the hello and then each line, until the connection ends.
fn serve(edit connection: listener.Connection, client: Client) -> never {
  connection.send(Message.ok.line())

  // A client may be silent all day, though not in the middle of a line.
  connection.read_timeout = connection.idle_timeout
  connection.idle_timeout = forever
  loop {
    send_outbox(edit connection, client)
    connection.mark_idle()
    line = connection.read_line_or(
      max_line_size,
      client.output_added(),
      () => shared_state.read(Shared, state => state.has_output(client)),
    ) else continue

    // Tools are leaving, so an utterance could now go to the wrong one.
    if listener.is_draining() { fail listener.EndReason.draining }

    reply = run_request(client, protocol.parse_request(line)) catch e { :error(e) }
    send_reply(edit connection, client, reply)
  }
}

fn run_request(client: Client, request: Request) -> Message fails Error {
  request.check_sizes()
  adds_data = match request {
    :subscribe(subscription) => not subscription.rules.is_empty()
    :list(update) => not update.names.is_empty()
    else => false
  }

  if adds_data and not has_memory_for(client) {
    fail Error { code: :over_limit, message: "the broker is short of memory" }
  }

  shared_state.change(Shared, (state, tx) => state.handle(edit tx, client, request))
}

// A tool whose change is refused keeps its old grammar, so observers mustn't use up its room. Tools
// can add data until 70% of the memory is in use, and observers until 25% is.
fn has_memory_for(client: Client) -> Bool {
  limit = runtime.read(:memory_limit) else 0
  config.has_memory_for_growth(if client is :observer(_) { limit / 100 * (70 - 25) } else { 0 })
}

// What's waiting goes first, so a command from an old grammar never follows the new one's "ok".
fn send_reply(edit connection: listener.Connection, client: Client, reply: Message) {
  send_outbox(edit connection, client)
  connection.send(reply.line())
}

fn send_outbox(edit connection: listener.Connection, client: Client) {
  // It always looks, and takes whatever it finds.
  claim shared_state.read<Bus, Bool> returned false or shared_state.change<Bus, Text> called

  // What's taken is this client's own, and is all given to its connection, once.
  claim before Bus.take_output(_, owner) { owner == client }
  claim after shared_state.change<Bus, Text>(_, _) returned lines {
    listener.Connection.send(_, lines.bytes) called
  }

  claim listener.Connection.send.calls.size <= 1

  if shared_state.read(Shared, state => state.has_output(client)) {
    connection.send(shared_state.change(Shared, (state, _) => state.take_output(client)))
  }
}

// The listener calls this whenever a connection ends, unless handle_connection returned normally.
pub fn send_goodbye(socket: net.Conn, reason: listener.EndReason) {
  message = match reason {
    :full => "the broker is full"
    :too_long => "the line is too long"
    :draining | :idle | :stopped(_) | :closed | :aborted => return
  }

  _ = Net.write(socket, Message.error(Error { code: :over_limit, message }).line())
}
