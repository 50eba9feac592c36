// spoken-bus --port PORT
//
// A broker between a speech recognizer and the tools that it controls. README.md has the protocol.
// If TOKENS is set, to ROLE:TOKEN pairs with commas between them, each client needs a token.

import cli
import net
import tasks
import server/config
import server/listener
import ./bus { Bus, Shared }
import ./outboxes { Outboxes }
import ./protocol { Request }
import ./talk

// An "act" reaches an outbox only by way of these three, so their claims cover it.
claim never uses Outboxes.post except [Bus.hand_out, Outboxes.inform]
claim never uses Bus.hand_out except [Bus.hear]
claim never uses Bus.hear except [Bus.handle]

// It's taken only to be sent, and it's dropped only with a client that couldn't be signed off.
claim never uses Outboxes.take_output except [talk.send_outbox, talk.sign_off]
claim never uses Outboxes.close except [talk.sign_off, talk.leave]

// A request with a field of the wrong size never reaches the bus, so it changes nothing.
claim before Bus.handle(_, _, _, request) { Request.check_sizes(request) returned _ }

data Options is cli.Cli {
  port: net.Port,  // where clients on this machine connect
}

// The exit code is 2 for a bad option, and 1 for any other failure.
fn main() {
  options = cli.read<Options>("spoken-bus")

  // `settings.has` would take an empty TOKENS for none at all, and let everyone in.
  tokens = if Env.names().has("TOKENS") { config.tokens_from_env("TOKENS") } else { none }
  with Shared = bus.new() {
    has_listened = listener.serve(
      "127.0.0.1",
      options.port,
      talk.options,
      port => Console.line("listening on 127.0.0.1:{port}"),
      connection => talk.handle_connection(edit connection, tokens),
      talk.send_goodbye,
    )
    if not has_listened { tasks.quit(1) }
  }
}
