// spoken-bus --port PORT
//
// A broker between a speech recognizer and the tools that it controls. README.md has the protocol.
// If TOKENS is set, to ROLE:TOKEN pairs with commas between them, each client needs a token.

import cli
import cores
import net
import settings
import tasks
import server/config
import server/listener
import ./bus { Bus }
import ./outboxes { Outboxes }
import ./protocol { Request }
import ./switchboard { Board, Switchboard }
import ./talk
import ./worker

// An "act" reaches an outbox only by way of these three, so their claims cover it.
claim never uses Outboxes.post except [Bus.hand_out, Outboxes.inform]
claim never uses Bus.hand_out except [Bus.hear]
claim never uses Bus.hear except [Bus.handle]

// It's taken only to be sent, and none of it is left when its client leaves.
claim never uses Outboxes.take_messages except [worker.send_outbox, worker.dismiss]
claim never uses Outboxes.close except [worker.dismiss]
claim never uses Board.take_output except [talk.send_output]

// It's sent only by way of these, which pair each client with its own link and connection.
claim never uses worker.send_outbox except [worker.Worker.take_turn, worker.Worker.send_outboxes]
claim never uses worker.dismiss except [worker.Worker.take_turn]
claim never uses Bus.join except [worker.Worker.take_turn]
claim never uses talk.send_output except [talk.handle_connection]

// A request with a field of the wrong size never reaches the bus, so it changes nothing.
claim before Bus.handle(_, _, request, _) { Request.check_sizes(request) returned _ }

data Options is cli.Cli {
  port: net.Port,  // where clients on this machine connect
}

// The exit code is 2 for a bad option, and 1 for any other failure.
fn main() {
  options = cli.read<Options>("spoken-bus")
  tokens = read_tokens()
  with Board = Switchboard() {
    cores.each(2, core => if core == 0 { listen(options.port, tokens) } else { worker.run() })
  }
}

// Once the connections have ended, the worker has nobody left to work for.
fn listen(port: net.Port, tokens: config.Tokens?) {
  has_listened = listener.serve(
    "127.0.0.1",
    port,
    talk.options,
    number => Console.line("listening on 127.0.0.1:{number}"),
    connection => talk.handle_connection(edit connection, tokens),
    talk.send_goodbye,
    background: talk.wake_all_at_shutdown,
  )
  tasks.quit(if has_listened { 0 } else { 1 })
}

fn read_tokens() -> config.Tokens? {
  if settings.has("TOKENS") { return config.tokens_from_env("TOKENS") }

  // `settings.has` takes an empty TOKENS for none at all, which would let everyone in.
  if Env.names().has("TOKENS") {
    fail settings.invalid(
      "TOKENS",
      "it's empty. Either unset it, or give ROLE:TOKEN pairs with commas between them",
    )
  }

  none
}
