// What the tests in this folder share. Each is a *scene*, which runs the real main on a simulated
// network and clock, and plays the clients. A connection is known by its client's name.
import json
import server/scenarios { write_bytes }
import ../main
import ../protocol { Command, Message, Request, Say, SetList, SetRules }
import ../samples

pub const ok = `{"type":"ok"}` + "\n"

pub fn with_broker(scenario: fn()) {
  scenarios.run(main.main, settings: ["--port", "8090"], scenario)
}

// Sends a line on the named connection, which stays open, and returns what arrives within a second.
pub fn send(connection: Str, line: Str) -> Text {
  write_bytes(connection, "{line}\n", 1s).bytes().utf8_lossy()
}

pub fn receive(connection: Str) -> Text { write_bytes(connection, "", 1s).bytes().utf8_lossy() }

pub fn ask(connection: Str, request: Request) -> Text { send(connection, json.encode(request)) }

pub fn hello(role: Str, name: Str) -> Text {
  json.object().put("type", "hello").put("role", role).put("name", name).finish()
}

pub fn join(role: Str, name: Str) { expect send(name, hello(role, name)) == ok }

pub fn subscription(rules: [Str]) -> Request {
  :subscribe(SetRules { rules: samples.rule_sources(rules) })
}

pub fn name_list(list: Str, names: [Str]) -> Request {
  :list(SetList { list, names: samples.name_sources(names) })
}

pub fn file_list(names: [Str]) -> Request { name_list("files", names) }

pub fn subscribe(client: Str, rules: [Text]) {
  _ = receive(client)
  expect ask(client, subscription(rules.map(rule => rule[..]))) == ok
}

pub fn error_code(reply: [u8]) -> Text { json.parse(reply).at("code").text() }

// Shortens each message to its type and its commands or its reason, as in "act 0:editor.save".
pub fn summary(lines: Str) -> List<Text> {
  lines.lines().map(line => {
    message = json.parse(line)
    kind = message.at("type").text()
    match json.decode<Message>(line) {
      :ok => "ok"
      :error(error) => "error {error.code.name}"
      :rejected(_) => "rejected {message.at("reason").text()}"
      :missed(missed) => "missed {missed.count}"
      :accepted(batch) | :act(batch) | :heard(batch) => {
        commands = batch.commands.map(command => " {command.place}:{command.tool}.{command.rule}")
        kind + commands.join("")
      }
    }
  })
}

pub fn say(words: Str) -> List<Text> { summary(ask("mic", :say(Say { words }))) }

pub fn received(connection: Str) -> List<Text> { summary(receive(connection)) }

pub fn utterances_received(connection: Str) -> List<Int> {
  receive(connection).lines().map(line => json.parse(line).at("utterance").int())
}

// Says the words, and describes the verdict in full.
fn verdict_on(words: Str, describe: fn([Command]) -> Text) -> Text {
  match json.decode<Message>(ask("mic", :say(Say { words }))) {
    :accepted(batch) => describe(batch.commands)
    :rejected(report) => samples.describe_rejection(report.why.value, describe)
    else => panic("these words get a verdict")
  }
}

pub fn split_of(words: Str) -> Text { verdict_on(words, samples.as_split) }

pub fn meaning_of(words: Str) -> Text { verdict_on(words, samples.as_calls) }
