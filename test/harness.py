"""What the scripts share: requests, a client on a real socket, and a fresh broker per check."""
import json
import os
import socket
import subprocess
import time

PORT = int(os.environ["PORT"])
MAX_LINE = 1 << 20
OK = {"type": "ok"}
EDITOR = ["close tab", "up", "open <f:@files>"]
TERMINAL = ["close tab", "run test"]

# Each of its 500 choices is tried at every word, so 900 such rules run out of steps in ten words.
COSTLY_PATTERN = "|".join("z" * 500)


def line(request):
    return json.dumps(request, separators=(",", ":")).encode() + b"\n"


def hello(role, name):
    return {"type": "hello", "role": role, "name": name}


def subscription(patterns):
    rules = [{"name": f"rule{i}", "pattern": pattern} for i, pattern in enumerate(patterns)]
    return {"type": "subscribe", "rules": rules}


def name_list(entries, name="files"):
    return {"type": "list", "list": name, "names": entries}


def files(value):
    return name_list([{"say": "main", "value": value}])


def focus(tool):
    return {"type": "focus", "tool": tool}


def say(words):
    return {"type": "say", "words": words}


class Client:
    def __init__(self, role=None, name=None):
        self.socket = socket.create_connection(("127.0.0.1", PORT), timeout=60)
        self.socket.setsockopt(socket.IPPROTO_TCP, socket.TCP_NODELAY, 1)
        self.lines = self.socket.makefile("rb")
        if role:
            self.do(hello(role, name))

    def send(self, *requests):
        self.socket.sendall(b"".join(map(line, requests)))
        return self

    def receive(self):
        return json.loads(self.lines.readline())

    def ask(self, request):
        return self.send(request).receive()

    def do(self, request):
        reply = self.ask(request)
        assert reply == OK, reply

    def subscribe(self, patterns):
        self.do(subscription(patterns))
        return self

    def leave(self):
        self.socket.shutdown(socket.SHUT_WR)
        self.lines.read()

    def timed_say(self, words):
        started = time.monotonic()
        reply = self.ask(say(words))
        print(f"  {reply['type']} in {1000 * (time.monotonic() - started):.1f} ms")
        return reply


def tools_of(reply):
    return [command["tool"] for command in reply["commands"]]


def desk(editor_rules=EDITOR, terminal_rules=TERMINAL):
    """Connects an editor, which gets the focus, and a terminal."""
    editor = Client("tool", "editor").subscribe(editor_rules)
    editor.do(files("old.py"))
    editor.do(focus("editor"))
    return editor, Client("tool", "terminal").subscribe(terminal_rules)


def largest_grammar_and_list(mic):
    """Connects the largest editor that the limits allow, and checks that it can act."""
    editor = Client("tool", "editor")
    editor.subscribe([f"verb{i} [the] <file:@files> [line <n:number>]" for i in range(1000)])
    editor.do(name_list([{"say": f"f {i}"} for i in range(50_000)]))
    reply = mic.timed_say("verb999 f 49999 line five " * 20)
    assert [c["slots"] for c in reply["commands"]] == [{"file": "f 49999", "n": 5}] * 20
    assert editor.receive() == {**reply, "type": "act"}
    return editor


def run(check, *arguments, **settings):
    print(check.__name__)
    command = [os.environ["PROGRAM"], "--port", str(PORT)]
    with subprocess.Popen(command, stdout=subprocess.PIPE, env=os.environ | settings) as broker:
        try:
            assert broker.stdout.readline().startswith(b"listening on ")
            result = check(Client("recognizer", "mic"), *arguments)
            broker.terminate()
            assert broker.wait(10) == 0
            return result
        finally:
            broker.kill()
