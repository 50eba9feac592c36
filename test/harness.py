"""What the scripts share: a client on a real socket, and a fresh broker for each check."""
import json
import os
import socket
import subprocess
import time

PORT = int(os.environ["PORT"])
MAX_LINE = 1 << 20


class Client:
    def __init__(self, role, name):
        self.socket = socket.create_connection(("127.0.0.1", PORT), timeout=60)
        self.lines = self.socket.makefile("rb")
        self.do(type="hello", role=role, name=name)

    def receive(self):
        return json.loads(self.lines.readline())

    def ask(self, **request):
        self.socket.sendall(json.dumps(request, separators=(",", ":")).encode() + b"\n")
        return self.receive()

    def do(self, **request):
        reply = self.ask(**request)
        assert reply == {"type": "ok"}, reply

    def subscribe(self, patterns):
        rules = [{"name": f"rule{i}", "pattern": pattern} for i, pattern in enumerate(patterns)]
        self.do(type="subscribe", rules=rules)
        return self

    def leave(self):
        self.socket.shutdown(socket.SHUT_WR)
        self.lines.read()

    def timed_say(self, words):
        started = time.monotonic()
        reply = self.ask(type="say", words=words)
        print(f"  {reply['type']} in {1000 * (time.monotonic() - started):.1f} ms")
        return reply


def run(check, **settings):
    print(check.__name__)
    command = [os.environ["PROGRAM"], "--port", str(PORT)]
    with subprocess.Popen(command, stdout=subprocess.PIPE, env=os.environ | settings) as broker:
        try:
            assert broker.stdout.readline().startswith(b"listening on ")
            check(Client("recognizer", "mic"))
            broker.terminate()
            assert broker.wait(10) == 0
        finally:
            broker.kill()
