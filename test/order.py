#!/usr/bin/env python3
"""Sends requests while costly observers keep the built broker busy, which a scene can't do."""
import json
import random
import socket
import threading
import time
from contextlib import suppress

from harness import (COSTLY_PATTERN, EDITOR, OK, TERMINAL, Client, desk, files, focus, hello, run,
                     say, subscription, tools_of)


def costly_observers():
    return [Client("observer", "log").subscribe([COSTLY_PATTERN] * 900) for _ in range(64)]


def make_busy(mic):
    """Returns a function that waits until some seconds after the costly utterance."""
    mic.send(say("up " * 10))
    started = time.monotonic()
    return lambda seconds: time.sleep(max(0, started + seconds - time.monotonic()))


def last_reply(mic, count):
    return [mic.receive() for _ in range(count)][-1]


def a_later_focus(mic):
    editor, terminal = desk()
    at = make_busy(mic)
    at(0.2), mic.send(say("up"))
    at(0.4), mic.send(say("close tab"))
    at(0.8), terminal.send(focus("terminal"))
    assert tools_of(last_reply(mic, 3)) == ["editor"]
    return editor, terminal


def a_later_list(mic):
    editor, terminal = desk()
    at = make_busy(mic)
    at(0.2), mic.send(say("up"))
    at(0.4), mic.send(say("open main"))
    at(0.8), editor.send(files("new.py"))
    reply = last_reply(mic, 3)
    assert reply["commands"][0]["slots"] == {"f": "old.py"}
    assert [editor.receive() for _ in range(4)][2:] == [{**reply, "type": "act"}, OK]
    return editor, terminal


def an_earlier_focus(mic):
    editor, terminal = desk()
    at = make_busy(mic)
    at(0.2), terminal.send(files("a"), focus("terminal"))
    at(0.8), mic.send(say("close tab"))
    assert tools_of(last_reply(mic, 2)) == ["terminal"]
    return editor, terminal


def a_newcomers_focus(mic):
    editor, terminal = desk()
    at = make_busy(mic)
    at(0.1)
    script = Client().send(hello("recognizer", "wm"), focus("terminal"))
    at(0.6), mic.send(say("close tab"))
    assert tools_of(last_reply(mic, 2)) == ["terminal"]
    return editor, terminal, script


def a_restart(mic):
    editor, terminal = desk([rule for rule in EDITOR if rule != "up"], TERMINAL + ["up"])
    at = make_busy(mic)
    at(0.1), editor.send(files("a"), files("b"))
    editor.lines.close(), editor.socket.close()
    at(0.6)
    successor = Client("tool", "editor")
    assert tools_of(mic.receive()) == ["terminal"] * 10
    return successor, terminal


def requests_keep_their_order(mic):
    _observers = costly_observers()
    for case in [a_later_focus, a_later_list, an_earlier_focus, a_newcomers_focus, a_restart]:
        print(f"  {case.__name__}")
        for client in case(mic):
            client.leave()


def floods_stall_nobody(mic):
    """Three clients send without end, and two of them never read. The rest are served as ever."""
    def flood(client, *requests):
        def send():
            with suppress(OSError):
                while True:
                    client.send(*requests)
        threading.Thread(target=send, daemon=True).start()
        return client

    # With this observer, a thousand of the flood's utterances would take many seconds.
    _observer = Client("observer", "log").subscribe([COSTLY_PATTERN] * 900)
    editor, terminal = desk(terminal_rules=["run test"])
    noisy = flood(Client("recognizer", "noisy"), *[say("run test " * 10)] * 100)
    flood(Client("tool", "deaf"), *[{"type": "dance"}] * 1000)
    flood(Client("observer", "deaf"), subscription(["[a]" * 340 + "a"] * 100))
    for client in (noisy, terminal):
        threading.Thread(target=discard_input, args=[client], daemon=True).start()
    time.sleep(1)
    for _ in range(10):
        started = time.monotonic()
        reply = mic.ask(say("close tab"))
        assert editor.receive() == {**reply, "type": "act"}
        assert time.monotonic() - started < 2


def discard_input(client):
    with suppress(OSError):
        client.lines.read()


def random_steps(seed):
    """Each step names a client, and has what it sends at once, or else None if it leaves."""
    rng, connected, steps = random.Random(seed), {"mic", "editor", "terminal"}, []
    for i in range(40):
        name = rng.choice(["mic", "mic", "script", "editor", "terminal"])
        if name in ("editor", "terminal"):
            role, choices = "tool", [files(f"{i}.py"), subscription(rng.sample(EDITOR, 2))]
        else:
            role, choices = "recognizer", [say("close tab"), say("open main")]
        choices += [focus(rng.choice(["editor", "terminal"])), {"type": "dance"}]
        requests = rng.choices(choices, [3, 3, 2, 1], k=rng.randint(1, 3))
        if name not in connected:
            connected.add(name)
            requests.insert(0, hello(role, name))
        elif name != "mic" and rng.random() < 0.3:
            connected.remove(name)
            requests = None
        steps.append((name, requests))
    return steps + [(name, None) for name in sorted(connected)]


def transcripts(mic, steps, is_busy):
    """Returns all that each connection gets. An idle broker finishes each step before the next."""
    _observers = costly_observers() if is_busy else []
    editor, terminal = desk()
    clients = {"mic": mic, "editor": editor, "terminal": terminal}
    received = {client: [] for client in clients.values()}
    for name, requests in [("mic", [say("up " * 10)] * 2)] + steps:
        if name not in clients:
            clients[name] = Client()
        client = clients[name]
        messages = received.setdefault(client, [])
        if requests:
            client.send(*requests)
        else:
            clients.pop(name).socket.shutdown(socket.SHUT_WR)
        if is_busy:
            time.sleep(0.08)
        elif requests:
            for _ in requests:
                messages.append(client.receive())
                while messages[-1]["type"] in ("act", "heard"):
                    messages.append(client.receive())
        else:
            messages += map(json.loads, client.lines)
    return [messages + list(map(json.loads, client.lines)) for client, messages in received.items()]


def being_busy_changes_nothing(seed):
    """Every client gets just what it would if nobody observed, and each step were waited for."""
    steps = random_steps(seed)
    idle, busy = [run(transcripts, steps, is_busy) for is_busy in (False, True)]
    assert busy == idle, f"a busy broker sent other messages, with seed {seed}"


run(requests_keep_their_order)
run(floods_stall_nobody)
being_busy_changes_nothing(seed=1)
