#!/usr/bin/env python3
"""Sends requests while costly observers keep the built broker busy, which a scene can't do."""
import time

from harness import EDITOR, OK, TERMINAL, Client, desk, files, focus, run, say, tools_of


def costly_observers():
    return [Client("observer", "log").subscribe(["|".join("z" * 500)] * 900) for _ in range(64)]


def make_busy(mic):
    """Returns a function that waits until some seconds after the costly utterance."""
    mic.send(say("up " * 10))
    started = time.monotonic()
    return lambda seconds: time.sleep(max(0, started + seconds - time.monotonic()))


def last_reply(mic, count):
    return [mic.receive() for _ in range(count)][-1]


def a_later_focus(mic):
    editor, terminal = desk()
    at = make_busy(mic)
    at(0.2), mic.send(say("up"))
    at(0.4), mic.send(say("close tab"))
    at(0.8), terminal.send(focus("terminal"))
    assert tools_of(last_reply(mic, 3)) == ["editor"]
    return editor, terminal


def a_later_list(mic):
    editor, terminal = desk()
    at = make_busy(mic)
    at(0.2), mic.send(say("up"))
    at(0.4), mic.send(say("open main"))
    at(0.8), editor.send(files("new.py"))
    reply = last_reply(mic, 3)
    assert reply["commands"][0]["slots"] == {"f": "old.py"}
    assert [editor.receive() for _ in range(4)][2:] == [{**reply, "type": "act"}, OK]
    return editor, terminal


def an_earlier_focus(mic):
    editor, terminal = desk()
    at = make_busy(mic)
    at(0.2), terminal.send(files("a"), focus("terminal"))
    at(0.8), mic.send(say("close tab"))
    assert tools_of(last_reply(mic, 2)) == ["terminal"]
    return editor, terminal


def a_newcomers_focus(mic):
    editor, terminal = desk()
    at = make_busy(mic)
    at(0.1)
    script = Client().send({"type": "hello", "role": "recognizer", "name": "wm"}, focus("terminal"))
    at(0.6), mic.send(say("close tab"))
    assert tools_of(last_reply(mic, 2)) == ["terminal"]
    return editor, terminal, script


def a_restart(mic):
    editor, terminal = desk([rule for rule in EDITOR if rule != "up"], TERMINAL + ["up"])
    at = make_busy(mic)
    at(0.1), editor.send(files("a"), files("b"))
    editor.lines.close(), editor.socket.close()
    at(0.6)
    successor = Client("tool", "editor")
    assert tools_of(mic.receive()) == ["terminal"] * 10
    return successor, terminal


def requests_keep_their_order(mic):
    _observers = costly_observers()
    for case in [a_later_focus, a_later_list, an_earlier_focus, a_newcomers_focus, a_restart]:
        print(f"  {case.__name__}")
        for client in case(mic):
            client.leave()


run(requests_keep_their_order)
