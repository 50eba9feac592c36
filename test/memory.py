#!/usr/bin/env python3
"""Fills the broker's memory, which a scene can't do. Most checks use the 512 MB that's advised."""
import json
import random
import socket
from concurrent.futures import ThreadPoolExecutor

from harness import (COSTLY_PATTERN, EDITOR, MAX_LINE, OK, TERMINAL, Client, desk, files, focus,
                     hello, largest_grammar_and_list, line, name_list, run, say, subscription,
                     tools_of)

LARGE = ["go" + "[a]" * 340] * 990


def names(count, words, value=None):
    entries = [{"say": f"{i}" + " a" * words} | ({"value": value} if value else {})
               for i in range(count)]
    return name_list(entries, "hoard")


# The requests that take the most memory for their size, from the largest down.
RULE_HOARDS = [
    subscription(LARGE),
    subscription(["go" + "[a[a]]" * 170] * 990),
    subscription([COSTLY_PATTERN] * 900),
]
LIST_HOARDS = [names(500, 1024), names(40_000, 4), names(250, 0, "v" * 4000), names(20, 1024)]
HOARDS = RULE_HOARDS + LIST_HOARDS

# Each of these is sent by one observer after another, until their share of the memory is full.
OBSERVERS_HOARDS = [
    subscription(["a " * 100] * 900),
    subscription(["[a]" * 340 + "a"] * 900),
    names(20_000, 3, "v"),
    names(50, 2000, "v"),
    names(250, 2000, "v"),
]
JUNK = [b"x" * MAX_LINE, b"[" * MAX_LINE, line(names(40_000, 4))[:-2]]


def is_ok_or_over_limit(reply):
    return reply == OK or reply.get("code") == "over_limit"


def check_large_grammar_again(mic, editor, terminal):
    terminal.subscribe(TERMINAL + LARGE)
    editor.subscribe(EDITOR + LARGE)
    editor.socket.sendall(line(subscription(EDITOR + LARGE))[:-1])
    mic.send(say("close tab run test"))
    editor.socket.sendall(b"\n")
    reply = mic.receive()
    assert tools_of(reply) == ["editor", "terminal"]
    act = {**reply, "type": "act", "commands": reply["commands"][:1]}
    assert [editor.receive(), editor.receive()] in ([act, OK], [OK, act])
    assert terminal.receive() == {**act, "commands": reply["commands"][1:]}
    assert tools_of(mic.ask(say("close tab"))) == ["editor"]


def large_grammars(mic):
    editor, terminal = desk()
    observers = [Client("observer", "log") for _ in range(2)]
    for observer in observers:
        assert is_ok_or_over_limit(observer.ask(subscription(["close tab"] + LARGE)))
    check_large_grammar_again(mic, editor, terminal)


def large_lists(_mic):
    _desk = desk()
    tools = [Client("tool", f"tool{i}") for i in range(24)]
    for tool in tools:
        assert is_ok_or_over_limit(tool.ask(names(250, 2000)))
        tool.do(focus("editor"))


def fill(clients):
    """Has each client add lists until one is refused, and the next go on with smaller ones."""
    for client, hoard in zip(clients, LIST_HOARDS + LIST_HOARDS[-1:] * 64):
        for i in range(100):
            reply = client.ask(hoard | {"list": f"{i}"})
            if reply != OK:
                assert reply["code"] == "over_limit"
                break
    assert reply["message"] == "the broker is short of memory"


def observer_that_hoards_memory(mic):
    editor = Client("tool", "editor").subscribe(["open <file:@files>"])
    editor.do(files("old"))
    observer, hoard = Client("observer", "log"), names(30, 2000)
    replies = [observer.ask(hoard | {"list": f"list{i}"}) for i in range(100)]
    assert replies[-1]["message"] == "the broker is short of memory"

    editor.do(files("new"))
    assert mic.timed_say("open main")["commands"][0]["slots"] == {"file": "new"}


def observers_leave_room_for_tools(mic):
    """Whatever observers add until they're refused, the largest tool can still join and act."""
    for hoard in OBSERVERS_HOARDS:
        observers = [Client("observer", "log")]
        while observers[-1].ask(hoard) == OK:
            observers.append(Client("observer", "log"))
        editor = largest_grammar_and_list(mic)
        for client in observers + [editor]:
            client.leave()


def tools_take_the_observers_room(mic):
    """An observer that's refused keeps its old rules, and can still drop them."""
    _desk = desk(["close tab", "save"])
    observer = Client("observer", "log").subscribe(["save"])
    tools = [Client("tool", f"tool{i}") for i in range(6)]
    for tool in tools:
        tool.do(names(250, 2000))
    assert observer.ask(subscription(["close tab"]))["code"] == "over_limit"
    reply = mic.ask(say("save"))
    assert observer.receive() == {**reply, "type": "heard"}
    assert tools_of(mic.ask(say("close tab"))) == ["editor"]
    observer.subscribe([])  # A "heard" would arrive ahead of this request's "ok".
    reply = mic.ask(say("close tab"))
    assert observer.receive() == {**reply, "type": "heard"}


def observers_take_all_they_can(mic):
    editor, terminal = desk()
    observers = [Client("observer", "log").subscribe(["save"]) for _ in range(64)]
    fill(observers[:5])
    for observer in observers:
        observer.socket.sendall(JUNK[0])
    check_large_grammar_again(mic, editor, terminal)
    for observer in observers:
        observer.socket.sendall(b"\n")
        assert observer.receive()["code"] == "bad_request"


def longest_lines_at_once(mic, is_filled):
    """Every connection that fits sends long lines, and all are halfway through one at once."""
    editor, _terminal = desk()
    roles = ["tool"] * 62 + ["observer"] * 64 + ["recognizer"] * 120
    clients = [Client(role, f"{i}") for i, role in enumerate(roles)]
    if is_filled:
        fill(clients[:8])
    rng, lines = random.Random(1), [line(hoard)[:-1] for hoard in HOARDS] + JUNK
    for client in clients:
        client.socket.sendall(rng.choice(lines))
    for client in clients:
        client.socket.sendall(b"\n")
        mic.send(say("close tab"))
    for client in clients:
        reply = mic.receive()
        assert editor.receive() == {**reply, "type": "act"}

    # Each has one reply, and then the answer to a second hello.
    for client in clients:
        client.send(hello("tool", "again"))
        replies = []
        while len(replies) < 2:
            message = client.receive()
            if message["type"] in ("ok", "error"):
                replies.append(message.get("code"))
        assert replies[0] in (None, "over_limit", "bad_request", "not_allowed"), replies
        assert replies[1] == "not_allowed", replies

    # There's room for long lines again.
    for junk in JUNK:
        editor.socket.sendall(junk + b"\n")
        assert editor.receive()["code"] == "bad_request"


def largest_copies(mic, is_filled):
    """Commands of 2.4 MB are copied to 126 clients, which read only once all have been said."""
    editor, _terminal = desk(["<f:@files>"])
    editor.do(files("\x01" * 4096))
    tools = [Client("tool", f"{i}").subscribe(["main"]) for i in range(62)]
    observers = [Client("observer", "log").subscribe(["main"][:i % 2]) for i in range(64)]
    if is_filled:
        fill(tools[:8])
    for _ in range(3):
        reply = mic.ask(say("main " * 100))
        assert editor.receive() == {**reply, "type": "act"}

    def copies_heard_or_missed(client):
        count = 0
        while count < 3:
            message = client.lines.readline()
            count += 1 if message.startswith(b'{"type":"heard"') else json.loads(message)["count"]
        return count

    with ThreadPoolExecutor(4) as pool:
        assert set(pool.map(copies_heard_or_missed, tools + observers)) == {3}


def unread_replies(_mic):
    """Recognizers ask for replies of 400 KB, more than there's room for, and read them later."""
    editor, _terminal = desk(["<f:@files>"])
    editor.do(files("v" * 4096))
    tools = [Client("tool", f"{i}") for i in range(8)]
    fill(tools)
    mics = [Client("recognizer", "mic") for _ in range(240)]
    with ThreadPoolExecutor(1) as pool:
        acts = pool.submit(lambda: sum(1 for _ in editor.lines))
        for mic in mics:
            mic.send(*[say("main " * 100)] * 3)
        tools[0].do(focus("editor"))
        replies = [mic.receive() for mic in mics for _ in range(3)]
        editor.socket.shutdown(socket.SHUT_WR)
    assert acts.result() == sum(reply["type"] == "accepted" for reply in replies) > 0


run(large_grammars, STET_MEMORY="512M")
run(large_lists, STET_MEMORY="512M")
run(observer_that_hoards_memory, STET_MEMORY="256M")
run(observers_leave_room_for_tools, STET_MEMORY="512M")
run(tools_take_the_observers_room, STET_MEMORY="512M")
run(observers_take_all_they_can, STET_MEMORY="512M")
for check in [longest_lines_at_once, largest_copies]:
    for is_filled in [False, True]:
        run(check, is_filled, STET_MEMORY="512M")
run(unread_replies, STET_MEMORY="512M")
