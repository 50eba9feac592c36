#!/usr/bin/env python3
"""Fills the 512 MB that README.md advises, which a scene can't do."""
from harness import (EDITOR, OK, TERMINAL, Client, desk, focus, line, run, say, subscription,
                     tools_of)

LARGE = ["go" + "[a]" * 340] * 990


def names(count, words, value=None):
    entries = [{"say": f"{i}" + " a" * words} | ({"value": value} if value else {})
               for i in range(count)]
    return {"type": "list", "list": "hoard", "names": entries}


def is_ok_or_over_limit(reply):
    return reply == OK or reply.get("code") == "over_limit"


def check_large_grammar_again(mic, editor, terminal):
    terminal.subscribe(TERMINAL + LARGE)
    editor.subscribe(EDITOR + LARGE)
    editor.socket.sendall(line(subscription(EDITOR + LARGE))[:-1])
    mic.send(say("close tab run test"))
    editor.socket.sendall(b"\n")
    reply = mic.receive()
    assert tools_of(reply) == ["editor", "terminal"]
    act = {**reply, "type": "act", "commands": reply["commands"][:1]}
    assert [editor.receive(), editor.receive()] in ([act, OK], [OK, act])
    assert terminal.receive() == {**act, "commands": reply["commands"][1:]}
    assert tools_of(mic.ask(**say("close tab"))) == ["editor"]


def large_grammars(mic):
    editor, terminal = desk()
    observers = [Client("observer", "log") for _ in range(2)]
    for observer in observers:
        assert is_ok_or_over_limit(observer.ask(**subscription(["close tab"] + LARGE)))
    check_large_grammar_again(mic, editor, terminal)


def large_lists(_mic):
    _desk = desk()
    tools = [Client("tool", f"tool{i}") for i in range(24)]
    for tool in tools:
        assert is_ok_or_over_limit(tool.ask(**names(250, 2000)))
        tool.do(**focus("editor"))


run(large_grammars, STET_MEMORY="512M")
run(large_lists, STET_MEMORY="512M")
