#!/usr/bin/env python3
"""Runs the built broker over real sockets, with the largest input that each limit allows."""
import json
import os
import socket
import subprocess
import time
from concurrent.futures import ThreadPoolExecutor
from itertools import product

from harness import (COSTLY_PATTERN, MAX_LINE, OK, PORT, Client, desk, files, focus, hello,
                     largest_grammar_and_list, line, name_list, run, say, subscription, tools_of)


def longest_dictation(mic):
    """Each of 100 words begins a rule of every client's, and together they have 4,096 bytes."""
    words = [f"W{i}".ljust(40, '"') for i in range(100)]
    words[-1] = words[-1][:-3]
    assert len(" ".join(words)) == 4096
    starts = words + [f"w{i}" for i in range(900)]
    patterns = [f"{word} <t:text>" for word in starts]
    clients = [Client(role, f"{role}{i}").subscribe(patterns)
               for role in ("tool", "observer") for i in range(64)]
    mic.do(focus("tool0"))
    reply = mic.timed_say(" ".join(words))
    assert [command["slots"] for command in reply["commands"]] == [{"t": " ".join(words[1:])}]
    assert clients[0].receive() == {**reply, "type": "act"}
    for client in clients[1:]:
        assert client.receive() == {**reply, "type": "heard"}


def countless_ways_to_dictate(mic):
    """Each of 25 stretches can be dictated or not, and the way that dictates none of them wins."""
    parts = [f"(<t{i}:text>|a b unquote|a <u{i}:text>)" for i in range(25)]
    editor = Client("tool", "editor").subscribe(["go " + " ".join(parts) + " <last:text>"])
    reply = mic.timed_say("go " + "a b unquote " * 25 + "x " * 24)
    assert [command["slots"] for command in reply["commands"]] == [{"last": " ".join("x" * 24)}]
    assert editor.receive() == {**reply, "type": "act"}


def most_marks(mic):
    """Marks fill the largest grammar and list, and the longest names and utterances."""
    editor = Client("tool", "editor")
    editor.subscribe([f"verb{i}".ljust(950, "!") + " <f:@files> [<t:text>]" for i in range(1000)])
    editor.do(name_list([{"say": f"{i}. ?"} for i in range(49_900)]))
    editor.do(name_list([{"say": "? " * 2048, "value": f"{i}"} for i in range(100)], "unspoken"))
    marks = " ".join(["." * 40] * 97)
    for words, slots in [
        ("verb999 49899".ljust(4096, "?"), {}),
        (f"verb999 {marks} 49899 !".ljust(4096, "!"), {}),
        (f"verb999 49899 {marks} unquote".ljust(4096, "!"), {"t": marks}),
    ]:
        reply = mic.timed_say(words)
        assert [command["slots"] for command in reply["commands"]] == [{"f": "49899. ?", **slots}]
        assert editor.receive() == {**reply, "type": "act"}
    reply = mic.timed_say(f"{marks} , ; :".ljust(4096, ":"))
    assert (reply["reason"], reply["understood"], reply["words"]) == ("unmatched", 0, [])


def most_tools_and_observers(mic):
    tools = [Client("tool", f"tool{t}").subscribe([f"t{t}r{r} [now]" for r in range(1000)])
             for t in range(64)]
    observers = [Client("observer", "log") for _ in range(64)]
    reply = mic.timed_say(" ".join(f"t{i % 64}r999" for i in range(100)))
    assert len(reply["commands"]) == 100
    for t, tool in enumerate(tools):
        assert tool.receive() == {**reply, "type": "act", "commands": reply["commands"][t::64]}
    for observer in observers:
        assert observer.receive() == {**reply, "type": "heard"}


def countless_readings(mic):
    tools = [Client("tool", f"tool{t}").subscribe(["go" + " [go]" * 10]) for t in range(64)]
    assert mic.timed_say("go " * 100)["reason"] == "ambiguous"
    for tool in tools:
        tool.subscribe([])  # An "act" would arrive ahead of this request's "ok".


def countless_cut_readings(mic):
    """Every stretch of the utterance that's two words or more is a command of 62 other tools."""
    tools = [Client("tool", "front").subscribe(["a"]), Client("tool", "back").subscribe(["b"])]
    patterns = [" ".join((pair * 50)[:size]) for pair in ("ab", "ba") for size in range(2, 101)]
    tools += [Client("tool", f"tool{t}").subscribe(patterns) for t in range(62)]
    mic.do(focus("front"))
    best, cut = mic.timed_say("a b " * 50)["readings"]
    assert [command["tool"] for command in best] == ["front", "back"] * 50
    assert any(len(command["words"]) > 1 for command in cut)
    for tool in tools:
        tool.subscribe([])


def costliest_grammars(mic):
    """Every tool comes close to its budget, and every observer exceeds its own."""
    costly = " ".join(f"[<n{i}:number>]" for i in range(6)) + " stop"
    tools = [Client("tool", f"tool{t}").subscribe([costly] * 16) for t in range(64)]
    tools[0].subscribe([costly] * 16 + ["one"])
    observers = [Client("observer", "log").subscribe([costly] * 1000) for _ in range(64)]
    assert len(mic.timed_say("one " * 100)["commands"]) == 100
    for observer in observers:
        assert observer.receive() == {"type": "missed", "count": 1}

    tools[1].subscribe([costly] * 20)
    reply = mic.timed_say("one " * 100)
    assert (reply["reason"], reply["tool"]) == ("too_complex", "tool1")


def observers_of_long_words(mic):
    editor = Client("tool", "editor").subscribe(["<n:number>"])
    costly = "|".join(["<n:1..1>"] * 110)
    observers = [Client("observer", "log").subscribe([costly] * 500) for _ in range(64)]
    reply = mic.timed_say(("0" * 1000 + " ") * 4)
    assert [command["slots"] for command in reply["commands"]] == [{"n": 0}] * 4
    assert editor.receive() == {**reply, "type": "act"}
    for observer in observers:
        assert observer.receive() == {"type": "missed", "count": 1}


def steps_bound_the_time(mic):
    """However long its words and values, no grammar is much slower than one of plain choices."""
    editor, observer = Client("tool", "editor"), Client("observer", "log")

    def seconds_to_run_out(pattern, phrases, phrase_size, has_long_words=False, value="v"):
        word_count = phrases * phrase_size
        word = "0" * (4000 // word_count if has_long_words else 1)
        editor.subscribe([" ".join(f"<w{i}:@a>" for i in range(phrase_size))])
        editor.do(name_list([{"say": word}], "a"))
        observer.subscribe([pattern] * 900)
        names = [{"say": word, "value": value}] + [{"say": f"{word}{i}"} for i in range(200)]
        for name in "ab":
            observer.do(name_list(names, name))
        times = []
        for _ in range(5):
            started = time.monotonic()
            assert mic.ask(say(f"{word} " * word_count))["type"] == "accepted"
            times.append(time.monotonic() - started)
            assert editor.receive()["type"] == "act"
            assert observer.receive() == {"type": "missed", "count": 1}
        return min(times)

    def slots(names, source):
        return " ".join(f"<{name}:@{source}>" for name in names)

    grammars = {
        "numbers": ("|".join(["<n:1..1>"] * 110), 3, 1),
        "names": ("|".join(["<n:@a>"] * 140), 1, 1),
        "text": (f"<n:@a> ({'|'.join(['<t:text>'] * 110)})", 5, 18),
        "rivals": (f"({slots('stuvwxy', 'a')} | {slots('stuvwxz', 'b')})" + "[z]" * 300, 1, 7),
    }
    limit = 2 * seconds_to_run_out(COSTLY_PATTERN, 10, 1)
    slow = []
    for kind, has_long_words, value in product(grammars, [False, True], ["v", "v" * 4096]):
        seconds = seconds_to_run_out(*grammars[kind], has_long_words, value)
        if seconds > limit:
            slow.append((kind, has_long_words, len(value), f"{1000 * seconds:.0f} ms"))
    assert not slow, f"over {1000 * limit:.0f} ms: {slow}"


def longest_line(mic):
    request = line(focus("editor"))[:-1]
    mic.socket.sendall(request.ljust(MAX_LINE) + b"\n")
    assert mic.receive() == OK
    mic.socket.sendall(request.ljust(MAX_LINE + 1) + b"\n")
    assert mic.receive()["code"] == "over_limit"


def longest_fields(mic):
    """A field can fill its line, and still cost no client its connection."""
    editor = Client("tool", "editor").subscribe(["open <file:@files>"])
    editor.do(name_list([{"say": "main"}]))
    long = "x" * (MAX_LINE - 100)
    for client, request in [
        (editor, subscription([]) | {"rules": [{"name": long, "pattern": "a"}]}),
        (editor, name_list([{"say": "a", "value": long}])),
        (editor, name_list([{"say": "a"}] * 49_999 + [{"say": "x" * 4097}])),
        (editor, focus(long)),
        (mic, say(long)),
    ]:
        reply = client.ask(request)
        assert reply["code"] == "over_limit" and len(reply["message"]) < 100, reply
    reply = mic.timed_say("open main")
    assert reply["utterance"] == 1 and editor.receive() == {**reply, "type": "act"}


def recognizers_at_once(_mic):
    tools = [Client("tool", name).subscribe([f"{name} <n:number>"]) for name in ("left", "right")]

    def speak(first):
        mic = Client("recognizer", "mic")
        for n in range(first, first + 500):
            assert mic.ask(say(f"left {n} right {n}"))["type"] == "accepted"

    def listen(tool):
        return [tool.receive()["commands"][0]["slots"]["n"] for _ in range(2000)]

    with ThreadPoolExecutor(6) as pool:
        heard = pool.map(listen, tools)
        list(pool.map(speak, range(0, 2000, 500)))
        left, right = heard
    assert left == right and sorted(left) == list(range(2000))


def ways_to_leave(mic):
    """However a connection ends, a client that reads to the end has all that was queued for it."""
    endings = {
        "a bad last line": lambda link: (link.sendall(b"oops\n"), link.shutdown(socket.SHUT_WR)),
        "a long line": lambda link: link.sendall(b" " * (MAX_LINE + 2)),
        "the end of its input": lambda link: link.shutdown(socket.SHUT_WR),
        "half a line": lambda link: (link.sendall(b"{"), link.shutdown(socket.SHUT_WR)),
    }
    request = line(say("open main " * 10))
    losses = set()
    for (ending, end), value, _ in product(endings.items(), ["main", "x" * 4000], range(10)):
        editor = Client("tool", "editor").subscribe(["open <file:@files>"])
        editor.do(files(value))
        with ThreadPoolExecutor(1) as pool:
            received = pool.submit(lambda: list(map(json.loads, editor.lines)))
            mic.socket.sendall(request * 50)
            end(editor.socket)
            replies = [mic.receive() for _ in range(50)]
        acts = [{**reply, "type": "act"} for reply in replies if reply["type"] == "accepted"]
        if [message for message in received.result() if message["type"] != "error"] != acts:
            losses.add(ending)
    assert not losses, f"commands were lost after: {sorted(losses)}"


def recognizer_that_never_reads(mic):
    _desk = desk()
    script = Client().send(hello("recognizer", "wm"), focus("terminal"))
    script.lines.close(), script.socket.close()
    time.sleep(0.5)
    assert tools_of(mic.ask(say("close tab"))) == ["terminal"]


def failed_start(*arguments, **settings):
    command = [os.environ["PROGRAM"], *arguments]
    return subprocess.run(command, env=os.environ | settings, capture_output=True, timeout=10)


def second_broker(mic):
    _desk = desk(["save"])
    assert failed_start("--port", str(PORT)).returncode == 1
    assert failed_start().returncode == 2
    assert tools_of(mic.ask(say("save"))) == ["editor"]


def empty_tokens():
    broker = failed_start("--port", str(PORT), TOKENS="")
    error = broker.stderr.decode()
    assert broker.returncode == 2 and "isn't set" not in error, error
    assert all(part in error for part in ["TOKENS", "empty", "unset it", "ROLE:TOKEN"]), error


run(largest_grammar_and_list)
run(longest_dictation)
run(countless_ways_to_dictate)
run(most_marks)
run(most_tools_and_observers)
run(countless_readings)
run(countless_cut_readings)
run(costliest_grammars)
run(observers_of_long_words)
run(steps_bound_the_time)
run(longest_line)
run(longest_fields)
run(recognizers_at_once)
run(ways_to_leave)
run(recognizer_that_never_reads)
run(second_broker)
empty_tokens()
