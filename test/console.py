#!/usr/bin/env python3
"""Pipes lines into the built server's console, with advances and inputs too long for a scene."""
import concurrent.futures
import contextlib
import json
import os
import pathlib
import re
import socket
import subprocess
import time

HOST, PORT = "127.0.0.1", int(os.environ["PORT"])
TOKEN = os.urandom(16).hex()
SAMPLE = pathlib.Path(__file__).resolve().parent.parent / "scenarios" / "flood.json"
NOT_A_COMMAND = "error: that isn't a command; try `help`"
NO_NEWLINE = "error: that line has no newline, so it wasn't run"
TOO_LONG = "error: that line is too long"


@contextlib.contextmanager
def held_sample(gates=3):
    scenario = json.loads(SAMPLE.read_text())
    scenario["script"].append({"at_seconds": 0, "action": "pause"})
    scenario["gates"] += [{"percent_per_minute": 30}] * (gates - len(scenario["gates"]))
    pathlib.Path("dam.json").write_text(json.dumps(scenario))
    flags = ["--listen", f"{HOST}:{PORT}", "--console", f"{HOST}:{PORT + 1}", "--scenario", "dam.json"]
    server = subprocess.Popen([os.environ["PROGRAM"], *flags], stdout=subprocess.PIPE,
                              env={**os.environ, "INSTRUCTOR_TOKEN": TOKEN})
    try:
        assert server.stdout.readline() and server.stdout.readline(), "the server didn't start"
        yield
        server.terminate()
        assert server.wait(10) == 0
    finally:
        server.kill()


def pipe(text):
    """Sends the token and this text, ends the input, and returns the replies after the token's."""
    with (socket.create_connection((HOST, PORT + 1), timeout=120) as console,
          concurrent.futures.ThreadPoolExecutor(1) as pool):
        replies = pool.submit(console.makefile().read)
        console.sendall(f"{TOKEN}\n{text}".encode())
        console.shutdown(socket.SHUT_WR)
        first, *rest = replies.result().splitlines()
    assert first == "ok", first
    return rest


def paused_at(clock_line):
    return float(re.fullmatch(r"clock (\S+) s, paused, speed 1", clock_line)[1])


def a_pause_behind_blank_lines_ends_an_advance():
    with held_sample():
        clock, *rest = pipe("advance 86400\n\n  \r\npause\n")
        assert paused_at(clock) < 86400, clock
        assert rest == ["ok", NOT_A_COMMAND, NOT_A_COMMAND, "ok"], rest


def a_pause_behind_a_command_waits_its_turn():
    with held_sample():
        replies = pipe("advance 86400\n\nstatus\npause\n")
        assert paused_at(replies[0]) == 86400
        assert replies[1:] == ["ok", NOT_A_COMMAND, *pipe("status\n"), "ok"], replies


def a_pause_is_seen_behind_a_megabyte_of_blank_lines():
    # The largest dam's advance lasts long enough for them all to arrive.
    with held_sample(gates=64):
        clock, *rest = pipe("advance 86400\n" + "   \n" * 250_000 + "pause\n")
        assert paused_at(clock) < 86400, clock
        assert rest == ["ok", *[NOT_A_COMMAND] * 250_000, "ok"]


def a_last_line_with_no_newline_gets_an_error():
    with held_sample():
        before = pipe("status\n")
        assert pipe("level 108") == [NO_NEWLINE] and pipe("  ") == [] and pipe("status\n") == before
        assert pipe("advance 86400\npause") == ["clock 86400.0 s, paused, speed 1", "ok", NO_NEWLINE]
        assert pipe("advance 86400\n\n  ") == ["clock 172800.0 s, paused, speed 1", "ok", NOT_A_COMMAND]


def a_vast_line_costs_only_its_own_reply():
    with held_sample():
        vast = "x" * (300 << 20)  # This is more than a connection may hold.
        assert pipe(f"{vast}\ninflow 5\n{vast}") == [TOO_LONG, "ok", TOO_LONG]


for check in [a_pause_behind_blank_lines_ends_an_advance, a_pause_behind_a_command_waits_its_turn,
              a_pause_is_seen_behind_a_megabyte_of_blank_lines,
              a_last_line_with_no_newline_gets_an_error, a_vast_line_costs_only_its_own_reply]:
    began = time.monotonic()
    check()
    print(f"{check.__name__}: {time.monotonic() - began:.1f} s", flush=True)
