#!/usr/bin/env python3
"""Pipes lines into the built server's console, with advances and inputs too long for a scene."""
import json
import re
import sys

sys.dont_write_bytecode = True
from harness import PROJECT, Console, run_checks, serving

NOT_A_COMMAND = "error: that isn't a command; try `help`"
NO_NEWLINE = "error: that line has no newline, so it wasn't run"
TOO_LONG = "error: that line is too long"


def held_sample(gates=3):
    scenario = json.loads((PROJECT / "scenarios" / "flood.json").read_text())
    scenario["script"].append({"at_seconds": 0, "action": "pause"})
    scenario["gates"] += [{"percent_per_minute": 30}] * (gates - len(scenario["gates"]))
    return scenario


def pipe(text):
    return Console().pipe(text)


def paused_at(clock_line):
    return float(re.fullmatch(r"clock (\S+) s, paused, speed 1", clock_line)[1])


def a_pause_behind_blank_lines_ends_an_advance():
    with serving(held_sample()):
        clock, *rest = pipe("advance 86400\n\n  \r\npause\n")
        assert paused_at(clock) < 86400, clock
        assert rest == ["ok", NOT_A_COMMAND, NOT_A_COMMAND, "ok"], rest


def a_pause_behind_a_command_waits_its_turn():
    with serving(held_sample()):
        replies = pipe("advance 86400\n\nstatus\npause\n")
        assert paused_at(replies[0]) == 86400
        assert replies[1:] == ["ok", NOT_A_COMMAND, *pipe("status\n"), "ok"], replies


def a_pause_is_seen_behind_a_megabyte_of_blank_lines():
    # The largest dam's advance lasts long enough for them all to arrive.
    with serving(held_sample(gates=64)):
        clock, *rest = pipe("advance 86400\n" + "   \n" * 250_000 + "pause\n")
        assert paused_at(clock) < 86400, clock
        assert rest == ["ok", *[NOT_A_COMMAND] * 250_000, "ok"]


def a_last_line_with_no_newline_gets_an_error():
    with serving(held_sample()):
        before = pipe("status\n")
        assert pipe("level 108") == [NO_NEWLINE] and pipe("  ") == [] and pipe("status\n") == before
        assert pipe("advance 86400\npause") == ["clock 86400.0 s, paused, speed 1", "ok", NO_NEWLINE]
        assert pipe("advance 86400\n\n  ") == ["clock 172800.0 s, paused, speed 1", "ok", NOT_A_COMMAND]


def a_vast_line_costs_only_its_own_reply():
    with serving(held_sample()):
        vast = "x" * (300 << 20)  # This is more than a connection may hold.
        assert pipe(f"{vast}\ninflow 5\n{vast}") == [TOO_LONG, "ok", TOO_LONG]


run_checks(
    a_pause_behind_blank_lines_ends_an_advance,
    a_pause_behind_a_command_waits_its_turn,
    a_pause_is_seen_behind_a_megabyte_of_blank_lines,
    a_last_line_with_no_newline_gets_an_error,
    a_vast_line_costs_only_its_own_reply,
)
