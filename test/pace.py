#!/usr/bin/env python3
"""Paces the built server's largest dam, and checks that everyone is still answered in time."""
import concurrent.futures
import socket
import sys
import time

sys.dont_write_bytecode = True
from harness import (GATES, MASTERS, MOST_CONTROLS, Console, connect, largest_dam, run_checks,
                     send_all_gates, serving)
from master import EVENT_CLASSES, READ


def held_dam():
    scenario = largest_dam(percent_per_minute=30, highest_flow=1000)
    scenario["script"] = [{"at_seconds": 0, "action": "pause"}]

    # With no deadbands, every step has events for every master while the gates move.
    scenario["dnp3"]["deadbands"] = {"level_m": 0, "open_percent": 0, "flow_m3s": 0}
    return scenario


def within_a_second(work):
    began = time.monotonic()
    result = work()
    assert time.monotonic() - began < 1, "an answer was late"
    return result


def everyone_is_answered_during_an_advance():
    console, masters = Console(), [connect(address) for address in MASTERS]
    send_all_gates(masters[0], 1000)
    console.send("advance 86400")
    with concurrent.futures.ThreadPoolExecutor(len(MASTERS)) as pool:
        for _ in range(10):
            list(pool.map(lambda it: within_a_second(lambda: it.ask(READ, EVENT_CLASSES)), masters))
            assert within_a_second(lambda: Console().ask("status"))[-1].endswith("advancing, speed 1")
            time.sleep(0.1)
    within_a_second(lambda: Console().ask("pause"))
    assert within_a_second(console.receive) == console.ask("status")[-1:]


def the_longest_advance_is_answered_after_its_console_stops_sending():
    console = Console()
    seconds = float(console.ask("status")[-1].split()[1])
    console.send("advance 86400")
    console.socket.shutdown(socket.SHUT_WR)
    assert console.receive() == [f"clock {seconds + 86400:.1f} s, paused, speed 1"]


def the_largest_operates_fill_the_debrief():
    master = connect(64)
    for _ in range(25):
        send_all_gates(master, 0, count=MOST_CONTROLS)
    dropped, *lines, _ = within_a_second(lambda: Console().ask("debrief"))
    orders = [f"master 64 operate gate {i % GATES + 1} to 0.0% SUCCESS"
              for i in range(MOST_CONTROLS)] * 25
    assert dropped == f"dropped {GATES + len(orders) - 10_000}"
    assert [line.split(" ", 1)[1] for line in lines] == orders[-10_000:]


with serving(held_dam()):
    run_checks(
        everyone_is_answered_during_an_advance,
        the_longest_advance_is_answered_after_its_console_stops_sending,
        the_largest_operates_fill_the_debrief,
    )
