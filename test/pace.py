#!/usr/bin/env python3
"""Paces the built server's largest dam, and checks that everyone is still answered in time."""
import concurrent.futures
import json
import os
import pathlib
import socket
import struct
import subprocess
import sys
import time

sys.dont_write_bytecode = True
sys.path.insert(0, str(pathlib.Path(__file__).resolve().parent.parent / "demo"))
from master import EVENT_CLASSES, OPERATE, READ, SELECT, Master

HOST, PORT = "127.0.0.1", int(os.environ["PORT"])
TOKEN = os.urandom(16).hex()
GATES, MASTERS = 64, range(1, 65)


def start_server():
    # With no deadbands, every step has events for every master while the gates move.
    scenario = {
        "lake": {"area_km2": 1e12, "level_m": 105, "alarm_level_m": 108, "inflow_m3s": 0},
        "gates": [{"percent_per_minute": 30}] * GATES,
        "rating": {"open_percent": [0, 100], "rows": [
            {"level_m": 100, "flows_m3s": [0, 0]}, {"level_m": 110, "flows_m3s": [0, 1000]}]},
        "script": [{"at_seconds": 0, "action": "pause"}],
        "dnp3": {"outstation": 1000, "masters": list(MASTERS), "event_queue_size": 10_000,
                 "deadbands": {"level_m": 0, "open_percent": 0, "flow_m3s": 0}},
    }
    pathlib.Path("dam.json").write_text(json.dumps(scenario))
    flags = ["--listen", f"{HOST}:{PORT}", "--console", f"{HOST}:{PORT + 1}", "--scenario", "dam.json"]
    return subprocess.Popen([os.environ["PROGRAM"], *flags], stdout=subprocess.PIPE,
                            env={**os.environ, "INSTRUCTOR_TOKEN": TOKEN})


class Console:
    def __init__(self):
        self.socket = socket.create_connection((HOST, PORT + 1), timeout=120)
        self.input = self.socket.makefile()
        self.ask(TOKEN)

    def send(self, line):
        self.socket.sendall(f"{line}\n".encode())

    def receive(self):
        """Returns a reply's lines before its `ok`."""
        lines = []
        while (line := self.input.readline()) != "ok\n":
            assert line and not line.startswith("error"), line
            lines.append(line.rstrip())
        return lines

    def ask(self, line):
        self.send(line)
        return self.receive()


def connect(address):
    return Master(HOST, PORT, address, outstation=1000)


def within_a_second(work):
    began = time.monotonic()
    result = work()
    assert time.monotonic() - began < 1, "an answer was late"
    return result


def send_all_gates(master, opening, count=GATES):
    objects = struct.pack("<BBBH", 41, 2, 0x28, count)
    objects += b"".join(struct.pack("<HhB", i % GATES, opening, 0) for i in range(count))
    assert master.ask(SELECT, objects)[4:] == objects and master.ask(OPERATE, objects)[4:] == objects


def everyone_is_answered_during_an_advance():
    console, masters = Console(), [connect(address) for address in MASTERS]
    send_all_gates(masters[0], 1000)
    console.send("advance 86400")
    with concurrent.futures.ThreadPoolExecutor(len(MASTERS)) as pool:
        for _ in range(10):
            list(pool.map(lambda it: within_a_second(lambda: it.ask(READ, EVENT_CLASSES)), masters))
            assert within_a_second(lambda: Console().ask("status"))[-1].endswith("advancing, speed 1")
            time.sleep(0.1)
    within_a_second(lambda: Console().ask("pause"))
    assert within_a_second(console.receive) == console.ask("status")[-1:]


def the_longest_advance_is_answered_after_its_console_stops_sending():
    console = Console()
    seconds = float(console.ask("status")[-1].split()[1])
    console.send("advance 86400")
    console.socket.shutdown(socket.SHUT_WR)
    assert console.receive() == [f"clock {seconds + 86400:.1f} s, paused, speed 1"]


def the_largest_operates_fill_the_debrief():
    master = connect(64)
    for _ in range(25):
        send_all_gates(master, 0, count=407)
    dropped, *lines, _ = within_a_second(lambda: Console().ask("debrief"))
    orders = [f"master 64 operate gate {i % GATES + 1} to 0.0% SUCCESS" for i in range(407)] * 25
    assert dropped == f"dropped {GATES + len(orders) - 10_000}"
    assert [line.split(" ", 1)[1] for line in lines] == orders[-10_000:]


server = start_server()
try:
    assert server.stdout.readline() and server.stdout.readline(), "the server didn't start"
    for check in [everyone_is_answered_during_an_advance,
                  the_longest_advance_is_answered_after_its_console_stops_sending,
                  the_largest_operates_fill_the_debrief]:
        began = time.monotonic()
        check()
        print(f"{check.__name__}: {time.monotonic() - began:.1f} s", flush=True)
    server.terminate()
    assert server.wait(10) == 0
finally:
    server.kill()
