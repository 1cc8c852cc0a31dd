"""What the scripts here share. It has no #! line, so it isn't run as one."""
import concurrent.futures
import contextlib
import json
import os
import pathlib
import socket
import struct
import subprocess
import sys
import time

PROJECT = pathlib.Path(__file__).resolve().parent.parent
sys.path.insert(0, str(PROJECT / "demo"))
from master import OPERATE, SELECT, Master

HOST, PORT = "127.0.0.1", int(os.environ["PORT"])
TOKEN = os.urandom(16).hex()

# The most that a scenario, or one request, may have.
GATES, MASTERS, QUEUE_SIZE, MOST_CONTROLS = 64, range(1, 65), 10_000, 407
OUTSTATION = 1000


def run_checks(*checks):
    for check in checks:
        began = time.monotonic()
        check()
        print(f"{check.__name__}: {time.monotonic() - began:.1f} s", flush=True)


@contextlib.contextmanager
def serving(scenario):
    """Runs the built server with a console, and checks that it stops cleanly."""
    pathlib.Path("dam.json").write_text(json.dumps(scenario))
    flags = ["--listen", f"{HOST}:{PORT}", "--console", f"{HOST}:{PORT + 1}", "--scenario", "dam.json"]
    server = subprocess.Popen([os.environ["PROGRAM"], *flags], stdout=subprocess.PIPE,
                              env={**os.environ, "INSTRUCTOR_TOKEN": TOKEN})
    try:
        assert server.stdout.readline() and server.stdout.readline(), "the server didn't start"
        yield
        server.terminate()
        assert server.wait(10) == 0
    finally:
        server.kill()


def largest_dam(percent_per_minute, highest_flow):
    """The lake is too vast to fall, so there are no events but those that the checks cause."""
    return {
        "lake": {"area_km2": 1e12, "level_m": 105, "alarm_level_m": 108, "inflow_m3s": 0},
        "gates": [{"percent_per_minute": percent_per_minute}] * GATES,
        "rating": {"open_percent": [0, 100], "rows": [
            {"level_m": 100, "flows_m3s": [0, 0]}, {"level_m": 110, "flows_m3s": [0, highest_flow]}]},
        "dnp3": {"outstation": OUTSTATION, "masters": list(MASTERS), "event_queue_size": QUEUE_SIZE},
    }


def connect(address):
    """Returns one of the largest dam's masters."""
    return Master(HOST, PORT, address, OUTSTATION)


def controls_for_all_gates(opening, count=GATES):
    objects = struct.pack("<BBBH", 41, 2, 0x28, count)
    return objects + b"".join(struct.pack("<HhB", i % GATES, opening, 0) for i in range(count))


def send_all_gates(master, opening, count=GATES):
    objects = controls_for_all_gates(opening, count)
    assert master.ask(SELECT, objects)[4:] == objects and master.ask(OPERATE, objects)[4:] == objects


class Console:
    """An instructor's connection, whose token has been accepted."""

    def __init__(self):
        self.socket = socket.create_connection((HOST, PORT + 1), timeout=120)
        self.input = self.socket.makefile()
        self.instruct([TOKEN])

    def send(self, line):
        self.socket.sendall(f"{line}\n".encode())

    def receive(self):
        """Returns a reply's lines before its `ok`."""
        lines = []
        while (line := self.input.readline()) != "ok\n":
            assert line and not line.startswith("error"), line
            lines.append(line.rstrip("\n"))
        return lines

    def ask(self, line):
        self.send(line)
        return self.receive()

    def instruct(self, lines):
        """Gives commands whose whole reply should be `ok`."""
        for line in lines:
            assert self.ask(line) == [], line

    def pipe(self, text):
        """Sends this text, ends the input, and returns every line until the console is closed."""
        with self.socket, self.input, concurrent.futures.ThreadPoolExecutor(1) as pool:
            replies = pool.submit(self.input.read)
            self.socket.sendall(text.encode())
            self.socket.shutdown(socket.SHUT_WR)
            return replies.result().splitlines()
