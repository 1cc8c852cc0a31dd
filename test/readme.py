#!/usr/bin/env python3
"""Types README.md's lesson into one shell, and checks that each step prints what's shown."""
import os
import re
import signal
import socket
import subprocess
import sys

sys.dont_write_bytecode = True
from harness import HOST, PORT, PROJECT, run_checks


def the_lesson_runs_as_shown_and_frees_its_ports():
    text = (PROJECT / "README.md").read_text().replace("tmp/main", '"$PROGRAM"')
    text = re.sub(r"\b2000([01])\b", lambda port: str(PORT + int(port[1])), text)
    steps = re.findall(r"```sh\n(.*?)```\n(?:```text\n(.*?)```)?", text, re.DOTALL)
    assert steps, "README.md has no lesson"

    signal.signal(signal.SIGALRM, lambda *_: sys.exit("a step printed less than is shown"))
    signal.alarm(120)
    shell = subprocess.Popen(["bash", "-e"], cwd=PROJECT, stdin=subprocess.PIPE,
                             stdout=subprocess.PIPE, text=True, start_new_session=True)
    try:
        for commands, shown in steps:
            print(commands, file=shell.stdin, flush=True)
            for line in shown.splitlines(keepends=True):
                assert (printed := shell.stdout.readline()) == line, (printed, line)
        shell.stdin.close()
        assert shell.wait(10) == 0
        for port in [PORT, PORT + 1]:
            with socket.socket() as probe:
                assert probe.connect_ex((HOST, port)) != 0, "the server is still running"
    except BaseException:
        os.killpg(shell.pid, signal.SIGKILL)
        raise
    assert shell.stdout.read() == ""


run_checks(the_lesson_runs_as_shown_and_frees_its_ports)
