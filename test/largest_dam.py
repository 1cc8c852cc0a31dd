#!/usr/bin/env python3
"""Drives the built server over real sockets, with the largest dam, queues and requests."""
import concurrent.futures
import random
import sys
import time

sys.dont_write_bytecode = True
from harness import (GATES, MASTERS, MOST_CONTROLS, QUEUE_SIZE, Console, connect,
                     controls_for_all_gates, largest_dam, run_checks, send_all_gates, serving)
from master import CLASS_0, EVENT_CLASSES, OPERATE, READ, SELECT

ALARMS = bytes([60, 2, 6])


def openings(master):
    gauges = [point.value for point in master.poll(CLASS_0) if point.group == 30]
    return gauges[3::2]


def wait_for_openings(master, expected):
    deadline = time.monotonic() + 60
    while openings(master) != expected:
        assert time.monotonic() < deadline, "the gates didn't arrive"
        time.sleep(0.1)


def every_master_moves_its_own_gate_at_once():
    def work(address):
        master = connect(address)
        assert master.move(address, address) == 0
    with concurrent.futures.ThreadPoolExecutor(len(MASTERS)) as pool:
        list(pool.map(work, MASTERS))
    wait_for_openings(connect(1), [10 * address for address in MASTERS])


def the_largest_control_request_works():
    master = connect(1)
    send_all_gates(master, 1000, count=MOST_CONTROLS)
    wait_for_openings(master, [1000] * GATES)


def full_queues_come_out_in_order_after_a_reconnect():
    connect(1).poll(EVENT_CLASSES)
    Console().instruct(["fault 1 power", "repair 1 power"] * (QUEUE_SIZE // 2 + 1))

    # Master 1 has just emptied its queue. The others' queues still had the gates' events,
    # which take no room from alarms.
    for address in [1, 64]:
        abandoned = connect(address)
        abandoned.ask(READ, ALARMS)
        abandoned.close()

        master = connect(address)
        alarms = master.poll(ALARMS)
        assert master.saw_overflow
        assert [(point.index, point.value) for point in alarms] == [(7, 1 - i % 2) for i in range(QUEUE_SIZE)]
        assert master.ask(READ, ALARMS)[3:] == b"\0"


def real_time_is_kept_with_every_class_full():
    # Masters 1 and 64 have collected their alarms, so all three classes need filling.
    Console().instruct(["fault 1 power", "repair 1 power", "inflow 100", "inflow 0"] * (QUEUE_SIZE // 2))
    masters = [connect(address) for address in MASTERS]
    for _ in range(QUEUE_SIZE // (2 * GATES)):
        send_all_gates(masters[0], 0)
        send_all_gates(masters[0], 1000)

    # Every second the gates turn around, and each master asks for all its events and confirms none.
    began, seconds_before = time.monotonic(), int(Console().ask("status")[0].split()[1])
    with concurrent.futures.ThreadPoolExecutor(len(MASTERS)) as pool:
        for opening in [0, 1000] * 4:
            send_all_gates(masters[0], opening)
            list(pool.map(lambda master: master.ask(READ, EVENT_CLASSES), masters))
            time.sleep(1)
    passed, lines = time.monotonic() - began, Console().ask("status")

    # The status has whole seconds, and the exercise may have up to one more to catch up.
    assert int(lines[0].split()[1]) - seconds_before > passed - 2, "the exercise fell behind"
    assert lines[1 + GATES:-2] == [f"master {it}: 30,000 events queued, overflowed" for it in MASTERS]
    assert lines[-2] == "select timeout 10.0 s"
    wait_for_openings(masters[0], [1000] * GATES)


def a_timeout_reaches_every_masters_largest_selection():
    masters = [connect(address) for address in MASTERS]
    objects = controls_for_all_gates(0, MOST_CONTROLS)
    before = Console().ask("status")
    for master in masters:
        assert master.ask(SELECT, objects)[4:] == objects

    # The first of these ends every selection, and the rest revive none.
    time.sleep(0.1)
    Console().instruct(["timeout 0.1"] + ["timeout 3600"] * 100)
    assert [master.ask(OPERATE, objects)[-1] for master in masters] == [1] * len(MASTERS)
    assert Console().ask("status")[1:-1] == before[1:-2] + ["select timeout 3600.0 s"]


def the_largest_read_gets_everything_once():
    points = connect(2).poll(((CLASS_0 + EVENT_CLASSES) * 171)[:2046])
    assert len(points) == 3 * QUEUE_SIZE + 5 + 14 * GATES


def noise_harms_nobody():
    noisy = connect(3)
    noisy.socket.sendall(b"\x05\x64" + random.Random(1).randbytes(1 << 20))
    assert openings(noisy) == [1000] * GATES


with serving(largest_dam(percent_per_minute=3000, highest_flow=1e6)):
    run_checks(
        every_master_moves_its_own_gate_at_once,
        the_largest_control_request_works,
        full_queues_come_out_in_order_after_a_reconnect,
        real_time_is_kept_with_every_class_full,
        a_timeout_reaches_every_masters_largest_selection,
        the_largest_read_gets_everything_once,
        noise_harms_nobody,
    )
