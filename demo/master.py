#!/usr/bin/env python3
"""A small DNP3 master, for trying the outstation without a control room. It shares no code with it.

usage: master.py HOST:PORT read | events | move GATE PERCENT
"""
import collections
import datetime
import socket
import struct
import sys

CONFIRM, READ, SELECT, OPERATE = 0, 1, 3, 4
CLASS_0 = bytes([60, 1, 6])
EVENT_CLASSES = bytes([60, 2, 6, 60, 3, 6, 60, 4, 6])
STATUSES = {0: "accepted", 1: "too late", 2: "not selected", 4: "not supported",
            6: "the hoist has no power", 7: "the gate is in local control", 12: "out of range"}
CONTACTS = ["opening", "closing", "closed", "fully open", "stalled", "no power", "local",
            "sensor failed"]

Point = collections.namedtuple("Point", "group index value is_online time_ms")


def with_crc(block):
    crc = 0
    for byte in block:
        crc ^= byte
        for _ in range(8):
            crc = (crc >> 1) ^ (0xA6BC if crc & 1 else 0)
    return block + struct.pack("<H", crc ^ 0xFFFF)


def decode(objects):
    """Yields the points in a response to a poll by class."""
    at = 0
    while at < len(objects):
        group, variation, qualifier, first = struct.unpack_from("<BBBH", objects, at)
        is_event = qualifier == 0x28
        count = first if is_event else struct.unpack_from("<H", objects, at + 5)[0] - first + 1
        size = {(1, 2): 1, (2, 2): 9, (10, 2): 1, (30, 1): 5, (32, 3): 13, (40, 1): 5}[group, variation]
        at += 5 if is_event else 7
        for position in range(count):
            body, index, time_ms = objects[at:at + size], first + position, None
            if is_event:
                index, time_ms = struct.unpack_from("<H", body)[0], int.from_bytes(body[-6:], "little")
                body = body[2:-6]
            value = struct.unpack("<i", body[1:])[0] if body[1:] else body[0] >> 7
            yield Point(group, index, value, bool(body[0] & 1), time_ms)
            at += size


class Master:
    def __init__(self, host, port, address=1, outstation=10):
        self.socket = socket.create_connection((host, port), timeout=30)
        self.socket.setsockopt(socket.IPPROTO_TCP, socket.TCP_NODELAY, 1)
        self.input = self.socket.makefile("rb")
        self.addresses = struct.pack("<HH", outstation, address)
        self.sequence = self.segment = 0
        self.saw_overflow = False

    def close(self):
        self.input.close()
        self.socket.close()

    def send(self, fragment):
        for at in range(0, len(fragment), 249):
            self.segment = (self.segment + 1) % 64
            header = self.segment | (at == 0) << 6 | (at + 249 >= len(fragment)) << 7
            payload = bytes([header]) + fragment[at:at + 249]
            blocks = [bytes([5, 0x64, 5 + len(payload), 0xC4]) + self.addresses]
            blocks += [payload[i:i + 16] for i in range(0, len(payload), 16)]
            self.socket.sendall(b"".join(map(with_crc, blocks)))

    def read_block(self, size):
        block = self.input.read(size + 2)
        if len(block) != size + 2 or with_crc(block[:-2]) != block:
            raise ConnectionError("the connection ended, or a frame was damaged")
        return block[:-2]

    def receive(self):
        fragment = b""
        while True:
            size = self.read_block(8)[2] - 5
            payload = b"".join(self.read_block(min(16, size - at)) for at in range(0, size, 16))
            fragment += payload[1:]
            if payload[0] & 0x80:
                return fragment

    def ask(self, function, objects):
        """Sends a new request, and returns the first fragment of its response."""
        self.sequence = (self.sequence + 1) % 16
        self.send(bytes([0xC0 | self.sequence, function]) + objects)
        return self.receive()

    def poll(self, headers):
        """Returns the points in a whole response, which it confirms."""
        fragment, points = self.ask(READ, headers), []
        while True:
            self.sequence = fragment[0] & 15
            self.saw_overflow |= bool(fragment[3] & 0x08)
            points += decode(fragment[4:])
            if fragment[0] & 0x20:
                self.send(bytes([0xC0 | self.sequence, CONFIRM]))
            if fragment[0] & 0x40:
                return points
            fragment = self.receive()

    def move(self, gate, percent):
        """Selects and then operates, and returns the status."""
        objects = struct.pack("<BBBHHiB", 41, 1, 0x28, 1, gate - 1, round(percent * 10), 0)
        return self.ask(SELECT, objects)[-1] or self.ask(OPERATE, objects)[-1]


def describe(point):
    index, value = point.index, point.value
    if point.group in (1, 2):
        gate, contact = divmod(index - 2, 8)
        name = f"gate {gate + 1} {CONTACTS[contact]}" if gate >= 0 else ["lake high", "overtopping"][index]
        text = f"{name}: {'yes' if value else 'no'}"
    elif index == 0:
        text = f"lake level: {value / 1000:.3f} m"
    elif index < 3:
        text = f"{['inflow', 'outflow'][index - 1]}: {value / 10} m3/s"
    else:
        gate, is_flow = divmod(index - 3, 2)
        text = f"gate {gate + 1} " + (f"flow: {value / 10} m3/s" if is_flow else f"open: {value / 10}%")
    return text if point.is_online else text + " (offline)"


def main(arguments):
    if (arguments[1:2], len(arguments)) not in [(["read"], 2), (["events"], 2), (["move"], 4)]:
        sys.exit(__doc__)
    host, port = arguments[0].rsplit(":", 1)
    master = Master(host, int(port))
    if arguments[1] == "move":
        print(STATUSES[master.move(int(arguments[2]), float(arguments[3]))])
    elif arguments[1] == "read":
        for point in master.poll(CLASS_0):
            if point.group == 30 or (point.group == 1 and point.value):
                print(describe(point))
    else:
        for point in master.poll(EVENT_CLASSES):
            time = datetime.datetime.fromtimestamp(point.time_ms / 1000)
            print(time.time().isoformat("milliseconds"), describe(point))
        if master.saw_overflow:
            print("the queue overflowed, so some events were lost")
    master.close()


if __name__ == "__main__":
    main(sys.argv[1:])
