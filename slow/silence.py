#!/usr/bin/env python3
"""Times the minute of silence on real sockets, whose buffers fill and drain. It takes about 90 s.

Run it as `stet build && slow/silence.py tmp/main`.
"""
import socket
import sys
import tempfile
import time
from concurrent.futures import ThreadPoolExecutor
from pathlib import Path

sys.path.insert(0, str(Path(__file__).resolve().parent.parent / "test"))
from harness import serving, write_zeros

SIZES = {"a": 660_000_000, "big": 30_000_000, "small": 1}
RECIPES = ["a t 30000", "big t 86400000", "small t 86400000"]


def begin(address, request):
    connection = socket.socket()
    connection.setsockopt(socket.SOL_SOCKET, socket.SO_RCVBUF, 65536)
    connection.settimeout(100)
    connection.connect(address)
    connection.sendall(f"{request}\nstart\n".encode())
    return connection, time.monotonic()


def follow(address, request, bytes_per_second, answer_count):
    """Returns the last line, and the time from the last answer. It leaves after 90 s."""
    connection, began = begin(address, request)
    stream, spoke_at, last_line = connection.makefile("rb"), began, b""
    while time.monotonic() - began < 90 and (line := stream.readline()):
        last_line = line
        if line.startswith(b"piece"):
            _, name, offset, size, checksum = line.split()
            time.sleep(len(stream.read(int(size))) / bytes_per_second)
            if answer_count > 0:
                connection.sendall(b"got %s %s %s\n" % (name, offset, checksum))
                answer_count, spoke_at = answer_count - 1, time.monotonic()
    return last_line, time.monotonic() - spoke_at


def dead_with_a_late_build(address):
    line, took = follow(address, "link 100000\nspeed 100\nwant a\nwant big", 10**9, 0)
    assert line == b"error silent\n" and 60 <= took < 62, (line, took)


def slow_but_answering(address):
    line, _ = follow(address, "link 1000000000\nwant big", 50_000, 1000)
    assert line.startswith(b"piece"), line


def time_to_reset(connection, since, bytes_per_second):
    """Reads at that speed, until the server has left the connection."""
    while connection.getsockopt(socket.IPPROTO_TCP, socket.TCP_INFO, 1) == b"\x01":  # established
        assert time.monotonic() - since < 90
        time.sleep(0.1)
        if bytes_per_second:
            try:
                connection.recv(bytes_per_second // 10)
            except ConnectionResetError:
                break
    return time.monotonic() - since


def not_reading_when_more_is_sent(address):
    # The build is canceled after about 40 s, and then far more is sent than the socket holds.
    connection, began = begin(address, "link 20000000\nspeed 100\nwant a\nwant small")
    assert 60 <= (took := time_to_reset(connection, began, 0)) < 62, took


def reading_slowly_after_one_answer(address):
    connection, _ = begin(address, "link 1000000000\nwant big")
    _, name, offset, _, checksum = connection.recv(200).split(b"\n")[1].split()
    time.sleep(5)
    connection.sendall(b"got %s %s %s\n" % (name, offset, checksum))
    assert 60 <= (took := time_to_reset(connection, time.monotonic(), 100_000)) < 62, took


CASES = [
    dead_with_a_late_build,
    slow_but_answering,
    not_reading_when_more_is_sent,
    reading_slowly_after_one_answer,
]

with tempfile.TemporaryDirectory() as folder:
    write_zeros(folder, SIZES)
    with serving(folder, RECIPES, program=sys.argv[1]) as address:
        with ThreadPoolExecutor(len(CASES)) as pool:
            runs = [pool.submit(case, address) for case in CASES]
for case, run in zip(CASES, runs):
    print(case.__name__, repr(run.exception() or "passed"))
sys.exit(any(run.exception() for run in runs))
