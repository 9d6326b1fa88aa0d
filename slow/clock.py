#!/usr/bin/env python3
"""Times plans by the clock, on real sockets that are read at just the link's speed. It takes about
two minutes.

Run it as `stet build && slow/clock.py tmp/main`.
"""
import queue
import socket
import sys
import tempfile
import threading
import time
from concurrent.futures import ThreadPoolExecutor
from pathlib import Path

sys.path.insert(0, str(Path(__file__).resolve().parent.parent / "test"))
from harness import serving, write_zeros, zeros_checksum

# Each has a link speed, a number of cores, and the size, WORK and real milliseconds of each file.
CASES = {
    "cold start": (1_000_000, 4, [(150_000_000, 20_000, 20_000)] + [(1_000_000, 100, 1100)] * 3),
    "slowest link": (10_000, 1, [(5000, 1000, 1000)] * 180),
    "eight cores": (50_000, 8, [(100_000, 500, 500)] * 1500),
    "small files": (100_000, 1, [(20_000, 200, 200)] * 1200),
    "long builds": (10_000, 8, [(200_000, 25_000, 25_000)] * 28),
    "thousands ordered": (50_000, 256, [(100_000, 500, 500)] * 35_000),
}


def follow(address, link, cores, files):
    """Returns the first plan's words, and how long it took. Nothing may be canceled."""
    connection, orders, sending = socket.create_connection(address), queue.Queue(), threading.Lock()
    connection.setsockopt(socket.IPPROTO_TCP, socket.TCP_NODELAY, 1)
    checksums = {size: zeros_checksum(size) for size in {f[0] for f in files}}

    def send(line):
        with sending:
            connection.sendall(f"{line}\n".encode())

    def run_builds():
        while name := orders.get():
            size, _, ms = files[int(name)]
            time.sleep(ms / 1000)
            send(f"built {name} {checksums[size]} {ms}")

    for _ in range(cores):
        threading.Thread(target=run_builds, daemon=True).start()
    wants = "".join(f"want {n}\n" for n in range(len(files)))
    send(f"link {link}\nspeed 100\ncores {cores}\nhave s {zeros_checksum(0)}")
    send(f"{wants}start")
    began, link_free_at, plans, stream = time.monotonic(), 0, [], connection.makefile("rb")
    while (line := stream.readline()) != b"done\n":
        words = line.decode().split()
        size = len(line) + (len(stream.read(int(words[3]))) if words[0] == "piece" else 0)

        # It makes up for a late wakeup, but not for an idle link.
        link_free_at = max(link_free_at, time.monotonic() - 0.02) + size / link
        if (delay := link_free_at - time.monotonic()) > 0:
            time.sleep(delay)
        match words:
            case ["piece", name, offset, _, checksum]:
                send(f"got {name} {offset} {checksum}")
            case ["build", name, *_]:
                orders.put(name)
            case ["plan", *_]:
                plans.append(words)
            case _:
                assert words[0] in ("accept", "complete"), words
    return plans[0], time.monotonic() - began


def is_on_time(title):
    link, cores, files = CASES[title]
    with tempfile.TemporaryDirectory() as folder:
        write_zeros(folder, {"s": 0} | {n: size for n, (size, _, _) in enumerate(files)})
        recipes = [f"{n} t {work} s" for n, (_, work, _) in enumerate(files)]
        with serving(folder, recipes, program=sys.argv[1]) as address:
            plan, took = follow(address, link, cores, files)
    print(f"{title}: {' '.join(plan)} took {took:.1f} s")
    return took <= int(plan[1]) / 1000 * 1.1


with ThreadPoolExecutor(len(CASES)) as pool:
    sys.exit(not all(list(pool.map(is_on_time, CASES))))
