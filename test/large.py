#!/usr/bin/env python3
"""Runs the built server at its largest catalog, on a file of gigabytes, and with many callers."""
import hashlib
import os
import random
import socket
import subprocess
import time
from concurrent.futures import ThreadPoolExecutor
from contextlib import contextmanager
from pathlib import Path

PORT = int(os.environ["PORT"])
Path("files").mkdir()


@contextmanager
def serving(title, recipes):
    Path("recipes").write_text("\n".join(recipes))
    options = ["--listen", f"127.0.0.1:{PORT}", "--files", "files", "--recipes", "recipes"]
    began = time.monotonic()
    server = subprocess.Popen([os.environ["PROGRAM"], *options], stdout=subprocess.PIPE)
    try:
        assert server.stdout.readline().startswith(b"listening")
        ready = time.monotonic()
        yield
        print(f"{title}: ready in {ready - began:.1f} s, done in {time.monotonic() - ready:.1f} s")
    finally:
        server.terminate()
    assert server.wait(10) == 0


def sync(wanted, link, speed, build, is_paced=False, cores=1, later=()):
    """Plays a workstation that keeps nothing. `build` gives its answer. It asks for `later` right
    behind `start`, before it reads anything. Returns the first plan."""
    verified, plans, added, link_free_at = set(), [], [], 0
    with socket.create_connection(("127.0.0.1", PORT), timeout=100) as connection:
        connection.setsockopt(socket.IPPROTO_TCP, socket.TCP_NODELAY, 1)
        wants = "".join(f"want {name}\n" for name in wanted)
        connection.sendall(f"link {link}\nspeed {speed}\ncores {cores}\n{wants}start\n".encode())
        connection.sendall("".join(f"want {name}\n" for name in later).encode())
        stream = connection.makefile("rb")
        while (words := stream.readline().decode().split()) != ["done"]:
            match words:
                case ["piece", name, offset, size, checksum]:
                    assert hashlib.sha256(stream.read(int(size))).hexdigest() == checksum
                    if is_paced:  # It makes up for a late wakeup, but not for an idle link.
                        link_free_at = max(link_free_at, time.monotonic() - 0.02) + int(size) / link
                        time.sleep(max(link_free_at - time.monotonic(), 0))
                    connection.sendall(f"got {name} {offset} {checksum}\n".encode())
                case ["build", name, _, *inputs]:
                    assert verified.issuperset(inputs)
                    if answer := build(name):
                        connection.sendall(f"{answer}\n".encode())
                case ["complete" | "accept", name, *_]:
                    assert name not in verified
                    verified.add(name)
                case ["added", name]:
                    added.append(name)
                case ["plan", *numbers]:
                    plans.append([int(n) for n in numbers])
                case _:
                    assert words and words[0] in ("reject", "cancel"), words
    assert verified.issuperset(wanted) and verified.issuperset(later) and added == list(later)
    assert all(estimate <= download_only for estimate, download_only, _, _ in plans)
    return plans[0]


# The files are holes of zeros, which take no room on the disk.
def make(name, size):
    with open(f"files/{name}", "wb") as file:
        file.truncate(size)


def zeros_checksum(size):
    return hashlib.sha256(bytes(size)).hexdigest()


random.seed(1)
sizes = [100 + n // 10 for n in range(100_000)]
for n, size in enumerate(sizes):
    make(n, size)

# 100,000 files with 1,000,000 inputs. One build in a hundred goes wrong.
works = {n: random.randint(1, 1000) for n in range(20_000, 99_999)}
recipes = [
    f"{n} hull {work} " + " ".join(str(random.randrange(20_000)) for _ in range(12))
    for n, work in works.items()
]
recipes.append("99999 pack 86400000 " + " ".join(map(str, range(1_000_000 - 12 * len(works)))))


def mostly_right(name):
    n = int(name)
    return f"built {n} {zeros_checksum(sizes[n] + (n % 100 == 0))} {works[n]}"


with serving("largest catalog", recipes):
    wanted = list(map(str, range(20_000, 100_000)))
    estimate, download_only, _, _ = sync(wanted, 10_000, 100, mostly_right)
    assert estimate < download_only / 2

with serving("largest catalog on 256 cores", recipes):
    assert sync(wanted, 10_000, 100, mostly_right, cores=256)[0] < estimate / 4

with serving("largest catalog, asked for partway", recipes):
    sync(wanted[:100], 10_000, 100, mostly_right, later=wanted)

# With a download to outlast, nearly all of these are ordered at once. They're built, and in a
# second session they're canceled.
with serving("most builds ordered", ["0 pack 86400000"] + [f"{n} t 1" for n in range(1, 100_000)]):
    wanted = list(map(str, range(100_000)))
    plan = sync(wanted, 100_000, 10_000, lambda n: f"built {n} {zeros_checksum(sizes[int(n)])} 0")
    assert plan[2] > 0 and plan[3] > 99_000
    sync(wanted, 100_000, 10_000, lambda n: "speed 0" if n == "99000" else None)

# These lines are far more than the sockets hold, and so are their answers.
long_names = [f"{n:0255}" for n in range(99_999)]
for name in long_names:
    make(name, 1)
with serving("longest names, asked for partway", ["0 pack 1 " + " ".join(long_names)]):
    sync(["0"], 1_000_000, 0, None, later=long_names)

with serving("200 callers", recipes[:100]), ThreadPoolExecutor(200) as pool:
    wanted = list(map(str, range(20_000, 20_100)))
    list(pool.map(lambda n: sync(wanted, 10_000, 100, mostly_right, cores=1 + n // 2), range(200)))

with serving("200 callers asking partway", recipes[:100]), ThreadPoolExecutor(200) as pool:
    tails = [wanted[n // 2 :] for n in range(200)]
    list(pool.map(lambda tail: sync(wanted[:1], 10_000, 100, mostly_right, later=tail), tails))

# The longest chain, which is too much for the search.
with serving("longest chain", [f"{n} step 1 {n - 1}" for n in range(1, 100_000)]):
    sync(["99999"], 10_000, 1_000_000, lambda name: f"failed {name}")

# This takes 10 s with no offer to build.
for n in range(1000):
    make(f"{n}.obj", 1000)
    make(f"{n}.hull", 20_000)
with serving("1,000 changed models", [f"{n}.hull t 2 {n}.obj" for n in range(1000)]):
    for n in range(1000):
        Path(f"files/{n}.obj").write_bytes(b"x" * 1000)
    began = time.monotonic()
    sync([f"{n}.hull" for n in range(1000)], 2_000_000, 100, None, is_paced=True)
    assert time.monotonic() - began < 15

make("world", (4 << 30) + 1)
with serving("4 GiB file", ["world bake 86400000"]):
    assert sync(["world"], 1_000_000_000_000, 1, None) == [5, 5, 1, 0]
