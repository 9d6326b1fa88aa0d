#!/usr/bin/env python3
"""Runs the built server at its largest catalog, on a file of gigabytes, and with many callers."""
import hashlib
import random
import socket
import time
from concurrent.futures import ThreadPoolExecutor
from functools import cache

from harness import new_folder, run_tests, serving, write_zeros, zeros_checksum


def sync(address, wanted, link, speed, build, is_paced=False, cores=1, later=()):
    """Plays a workstation that keeps nothing. `build` gives its answer. It asks for `later` right
    behind `start`, before it reads anything. Returns the first plan."""
    verified, plans, added, link_free_at = set(), [], [], 0
    with socket.create_connection(address, timeout=100) as connection:
        connection.setsockopt(socket.IPPROTO_TCP, socket.TCP_NODELAY, 1)
        wants = "".join(f"want {name}\n" for name in wanted)
        connection.sendall(f"link {link}\nspeed {speed}\ncores {cores}\n{wants}start\n".encode())
        connection.sendall("".join(f"want {name}\n" for name in later).encode())
        stream = connection.makefile("rb")
        while (words := stream.readline().decode().split()) != ["done"]:
            match words:
                case ["piece", name, offset, size, checksum]:
                    assert hashlib.sha256(stream.read(int(size))).hexdigest() == checksum
                    if is_paced:  # It makes up for a late wakeup, but not for an idle link.
                        link_free_at = max(link_free_at, time.monotonic() - 0.02) + int(size) / link
                        time.sleep(max(link_free_at - time.monotonic(), 0))
                    connection.sendall(f"got {name} {offset} {checksum}\n".encode())
                case ["build", name, _, *inputs]:
                    assert verified.issuperset(inputs)
                    if answer := build(name):
                        connection.sendall(f"{answer}\n".encode())
                case ["complete" | "accept", name, *_]:
                    assert name not in verified
                    verified.add(name)
                case ["added", name]:
                    added.append(name)
                case ["plan", *numbers]:
                    plans.append([int(n) for n in numbers])
                case _:
                    assert words and words[0] in ("reject", "cancel"), words
    assert verified.issuperset(wanted) and verified.issuperset(later) and added == list(later)
    assert all(estimate <= download_only for estimate, download_only, _, _ in plans)
    return plans[0]


# The most files that a catalog may have. Each is named by its number.
SIZES = {str(n): 100 + n // 10 for n in range(100_000)}
NAMES = list(SIZES)


@cache
def numbered_files():
    write_zeros(folder := new_folder(), SIZES)
    return folder


def draw_largest_catalog():
    """Returns the work of each hull, and recipes that have 1,000,000 inputs in all."""
    rng = random.Random(1)
    works = {name: rng.randint(1, 1000) for name in NAMES[20_000:99_999]}
    recipes = [
        f"{name} hull {work} " + " ".join(str(rng.randrange(20_000)) for _ in range(12))
        for name, work in works.items()
    ]
    recipes.append("99999 pack 86400000 " + " ".join(NAMES[: 1_000_000 - 12 * len(works)]))
    return works, recipes


WORKS, RECIPES = draw_largest_catalog()
DERIVED = NAMES[20_000:]


def mostly_right(name):
    """One build in a hundred goes wrong."""
    return f"built {name} {zeros_checksum(SIZES[name] + (int(name) % 100 == 0))} {WORKS[name]}"


def test_largest_catalog_on_one_core_and_on_256():
    with serving(numbered_files(), RECIPES) as address:
        estimate, download_only, _, _ = sync(address, DERIVED, 10_000, 100, mostly_right)
        assert estimate < download_only / 2
        assert sync(address, DERIVED, 10_000, 100, mostly_right, cores=256)[0] < estimate / 4


def test_largest_catalog_asked_for_partway():
    with serving(numbered_files(), RECIPES) as address:
        sync(address, DERIVED[:100], 10_000, 100, mostly_right, later=DERIVED)


def test_most_builds_ordered_at_once_are_built_or_canceled():
    def build(name):
        return f"built {name} {zeros_checksum(SIZES[name])} 0"

    # With a download to outlast, nearly all of these are ordered at once.
    recipes = ["0 pack 86400000"] + [f"{name} t 1" for name in NAMES[1:]]
    with serving(numbered_files(), recipes) as address:
        plan = sync(address, NAMES, 100_000, 10_000, build)
        assert plan[2] > 0 and plan[3] > 99_000
        sync(address, NAMES, 100_000, 10_000, lambda name: "speed 0" if name == "99000" else None)


def test_longest_names_asked_for_partway():
    # These lines are far more than the sockets hold, and so are their answers.
    names = [f"{n:0255}" for n in range(99_999)]
    write_zeros(folder := new_folder(), {"0": 100} | dict.fromkeys(names, 1))
    with serving(folder, ["0 pack 1 " + " ".join(names)]) as address:
        sync(address, ["0"], 1_000_000, 0, None, later=names)


def test_200_callers_at_once():
    with serving(numbered_files(), RECIPES[:100]) as address, ThreadPoolExecutor(200) as pool:

        def call(n):
            sync(address, DERIVED[:100], 10_000, 100, mostly_right, cores=1 + n // 2)

        list(pool.map(call, range(200)))


def test_200_callers_asking_partway():
    with serving(numbered_files(), RECIPES[:100]) as address, ThreadPoolExecutor(200) as pool:

        def call(n):
            sync(address, DERIVED[:1], 10_000, 100, mostly_right, later=DERIVED[n // 2 : 100])

        list(pool.map(call, range(200)))


def test_longest_chain_which_is_too_much_for_the_search():
    recipes = [f"{n} step 1 {n - 1}" for n in range(1, 100_000)]
    with serving(numbered_files(), recipes) as address:
        sync(address, ["99999"], 10_000, 1_000_000, lambda name: f"failed {name}")


def test_1000_changed_models_cost_little_more_than_downloading():
    models, hulls = [f"{n}.obj" for n in range(1000)], [f"{n}.hull" for n in range(1000)]
    write_zeros(folder := new_folder(), dict.fromkeys(models, 1000) | dict.fromkeys(hulls, 20_000))
    with serving(folder, [f"{hull} t 2 {model}" for hull, model in zip(hulls, models)]) as address:
        for model in models:
            (folder / model).write_bytes(b"x" * 1000)
        began = time.monotonic()
        sync(address, hulls, 2_000_000, 100, None, is_paced=True)
        assert time.monotonic() - began < 15  # It takes 10 s with no offer to build.


def test_file_of_4_gib():
    write_zeros(folder := new_folder(), {"world": (4 << 30) + 1})
    with serving(folder, ["world bake 86400000"]) as address:
        assert sync(address, ["world"], 1_000_000_000_000, 1, None) == [5, 5, 1, 0]


run_tests(globals())
