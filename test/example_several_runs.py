#!/usr/bin/env python3
"""Checks runs of the example workstation that share a folder, at once or after a kill."""
import os
import random
import shutil
import signal
import time
from contextlib import contextmanager

from harness import new_folder, run_tests
from harness_example import contents_of, finish, new_tools, publishing, wait_until

HULLS = {"level.hull": os.urandom(500 << 20), "car.hull": b"car"}
NEVER_BUILT = [f"{name} hull 86400000" for name in HULLS]


@contextmanager
def paused_in_download(server, folder):
    """Yields a run that has some of level.hull, and lets it go on afterward."""
    run, download = server.start(folder, "level.hull"), folder / ".unverified/downloads/level.hull"
    wait_until(lambda: download.exists() and download.stat().st_size >= 1_000_000)
    run.send_signal(signal.SIGSTOP)
    try:
        yield run
    finally:
        run.send_signal(signal.SIGCONT)


def test_second_run_waits_and_says_so_unless_it_is_in_another_folder():
    with publishing(HULLS, NEVER_BUILT) as server:
        for name, is_linked in [("car.hull", False), ("car.hull", True), ("level.hull", False)]:
            mine, link = new_folder(), new_folder() / "link"
            link.symlink_to(mine)
            with paused_in_download(server, mine) as first:
                second = server.start(link if is_linked else mine, name)
                notice = second.stderr.readline()
                server.fetch(new_folder(), "car.hull")
            finish(first)
            lines = finish(second)
            is_right = contents_of(mine) == {name: HULLS[name] for name in ["level.hull", name]}
            assert is_right, "both runs said done, but a file is wrong"
            assert "waiting" in notice and (name == "car.hull" or lines == ["plan 0 0 0 0", "done"])
            shutil.rmtree(mine)


def test_second_run_resumes_the_download_of_a_killed_one():
    with publishing(HULLS, NEVER_BUILT) as server:
        with paused_in_download(server, mine := new_folder()) as first:
            second = server.start(mine, "level.hull")
            assert "waiting" in second.stderr.readline()
            first.kill()
        assert int(finish(second)[0].split()[1]) < (500 << 20) // 10_000
        assert contents_of(mine) == {"level.hull": HULLS["level.hull"]}
        shutil.rmtree(mine)


def check_drawn_crowd(rng, server):
    parent, runs, asked_for = new_folder(), [], set()
    mine = parent / "new/mine"
    (parent / "link").symlink_to(mine)
    for _ in range(6):
        folder = rng.choice([mine, parent / "link", os.path.relpath(mine), f"{mine}/../mine/"])
        wanted = rng.sample(sorted(server.files), 2)
        runs.append(server.start(folder, *wanted, cores=rng.choice([1, 3])))
        asked_for.update(wanted)
        time.sleep(rng.choice([0, 0.02, 0.1]))
    outputs = [run.communicate(timeout=100) for run in runs]
    assert all(run.returncode == 0 for run in runs), outputs
    held = contents_of(mine)
    assert asked_for <= held.keys() and held.items() <= server.files.items()


def test_crowd_of_runs_all_end_with_the_published_bytes():
    sources = {f"{n}.obj": os.urandom(3_000_000) for n in range(4)}
    with publishing(sources, [f"{n}.hull hull 100 {n}.obj" for n in range(4)]) as server:
        for seed in range(6):
            check_drawn_crowd(random.Random(seed), server)


# This tool opens its output, and sleeps for as many seconds as its model says.
SLOW = """#!/usr/bin/env python3
import sys, time
with open(sys.argv[1], "wb") as out:
    model = open(sys.argv[2], "rb").read()
    print("started", flush=True)
    time.sleep(int(model))
    out.write(model * 10_000_000)
"""


def test_tool_of_a_killed_run_neither_holds_up_the_next_nor_spoils_its_file():
    tools, recipes, killed = new_tools({"hull": SLOW}), ["x.hull hull 8000 m.obj"], []
    with publishing({"m.obj": b"8", "x.hull": b"8" * 10_000_000}, recipes, tools) as server:
        for stop in [signal.SIGTERM, signal.SIGKILL]:
            run = server.start(mine := new_folder(), "x.hull", link=1_000_000)
            assert "started\n" in run.stdout
            run.send_signal(stop)
            killed.append((mine, run))
    with publishing({"m.obj": b"1", "x.hull": b"1" * 10_000_000}, recipes, tools) as server:
        for mine, _ in killed:
            assert "accept x.hull" in server.fetch(mine, "x.hull", "m.obj", link=1_000_000)
            assert contents_of(mine) == server.files
        for mine, run in killed:
            run.communicate(timeout=100)  # Its output ends when its tool does.
            assert contents_of(mine) == server.files, "the old hull is back"


run_tests(globals())
