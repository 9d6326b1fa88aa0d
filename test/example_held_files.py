#!/usr/bin/env python3
"""Checks that the example workstation only changes the files that it's asked for."""
import os
import random

from harness import new_folder, run_tests
from harness_example import contents_of, new_tools, publishing


def test_edited_input_is_left_until_it_is_asked_for():
    with publishing({"car.obj": b"v 0 0 0"}, ["car.hull hull 100 car.obj"]) as server:
        mine = new_folder({"car.obj": b"my edits"})
        lines = server.fetch(mine, "car.hull")
        assert lines[0] == "plan 101 400 1 1" and "accept car.hull" in lines, lines
        assert contents_of(mine) == server.files | {"car.obj": b"my edits"}, "car.obj was replaced"
        server.fetch(mine, "car.obj")
        assert contents_of(mine) == server.files


def test_input_that_was_lacking_stays():
    with publishing({"car.obj": b"v 0 0 0"}, ["car.hull hull 100 car.obj"]) as server:
        server.fetch(empty := new_folder(), "car.hull")
        assert contents_of(empty) == server.files


def test_edited_input_that_is_built_along_the_way_is_left():
    recipes = ["car.mesh hull 100 car.obj", "car.hull hull 100 car.mesh"]
    with publishing({"car.obj": b"v 0 0 0"}, recipes) as server:
        edits = {"car.obj": b"my edits", "car.mesh": b"my other edits"}
        lines = server.fetch(mine := new_folder(edits), "car.hull")
        assert lines[0] == "plan 201 400 1 2", lines
        assert "accept car.mesh" in lines and "accept car.hull" in lines, lines
        assert contents_of(mine) == server.files | edits


def test_request_for_an_unknown_file_changes_nothing():
    with publishing({"a": b"published"}, ["a hull 86400000"]) as server:
        run = server.start(mine := new_folder({"a": b"my edits"}), "a", "nothing")
        output, _ = run.communicate(timeout=100)
        assert output == "error unknown_file nothing\n" and run.returncode == 1, output
        assert contents_of(mine) == {"a": b"my edits"}


def test_done_discards_an_unfinished_download_of_another_file():
    with publishing({"a": b"a", "b": b"bbb"}, ["a hull 86400000", "b hull 86400000"]) as server:
        mine = new_folder({".unverified/downloads/b": b"b"})
        assert "complete a" in server.fetch(mine, "a")
        assert os.listdir(mine) == ["a"] and contents_of(mine) == {"a": b"a"}


def hold(rng, path, published, is_wanted):
    """Leaves something at the path, or in its way, or nothing."""
    elsewhere = new_folder({"file": b"my edits"})
    kinds = ["nothing", "published", "edited", "link", "broken link", "hard link", "linked folder"]
    kind = rng.choice(kinds + ([] if is_wanted else ["folder", "file for a folder"]))
    if kind not in ("nothing", "linked folder", "file for a folder"):
        path.parent.mkdir()
    match kind:
        case "published" | "edited":
            path.write_bytes(published if kind == "published" else b"my edits")
        case "link" | "broken link":
            path.symlink_to(elsewhere / ("file" if kind == "link" else "gone"))
        case "hard link":
            os.link(elsewhere / "file", path)
        case "linked folder":
            path.parent.symlink_to(elsewhere)
        case "folder":
            path.mkdir()
        case "file for a folder":
            path.parent.write_bytes(b"my edits")
    return kind, [path, path.parent, elsewhere / "file"]


def state_of(path):
    if not os.path.lexists(path):
        return None
    return path.lstat().st_ino, path.read_bytes() if path.is_file() else None


def check_drawn_folder(rng, server, names):
    mine, wanted, lacked, before = new_folder(), rng.sample(names[3:], 2), [], {}
    for name in names:
        kind, paths = hold(rng, mine / name, server.files[name], name in wanted)
        if kind == "nothing":
            lacked.append(name)
        elif name not in wanted:
            before |= {path: state_of(path) for path in paths}
        elif kind != "linked folder":
            before[paths[-1]] = state_of(paths[-1])

    lines = server.fetch(mine, *wanted, link=10_000, cores=rng.choice([1, 3]))
    changed = [path for path, state in before.items() if state_of(path) != state]
    assert not changed, f"it changed {changed}"
    assert not any(line.startswith("reject") for line in lines), lines
    arrived = [n for n in lacked if f"complete {n}" in lines or f"accept {n}" in lines]
    assert all((mine / n).read_bytes() == server.files[n] for n in wanted + arrived)


# This tool adds up its inputs, so any but the published ones get its build rejected.
SUM = '#!/bin/sh\nout=$1; shift; printf %99999s "$(cat "$@" | cksum)" > "$out"'


def test_only_wanted_files_change_whatever_is_held_and_planned():
    tools, names = new_tools({"sum": SUM}), [f"{n}/file" for n in range(9)]
    for seed in range(10):
        rng = random.Random(seed)
        recipes = [f"{names[n]} sum 100 " + " ".join(rng.sample(names[:n], 2)) for n in range(3, 9)]
        with publishing({name: name.encode() for name in names[:3]}, recipes, tools) as server:
            for _ in range(4):
                check_drawn_folder(rng, server, names)


run_tests(globals())
