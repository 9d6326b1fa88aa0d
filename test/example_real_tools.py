#!/usr/bin/env python3
"""Runs the example workstation against the built server, with good, wrong and hung tools."""
from harness import new_folder, run_tests
from harness_example import EXAMPLE, contents_of, finish, new_tools, publishing

# Each tree is built from a hull, which is built from its own model and from shared materials.
SOURCES = {"materials": b"rubber"} | {f"{n}.obj": f"model {n}".encode() for n in range(4)}
HULLS = [f"shapes/{n}.hull hull 100 {n}.obj materials" for n in range(4)]
TREES = [f"shapes/{n}.tree hull 100 shapes/{n}.hull" for n in range(4)]
WANTED = [f"shapes/{n}.{kind}" for n in range(4) for kind in ["hull", "tree"]]

GOOD, WRONG, HUNG = f'exec "{EXAMPLE}/tools/hull" "$@"', 'echo bent > "$1"', "exec sleep 100"


def start(server, script, folder=None, **options):
    folder, tools = folder or new_folder(), new_tools({"hull": f"#!/bin/sh\n{script}\n"})
    return folder, server.start(folder, *WANTED, tools=tools, **options)


def check_files(server, folder, run):
    """Checks every byte, and returns the first word of each line that the server sent."""
    lines, held = finish(run, may_warn=True), contents_of(folder)
    assert not [name for name in WANTED if held[name] != server.files[name]], lines
    return [line.split()[0] for line in lines]


def folder_to_resume(server):
    """It has an old hull, and an unfinished download that goes bad partway and is too long."""
    partial = server.files["shapes/0.tree"][:1_000_000] + bytes(4_000_000)
    old_hull = server.files["shapes/1.hull"]
    return new_folder({".unverified/downloads/shapes/0.tree": partial, "shapes/0.hull": old_hull})


def test_six_workstations_at_once_all_get_their_files():
    with publishing(SOURCES, HULLS + TREES) as server:
        runs = [
            start(server, GOOD),
            start(server, WRONG),
            start(server, HUNG),
            start(server, "exit 1", folder_to_resume(server), speed=0),
            start(server, GOOD, cores=4),
            start(server, HUNG, cores=4),
        ]
        good, wrong, hung, resumed, cores, hung_cores = [check_files(server, *run) for run in runs]
    assert "build" in good and "reject" not in good, good
    assert "reject" in wrong and "accept" not in wrong, wrong
    assert "cancel" in hung and "accept" not in hung, hung
    assert resumed == ["plan"] + ["complete"] * 8 + ["done"], resumed
    assert "accept" in cores and "reject" not in cores, cores
    assert "cancel" in hung_cores and "accept" not in hung_cores, hung_cores


def test_second_run_has_nothing_to_do():
    with publishing(SOURCES, HULLS + TREES) as server:
        check_files(server, *start(server, GOOD, mine := new_folder()))
        assert check_files(server, *start(server, "exit 1", mine)) == ["plan", "done"]


run_tests(globals())
