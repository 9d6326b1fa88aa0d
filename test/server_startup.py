#!/usr/bin/env python3
"""Checks that the built server says why it can't start, and doesn't listen."""
import os
import socket
import subprocess

from harness import new_folder, run_tests, server_command


def expect_refusal(command, exit_code, reason):
    run = subprocess.run(command, capture_output=True, text=True, timeout=60)
    assert run.returncode == exit_code and reason in run.stderr, run
    assert "listening" not in run.stdout + run.stderr, run


def test_without_recipes():
    command = [os.environ["PROGRAM"], "--listen", "127.0.0.1:0", "--files", new_folder()]
    expect_refusal(command, 2, "--recipes")


def test_file_that_is_a_symbolic_link():
    folder = new_folder({"car.hull": b"hull", "model": b"v 0 0 0"})
    (folder / "car.obj").symlink_to("model")
    with server_command(folder, ["car.hull hull 100 car.obj"]) as command:
        expect_refusal(command, 1, "car.obj")


def test_one_file_too_many():
    with server_command(new_folder(), [f"{n} t 1" for n in range(100_001)]) as command:
        expect_refusal(command, 1, "over 100000 files")


def test_port_in_use():
    with socket.create_server(("127.0.0.1", 0)) as taken:
        port = taken.getsockname()[1]
        with server_command(new_folder({"a": b""}), ["a t 1"], port) as command:
            expect_refusal(command, 1, "in use")


run_tests(globals())
