#!/usr/bin/env python3
"""Checks how the example workstation follows orders, from a stand-in for the server."""
import itertools
import os
import runpy
import signal
import socket
import subprocess
import sys
import time
from contextlib import contextmanager, suppress
from threading import Thread

from harness import new_folder, run_tests
from harness_example import contents_of, example_command, new_tools, wait_until

BROKEN_TOOLS = {
    "no-interpreter": 'echo shape > "$1"\n',
    "not-executable": "#!/bin/sh\n",
    "no-output": "#!/bin/sh\n",
    "folder-output": '#!/bin/sh\nmkdir "$1"\n',
    "killed": "#!/bin/sh\nkill -9 $$\n",
}

# This notes that it has started, and runs until its input exists.
WAIT = '#!/bin/sh\ntouch "$2.started"\nuntil [ -e "$2" ]; do sleep 0.02; done\n: > "$1"\n'

# This starts a helper, which waits until its input exists, and then writes to the tool's output by
# handle and by name.
HELPER = """#!/bin/sh
exec 3> "$1"; echo shape >&3
(
  touch "$2.started"
  for _ in $(seq 1500); do [ -e "$2" ] || sleep 0.02; done
  echo spoiled >&3; mkdir -p "$(dirname "$1")"; echo spoiled >> "$1"
  touch "$2.ended"
) &
"""

TOOLS = new_tools({
    "good": '#!/bin/sh\necho shape > "$1"\n',
    "wait": WAIT,
    "leaves-helper": HELPER,
    "awaits-helper": HELPER + "wait\n",
    **BROKEN_TOOLS,
})
(TOOLS / "not-executable").chmod(0o644)


def command_for(address, folder, name="a", cores=None):
    return example_command(address, folder, name, link=10_000, tools=TOOLS, cores=cores)


@contextmanager
def session(folder, cores=None, stderr=None):
    """Yields the server's end of a session that has started, and the workstation's process. Then it
    hangs up, and waits for that to end."""
    with socket.create_server(("127.0.0.1", 0)) as listener:
        command = command_for(listener.getsockname(), folder, cores=cores)
        with subprocess.Popen(command, stdout=subprocess.DEVNULL, stderr=stderr) as run:
            listener.settimeout(30)
            with listener.accept()[0] as connection, connection.makefile("rwb") as server:
                connection.settimeout(30)
                assert f"cores {cores or 1}\n".encode() in server and b"start\n" in server
                yield server, run


def tell(server, text):
    server.write(text.encode())
    server.flush()


def ask(server, order):
    """Returns the first two words of the answer."""
    tell(server, f"{order}\n")
    return server.readline().decode().split()[:2]


def test_build_that_cannot_run_fails_and_the_next_still_runs():
    too_many_inputs = "good" + f" {'x' * 255}" * 30_000
    for recipe in [*BROKEN_TOOLS, "missing", "good/inner", too_many_inputs]:
        with session(new_folder()) as (server, _):
            assert ask(server, f"build a {recipe}") == ["failed", "a"]
            assert ask(server, "build b good") == ["built", "b"]


def expect_started(folder, names):
    wait_until(lambda: len(list(folder.glob("*.started"))) >= len(names))
    time.sleep(0.3)
    assert sorted(path.stem for path in folder.glob("*.started")) == list(names)


def test_one_tool_runs_on_each_core():
    for cores in [None, 3]:
        folder, names, count = new_folder(), "abcdef", cores or 1
        with session(folder, cores) as (server, _):
            tell(server, "".join(f"build {name}.out wait {name}\n" for name in names))
            expect_started(folder, names[:count])
            (folder / names[count - 1]).touch()
            assert server.readline().startswith(f"built {names[count - 1]}.out ".encode())
            expect_started(folder, names[: count + 1])
            assert ask(server, f"cancel {names[count]}.out") == ["failed", f"{names[count]}.out"]
            expect_started(folder, names[: count + 2])
        expect_started(folder, names[: count + 2])  # Nothing starts once the connection has ended.


def test_only_a_whole_line_puts_a_file_in_place_wherever_the_connection_breaks():
    for line in ["accept ab\n", "complete ab 2 00\n"]:
        for size in range(len(line) + 1):
            with session(folder := new_folder()) as (server, _):
                for name in ["a", "ab"]:
                    assert ask(server, f"build {name} good") == ["built", name]
                    assert ask(server, f"piece {name} 0 2 00\nx") == ["got", name]
                tell(server, "reject a\n" + line[:size])
            placed = [path.name for path in folder.iterdir() if path.is_file()]
            assert placed == (["ab"] if size == len(line) else []), line[:size]


def test_piece_with_an_unsafe_name_is_written_nowhere():
    parent = new_folder()
    for name in ["../x", f"{parent}/x"]:
        with session(parent / "mine", stderr=subprocess.PIPE) as (server, run):
            tell(server, f"piece {name} 0 2 00\nx\n")
            errors = run.communicate(timeout=30)[1].decode()
        assert run.returncode == 1 and f"unsafe name: {name}" in errors, errors
        assert not contents_of(parent)


ACCEPTED = "accept a\ndone\n"


def leave_helper(folder, ending):
    """Has a tool start a helper, and then sends its run `ending`, which is a signal or lines."""
    with session(folder) as (server, run):
        if ending == ACCEPTED:
            assert ask(server, "build a leaves-helper go") == ["built", "a"]
        else:
            tell(server, "build a awaits-helper go\n")
        wait_until((folder / "go.started").exists)
        if isinstance(ending, signal.Signals):
            run.send_signal(ending)
        else:
            tell(server, ending)
    if ending == ACCEPTED:
        os.link(folder / "a", folder / "earlier")


def release_helper(folder):
    (folder / "go").touch()
    wait_until((folder / "go.ended").exists)


def test_nothing_that_a_run_leaves_behind_can_change_a_checked_file():
    endings = [signal.SIGTERM, signal.SIGKILL, signal.SIGHUP, "", "cancel a\ndone\n", ACCEPTED]
    deliveries = [("build a good", "accept a"), ("piece a 0 6 00\nshape", "complete a 6 00")]
    spoiled = []
    for case in itertools.product(endings, deliveries, ["before it's in place", "after"]):
        folder, (ending, (order, notice), moment) = new_folder(), case
        leave_helper(folder, ending)
        with session(folder) as (server, _):
            assert ask(server, order)[0] in ("built", "got")
            if moment != "after":
                release_helper(folder)
            tell(server, f"{notice}\ndone\n")
        release_helper(folder)
        if any(path.read_text() != "shape\n" for path in [folder / "a", *folder.glob("earlier")]):
            spoiled.append(case)
    assert not spoiled, spoiled


def test_no_file_can_be_asked_for_where_the_next_run_would_clear_it_away():
    for name in [".unverified", ".unverified/a"]:
        command = command_for(("127.0.0.1", 1), new_folder(), name)
        run = subprocess.run(command, capture_output=True, text=True)
        assert run.returncode == 2 and ".unverified" in run.stderr, run


def hang_up_at_start(listener):
    with listener.accept()[0] as connection, connection.makefile("rb") as stream:
        assert b"start\n" in stream


def test_folder_is_not_read_between_connecting_and_start():
    """The server only waits a minute between lines, and one large file can take longer to read."""
    folder, events = new_folder({"level.pak": b"held", ".unverified/downloads/a": b"held"}), []
    with socket.create_server(("127.0.0.1", 0)) as listener:
        sys.argv = command_for(listener.getsockname(), folder)
        Thread(target=hang_up_at_start, args=[listener], daemon=True).start()
        sys.addaudithook(lambda event, arguments: events.append((event, arguments)))
        with suppress(SystemExit):
            runpy.run_path(sys.argv[0], run_name="__main__")

    connected_at = [event for event, _ in events].index("socket.connect")
    assert not [entry for entry in events[connected_at:] if folder.name in str(entry)]


run_tests(globals())
