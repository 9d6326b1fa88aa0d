#!/usr/bin/env python3
"""Runs the example workstation against a stand-in for the server."""
import itertools
import os
import runpy
import signal
import socket
import subprocess
import sys
import tempfile
import time
from contextlib import contextmanager, suppress
from pathlib import Path
from threading import Thread

WORKSTATION = Path(__file__).resolve().parent.parent / "example/workstation.py"
TOOLS = Path("tools")
TOOLS.mkdir()


def add_tool(name, script, mode=0o755):
    (TOOLS / name).write_text(script)
    (TOOLS / name).chmod(mode)


add_tool("good", '#!/bin/sh\necho shape > "$1"\n')


@contextmanager
def session(folder, cores=None, stop=None):
    """Yields the server's end of a session that has started. Then it sends the workstation the
    signal `stop`, if there is one, and hangs up."""
    with socket.create_server(("127.0.0.1", 0)) as listener:
        address = f"127.0.0.1:{listener.getsockname()[1]}"
        command = [WORKSTATION, "--link", "10000", "--tools", TOOLS, address, folder, "a"]
        command += ["--cores", str(cores)] if cores else []
        with subprocess.Popen(command, stdout=subprocess.DEVNULL) as process:
            listener.settimeout(30)
            with listener.accept()[0] as connection, connection.makefile("rwb") as stream:
                connection.settimeout(30)
                assert f"cores {cores or 1}\n".encode() in stream and b"start\n" in stream
                yield stream
                if stop:
                    process.send_signal(stop)


def ask(stream, order):
    """Returns the first two words of the answer."""
    stream.write(f"{order}\n".encode())
    stream.flush()
    return stream.readline().decode().split()[:2]


def hang_up_at_start(listener):
    with listener.accept()[0] as connection, connection.makefile("rb") as stream:
        assert b"start\n" in stream


def new_folder():
    return Path(tempfile.mkdtemp(dir="."))


# A build that can't be run is reported as failed, and the next one still runs.
add_tool("no-interpreter", 'echo shape > "$1"\n')
add_tool("not-executable", "#!/bin/sh\n", mode=0o644)
add_tool("no-output", "#!/bin/sh\n")
add_tool("folder-output", '#!/bin/sh\nmkdir "$1"\n')
add_tool("killed", "#!/bin/sh\nkill -9 $$\n")
too_many_inputs = "good" + f" {'x' * 255}" * 30_000
broken = [tool.name for tool in TOOLS.iterdir() if tool.name != "good"]
for recipe in [*broken, "missing", "good/inner", too_many_inputs]:
    with session(new_folder()) as server:
        assert ask(server, f"build a {recipe}") == ["failed", "a"]
        assert ask(server, "build b good") == ["built", "b"]

# It runs one tool on each core. These note that they've started, and run until their input exists.
add_tool("wait", '#!/bin/sh\ntouch "$2.started"\nuntil [ -e "$2" ]; do sleep 0.02; done\n: > "$1"\n')


def expect_started(folder, names):
    deadline = time.monotonic() + 30
    while len(list(folder.glob("*.started"))) < len(names) and time.monotonic() < deadline:
        time.sleep(0.02)
    time.sleep(0.3)
    assert sorted(path.stem for path in folder.glob("*.started")) == list(names)


for cores in [None, 3]:
    folder, names, count = new_folder(), "abcdef", cores or 1
    with session(folder, cores) as server:
        server.write("".join(f"build {name}.out wait {name}\n" for name in names).encode())
        server.flush()
        expect_started(folder, names[:count])
        (folder / names[count - 1]).touch()
        assert server.readline().startswith(f"built {names[count - 1]}.out ".encode())
        expect_started(folder, names[: count + 1])
        assert ask(server, f"cancel {names[count]}.out") == ["failed", f"{names[count]}.out"]
        expect_started(folder, names[: count + 2])
    expect_started(folder, names[: count + 2])  # Nothing starts once the connection has ended.

# Wherever the connection breaks, a file is only put in place by a whole line that names it.
for line in [b"accept ab\n", b"complete ab 2 00\n"]:
    for size in range(len(line) + 1):
        folder = new_folder()
        with session(folder) as server:
            for name in ["a", "ab"]:
                assert ask(server, f"build {name} good") == ["built", name]
                assert ask(server, f"piece {name} 0 2 00\nx") == ["got", name]
            server.write(b"reject a\n" + line[:size])
        placed = [path.name for path in folder.iterdir() if path.is_file()]
        assert placed == (["ab"] if size == len(line) else []), line[:size]

# Nothing that a run leaves behind can change a file that has been checked. These tools start a
# helper, which waits until its input exists, and then writes to their output by handle and by name.
HELPER = """#!/bin/sh
exec 3> "$1"; echo shape >&3
(
  touch "$2.started"
  for _ in $(seq 1500); do [ -e "$2" ] || sleep 0.02; done
  echo spoiled >&3; mkdir -p "$(dirname "$1")"; echo spoiled >> "$1"
  touch "$2.ended"
) &
"""
add_tool("leaves-helper", HELPER)
add_tool("awaits-helper", HELPER + "wait\n")


def wait_for(path):
    deadline = time.monotonic() + 30
    while not path.exists():
        assert time.monotonic() < deadline
        time.sleep(0.02)


def release_helper(folder):
    (folder / "go").touch()
    wait_for(folder / "go.ended")


# The first run is stopped by a signal, or is sent these lines before the connection ends.
accepted = "accept a\ndone\n"
endings = [signal.SIGTERM, signal.SIGKILL, signal.SIGHUP, "", "cancel a\ndone\n", accepted]
deliveries = [("build a good", "accept a"), ("piece a 0 6 00\nshape", "complete a 6 00")]
spoiled = []
for case in itertools.product(endings, deliveries, ["before it's in place", "after"]):
    folder, (ending, (order, notice), moment) = new_folder(), case
    is_signal = isinstance(ending, signal.Signals)
    with session(folder, stop=ending if is_signal else None) as server:
        if ending == accepted:
            assert ask(server, "build a leaves-helper go") == ["built", "a"]
        else:
            server.write(b"build a awaits-helper go\n")
            server.flush()
        wait_for(folder / "go.started")
        server.write(b"" if is_signal else ending.encode())
    if ending == accepted:
        os.link(folder / "a", folder / "earlier")
    with session(folder) as server:
        assert ask(server, order)[0] in ("built", "got")
        if moment != "after":
            release_helper(folder)
        server.write(f"{notice}\ndone\n".encode())
    release_helper(folder)
    if any(path.read_text() != "shape\n" for path in [folder / "a", *folder.glob("earlier")]):
        spoiled.append(case)
assert not spoiled, spoiled

# A file can't be put where the next run would clear it away.
for name in [".unverified", ".unverified/a"]:
    command = [WORKSTATION, "--link", "10000", "--tools", TOOLS, "127.0.0.1:1", new_folder(), name]
    run = subprocess.run(command, capture_output=True, text=True)
    assert run.returncode == 2 and ".unverified" in run.stderr, run

# The server only waits a minute between lines, and one large file can take longer to read. So
# nothing in the folder is listed or opened between connecting and `start`.
folder = new_folder()
(folder / ".unverified/downloads").mkdir(parents=True)
for name in ["level.pak", ".unverified/downloads/a"]:
    (folder / name).write_text("held")
events = []
sys.addaudithook(lambda event, arguments: events.append((event, arguments)))
with socket.create_server(("127.0.0.1", 0)) as listener:
    address = f"127.0.0.1:{listener.getsockname()[1]}"
    sys.argv[1:] = ["--link", "10000", "--tools", str(TOOLS), address, str(folder), "a"]
    Thread(target=hang_up_at_start, args=[listener], daemon=True).start()
    with suppress(SystemExit):
        runpy.run_path(str(WORKSTATION), run_name="__main__")

connected_at = [event for event, _ in events].index("socket.connect")
assert not [entry for entry in events[connected_at:] if folder.name in str(entry)]
