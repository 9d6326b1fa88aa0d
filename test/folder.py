#!/usr/bin/env python3
"""Checks what the example workstation does to its folder, against the built server."""
import os
import random
import shutil
import signal
import subprocess
import tempfile
import time
from contextlib import contextmanager
from pathlib import Path

EXAMPLE = Path(__file__).resolve().parent.parent / "example"


def new_folder(files={}):
    folder = Path(tempfile.mkdtemp(dir=".")).resolve()
    for name, contents in files.items():
        (folder / name).parent.mkdir(parents=True, exist_ok=True)
        (folder / name).write_bytes(contents)
    return folder


def new_tool(name, script):
    """Returns the folder that it's in."""
    folder = new_folder({name: script})
    (folder / name).chmod(0o755)
    return folder


def contents_of(folder):
    paths = [path for path in folder.rglob("*") if path.is_file()]
    return {path.relative_to(folder).as_posix(): path.read_bytes() for path in paths}


class Server:
    def __init__(self, address, files, tools):
        self.address, self.files, self.tools = address, files, tools

    def start(self, folder, *names, link=10_000_000, cores=1):
        options = ["--link", str(link), "--cores", str(cores), "--tools", self.tools]
        command = [EXAMPLE / "workstation.py", *options, self.address, folder, *names]
        return subprocess.Popen(command, stdout=subprocess.PIPE, stderr=subprocess.PIPE, text=True)

    def fetch(self, folder, *names, **options):
        return finish(self.start(folder, *names, **options))


def finish(run):
    """Returns the lines that it printed."""
    output, errors = run.communicate(timeout=100)
    assert run.returncode == 0 and not errors and output.endswith("done\n"), (output, errors)
    return output.splitlines()


@contextmanager
def serving(sources, recipes, tools=EXAMPLE / "tools"):
    """Publishes these files, and builds any others that the recipes name."""
    files = new_folder(sources)
    for name, tool, _, *inputs in map(str.split, recipes):
        if name not in sources:
            (files / name).parent.mkdir(parents=True, exist_ok=True)
            subprocess.run([tools / tool, name, *inputs], cwd=files, check=True)
    Path("recipes").write_text("\n".join(recipes))
    options = ["--listen", "127.0.0.1:0", "--files", files, "--recipes", "recipes"]
    with subprocess.Popen([os.environ["PROGRAM"], *options], stdout=subprocess.PIPE) as process:
        try:
            yield Server(process.stdout.readline().split()[-1].decode(), contents_of(files), tools)
        finally:
            process.terminate()


# An edited input is left as it is until it's asked for, and one that was lacking stays.
with serving({"car.obj": b"v 0 0 0"}, ["car.hull hull 100 car.obj"]) as server:
    mine = new_folder({"car.obj": b"my edits"})
    lines = server.fetch(mine, "car.hull")
    assert lines[0] == "plan 101 400 1 1" and "accept car.hull" in lines, lines
    assert contents_of(mine) == server.files | {"car.obj": b"my edits"}, "car.obj was replaced"
    server.fetch(mine, "car.obj")
    assert contents_of(mine) == server.files

    server.fetch(empty := new_folder(), "car.hull")
    assert contents_of(empty) == server.files

# So is an edited input that's built along the way.
recipes = ["car.mesh hull 100 car.obj", "car.hull hull 100 car.mesh"]
with serving({"car.obj": b"v 0 0 0"}, recipes) as server:
    edits = {"car.obj": b"my edits", "car.mesh": b"my other edits"}
    lines = server.fetch(mine := new_folder(edits), "car.hull")
    assert lines[0] == "plan 201 400 1 2", lines
    assert "accept car.mesh" in lines and "accept car.hull" in lines, lines
    assert contents_of(mine) == server.files | edits

# Whatever I hold, and however it's planned, only the files that I ask for change. This tool adds
# up its inputs, so any but the published ones get its build rejected.
SUM = new_tool("sum", b'#!/bin/sh\nout=$1; shift; printf %99999s "$(cat "$@" | cksum)" > "$out"')


def hold(rng, path, published, is_wanted):
    """Leaves something at the path, or in its way, or nothing."""
    elsewhere = new_folder({"file": b"my edits"})
    kinds = ["nothing", "published", "edited", "link", "broken link", "hard link", "linked folder"]
    kind = rng.choice(kinds + ([] if is_wanted else ["folder", "file for a folder"]))
    if kind not in ("nothing", "linked folder", "file for a folder"):
        path.parent.mkdir()
    match kind:
        case "published" | "edited":
            path.write_bytes(published if kind == "published" else b"my edits")
        case "link" | "broken link":
            path.symlink_to(elsewhere / ("file" if kind == "link" else "gone"))
        case "hard link":
            os.link(elsewhere / "file", path)
        case "linked folder":
            path.parent.symlink_to(elsewhere)
        case "folder":
            path.mkdir()
        case "file for a folder":
            path.parent.write_bytes(b"my edits")
    return kind, [path, path.parent, elsewhere / "file"]


def state_of(path):
    if not os.path.lexists(path):
        return None
    return path.lstat().st_ino, path.read_bytes() if path.is_file() else None


for seed in range(10):
    rng, names = random.Random(seed), [f"{n}/file" for n in range(9)]
    recipes = [f"{names[n]} sum 100 " + " ".join(rng.sample(names[:n], 2)) for n in range(3, 9)]
    with serving({name: name.encode() for name in names[:3]}, recipes, SUM) as server:
        for _ in range(4):
            mine, wanted, lacked, before = new_folder(), rng.sample(names[3:], 2), [], {}
            for name in names:
                kind, paths = hold(rng, mine / name, server.files[name], name in wanted)
                if kind == "nothing":
                    lacked.append(name)
                elif name not in wanted:
                    before |= {path: state_of(path) for path in paths}
                elif kind != "linked folder":
                    before[paths[-1]] = state_of(paths[-1])

            lines = server.fetch(mine, *wanted, link=10_000, cores=rng.choice([1, 3]))
            changed = [path for path, state in before.items() if state_of(path) != state]
            assert not changed, f"it changed {changed}"
            assert not any(line.startswith("reject") for line in lines), lines
            arrived = [n for n in lacked if f"complete {n}" in lines or f"accept {n}" in lines]
            assert all((mine / n).read_bytes() == server.files[n] for n in wanted + arrived)


@contextmanager
def paused_in_download(server, folder):
    """Yields a run that has some of level.hull, and lets it go on afterward."""
    run = server.start(folder, "level.hull")
    download, deadline = folder / ".unverified/downloads/level.hull", time.monotonic() + 30
    while not download.exists() or download.stat().st_size < 1_000_000:
        assert time.monotonic() < deadline
        time.sleep(0.002)
    run.send_signal(signal.SIGSTOP)
    try:
        yield run
    finally:
        run.send_signal(signal.SIGCONT)


# A second run in a folder waits for the first, and says so. One in another folder doesn't.
hulls = {"level.hull": os.urandom(500 << 20), "car.hull": b"car"}
with serving(hulls, [f"{name} hull 86400000" for name in hulls]) as server:
    for name, is_linked in [("car.hull", False), ("car.hull", True), ("level.hull", False)]:
        mine, link = new_folder(), new_folder() / "link"
        link.symlink_to(mine)
        with paused_in_download(server, mine) as first:
            second = server.start(link if is_linked else mine, name)
            notice = second.stderr.readline()
            server.fetch(new_folder(), "car.hull")
        finish(first)
        lines = finish(second)
        is_right = contents_of(mine) == {name: hulls[name] for name in ["level.hull", name]}
        assert is_right, "both runs said done, but a file is wrong"
        assert "waiting" in notice and (name == "car.hull" or lines == ["plan 0 0 0 0", "done"])
        shutil.rmtree(mine)

    # If the first is killed, the second carries on from its pieces.
    with paused_in_download(server, mine := new_folder()) as first:
        second = server.start(mine, "level.hull")
        assert "waiting" in second.stderr.readline()
        first.kill()
    assert int(finish(second)[0].split()[1]) < (500 << 20) // 10_000
    assert contents_of(mine) == {"level.hull": hulls["level.hull"]}
    shutil.rmtree(mine)

# However many runs share a folder, each ends well, and all of their files have the published bytes.
sources = {f"{n}.obj": os.urandom(3_000_000) for n in range(4)}
with serving(sources, [f"{n}.hull hull 100 {n}.obj" for n in range(4)]) as server:
    for seed in range(6):
        rng, parent, runs, asked_for = random.Random(seed), new_folder(), [], set()
        mine = parent / "new/mine"
        (parent / "link").symlink_to(mine)
        for _ in range(6):
            folder = rng.choice([mine, parent / "link", os.path.relpath(mine), f"{mine}/../mine/"])
            wanted = rng.sample(sorted(server.files), 2)
            runs.append(server.start(folder, *wanted, cores=rng.choice([1, 3])))
            asked_for.update(wanted)
            time.sleep(rng.choice([0, 0.02, 0.1]))
        outputs = [run.communicate(timeout=100) for run in runs]
        assert all(run.returncode == 0 for run in runs), outputs
        held = contents_of(mine)
        assert asked_for <= held.keys() and held.items() <= server.files.items()

# A killed run's tool doesn't hold up the next run, or spoil its file. This one opens its output,
# and sleeps for as many seconds as its model says.
SLOW = new_tool("hull", b"""#!/usr/bin/env python3
import sys, time
with open(sys.argv[1], "wb") as out:
    model = open(sys.argv[2], "rb").read()
    print("started", flush=True)
    time.sleep(int(model))
    out.write(model * 10_000_000)
""")
recipes, killed = ["x.hull hull 8000 m.obj"], []
with serving({"m.obj": b"8", "x.hull": b"8" * 10_000_000}, recipes, SLOW) as server:
    for stop in [signal.SIGTERM, signal.SIGKILL]:
        run = server.start(mine := new_folder(), "x.hull", link=1_000_000)
        assert "started\n" in run.stdout
        run.send_signal(stop)
        killed.append((mine, run))
with serving({"m.obj": b"1", "x.hull": b"1" * 10_000_000}, recipes, SLOW) as server:
    for mine, _ in killed:
        assert "accept x.hull" in server.fetch(mine, "x.hull", "m.obj", link=1_000_000)
        assert contents_of(mine) == server.files
    for mine, run in killed:
        run.communicate(timeout=100)  # Its output ends when its tool does.
        assert contents_of(mine) == server.files, "the old hull is back"
