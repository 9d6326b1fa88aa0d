#!/usr/bin/env python3
"""Checks what the example workstation does to its folder, against the built server."""
import os
import subprocess
import tempfile
from contextlib import contextmanager
from pathlib import Path

EXAMPLE = Path(__file__).resolve().parent.parent / "example"


def new_folder(files={}):
    folder = Path(tempfile.mkdtemp(dir=".")).resolve()
    for name, contents in files.items():
        (folder / name).parent.mkdir(parents=True, exist_ok=True)
        (folder / name).write_bytes(contents)
    return folder


def contents_of(folder):
    paths = [path for path in folder.rglob("*") if path.is_file()]
    return {path.relative_to(folder).as_posix(): path.read_bytes() for path in paths}


class Server:
    def __init__(self, address, files, tools):
        self.address, self.files, self.tools = address, files, tools

    def start(self, folder, *names, link=10_000_000, cores=1):
        options = ["--link", str(link), "--cores", str(cores), "--tools", self.tools]
        command = [EXAMPLE / "workstation.py", *options, self.address, folder, *names]
        return subprocess.Popen(command, stdout=subprocess.PIPE, stderr=subprocess.PIPE, text=True)

    def fetch(self, folder, *names, **options):
        return finish(self.start(folder, *names, **options))


def finish(run):
    """Returns the lines that it printed."""
    output, errors = run.communicate(timeout=100)
    assert run.returncode == 0 and not errors and output.endswith("done\n"), (output, errors)
    return output.splitlines()


@contextmanager
def serving(sources, recipes, tools=EXAMPLE / "tools"):
    """Publishes these files, and builds any others that the recipes name."""
    files = new_folder(sources)
    for name, tool, _, *inputs in map(str.split, recipes):
        if name not in sources:
            (files / name).parent.mkdir(parents=True, exist_ok=True)
            subprocess.run([tools / tool, name, *inputs], cwd=files, check=True)
    Path("recipes").write_text("\n".join(recipes))
    options = ["--listen", "127.0.0.1:0", "--files", files, "--recipes", "recipes"]
    with subprocess.Popen([os.environ["PROGRAM"], *options], stdout=subprocess.PIPE) as process:
        try:
            yield Server(process.stdout.readline().split()[-1].decode(), contents_of(files), tools)
        finally:
            process.terminate()


# An edited input is left as it is until it's asked for, and one that was lacking stays.
with serving({"car.obj": b"v 0 0 0"}, ["car.hull hull 100 car.obj"]) as server:
    mine = new_folder({"car.obj": b"my edits"})
    lines = server.fetch(mine, "car.hull")
    assert lines[0] == "plan 101 400 1 1" and "accept car.hull" in lines, lines
    assert contents_of(mine) == server.files | {"car.obj": b"my edits"}, "car.obj was replaced"
    server.fetch(mine, "car.obj")
    assert contents_of(mine) == server.files

    server.fetch(empty := new_folder(), "car.hull")
    assert contents_of(empty) == server.files

# So is an edited input that's built along the way.
recipes = ["car.mesh hull 100 car.obj", "car.hull hull 100 car.mesh"]
with serving({"car.obj": b"v 0 0 0"}, recipes) as server:
    edits = {"car.obj": b"my edits", "car.mesh": b"my other edits"}
    lines = server.fetch(mine := new_folder(edits), "car.hull")
    assert lines[0] == "plan 201 400 1 2", lines
    assert "accept car.mesh" in lines and "accept car.hull" in lines, lines
    assert contents_of(mine) == server.files | edits
