#!/usr/bin/env python3
"""Runs the example workstation against the built server, with real tools, several at once."""
import os
import shutil
import subprocess
from pathlib import Path

EXAMPLE = Path(__file__).resolve().parent.parent / "example"
ADDRESS = f"127.0.0.1:{os.environ['PORT']}"
HULL = EXAMPLE / "tools/hull"

# Each tree is built from a hull, which is built from its own model and from shared materials.
files, recipes, wanted = Path("files"), [], []
(files / "shapes").mkdir(parents=True)
(files / "materials").write_text("rubber")
for n in range(4):
    model, hull, tree = f"{n}.obj", f"shapes/{n}.hull", f"shapes/{n}.tree"
    (files / model).write_text(f"model {n}")
    subprocess.run([HULL, files / hull, files / model, files / "materials"], check=True)
    subprocess.run([HULL, files / tree, files / hull], check=True)
    recipes += [f"{hull} hull 100 {model} materials", f"{tree} hull 100 {hull}"]
    wanted += [hull, tree]
Path("recipes").write_text("\n".join(recipes))


def start(name, script, speed=100, cores=1):
    tool = Path(f"{name}-tools/hull")
    tool.parent.mkdir()
    tool.write_text(f"#!/bin/sh\n{script}\n")
    tool.chmod(0o755)
    options = ["--link", "10000000", "--speed", str(speed), "--tools", tool.parent]
    options += ["--cores", str(cores)]
    command = [EXAMPLE / "workstation.py", *options, ADDRESS, name, *wanted]
    return name, subprocess.Popen(command, stdout=subprocess.PIPE, text=True)


def finish(name, process):
    """Checks every byte, and returns the first word of each line that the server sent."""
    output = process.communicate(timeout=100)[0]
    assert process.returncode == 0, output
    for file in wanted:
        assert Path(name, file).read_bytes() == (files / file).read_bytes(), (name, file)
    return [line.split()[0] for line in output.splitlines()]


command = [os.environ["PROGRAM"], "--listen", ADDRESS, "--files", files, "--recipes", "recipes"]
server = subprocess.Popen(command, stdout=subprocess.PIPE)
try:
    assert server.stdout.readline().startswith(b"listening")

    # This one has an old hull, and an unfinished download that goes bad partway and is too long.
    Path("resumed/.unverified/downloads/shapes").mkdir(parents=True)
    partial = (files / wanted[1]).read_bytes()[:1_000_000] + bytes(4_000_000)
    Path("resumed/.unverified/downloads", wanted[1]).write_bytes(partial)
    Path("resumed/shapes").mkdir()
    shutil.copy(files / wanted[2], Path("resumed", wanted[0]))

    stations = [
        start("good", f'exec "{HULL}" "$@"'),
        start("wrong", 'echo bent > "$1"'),
        start("hung", "exec sleep 100"),
        start("resumed", "exit 1", speed=0),
        start("cores", f'exec "{HULL}" "$@"', cores=4),
        start("hung-cores", "exec sleep 100", cores=4),
    ]
    good, wrong, hung, resumed, cores, hung_cores = [finish(*station) for station in stations]
    assert "build" in good and "reject" not in good, good
    assert "reject" in wrong and "accept" not in wrong, wrong
    assert "cancel" in hung and "accept" not in hung, hung
    assert "accept" in cores and "reject" not in cores, cores
    assert "cancel" in hung_cores and "accept" not in hung_cores, hung_cores
    assert resumed == ["plan"] + ["complete"] * 8 + ["done"], resumed

    shutil.rmtree("good-tools")
    assert finish(*start("good", "exit 1")) == ["plan", "done"]
finally:
    server.terminate()
assert server.wait(10) == 0
