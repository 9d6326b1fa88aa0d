"""What the scripts here and in slow/ share. It has no #! line, so it isn't run as one of them."""
import hashlib
import os
import subprocess
import sys
import tempfile
import time
import traceback
from contextlib import contextmanager
from pathlib import Path


def run_tests(namespace):
    """Runs each function whose name begins with test_, and exits with 1 if any fails."""
    failed = []
    for name, test in list(namespace.items()):
        if name.startswith("test_"):
            began = time.monotonic()
            try:
                test()
                print(f"{name} passed in {time.monotonic() - began:.1f} s", flush=True)
            except Exception:
                traceback.print_exc()
                failed.append(name)
    sys.exit(f"FAILED: {', '.join(failed)}" if failed else 0)


def new_folder(files={}):
    """Makes a folder inside the current one, with these names and contents."""
    folder = Path(tempfile.mkdtemp(dir=".")).resolve()
    for name, contents in files.items():
        (folder / name).parent.mkdir(parents=True, exist_ok=True)
        (folder / name).write_bytes(contents)
    return folder


def write_zeros(folder, sizes):
    """Makes a file of each name and size. They're holes, which take no room on the disk."""
    for name, size in sizes.items():
        with open(Path(folder, str(name)), "wb") as file:
            file.truncate(size)


def zeros_checksum(size):
    return hashlib.sha256(bytes(size)).hexdigest()


@contextmanager
def server_command(folder, recipes, port=0, program=None):
    """Yields the command that publishes the folder. By default it runs the program under test."""
    with tempfile.NamedTemporaryFile("w") as file:
        print(*recipes, sep="\n", file=file, flush=True)
        options = ["--listen", f"127.0.0.1:{port}", "--files", folder, "--recipes", file.name]
        yield [program or os.environ["PROGRAM"], *options]


@contextmanager
def serving(folder, recipes, **options):
    """Yields the host and port of a server that's listening, and expects it to stop cleanly."""
    with server_command(folder, recipes, **options) as command:
        server = subprocess.Popen(command, stdout=subprocess.PIPE, text=True)
        try:
            line = server.stdout.readline()
            assert line.startswith("listening"), line
            yield "127.0.0.1", int(line.rsplit(":", 1)[1])
        finally:
            server.terminate()
    assert server.wait(10) == 0
