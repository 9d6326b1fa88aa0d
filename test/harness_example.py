"""What the scripts that run the example workstation share."""
import subprocess
import time
from contextlib import contextmanager
from pathlib import Path

from harness import new_folder, serving

EXAMPLE = Path(__file__).resolve().parent.parent / "example"


def new_tools(scripts):
    """Makes a folder of tools, from their names and their text."""
    folder = new_folder({name: script.encode() for name, script in scripts.items()})
    for name in scripts:
        (folder / name).chmod(0o755)
    return folder


def contents_of(folder):
    paths = [path for path in folder.rglob("*") if path.is_file()]
    return {path.relative_to(folder).as_posix(): path.read_bytes() for path in paths}


def wait_until(condition):
    deadline = time.monotonic() + 30
    while not condition():
        assert time.monotonic() < deadline
        time.sleep(0.002)


def example_command(address, folder, *names, **options):
    """Each option is a flag of that name, unless it's None."""
    flags = [f"--{flag}={value}" for flag, value in options.items() if value is not None]
    return [str(EXAMPLE / "workstation.py"), *flags, "%s:%d" % address, str(folder), *names]


def finish(run, may_warn=False):
    """Expects a run to end with `done`, and returns the lines that it printed."""
    output, errors = run.communicate(timeout=100)
    assert run.returncode == 0 and output.endswith("done\n"), (output, errors)
    assert may_warn or not errors, errors
    return output.splitlines()


class Server:
    def __init__(self, address, files, tools):
        self.address, self.files, self.tools = address, files, tools

    def start(self, folder, *names, **options):
        """Starts a run of the example, with the server's own tools unless it's given others."""
        options = {"link": 10_000_000, "tools": self.tools} | options
        command = example_command(self.address, folder, *names, **options)
        return subprocess.Popen(command, stdout=subprocess.PIPE, stderr=subprocess.PIPE, text=True)

    def fetch(self, folder, *names, **options):
        return finish(self.start(folder, *names, **options))


@contextmanager
def publishing(files, recipes, tools=EXAMPLE / "tools"):
    """Yields a server that publishes these files, and any others that the recipes make."""
    folder = new_folder(files)
    for name, tool, _, *inputs in map(str.split, recipes):
        if name not in files:
            (folder / name).parent.mkdir(parents=True, exist_ok=True)
            subprocess.run([tools / tool, name, *inputs], cwd=folder, check=True)
    with serving(folder, recipes) as address:
        yield Server(address, contents_of(folder), tools)
