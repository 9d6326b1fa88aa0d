#!/usr/bin/env python3
"""An example workstation, which brings the named files in a folder up to date.

A tool is run as `TOOLS/NAME OUTPUT INPUT...`. Unverified files stay in the folder's .unverified/,
and so does the published copy of an input that you hold and didn't ask for.
"""
import argparse
import fcntl
import hashlib
import os
import queue
import shutil
import socket
import subprocess
import sys
import threading
import time
import uuid
from pathlib import Path

PIECE_SIZE = 65536
UNVERIFIED = ".unverified"


def inside(folder, name):
    if name.startswith("/") or ".." in name.split("/"):
        sys.exit(f"the server sent an unsafe name: {name}")
    return folder / name


def to_write(folder, name):
    path = inside(folder, name)
    path.parent.mkdir(parents=True, exist_ok=True)
    return path


def is_vacant(path):
    """Whether nothing is there, not even a broken link, and no file is in its folder's way."""
    return not os.path.lexists(path) and (path.parent.is_dir() or is_vacant(path.parent))


def pieces(path):
    with open(path, "rb") as file:
        yield from iter(lambda: file.read(PIECE_SIZE), b"")


def checksum(chunks):
    digest = hashlib.sha256()
    for chunk in chunks:
        digest.update(chunk)
    return digest.hexdigest()


def files_in(folder):
    """Yields each name and path, apart from those that the protocol can't carry."""
    for path in folder.rglob("*"):
        name = path.relative_to(folder).as_posix()
        if path.is_file() and name.isprintable() and " " not in name and len(name.encode()) < 256:
            yield name, path


class Folder:
    """The user's files, and those in .unverified/ that aren't yet fit to join them."""

    def __init__(self, root, wanted):
        self.root, self.wanted = root, set(wanted)
        self.unverified = root / UNVERIFIED
        self.downloads = self.unverified / "downloads"
        self.builds = self.unverified / "builds"
        # An earlier run's tools may still be writing, so each run builds in a folder of its own.
        this_run = self.builds / uuid.uuid4().hex
        self.outputs = this_run / "outputs"  # what the tools write
        self.copies = this_run / "copies"  # of those, which are checked and put in place
        self.stand_ins = {}  # the published copy of each input whose place is taken

    def take_turn(self):
        """Waits for other runs to end, and clears away their builds. The lock lasts until this
        process ends, however it does, and tools don't inherit it."""
        self.root.mkdir(parents=True, exist_ok=True)
        lock = os.open(self.root, os.O_RDONLY)
        try:
            fcntl.flock(lock, fcntl.LOCK_EX | fcntl.LOCK_NB)
        except BlockingIOError:
            print(f"waiting for another run in {self.root} to end", file=sys.stderr)
            fcntl.flock(lock, fcntl.LOCK_EX)
        shutil.rmtree(self.builds, ignore_errors=True)

    def held_files(self):
        for name, path in files_in(self.root):
            if not name.startswith(f"{UNVERIFIED}/"):
                yield name, checksum(pieces(path))

    def held_pieces(self):
        for name, path in files_in(self.downloads):
            for index, piece in enumerate(pieces(path)):
                yield name, index * PIECE_SIZE, checksum([piece])

    def save_piece(self, name, offset, contents):
        """Returns the checksum of what was saved."""
        file = os.open(to_write(self.downloads, name), os.O_WRONLY | os.O_CREAT, 0o666)
        written = os.pwrite(file, contents, offset)
        os.close(file)
        return checksum([contents[:written]])

    def input_path(self, name):
        return self.stand_ins.get(name) or inside(self.root, name)

    def output_path(self, name):
        return to_write(self.outputs, name)

    def copy_output(self, name):
        """Returns the copy's checksum. A program that the tool started can't change the copy."""
        output = inside(self.outputs, name)
        result = checksum(pieces(shutil.copy(output, to_write(self.copies, name))))
        output.unlink()
        return result

    def place_download(self, name, size):
        os.truncate(inside(self.downloads, name), size)
        self.put_in_place(name, inside(self.downloads, name))

    def place_build(self, name):
        self.put_in_place(name, inside(self.copies, name))

    def put_in_place(self, name, verified):
        """An edited file looks just like an old one, so only one that was asked for is replaced."""
        if name in self.wanted or is_vacant(inside(self.root, name)):
            verified.replace(to_write(self.root, name))
        else:
            self.stand_ins[name] = verified

    def discard_unverified(self):
        shutil.rmtree(self.unverified, ignore_errors=True)


class Tools:
    """Starts and stops the tools' processes, for several threads at once."""

    def __init__(self, root):
        self.root = root
        self.lock = threading.Lock()  # guards the three fields below
        self.processes = {}
        self.canceled = set()
        self.has_stopped = False

    def start(self, name, tool, paths):
        """Returns the process that builds the file, or None if it's no longer to be built."""
        command = [inside(self.root, tool), *paths]
        with self.lock:
            if name in self.canceled or self.has_stopped:
                return None
            self.processes[name] = subprocess.Popen(command)
            return self.processes[name]

    def cancel(self, name):
        with self.lock:
            self.canceled.add(name)
            if name in self.processes:
                self.processes[name].kill()

    def stop(self):
        with self.lock:
            self.has_stopped = True
            for process in self.processes.values():
                process.kill()


class Workstation:
    """Speaks the protocol, from the request to `done`."""

    def __init__(self, folder, tools, link, speed, cores):
        self.folder, self.tools = folder, tools
        self.link, self.speed, self.cores = link, speed, cores
        self.orders = queue.Queue()
        self.send_lock = threading.Lock()
        self.socket = None

    def fetch(self, address, names):
        """Returns whether every file has arrived."""
        # Reading the folder can take longer than the server would wait, so it comes first.
        request = list(self.request_lines(names))
        self.connect(address)
        for line in request:
            self.send(line)
        for _ in range(self.cores):
            threading.Thread(target=self.run_builds, daemon=True).start()
        try:
            return self.follow_server()
        finally:
            self.tools.stop()

    def request_lines(self, names):
        yield from [f"link {self.link}", f"speed {self.speed}", f"cores {self.cores}"]
        for name, result in self.folder.held_files():
            yield f"have {name} {result}"
        for name, offset, result in self.folder.held_pieces():
            yield f"part {name} {offset} {result}"
        for name in names:
            yield f"want {name}"
        yield "start"

    def connect(self, address):
        host, port = address.rsplit(":", 1)
        self.socket = socket.create_connection((host, int(port)))
        self.socket.setsockopt(socket.IPPROTO_TCP, socket.TCP_NODELAY, 1)

    def send(self, line):
        with self.send_lock:
            self.socket.sendall(f"{line}\n".encode())

    def follow_server(self):
        stream = self.socket.makefile("rb")
        for line in stream:
            if not line.endswith(b"\n"):
                break  # What's left of a broken line may name another file.
            words = line.decode().rstrip("\n").split(" ")
            if words[0] != "piece":
                print(*words[:2] if words[0] == "complete" else words, flush=True)
            match words:
                case ["piece", name, offset, size, _]:
                    result = self.folder.save_piece(name, int(offset), stream.read(int(size)))
                    self.send(f"got {name} {offset} {result}")
                case ["complete", name, size, _]:
                    self.folder.place_download(name, int(size))
                case ["build", *order]:
                    self.orders.put(order)
                case ["accept", name]:
                    self.folder.place_build(name)
                case ["reject", _]:
                    pass  # Its copy is never used or put in place, and is discarded at `done`.
                case ["cancel", name]:
                    self.tools.cancel(name)
                case ["done"]:
                    self.folder.discard_unverified()
                    return True
                case _:
                    pass  # A `plan` needs no answer, and the server hangs up after an `error`.
        return False

    def run_builds(self):
        while True:
            name, tool, *inputs = self.orders.get()
            try:
                self.build(name, tool, inputs)
            except OSError:
                self.send(f"failed {name}")

    def build(self, name, tool, inputs):
        output, began = self.folder.output_path(name), time.monotonic()
        process = self.tools.start(name, tool, [output, *map(self.folder.input_path, inputs)])
        if process is None:
            return
        if process.wait() != 0:
            return self.send(f"failed {name}")
        result = self.folder.copy_output(name)
        self.send(f"built {name} {result} {round((time.monotonic() - began) * 1000)}")


def main():
    parser = argparse.ArgumentParser(description=__doc__)
    parser.add_argument("server", help="HOST:PORT")
    parser.add_argument("folder", type=Path)
    parser.add_argument("names", nargs="+")
    parser.add_argument("--link", type=int, required=True, help="bytes per second")
    parser.add_argument("--speed", type=int, default=100, help="percent of the reference machine")
    parser.add_argument("--cores", type=int, default=1, choices=range(1, 257), metavar="1..256")
    parser.add_argument("--tools", type=Path, required=True)
    options = parser.parse_args()
    if any(name.split("/")[0] == UNVERIFIED for name in options.names):
        parser.error(f"no file can be kept in {UNVERIFIED}")

    folder, tools = Folder(options.folder.resolve(), options.names), Tools(options.tools.resolve())
    folder.take_turn()
    station = Workstation(folder, tools, options.link, options.speed, options.cores)
    sys.exit(0 if station.fetch(options.server, options.names) else 1)


if __name__ == "__main__":
    main()
