#!/usr/bin/env python3
"""An example workstation, which brings the named files in a folder up to date.

A tool is run as `TOOLS/NAME OUTPUT INPUT...`. Unverified files stay in the folder's .unverified/,
and so does the published copy of an input that you hold and didn't ask for.
"""
import argparse
import fcntl
import hashlib
import os
import queue
import shutil
import socket
import subprocess
import sys
import threading
import time
import uuid
from pathlib import Path

PIECE_SIZE = 65536
UNVERIFIED = ".unverified"


def inside(folder, name):
    if name.startswith("/") or ".." in name.split("/"):
        sys.exit(f"the server sent an unsafe name: {name}")
    return folder / name


def to_write(folder, name):
    path = inside(folder, name)
    path.parent.mkdir(parents=True, exist_ok=True)
    return path


def is_vacant(path):
    """Whether nothing is there, not even a broken link, and no file is in its folder's way."""
    return not os.path.lexists(path) and (path.parent.is_dir() or is_vacant(path.parent))


def pieces(path):
    with open(path, "rb") as file:
        yield from iter(lambda: file.read(PIECE_SIZE), b"")


def checksum(chunks):
    digest = hashlib.sha256()
    for chunk in chunks:
        digest.update(chunk)
    return digest.hexdigest()


def files_in(folder):
    """Yields each name and path, apart from those that the protocol can't carry."""
    for path in folder.rglob("*"):
        name = path.relative_to(folder).as_posix()
        if path.is_file() and name.isprintable() and " " not in name and len(name.encode()) < 256:
            yield name, path


def wait_for_turn(folder):
    """Locks the folder until this process ends, however it does. Tools don't inherit the lock."""
    folder.mkdir(parents=True, exist_ok=True)
    lock = os.open(folder, os.O_RDONLY)
    try:
        fcntl.flock(lock, fcntl.LOCK_EX | fcntl.LOCK_NB)
    except BlockingIOError:
        print(f"waiting for another run in {folder} to end", file=sys.stderr)
        fcntl.flock(lock, fcntl.LOCK_EX)


class Workstation:
    def __init__(self, folder, tools, wanted):
        self.folder, self.tools, self.wanted = folder, tools, wanted
        self.unverified = folder / UNVERIFIED
        self.downloads = self.unverified / "downloads"
        # An earlier run's tools may still be writing, so each run builds in a folder of its own.
        self.scratch = self.unverified / "builds" / uuid.uuid4().hex
        self.outputs, self.builds = self.scratch / "outputs", self.scratch / "copies"
        self.stand_ins = {}  # the published copy of each input whose place is taken
        self.orders = queue.Queue()
        self.sending = threading.Lock()
        self.starting = threading.Lock()  # guards the three fields below
        self.canceled = set()
        self.running = {}
        self.has_stopped = False

    def connect(self, address):
        host, port = address.rsplit(":", 1)
        self.socket = socket.create_connection((host, int(port)))
        self.socket.setsockopt(socket.IPPROTO_TCP, socket.TCP_NODELAY, 1)

    def send(self, line):
        with self.sending:
            self.socket.sendall(f"{line}\n".encode())

    def holdings(self):
        for name, path in files_in(self.folder):
            if not name.startswith(f"{UNVERIFIED}/"):
                yield f"have {name} {checksum(pieces(path))}"
        for name, path in files_in(self.downloads):
            for index, piece in enumerate(pieces(path)):
                yield f"part {name} {index * PIECE_SIZE} {checksum([piece])}"

    def build(self, name, tool, *inputs):
        output, began = to_write(self.outputs, name), time.monotonic()
        paths = [self.stand_ins.get(i) or inside(self.folder, i) for i in inputs]
        command = [inside(self.tools, tool), output, *paths]
        with self.starting:
            if name in self.canceled or self.has_stopped:
                return
            process = self.running[name] = subprocess.Popen(command)
        if process.wait() != 0:
            return self.send(f"failed {name}")
        # A program that the tool started can outlive it, so it's a copy that's checked and kept.
        result = checksum(pieces(shutil.copy(output, to_write(self.builds, name))))
        output.unlink()
        self.send(f"built {name} {result} {round((time.monotonic() - began) * 1000)}")

    def run_builds(self):
        for name, *recipe in iter(self.orders.get, None):
            try:
                self.build(name, *recipe)
            except OSError:
                self.send(f"failed {name}")

    def cancel(self, name):
        with self.starting:
            self.canceled.add(name)
            if name in self.running:
                self.running[name].kill()

    def stop(self):
        with self.starting:
            self.has_stopped = True
            for process in self.running.values():
                process.kill()

    def save_piece(self, name, offset, contents):
        file = os.open(to_write(self.downloads, name), os.O_WRONLY | os.O_CREAT, 0o666)
        written = os.pwrite(file, contents, offset)
        os.close(file)
        self.send(f"got {name} {offset} {checksum([contents[:written]])}")

    def put_in_place(self, name, verified):
        """An edited file looks just like an old one, so only one that was asked for is replaced."""
        if name in self.wanted or is_vacant(inside(self.folder, name)):
            verified.replace(to_write(self.folder, name))
        else:
            self.stand_ins[name] = verified

    def follow_orders(self, core_count):
        """Returns whether every file has arrived."""
        for _ in range(core_count):
            threading.Thread(target=self.run_builds, daemon=True).start()
        stream = self.socket.makefile("rb")
        for line in stream:
            if not line.endswith(b"\n"):
                break  # What's left of a broken line may name another file.
            words = line.decode().rstrip("\n").split(" ")
            if words[0] != "piece":
                print(*words[:2] if words[0] == "complete" else words, flush=True)
            match words:
                case ["piece", name, offset, size, _]:
                    self.save_piece(name, int(offset), stream.read(int(size)))
                case ["complete", name, size, _]:
                    os.truncate(inside(self.downloads, name), int(size))
                    self.put_in_place(name, inside(self.downloads, name))
                case ["build", *order]:
                    self.orders.put(order)
                case ["accept", name]:
                    self.put_in_place(name, inside(self.builds, name))
                case ["cancel", name]:
                    self.cancel(name)
                case ["done"]:
                    shutil.rmtree(self.unverified, ignore_errors=True)
                    return True
        return False


def main():
    parser = argparse.ArgumentParser(description=__doc__)
    parser.add_argument("server", help="HOST:PORT")
    parser.add_argument("folder", type=Path)
    parser.add_argument("names", nargs="+")
    parser.add_argument("--link", type=int, required=True, help="bytes per second")
    parser.add_argument("--speed", type=int, default=100, help="percent of the reference machine")
    parser.add_argument("--cores", type=int, default=1, choices=range(1, 257), metavar="1..256")
    parser.add_argument("--tools", type=Path, required=True)
    options = parser.parse_args()
    if any(name.split("/")[0] == UNVERIFIED for name in options.names):
        parser.error(f"no file can be kept in {UNVERIFIED}")

    station = Workstation(options.folder.resolve(), options.tools.resolve(), set(options.names))
    wait_for_turn(station.folder)
    shutil.rmtree(station.scratch.parent, ignore_errors=True)  # Earlier runs' builds are no use.
    holdings = list(station.holdings())  # This can take longer than the server would wait.
    station.connect(options.server)
    station.send(f"link {options.link}\nspeed {options.speed}\ncores {options.cores}")
    for line in holdings:
        station.send(line)
    for name in options.names:
        station.send(f"want {name}")
    station.send("start")
    try:
        sys.exit(0 if station.follow_orders(options.cores) else 1)
    finally:
        station.stop()


if __name__ == "__main__":
    main()
