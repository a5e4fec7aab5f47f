"""Starts the built server and talks to it, for the scripts in test/ and slow/.

The test runner sets PROGRAM and PORT. A script that's run by hand uses what `stet build` wrote, on a
free port.
"""
import os
import socket
import subprocess
import tempfile
from concurrent.futures import ThreadPoolExecutor
from contextlib import contextmanager
from pathlib import Path


def free_port():
    with socket.create_server(("127.0.0.1", 0)) as listener:
        return listener.getsockname()[1]


PROGRAM = os.environ.get("PROGRAM") or Path(__file__).resolve().parents[1] / "tmp" / "main"
PORT = int(os.environ.get("PORT") or free_port())


@contextmanager
def data_folder():
    """Gives a path for a map to be kept in, and removes the map afterward."""
    with tempfile.TemporaryDirectory() as parent:
        yield Path(parent) / "data"


@contextmanager
def running_server(data, memory=None, before_start=None):
    """Runs the server on the map in that folder, and kills it afterward."""
    command = [PROGRAM, "--listen", f"127.0.0.1:{PORT}", "--data", data]
    env = {**os.environ, "STET_MEMORY": memory} if memory else None
    server = subprocess.Popen(command, stdout=subprocess.PIPE, preexec_fn=before_start, env=env)
    try:
        assert server.stdout.readline().startswith(b"listening")
        yield server
    finally:
        server.kill()
        server.wait()


@contextmanager
def new_server(**options):
    """The same, on an empty map."""
    with data_folder() as data, running_server(data, **options):
        yield


class Client:
    def __init__(self):
        self.socket = socket.create_connection(("127.0.0.1", PORT), timeout=120)
        self.input = self.socket.makefile(encoding="utf-8")

    def read_until(self, *last_words):
        lines = []
        while not lines or lines[-1].split()[0] not in last_words:
            lines.append(self.input.readline().rstrip())
            assert lines[-1], "the connection was closed"
        return lines

    def ask(self, request):
        self.socket.sendall(f"{request}\n".encode())
        return self.read_until("OK", "ERR")

    def ok(self, request):
        """Returns the words after OK."""
        status, *words = self.ask(request)[-1].split()
        assert status == "OK", (request[:80], words)
        return words


def run_at_once(requests, clerks=50):
    """Shares the requests among the clerks, and expects each to be accepted."""
    def work(first):
        clerk = Client()
        for request in requests[first::clerks]:
            clerk.ok(request)

    with ThreadPoolExecutor(clerks) as pool:
        list(pool.map(work, range(clerks)))


def zigzag_road(y, west=0):
    """The points of a road that goes 19,900 meters east. There are 200, which is the limit."""
    return ";".join(f"{west + 100 * i},{y + i % 2}" for i in range(200))


def straight_road(y, west=0):
    """The points of a road that goes 199 meters east, with one at each meter."""
    return ";".join(f"{west + i},{y}" for i in range(200))
