"""Starts the built server and talks to it, for the scripts in this folder.

The test runner starts each of those in an empty folder, and sets PROGRAM and PORT.
"""
import os
import socket
import subprocess
from concurrent.futures import ThreadPoolExecutor
from contextlib import contextmanager

PORT = int(os.environ["PORT"])


@contextmanager
def running_server(before_start=None, data="data", memory=None):
    command = [os.environ["PROGRAM"], "--listen", f"127.0.0.1:{PORT}", "--data", data]
    env = {**os.environ, "STET_MEMORY": memory} if memory else None
    server = subprocess.Popen(command, stdout=subprocess.PIPE, preexec_fn=before_start, env=env)
    try:
        assert server.stdout.readline().startswith(b"listening")
        yield server
    finally:
        server.kill()
        server.wait()


class Client:
    def __init__(self):
        self.socket = socket.create_connection(("127.0.0.1", PORT), timeout=120)
        self.input = self.socket.makefile(encoding="utf-8")

    def read_until(self, *last_words):
        lines = []
        while not lines or lines[-1].split()[0] not in last_words:
            lines.append(self.input.readline().rstrip())
            assert lines[-1], "the connection was closed"
        return lines

    def ask(self, request):
        self.socket.sendall(f"{request}\n".encode())
        return self.read_until("OK", "ERR")

    def ok(self, request):
        """Returns the words after OK."""
        status, *words = self.ask(request)[-1].split()
        assert status == "OK", (request[:80], words)
        return words


def run_at_once(requests, clerks=50):
    """Shares the requests among the clerks, and expects each to be accepted."""
    def work(first):
        clerk = Client()
        for request in requests[first::clerks]:
            clerk.ok(request)

    with ThreadPoolExecutor(clerks) as pool:
        list(pool.map(work, range(clerks)))
