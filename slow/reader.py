#!/usr/bin/env python3
"""Checks that a client who keeps reading one message slowly is closed after ten minutes.

A scenario's client always reads all that it's sent, so this runs in real time. After `stet build`:

    python3 slow/reader.py tmp/main 7000
"""
import socket
import subprocess
import sys
import tempfile
import time

PROGRAM, PORT = sys.argv[1], int(sys.argv[2])


def draw_a_large_map(client):
    """A view of it has 60 MB, which is over a quarter of an hour's reading."""
    replies = client.makefile()
    for y in range(17_000):
        points = ";".join(f"{99_000_000 + x},{99_000_000 + y}" for x in range(200))
        client.sendall(f"ADD Street{y} Ashby none none {points}\n".encode())
        assert replies.readline().startswith("OK")


def seconds_until_closed(client):
    start = time.monotonic()
    client.sendall(b"VIEW 0,0 100000000,100000000\n")
    try:
        while time.monotonic() - start < 780 and client.recv(64_000):
            time.sleep(1)
    except ConnectionResetError:
        pass
    return time.monotonic() - start


with tempfile.TemporaryDirectory() as folder:
    command = [PROGRAM, "--listen", f"127.0.0.1:{PORT}", "--data", f"{folder}/data"]
    server = subprocess.Popen(command, stdout=subprocess.PIPE)
    try:
        assert server.stdout.readline().startswith(b"listening")
        client = socket.create_connection(("127.0.0.1", PORT), timeout=120)
        draw_a_large_map(client)
        seconds = seconds_until_closed(client)

        # The client goes on for a little, with what the network had already taken.
        assert 600 <= seconds < 780, seconds
        print(f"closed after {seconds:.0f} s")
    finally:
        server.kill()
        server.wait()
