#!/usr/bin/env python3
"""Checks that a client who keeps reading one message slowly is closed after ten minutes.

A scenario's client always reads all that it's sent, so this runs in real time. After `stet build`:

    python3 slow/reader.py
"""
import sys
import time
from pathlib import Path

sys.path.append(str(Path(__file__).resolve().parents[1] / "test"))
from harness import Client, new_server, straight_road


def draw_a_large_map(client):
    """A view of it has 60 MB, which is over a quarter of an hour's reading."""
    for y in range(17_000):
        client.ok(f"ADD Street{y} Ashby none none {straight_road(99_000_000 + y, west=99_000_000)}")


def seconds_until_closed(client):
    start = time.monotonic()
    client.socket.sendall(b"VIEW 0,0 100000000,100000000\n")
    try:
        while time.monotonic() - start < 780 and client.socket.recv(64_000):
            time.sleep(1)
    except ConnectionResetError:
        pass
    return time.monotonic() - start


with new_server():
    reader = Client()
    draw_a_large_map(reader)
    seconds = seconds_until_closed(reader)

    # The client goes on for a little, with what the network had already taken.
    assert 600 <= seconds < 780, seconds
    print(f"closed after {seconds:.0f} s")
