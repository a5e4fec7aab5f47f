#!/usr/bin/env python3
"""Checks that a server with 64 MB can demolish and rebuild one house 130,000 times.

Each edit waits for the disk, so this can take minutes. After `stet build`:

    PYTHONPATH=test PROGRAM=tmp/main PORT=7000 python3 slow/rebuild.py
"""
import tempfile

from harness import Client, running_server

with tempfile.TemporaryDirectory() as folder, running_server(data=f"{folder}/data", memory="64M"):
    clerk = Client()
    clerk.ok("ADD Elm Ashby odd:1-19 none 0,0;100,0")
    clerk.ok("PLACE 1 10 left 3")
    for _ in range(130_000):
        clerk.ok("DEMOLISH 1 10 left 3")
        clerk.ok("PLACE 1 10 left")
    assert clerk.ok("SPLIT 1 40") == ["2", "3"]
    print("every edit was accepted")
