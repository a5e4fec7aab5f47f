#!/usr/bin/env python3
"""Checks that a server with 64 MB can demolish and rebuild one house 130,000 times.

Each edit waits for the disk, so this can take minutes. After `stet build`:

    python3 slow/rebuild.py
"""
import sys
from pathlib import Path

sys.path.append(str(Path(__file__).resolve().parents[1] / "test"))
from harness import Client, new_server

with new_server(memory="64M"):
    clerk = Client()
    clerk.ok("ADD Elm Ashby odd:1-19 none 0,0;100,0")
    clerk.ok("PLACE 1 10 left 3")
    for _ in range(130_000):
        clerk.ok("DEMOLISH 1 10 left 3")
        clerk.ok("PLACE 1 10 left")
    assert clerk.ok("SPLIT 1 40") == ["2", "3"]
    print("every edit was accepted")
