#!/usr/bin/env python3
"""Checks that edits which add no house or id never use up the built server's memory."""
from harness import Client, run_at_once, running_server


def long_names(n):
    """A street and a town of 117 bytes each."""
    return f"{n:S>117} {n:T>117}"


def build_a_crowded_street():
    assert Client().ok("ADD Elm Ashby mixed:1-9000 none 0,0;9000,0") == ["1"]
    run_at_once([f"PLACE 1 {at} left {at + 1}" for at in range(9000)])


def assign_it_over_and_over():
    build_a_crowded_street()
    clerk, subscriber = Client(), Client()
    assert subscriber.ok("WATCH 0,0 5,0") == ["9001"]
    for n in range(40):
        clerk.ok(f"ASSIGN 1 {long_names(n)}")
        assert subscriber.read_until("END")[0] == f"CHANGE {9002 + n}"


for memory, check in [
    ("128M", assign_it_over_and_over),
]:
    with running_server(data=check.__name__, memory=memory):
        check()
