#!/usr/bin/env python3
"""Checks that edits which add no house or id never use up the built server's memory."""
from concurrent.futures import ThreadPoolExecutor

from harness import Client, data_folder, new_server, run_at_once, running_server, zigzag_road


def long_names(n):
    """A street and a town of 117 bytes each."""
    return f"{n:S>117} {n:T>117}"


def build_a_crowded_street():
    assert Client().ok("ADD Elm Ashby mixed:1-9000 none 0,0;9000,0") == ["1"]
    run_at_once([f"PLACE 1 {at} left {at + 1}" for at in range(9000)])


def changes(count):
    """The first lines of the changes that come after that."""
    return [f"CHANGE {9002 + n}" for n in range(count)]


def assign_it_over_and_over():
    build_a_crowded_street()
    clerk, subscriber = Client(), Client()
    assert subscriber.ok("WATCH 0,0 5,0") == ["9001"]
    for n in range(40):
        clerk.ok(f"ASSIGN 1 {long_names(n)}")
        assert subscriber.read_until("END")[0] == f"CHANGE {9002 + n}"


def repeat_each_edit():
    """Twenty clerks make each edit that adds no house or id, over and over, and then the others."""
    def work(n):
        clerk = Client()
        street, town = long_names(n).split()
        [road] = clerk.ok(f"ADD {street} {town} odd:1-9 none {zigzag_road(5 * n)}")
        clerk.ok(f"PLACE {road} 0 left 1")
        for there_and_back in [
            [f"DEMOLISH {road} 0 left 1", f"PLACE {road} 0 left"],
            [f"REMOVE {road} 0 left 1", f"PLACE {road} 0 left 1"],
            [f"RANGE {road} left odd:1-11", f"RANGE {road} left odd:1-9"],
            [f"RENAME {street} {town} Oak", f"ASSIGN {road} {street} {town}"],
        ]:
            for request in there_and_back * 250:
                clerk.ok(request)
        near, far = clerk.ok(f"SPLIT {road} 40")
        clerk.ok(f"REVERSE {near}")
        clerk.ok(f"JOIN {near} {far}")

    with ThreadPoolExecutor(20) as pool:
        list(pool.map(work, range(20)))


def fill_the_memory():
    clerk = Client()
    for n in range(1, 20_000):
        if (reply := clerk.ask(f"ADD Fill{n} Ashby none none {zigzag_road(-5 * n)}")) != [f"OK {n}"]:
            break
    assert reply == ["ERR unsaved"]


def assign_past_a_stalled_subscriber():
    """Each change is megabytes, and clerks make them at once. Only a subscriber who lags is reset."""
    build_a_crowded_street()
    prompt, stalled = Client(), Client()
    prompt.ok("WATCH 0,0 5,0")
    stalled.ok("WATCH 0,0 9000,0")
    with ThreadPoolExecutor(1) as pool:
        heard = pool.submit(lambda: [prompt.read_until("END")[0] for _ in range(40)])
        run_at_once([f"ASSIGN 1 {long_names(n)}" for n in range(40)], clerks=4)
        assert heard.result() == changes(40)

    while (news := stalled.read_until("END"))[0].startswith("CHANGE"):
        pass
    assert news == ["RESET 9041", *Client().ask("VIEW 0,0 9000,0")[:-1], "END"]


def assign_while_watching():
    """Six clerks each watch, and send five large edits in one go. Each hears of all thirty."""
    def hear_all(client):
        heard = []
        while "CHANGE 9031" not in heard:
            heard += client.read_until("END")
            assert not any(line.startswith(("RESET", "ERR")) for line in heard)
        assert [line for line in heard if line.startswith("CHANGE")] == changes(30)

    build_a_crowded_street()
    listener, *clerks = [Client() for _ in range(7)]
    for client in [listener, *clerks]:
        client.ok("WATCH 0,0 5,0")
    for i, clerk in enumerate(clerks):
        clerk.socket.sendall("".join(f"ASSIGN 1 {long_names(5 * i + n)}\n" for n in range(5)).encode())
    with ThreadPoolExecutor(7) as pool:
        list(pool.map(hear_all, [listener, *clerks]))


for check in [assign_it_over_and_over, assign_past_a_stalled_subscriber, assign_while_watching]:
    with new_server(memory="128M"):
        check()

# This map leaves only a few megabytes free.
with data_folder() as full_map:
    with running_server(full_map, memory="32M"):
        fill_the_memory()

    with running_server(full_map, memory="36M"):
        repeat_each_edit()
