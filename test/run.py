#!/usr/bin/env python3
"""Tries the built server with older maps, many clerks at once, a kill, the largest street, the
longest run, the busiest junction, the most widely shared range, the largest erasure and too many
clients. Each check has a map of its own, so they can run in any order.
"""
import resource
import tarfile
from pathlib import Path

from harness import Client, data_folder, new_server, run_at_once, running_server, straight_road, zigzag_road

WHOLE_MAP = "-100000000,-100000000 100000000,100000000"


def houses(lines):
    return [line.split() for line in lines if line.startswith("HOUSE")]


def crowd_one_street():
    [elm] = Client().ok("ADD Elm Ashby odd:1-199 even:2-200 0,0;1000,0")
    subscriber = Client()
    [version] = subscriber.ok("WATCH 0,0 1000,0")

    requests = []
    for at in range(1000):
        requests.append(f"PLACE {elm} {at} left")
        if at % 50 == 25:
            requests += [f"SPLIT {elm} {at}", f"REVERSE {elm}"]
    run_at_once(requests)

    *view, status = Client().ask("VIEW 0,0 1000,0")
    west_to_east = sorted(houses(view), key=lambda house: int(house[7].split(",")[0]))
    labels = [house[1] for house in west_to_east]
    numbers = [int(label.rstrip("ABCDEFGHIJKLMNOPQRSTUVWXYZ")) for label in labels]
    assert len(set(labels)) == 1000 and numbers == sorted(numbers)
    assert all(house[6] == "right" for house in west_to_east)

    for expected in range(int(version) + 1, int(status.split()[1]) + 1):
        assert subscriber.read_until("END")[0] == f"CHANGE {expected}"


def labels_of_one(count):
    """1A, 1B, and so on."""
    def letters(n):
        return letters((n - 1) // 26) + chr(ord("A") + (n - 1) % 26) if n else ""

    return [f"1{letters(n)}" for n in range(1, count + 1)]


def add_the_fullest_segment(street):
    """Returns the id of a segment with 200 points, and 10,000 houses on its left."""
    clerk = Client()
    [busy] = clerk.ok(f"ADD {street} mixed:1-1 none {zigzag_road(90_000_000, west=99_000_000)}")
    run_at_once([f"PLACE {busy} {at} left {label}" for at, label in enumerate(labels_of_one(9_999))])
    clerk.ok(f"PLACE {busy} 19000 left")
    return busy


def add_the_largest_street():
    """Gives Long, in Ashby, 1,000 segments of 200 points. Returns the one that has all the houses."""
    roads = [zigzag_road(90_000_000 + 5 * i, west=99_000_000) for i in range(1, 1000)]
    run_at_once([f"ADD Long Ashby none none {road}" for road in roads])
    return add_the_fullest_segment("Long Ashby")


def refuse_to_grow_the_largest_street():
    busy = add_the_largest_street()
    clerk = Client()
    assert clerk.ask(f"PLACE {busy} 19001 left") == ["ERR too_big"]
    assert clerk.ask(f"PROPOSE {busy} 19001 left") == ["ERR too_big"]
    assert clerk.ask(f"SPLIT {busy} 5000") == ["ERR too_big"]


def correct_the_largest_street():
    """A lot counts toward the street's limit, and can be rebuilt though the street is full."""
    busy = add_the_largest_street()
    clerk = Client()
    clerk.ok(f"DEMOLISH {busy} 0 left 1A")
    assert clerk.ask(f"PLACE {busy} 19001 left") == ["ERR too_big"]
    assert clerk.ok(f"PROPOSE {busy} 0 left")[0] == clerk.ok(f"PLACE {busy} 0 left")[0] == "1A"
    clerk.ok(f"REMOVE {busy} 0 left 1A")
    clerk.ok(f"PLACE {busy} 0 left 1A")
    assert clerk.ask(f"RANGE {busy} left mixed:2-9") == ["ERR unfit"]
    assert clerk.ask(f"ERASE {busy}") == ["ERR occupied"]


def edit_the_largest_street():
    busy = add_the_largest_street()
    clerk, stalled = Client(), Client()
    [elm] = clerk.ok("ADD Elm Ashby odd:1-199 none 0,0;1000,0")
    run_at_once([f"PLACE {elm} {at} left" for at in range(1_000)])

    stalled.ok(f"WATCH {WHOLE_MAP}")
    for old, new in zip(["Long", "A", "B", "C", "D", "E"], ["A", "B", "C", "D", "E", "Wide"]):
        clerk.ok(f"RENAME {old} Ashby {new}")
    clerk.ok(f"REVERSE {busy}")
    clerk.ok(f"ASSIGN {busy} High Barton")
    first, second = clerk.ok(f"SPLIT {busy} 5000")
    clerk.ok(f"JOIN {first} {second}")
    assert len(houses(clerk.ask(f"SHOW {busy}"))) == 10_000

    # The subscriber held nobody up, and now gets a fresh view in place of what it missed. That has
    # Elm's houses too, though no edit touched them.
    while (news := stalled.read_until("END"))[0].startswith("CHANGE"):
        pass
    assert news[0].startswith("RESET") and len(houses(news)) == 10_000 + 1_000


def refuse_one_house_too_many():
    add_the_fullest_segment("High Barton")
    clerk = Client()
    [whole] = clerk.ok("ADD Low Barton even:2-8 none 0,50;100,50")
    built, empty = clerk.ok(f"SPLIT {whole} 50")
    clerk.ok(f"PLACE {built} 0 left")
    shown = clerk.ask(f"SHOW {whole}")
    for request in ["RENAME Low Barton High", "RENAME High Barton Low", f"ASSIGN {built} High Barton"]:
        assert clerk.ask(request) == ["ERR too_big"], request
    assert clerk.ask(f"SHOW {whole}") == shown
    clerk.ok(f"ASSIGN {empty} High Barton")


def refuse_to_reverse_too_many_houses():
    """10,001 houses are on road that was once one segment. They count though it's turned already."""
    busy = add_the_fullest_segment("High Barton")
    clerk = Client()
    clerk.ok(f"REVERSE {busy}")
    built, empty = clerk.ok(f"SPLIT {busy} 19500")
    clerk.ok(f"ASSIGN {empty} Tail Barton")
    clerk.ok(f"PLACE {empty} 0 right")
    assert clerk.ask(f"REVERSE {busy}") == ["ERR too_big"]
    clerk.ok(f"REVERSE {built}")


def add_a_run(roads):
    """Returns the segments' ids. Their left sides have 1 to 9, 10 to 18 and so on."""
    clerk = Client()
    return [
        clerk.ok(f"ADD Run Ashby mixed:{9 * i + 1}-{9 * i + 9} none {road}")[0]
        for i, road in enumerate(roads)
    ]


def move_the_longest_run():
    """1,000 segments of 200 points, whose ranges all move for one house."""
    ids = add_a_run([straight_road(-1000, west=199 * i) for i in range(1000)])
    clerk, subscriber = Client(), Client()
    subscriber.ok("WATCH 0,-1000 199000,-1000")
    assert clerk.ask(f"PLACE {ids[0]} 0 left 9001") == ["ERR unfit"]
    clerk.ok(f"PLACE {ids[0]} 0 left 9000")
    _, *segments, house, _ = subscriber.read_until("END")
    assert [line.split()[4] for line in segments] == ["mixed:1-9000"] + ["mixed:9000-9000"] * 999
    assert house.startswith("HOUSE 9000 ")
    assert clerk.ok(f"PLACE {ids[-1]} 9 left")[0] == "9000A"


def cross_the_busiest_junction():
    """1,000 segments of 200 points all end at one junction, and one run goes out and back along them."""
    def road(i):
        bends = [f"{1000 * (i // 2) + x},{-5001 - i % 2}" for x in range(198)]
        points = ["0,-5000", *bends, f"{1000 * (i // 2) + 198},-5003"]
        return ";".join(reversed(points) if i % 2 else points)

    ids = add_a_run([road(i) for i in range(1000)])
    clerk = Client()
    assert clerk.ask(f"PLACE {ids[0]} 0 left 9001") == ["ERR unfit"]
    clerk.ok(f"PLACE {ids[0]} 0 left 9000")
    assert clerk.ask(f"SHOW {ids[-1]}")[0].split()[4] == "mixed:9000-9000"


def share_the_widest_range():
    """A road of 200 points is in 1,000 segments, with 10,000 houses on one side and none on the other."""
    clerk = Client()
    road = zigzag_road(-2001)
    [whole] = clerk.ok(f"ADD Cut Ashby mixed:1-10000 even:2-999998 {road}")
    run_at_once([f"PLACE {whole} {at} left {at + 1}" for at in range(10_000)])
    for junction in range(1, 1000):
        clerk.ok(f"SPLIT {whole} {19 * junction}")
    clerk.ok(f"DEMOLISH {whole} 9999 left 10000")
    shown = clerk.ask(f"SHOW {whole}")

    subscriber = Client()
    subscriber.ok("WATCH 0,-2001 19900,-2000")
    assert clerk.ask(f"RANGE {whole} left mixed:1-9999") == ["ERR unfit"]
    clerk.ok(f"RANGE {whole} right none")
    _, *segments, _ = subscriber.read_until("END")
    assert [line.split()[5] for line in segments] == ["none"] * 1000
    clerk.ok(f"RANGE {whole} left mixed:1-999999")
    assert clerk.ask(f"SHOW {whole}")[-2].split()[4].endswith("-999999")

    # The first ranges are shared out again just as the splits shared them.
    clerk.ok(f"RANGE {whole} left mixed:1-10000")
    clerk.ok(f"RANGE {whole} right even:2-999998")
    assert clerk.ask(f"SHOW {whole}") == shown


def erase_the_most_pieces():
    """A road of 200 points is in 2,000 segments, which fill two streets."""
    clerk = Client()
    road = zigzag_road(-3001)
    [whole] = clerk.ok(f"ADD Slip Ashby odd:1-9 none {road}")
    near, far = clerk.ok(f"SPLIT {whole} 9950")
    clerk.ok(f"ASSIGN {far} Slip Barton")
    run_at_once([f"SPLIT {half} {9 * junction}" for half in [near, far] for junction in range(1, 1000)])
    clerk.ok(f"PLACE {whole} 19899 left 9")
    assert clerk.ask(f"ERASE {whole}") == ["ERR occupied"]
    clerk.ok(f"REMOVE {whole} 19899 left 9")

    subscriber = Client()
    *segments, _ = subscriber.ask("WATCH 0,-3001 19900,-3000")
    clerk.ok(f"ERASE {whole}")
    _, *gone, _ = subscriber.read_until("END")
    assert len(gone) == 2000 and set(gone) == {f"GONE {line.split()[1]}" for line in segments}
    clerk.ok(f"ADD Slip Ashby odd:1-9 none {road}")
    assert clerk.ask(f"SHOW {whole}") == ["ERR missing"]


def allow_few_files():
    resource.setrlimit(resource.RLIMIT_NOFILE, (128, 128))


def turn_away_one_client_too_many():
    subscribers = [Client()]
    while (reply := subscribers[-1].ask("WATCH -9,-9 -1,-1"))[-1].startswith("OK"):
        assert len(subscribers) < 128
        subscribers.append(Client())
    assert reply == ["ERR busy"] and subscribers.pop().input.readline() == ""

    # Nobody lost their place to the newcomer.
    subscribers[0].ok("ADD Ash Ashby none none -9,-9;-1,-1")
    assert all(client.read_until("END")[0].startswith("CHANGE") for client in subscribers)


def unpack(name, data):
    """Each archive holds one folder, which is named data."""
    with tarfile.open(Path(__file__).parent / "data" / name) as archive:
        archive.extractall(data.parent)


def open_an_older_map(data):
    """An older build saved John's Way with house 1, and John’s Way with houses 1 and 3."""
    unpack("both_apostrophes.tar.gz", data)

    def addresses():
        lines = Client().ask(f"VIEW {WHOLE_MAP}")
        return sorted(line.split(' "Ashby"')[0] for line in lines if line.startswith(("HOUSE", "LOT")))

    with running_server(data):
        assert addresses() == ['HOUSE 1 "John\'s Way"', 'HOUSE 1 "John’s Way"', 'HOUSE 3 "John’s Way"']
        clerk = Client()
        assert clerk.ask("PLACE 1 20 left 3") == ["ERR taken"]
        assert clerk.ask('RENAME "John’s Way" Ashby "John\'s Way"') == ["ERR taken"]
        clerk.ok('RENAME "John’s Way" Ashby Mews')

    with running_server(data):
        assert addresses() == ['HOUSE 1 "John\'s Way"', 'HOUSE 1 "Mews"', 'HOUSE 3 "Mews"']
        Client().ok("DEMOLISH 1 10 left 1")

    with running_server(data):
        assert addresses() == ['HOUSE 1 "Mews"', 'HOUSE 3 "Mews"', 'LOT 1 "John\'s Way"']
        clerk = Client()
        clerk.ok("REMOVE 1 10 left 1")
        clerk.ok("ERASE 1")

    with running_server(data):
        assert Client().ask("SHOW 1") == ["ERR missing"]


def open_a_doubled_road(data):
    """An older build saved 6 and 7 on 40,0;100,0, each with a house. It had split 0,0;40,0 in two."""
    unpack("doubled_road.tar.gz", data)
    with running_server(data):
        clerk = Client()
        assert clerk.ask("VIEW 41,0 100,0") == [
            'SEGMENT 6 "Elm" "Ashby" odd:9-19 none 40,0;100,0 60',
            'HOUSE 11 "Elm" "Ashby" 6 10 left 51,0',
            'SEGMENT 7 "Elm" "Ashby" odd:9-19 none 40,0;100,0 60',
            'HOUSE 9 "Elm" "Ashby" 7 10 left 51,0',
            "OK 8",
        ]
        assert clerk.ask("ADD Elm Ashby none none 0,0;40,0") == ["ERR drawn"]
        for request in ["REVERSE 7", "SPLIT 7 30", "REMOVE 6 10 left 11", "ERASE 6"]:
            clerk.ok(request)
        assert clerk.ask("ADD Elm Ashby none none 40,0;100,0") == ["ERR drawn"]


def check_and_restart(check):
    """Runs a check on an empty map, and expects all that it made to survive a kill."""
    with data_folder() as data:
        with running_server(data):
            check()
            before_kill = Client().ask(f"VIEW {WHOLE_MAP}")

        with running_server(data) as restarted:
            assert Client().ask(f"VIEW {WHOLE_MAP}") == before_kill, check.__name__
            restarted.terminate()
            assert restarted.wait(timeout=30) == 0


for check in [open_an_older_map, open_a_doubled_road]:
    with data_folder() as folder:
        check(folder)

for check in [
    crowd_one_street,
    refuse_to_grow_the_largest_street,
    correct_the_largest_street,
    edit_the_largest_street,
    refuse_one_house_too_many,
    refuse_to_reverse_too_many_houses,
    move_the_longest_run,
    cross_the_busiest_junction,
    share_the_widest_range,
    erase_the_most_pieces,
]:
    check_and_restart(check)

with new_server(before_start=allow_few_files):
    turn_away_one_client_too_many()
