// These tests run the real main on a simulated network, disk and clock.
import tasks
import server/scenarios {
  checkpoint, power_loss, send_sigterm, set_disk_fault, start, wait, write_bytes,
}
import ./desk { expect_accepted, segments_in }

with scenarios

const add_elm = "ADD Elm Ashby odd:1-19 even:2-20 0,0;100,0"

fn with_server(scenario: fn()) {
  scenarios.run(main, settings: ["--listen", "127.0.0.1:8090"], scenario)
}

// Sends a request on the named connection, which stays open, and returns what comes back.
fn send(connection: Str, request: Str) -> Text {
  write_bytes(connection, "{request}\n", 10s).bytes().utf8_lossy().trim_end()
}

// Sends the requests in turn. Each has to be accepted.
fn send_all(connection: Str, requests: [Str]) {
  for request in requests { expect_accepted(request, send(connection, request)) }
}

// Sends the requests at once, on the connections "clerk-0", "clerk-1" and so on, and returns their
// replies. The test is run many times, with the requests arriving in different orders.
fn race(requests: [Str]) -> List<Text> {
  simulate(only: [], () => tasks.map_index(requests.size, i => send("clerk-{i}", requests[i])))
}

// Returns what the connection has been sent since it last looked.
fn receive(connection: Str) -> Text {
  write_bytes(connection, "", 1s).bytes().utf8_lossy().trim_end()
}

test "a confirmed edit survives a power failure" {
  with_server(() => {
    expect send("ann", add_elm) == "OK 1"
    shown = send("ann", "SHOW 1")
    power_loss()
    start([])
    expect send("bo", "SHOW 1") == shown
    expect send("bo", "ADD Oak Ashby none none 0,0;0,9") == "OK 2"
  })
}

test "an edit that can't be saved is refused, and isn't seen" {
  with_server(() => {
    set_disk_fault(:full)
    expect send("ann", add_elm) == "ERR unsaved"
    expect send("bo", "SHOW 1") == "ERR missing"
    set_disk_fault(:ok)
    expect send("bo", add_elm) == "OK 1"
  })
}

test "an edit that may have been saved isn't called unsaved" {
  with_server(() => {
    set_disk_fault(:error)
    reply = write_bytes("ann", "{add_elm}\n", 10s)
    expect reply.bytes() == "ERR unsure\n" and reply.is_closed()
  })
}

test "an edit that's refused halfway through changes nothing, and isn't news" {
  with_server(() => {
    send_all("ann", [
      add_elm,
      "PLACE 1 35 left 7",
      "ADD Oak Ashby odd:1-19 none 0,9;100,9",
      "PLACE 2 0 left 1",
      "PLACE 2 90 left 7",
      "SPLIT 2 50",
    ])
    shown = send("map", "WATCH 0,0 100,9")

    // The first piece and its house can move, and the second's house can't.
    expect send("ann", each("RENAME Oak Ashby Elm", "ASSIGN 2 Elm Ashby")) == "ERR taken"
    expect send("ann", "VIEW 0,0 100,9") == shown and receive("map") == ""
  })
}

test "an erasure that's refused at its last piece erases none, and isn't news" {
  with_server(() => {
    send_all("ann", [add_elm, "PLACE 1 75 left", "SPLIT 1 40"])
    shown = send("map", "WATCH 0,0 100,9")
    expect send("ann", "ERASE 1") == "ERR occupied"
    expect send("ann", "VIEW 0,0 100,9") == shown and receive("map") == ""
  })
}

test "old ids, addresses and roads are all remembered after a power failure" {
  with_server(() => {
    send_all("ann", [
      add_elm,
      "PLACE 1 35 left 7",
      "SPLIT 1 40",
      "REVERSE 3",
      "RENAME Elm Ashby Oak",
    ])
    power_loss()
    start([])
    expect send("bo", "PLACE 1 75 left 15") == `OK 15 "Oak" "Ashby" 4 24 right 76,0`
    expect send("bo", "PLACE 1 36 left 7") == "ERR taken"
    expect send("bo", "ADD Ash Ashby none none 0,0;40,0") == "ERR drawn"
    expect send("bo", "JOIN 2 3") == "OK 5"
  })
}

test "a request may have 8,192 bytes and no more" {
  with_server(() => {
    expect send("ann", "SHOW 1".pad_end(8_192)) == "ERR missing"
    expect send("ann", "SHOW 1".pad_end(8_193)) == "ERR too_long"
  })
}

test "a connection that isn't watching is closed after an hour of silence" {
  with_server(() => {
    expect send("ann", "WATCH 0,0 9,9") == "OK 0" and send("ann", "UNWATCH") == "OK"
    wait(59m)
    expect not write_bytes("ann", "", 1s).is_closed()
    wait(2m)
    expect write_bytes("ann", "", 1s).is_closed()
  })
}

test "a line that isn't a command closes the connection, and later lines aren't run" {
  with_server(() => {
    (line, error) = each(("HELLO", "unknown"), ("SHOW" + " ".repeat(9_000), "too_long"))
    reply = write_bytes("stranger", "{line}\n{add_elm}\n", 1s)
    expect reply.bytes() == "ERR {error}\n"
    expect reply.is_closed()
    expect send("ann", "SHOW 1") == "ERR missing"
  })
}

test "a shutdown doesn't wait for an idle client" {
  with_server(() => {
    expect send("ann", add_elm) == "OK 1"
    since = checkpoint()
    send_sigterm()
    expect since.exit_codes() == [0]
    expect checkpoint().at - since.at < 1000
  })
}

test "clerks who build in one gap at once get different numbers" {
  with_server(() => {
    send_all("ann", [add_elm, "PLACE 1 10 left 3", "PLACE 1 30 left 7"])
    replies = race(["PLACE 1 15 left", "PLACE 1 16 left", "PLACE 1 17 left"])
    expect replies.map(reply => "{reply.words().list()[1]}").sorted() is ["3A", "3B", "5"]
      | ["3A", "5", "5A"]
      | ["5", "5A", "5B"]
  })
}

test "of two clerks who accept the same proposal, one is refused" {
  with_server(() => {
    expect send("ann", add_elm) == "OK 1"
    replies = race(["PLACE 1 35 left 7", "PLACE 1 36 left 7"])
    expect replies.count(reply => reply.starts_with("OK 7 ")) == 1 and replies.has("ERR taken")
  })
}

test "a house lands in the same spot, whether it's placed before or after a split" {
  with_server(() => {
    expect send("ann", add_elm) == "OK 1"
    expect race(["SPLIT 1 40", "PLACE 1 75 left 15"]).all(reply => reply.starts_with("OK"))
    expect send("ann", "SHOW 3").contains(`HOUSE 15 "Elm" "Ashby" 3 35 left 76,0`)
  })
}

test "a split's second id has the road beyond it, whether it comes before or after a reversal" {
  with_server(() => {
    expect send("ann", add_elm) == "OK 1"
    replies = race(["SPLIT 1 40", "REVERSE 1"])
    expect send("ann", "SHOW {replies[0].words().list()[2]}").ends_with(" 60\nOK")
  })
}

test "clerks on both sides of a junction can't take numbers that pass each other" {
  with_server(() => {
    send_all("ann", [add_elm, "SPLIT 1 50"])
    replies = race(["PLACE 1 45 left 15", "PLACE 1 55 left 5"])
    expect replies.count(reply => reply.starts_with("OK")) == 1 and replies.has("ERR unfit")
  })
}

test "a house that's refused after the ranges made room for it moves none of them" {
  with_server(() => {
    send_all("ann", [
      add_elm,
      "SPLIT 1 50",
      "ADD Elm Ashby odd:15-15 none 0,9;9,9",
      "PLACE 4 0 left",
    ])
    shown = send("map", "WATCH 0,0 100,9")
    expect send("ann", "PLACE 1 45 left 15") == "ERR taken"
    expect send("ann", "VIEW 0,0 100,9") == shown and receive("map") == ""
  })
}

test "a rename and a new house can't together make two of one address" {
  with_server(() => {
    send_all("ann", [add_elm, "PLACE 1 35 left 7", "ADD Oak Ashby odd:1-19 none 0,9;9,9"])
    replies = race(["RENAME Oak Ashby Elm", "PLACE 2 0 left 7"])
    expect replies.count(reply => reply.starts_with("OK")) == 1 and replies.has("ERR taken")
  })
}

test "of two clerks who remove, demolish or rebuild one house at once, one is refused" {
  with_server(() => {
    send_all("ann", [add_elm, "PLACE 1 35 left 7"])
    (request, refusal) = each(
      ("REMOVE 1 35 left 7", "ERR no_house"),
      ("DEMOLISH 1 35 left 7", "ERR no_house"),
      ("PLACE 1 35 left", "ERR occupied"),
    )
    if request.starts_with("PLACE") { expect send("ann", "DEMOLISH 1 35 left 7") == "OK" }
    replies = race([request, request])
    expect replies.count(reply => reply.starts_with("OK")) == 1 and replies.has(refusal)
  })
}

test "a new range, a split and a new house can't together leave a house outside its range" {
  with_server(() => {
    expect send("ann", add_elm) == "OK 1"
    replies = race(["RANGE 1 left odd:1-9", "PLACE 1 75 left 15", "SPLIT 1 40"])
    expect replies[2] == "OK 2 3"
    if replies[0] == "OK" {
      expect replies[1] == "ERR unfit"
      expect_replies([("SHOW 1", "2 odd:1-3 even:2-8, 3 odd:5-9 even:10-20")])
    } else {
      expect replies[0] == "ERR unfit" and replies[1].starts_with("OK 15 ")
      expect_replies([("SHOW 1", "2 odd:1-7 even:2-8, 3 odd:9-19 even:10-20")])
    }
  })
}

test "an erasure races with a new house, a join or another erasure, and just one is accepted" {
  with_server(() => {
    send_all("ann", [add_elm, "ADD Elm Ashby none none 100,0;150,0"])
    (rival, acceptance, refusal) = each(
      ("PLACE 1 75 left", `OK 15 "Elm" "Ashby" 1 75 left 76,0`, "ERR occupied"),
      ("JOIN 1 2", "OK 3", "ERR joined"),
      ("ERASE 1", "OK", "ERR missing"),
    )
    replies = race(["ERASE 1", rival])
    if replies[0] == "OK" {
      expect replies[1] == "ERR missing"
    } else {
      expect replies[0] == refusal and replies[1] == acceptance
    }
  })
}

// This runs many times, with a crash, a power loss or a bad disk at each write and sync in turn.
test "whatever fails, a split happens whole or not at all, and a confirmed one is kept" {
  with_server(() => {
    send_all("ann", [add_elm, "PLACE 1 75 left 15"])
    unsplit = send("ann", "SHOW 1")
    reply = simulate(() => send("ann", "SPLIT 1 40"))

    shown = send("bo", "SHOW 1")
    was_saved = shown.lines() == [
      `SEGMENT 2 "Elm" "Ashby" odd:1-7 even:2-8 0,0;40,0 40`,
      `SEGMENT 3 "Elm" "Ashby" odd:9-19 even:10-20 40,0;100,0 60`,
      `HOUSE 15 "Elm" "Ashby" 3 35 left 76,0`,
      "OK",
    ]
    expect if was_saved { reply != "ERR unsaved" } else { shown == unsplit and reply != "OK 2 3" }
  })
}

test "whatever fails, a correction happens whole or not at all, and a confirmed one is kept" {
  with_server(() => {
    send_all("ann", [add_elm, "PLACE 1 75 left 15", "SPLIT 1 40"])
    before = send("ann", "SHOW 1")
    (request, after) = each(
      ("REMOVE 1 75 left 15", before.replace(`HOUSE 15 "Elm" "Ashby" 3 35 left 76,0` + "\n", "")),
      ("DEMOLISH 1 75 left 15", before.replace("HOUSE", "LOT")),
      (
        "RANGE 1 left mixed:15-15",
        before.replace("odd:1-7", "mixed:15-15").replace("odd:9-19", "mixed:15-15"),
      ),
    )
    reply = simulate(() => send("ann", request))

    shown = send("bo", "SHOW 1")
    expect if shown == before { reply != "OK" } else { shown == after and reply != "ERR unsaved" }
  })
}

test "whatever fails, an erasure happens whole or not at all, and a confirmed one is kept" {
  with_server(() => {
    send_all("ann", [add_elm, "SPLIT 1 40"])
    before = send("ann", "SHOW 1")
    reply = simulate(() => send("ann", "ERASE 1"))

    (redrawn, shown) = (send("bo", add_elm), send("bo", "SHOW 1"))
    if redrawn == "OK 4" {
      expect shown == "ERR missing" and reply != "ERR unsaved"
    } else {
      expect redrawn == "ERR drawn" and shown == before and reply != "OK"
    }
  })
}

// ## Subscriptions

test "a subscriber gets its rectangle, and then each change until it stops watching" {
  with_server(() => {
    expect send("ann", add_elm) == "OK 1"
    expect send("map", "WATCH 0,-9 30,9").lines()
      == [`SEGMENT 1 "Elm" "Ashby" odd:1-19 even:2-20 0,0;100,0 100`, "OK 1"]

    wait(2h)
    send_all("bo", ["PLACE 1 70 left", "PLACE 1 10 left 3"])
    expect receive("map").lines() == ["CHANGE 3", `HOUSE 3 "Elm" "Ashby" 1 10 left 11,0`, "END"]

    // Its own edit's reply comes before the news of it.
    expect send("map", "SPLIT 1 40").lines().first_items(3) == ["OK 2 3", "CHANGE 4", "GONE 1"]

    send_all("map", [each("UNWATCH", "WATCH 500,0 600,9")])
    expect send("bo", "REVERSE 2") == "OK 4"
    expect receive("map") == ""
  })
}

test "a proposal isn't saved with the next edit, and isn't news" {
  with_server(() => {
    expect send("ann", add_elm) == "OK 1"
    shown = send("map", "WATCH 0,0 100,0")
    expect send("ann", "PROPOSE 1 35 left").starts_with("OK 7 ")
    expect send("bo", "ADD Oak Ashby none none 0,9;9,9") == "OK 2"
    expect receive("map") == ""
    power_loss()
    start([])
    expect send("cy", "VIEW 0,0 100,0") == shown.replace("OK 1", "OK 2")
  })
}

test "a long view arrives whole, unless the client stops reading it" {
  with_server(() => {
    for y in 0..40 {
      points = List.filled_by(200, x => "{99_000_000 + x},{99_000_000 + y}").join(";")
      expect send("ann", "ADD Elm Ashby none none {points}") == "OK {y + 1}"
    }

    pause = each(0m, 2m)
    _ = write_bytes("map", "VIEW 0,0 100000000,100000000\n", 0s)
    wait(pause)
    reply = write_bytes("map", "", 10s)
    expect reply.bytes().ends_with("OK 40\n") == (pause == 0m)
    expect reply.is_closed() == (pause == 2m)
  })
}

test "a change that races with WATCH is in the view or the news, and not both" {
  with_server(() => {
    expect send("ann", add_elm) == "OK 1"
    replies = race(["WATCH 0,0 100,0", "PLACE 1 10 left 3", "PLACE 1 70 right 14"])
    heard = replies[0] + receive("clerk-0")
    expect heard.count("HOUSE 3 ") == 1 and heard.count("HOUSE 14 ") == 1
  })
}

test "an edit that wasn't saved isn't news, and versions carry on after a restart" {
  with_server(() => {
    expect send("ann", add_elm) == "OK 1"
    power_loss()
    start([])
    expect send("map", "WATCH 0,0 100,0").ends_with("OK 1")
    set_disk_fault(:full)
    expect send("bo", "SPLIT 1 40") == "ERR unsaved"
    expect receive("map") == ""
    set_disk_fault(:ok)
    expect send("bo", "REVERSE 1") == "OK 2"
    expect receive("map").starts_with("CHANGE 2\nGONE 1\nSEGMENT 2 ")
  })
}

// ## A day's work

// Each step is a request and its reply. For SHOW, the reply is just each segment's id and ranges.
fn expect_replies(steps: [(Str, Str)], clerk: Str = "ann") {
  for (request, expected) in steps {
    reply = send(clerk, request)
    ranges = segments_in(reply).map(it => "{it.id} {it.left} {it.right}")
    expect (request, if ranges.is_empty() { reply } else { ranges.join(", ") })
      == (request, "{expected}")
  }
}

test "neighbors count across a junction, apostrophes are alike, and moved ranges are saved" {
  with_server(() => {
    expect_replies([
      ("ADD Elm Ashby odd:1-19 none 0,0;100,0", "OK 1"),
      ("PLACE 1 10 left 3", `OK 3 "Elm" "Ashby" 1 10 left 11,0`),
      ("PLACE 1 90 left 19", `OK 19 "Elm" "Ashby" 1 90 left 91,0`),
      ("SPLIT 1 15", "OK 2 3"),
      ("PROPOSE 1 13 left", `OK 5 "Elm" "Ashby" 2 13 left 14,0`),
      ("SHOW 1", "2 odd:1-3 none, 3 odd:5-19 none"),
    ])

    expect send("map", "WATCH 50,-5 60,5").ends_with("OK 4")
    expect_replies([
      ("PLACE 1 13 left", `OK 5 "Elm" "Ashby" 2 13 left 14,0`),
      ("SHOW 2", "2 odd:1-5 none"),
    ])
    expect receive("map").lines()
      == ["CHANGE 5", `SEGMENT 3 "Elm" "Ashby" odd:7-19 none 15,0;100,0 85`, "END"]

    expect_replies([
      // Neither a reversal nor a side road ends the run.
      ("REVERSE 3", "OK 4"),
      ("ADD Oak Ashby none none 15,0;15,50", "OK 5"),
      ("PLACE 1 14 left 11", `OK 11 "Elm" "Ashby" 2 14 left 15,0`),
      ("SHOW 1", "2 odd:1-11 none, 4 none odd:19-13"),

      ("PLACE 1 20 left 9", "ERR unfit"),
      ("PLACE 1 95 left 21", "ERR unfit"),
      ("PLACE 1 20 left 13", `OK 13 "Elm" "Ashby" 4 79 right 21,0`),
      ("PLACE 1 17 left", `OK 11A "Elm" "Ashby" 4 82 right 18,0`),
      ("SHOW 1", "2 odd:1-11 none, 4 none odd:19-11"),

      // A number can come from beyond the next segment.
      ("ADD Ash Ashby even:2-20 none 0,100;100,100", "OK 6"),
      ("SPLIT 6 10", "OK 7 8"),
      ("SPLIT 6 30", "OK 9 10"),
      ("SHOW 6", "7 even:2-2 none, 9 even:4-6 none, 10 even:8-20 none"),
      ("PLACE 6 5 left 12", `OK 12 "Ash" "Ashby" 7 5 left 6,100`),
      ("SHOW 6", "7 even:2-12 none, 9 even:12-12 none, 10 even:14-20 none"),

      // These skip 5, so they aren't one run.
      ("ADD Fir Ashby odd:1-3 none 0,200;50,200", "OK 11"),
      ("ADD Fir Ashby odd:7-19 none 50,200;100,200", "OK 12"),
      ("PLACE 11 10 left 3", `OK 3 "Fir" "Ashby" 11 10 left 11,200`),
      ("PLACE 11 20 left", `OK 3A "Fir" "Ashby" 11 20 left 21,200`),
      ("PLACE 11 30 left 7", "ERR unfit"),

      (`ADD "John's Way" Ashby odd:1-9 none 0,300;50,300`, "OK 13"),
      ("PLACE 13 10 left 1", `OK 1 "John's Way" "Ashby" 13 10 left 11,300`),
      (`ADD "John’s Way" Ashby odd:1-9 none 0,400;50,400`, "OK 14"),
      ("PLACE 14 10 left 1", "ERR taken"),
    ])
    expect send("ann", "SHOW 14").starts_with(`SEGMENT 14 "John's Way" `)

    power_loss()
    start([])
    expect_replies(
      [
        ("SHOW 6", "7 even:2-12 none, 9 even:12-12 none, 10 even:14-20 none"),
        ("JOIN 7 9", "OK 15"),
        ("JOIN 15 10", "OK 16"),
        ("SHOW 16", "16 even:2-20 none"),
      ],
      "bo",
    )
    expect send("bo", "SHOW 16").contains(`HOUSE 12 "Ash" "Ashby" 16 5 left `)
  })
}

// The lines of the one change that the subscriber has been sent since it last looked.
fn only_change() -> List<Text> {
  news = receive("map")
  lines = news.lines().map(line => "{line}")
  expect news.count("CHANGE ") == 1 and news.starts_with("CHANGE ") and lines.last() == "END"
  copy lines[1..lines.size - 1]
}

fn use_ids_through(last: Int) {
  for id in 1..=last {
    expect send("ann", "ADD Elm Ashby none none 0,{id};9,{id}") == "OK {id}"
  }
}

test "a slip is removed, a house is demolished and rebuilt, and ranges are corrected" {
  with_server(() => {
    use_ids_through(16)
    expect_replies([
      ("ADD Yew Ashby odd:1-19 none 0,500;100,500", "OK 17"),
      ("PLACE 17 10 left 1", `OK 1 "Yew" "Ashby" 17 10 left 11,500`),
      ("PLACE 17 30 left 17", `OK 17 "Yew" "Ashby" 17 30 left 31,500`),
      ("PLACE 17 50 left 9", "ERR unfit"),
      ("SPLIT 17 40", "OK 18 19"),
      ("REVERSE 18", "OK 20"),
      ("REMOVE 17 30 left 7", "ERR no_house"),
      ("REMOVE 17 30 right 17", "ERR no_house"),
      ("REMOVE 17 100 left 17", "ERR off_end"),
    ])

    send_all("map", ["WATCH 25,495 35,505"])
    expect_replies([
      ("REMOVE 17 30 left 17", "OK"),
      ("REMOVE 17 30 left 17", "ERR no_house"),
      ("SHOW 17", "20 none odd:17-1, 19 odd:19-19 none"),
    ])
    expect only_change() == ["REMOVED 20 9 right"]

    expect_replies([("RANGE 17 left odd:1-19", "OK"), ("SHOW 19", "19 odd:7-19 none")])
    expect only_change() == [`SEGMENT 20 "Yew" "Ashby" none odd:5-1 40,500;0,500 40`]
    expect_replies([
      ("PLACE 17 30 left 7", `OK 7 "Yew" "Ashby" 20 9 right 31,500`),
      ("PLACE 17 50 left 9", `OK 9 "Yew" "Ashby" 19 10 left 51,500`),
    ])
    _ = receive("map")

    expect_replies([("DEMOLISH 17 30 left 7", "OK"), ("DEMOLISH 17 30 left 7", "ERR no_house")])
    expect only_change() == [`LOT 7 "Yew" "Ashby" 20 9 right 31,500`]
    expect_replies([
      ("PLACE 17 25 left 7", "ERR taken"),
      ("PLACE 17 35 left", `OK 7A "Yew" "Ashby" 20 4 right 36,500`),
      ("ADD Bay Ashby odd:1-9 none 0,600;50,600", "OK 21"),
      ("PLACE 21 10 left 7", `OK 7 "Bay" "Ashby" 21 10 left 11,600`),
      ("RENAME Bay Ashby Yew", "ERR taken"),
      ("RENAME Yew Ashby Holly", "OK"),
    ])
    expect only_change() == [
      `SEGMENT 20 "Holly" "Ashby" none odd:7-1 40,500;0,500 40`,
      `LOT 7 "Holly" "Ashby" 20 9 right 31,500`,
    ]

    expect_replies([
      ("RANGE 17 left odd:1-7", "ERR unfit"),
      ("RANGE 17 left odd:19-1", "ERR unfit"),
      ("RANGE 17 left none", "ERR unfit"),
      ("RANGE 17 right even:2-20", "OK"),
      ("RANGE 19 left odd:9-41", "OK"),
      ("PLACE 17 90 left 41", `OK 41 "Holly" "Ashby" 19 50 left 91,500`),
      ("SHOW 17", "20 even:8-2 odd:7-1, 19 odd:9-41 even:10-20"),

      ("ASSIGN 19 Box Ashby", "OK"),
      ("RANGE 17 right even:2-30", "ERR streets"),
      ("ASSIGN 19 Holly Ashby", "OK"),
      ("JOIN 20 19", "OK 22"),
      ("RANGE 19 right even:2-30", "ERR joined"),
      ("RANGE 17 right even:2-30", "OK"),
      ("SHOW 22", "22 even:30-2 odd:41-1"),
    ])

    power_loss()
    start([])
    shown = send("bo", "SHOW 17")
    lot = `LOT 7 "Holly" "Ashby" 22 69 right 31,500`
    expect shown.lines() == [
      `SEGMENT 22 "Holly" "Ashby" even:30-2 odd:41-1 100,500;0,500 100`,
      `HOUSE 41 "Holly" "Ashby" 22 9 right 91,500`,
      `HOUSE 9 "Holly" "Ashby" 22 49 right 51,500`,
      `HOUSE 7A "Holly" "Ashby" 22 64 right 36,500`,
      lot,
      `HOUSE 1 "Holly" "Ashby" 22 89 right 11,500`,
      "OK",
    ]
    expect_replies(
      [
        ("PLACE 17 30 left 5", "ERR occupied"),
        ("PROPOSE 17 30 left", `OK 7 "Holly" "Ashby" 22 69 right 31,500`),
        ("PLACE 17 30 left", `OK 7 "Holly" "Ashby" 22 69 right 31,500`),
      ],
      "bo",
    )
    expect send("bo", "SHOW 17") == shown.replace("LOT", "HOUSE")

    expect_replies([("DEMOLISH 17 30 left 7", "OK"), ("REMOVE 22 69 right 7", "OK")], "bo")
    expect send("bo", "SHOW 17") == shown.replace("{lot}\n", "")
    expect send("bo", "RENAME Bay Ashby Holly") == "OK"
  })
}

test "wrong roads are erased and drawn again, and old ids lead only to what's left of theirs" {
  with_server(() => {
    use_ids_through(22)
    add_lime = "ADD Lime Ashby odd:1-19 none 0,700;50,700;100,700"
    expect_replies([
      ("ADD Lime Ashby odd:1-19 none 0,700;50,700;1000,700", "OK 23"),
      (add_lime, "ERR drawn"),
    ])
    send_all("map", ["WATCH 0,690 200,710"])
    expect send("ann", "ERASE 23") == "OK"
    expect only_change() == ["GONE 23"]
    expect_replies([
      ("ERASE 23", "ERR missing"),
      ("SHOW 23", "ERR missing"),
      ("ERASE 99", "ERR missing"),
      ("RENAME Lime Ashby Larch", "ERR missing"),
      ("ERASE", "ERR bad"),

      (add_lime, "OK 24"),
      ("SPLIT 24 40", "OK 25 26"),
      ("ADD Spur Ashby none none 40,700;40,750", "OK 27"),
      ("JOIN 25 26", "ERR in_use"),
      ("ERASE 27", "OK"),
      ("JOIN 25 26", "OK 28"),
      ("ERASE 25", "ERR joined"),

      ("SPLIT 24 60", "OK 29 30"),
      ("ERASE 30", "OK"),
    ])

    lime = `SEGMENT 29 "Lime" "Ashby" odd:1-11 none 0,700;50,700;60,700 60`
    house = `3 "Lime" "Ashby" 29 10 left 11,700`
    expect send("ann", "SHOW 24") == "{lime}\nOK"
    expect_replies([
      ("PLACE 24 70 left", "ERR missing"),
      ("REVERSE 24", "ERR missing"),
      ("RANGE 24 left odd:1-9", "ERR missing"),
      ("ERASE 24", "ERR missing"),
      ("PLACE 24 10 left 3", "OK {house}"),

      ("ADD Larch Ashby none none 50,700;100,700", "ERR drawn"),
      ("ADD Larch Ashby none none 60,700;100,700", "OK 31"),
    ])
    expect send("ann", "SHOW 24") == "{lime}\nHOUSE {house}\nOK"

    add_pine = "ADD Pine Ashby odd:1-9 none 0,705;90,705"
    expect_replies([
      (add_pine, "OK 32"),
      ("SPLIT 32 30", "OK 33 34"),
      ("REVERSE 34", "OK 35"),
      ("ASSIGN 33 Box Ashby", "OK"),
    ])
    _ = receive("map")
    expect send("ann", "ERASE 32") == "OK"
    expect only_change().sorted() == ["GONE 33", "GONE 35"]

    power_loss()
    start([])
    larch = `SEGMENT 31 "Larch" "Ashby" none none 60,700;100,700 40`
    expect send("bo", "VIEW 0,690 1000,750") == "{lime}\nHOUSE {house}\n{larch}\nOK 38"
    expect_replies(
      [
        ("SHOW 23", "ERR missing"),
        ("SHOW 32", "ERR missing"),
        ("PLACE 24 70 left", "ERR missing"),
        (add_pine, "OK 36"),
        ("ERASE 32", "ERR missing"),
      ],
      "bo",
    )
  })
}

test "a split's halves come in the order that the clerk saw, though the road has been turned" {
  with_server(() => {
    use_ids_through(36)
    expect_replies([
      ("ADD Teak Ashby odd:1-19 none 0,800;100,800", "OK 37"),
      ("PLACE 37 10 left 3", `OK 3 "Teak" "Ashby" 37 10 left 11,800`),
      ("PLACE 37 90 left 19", `OK 19 "Teak" "Ashby" 37 90 left 91,800`),
      ("REVERSE 37", "OK 38"),
      ("SPLIT 37 40", "OK 40 39"),
      ("ASSIGN 39 Quay Barton", "OK"),
    ])
    expect send("ann", "SHOW 39").lines() == [
      `SEGMENT 39 "Quay" "Barton" none odd:19-9 100,800;40,800 60`,
      `HOUSE 19 "Quay" "Barton" 39 9 right 91,800`,
      "OK",
    ]

    expect_replies([
      ("SPLIT 38 20", "OK 41 42"),
      ("REVERSE 40", "OK 43"),
      ("SPLIT 38 90", "OK 45 44"),
    ])
    expect send("ann", "SHOW 42").contains(" 80,800;40,800 ")
    expect send("ann", "SHOW 44").contains(" 0,800;10,800 ")
  })
}

test "a run goes through a fork, unless two of its ways carry the numbers on" {
  with_server(() => {
    use_ids_through(45)
    expect_replies([
      ("ADD Plum Ashby odd:1-19 none 0,900;100,900", "OK 46"),
      ("PLACE 46 10 left 3", `OK 3 "Plum" "Ashby" 46 10 left 11,900`),
      ("PLACE 46 90 left 19", `OK 19 "Plum" "Ashby" 46 90 left 91,900`),
      ("ADD Plum Ashby none none 15,900;15,950", "OK 47"),
      ("SPLIT 46 15", "OK 48 49"),
      ("PROPOSE 46 13 left", `OK 5 "Plum" "Ashby" 48 13 left 14,900`),

      ("RANGE 47 left odd:5-9", "OK"),
      ("PROPOSE 46 13 left", `OK 3A "Plum" "Ashby" 48 13 left 14,900`),
      ("PLACE 46 13 left 5", "ERR unfit"),

      ("RANGE 47 left odd:101-109", "OK"),
      ("PLACE 46 13 left 5", `OK 5 "Plum" "Ashby" 48 13 left 14,900`),
      ("SHOW 46", "48 odd:1-5 none, 49 odd:7-19 none"),
      ("SHOW 47", "47 odd:101-109 none"),
    ])
  })
}

test "a piece that has been split again or joined can't be drawn over until none of it is left" {
  with_server(() => {
    use_ids_through(49)
    add_sloe = "ADD Sloe Ashby none none"
    draw_over = "{add_sloe} 40,1000;100,1000"
    expect_replies([
      ("{add_sloe} 0,1000;100,1000", "OK 50"),
      ("SPLIT 50 40", "OK 51 52"),
      ("SPLIT 52 30", "OK 53 54"),
      (draw_over, "ERR drawn"),
      ("ERASE 54", "OK"),
      (draw_over, "ERR drawn"),
      ("JOIN 51 53", "OK 55"),
      ("{add_sloe} 40,1000;0,1000", "ERR drawn"),
      ("{add_sloe} 0,1000;30,1000", "OK 56"),
    ])

    power_loss()
    start([])
    expect_replies(
      [
        (draw_over, "ERR drawn"),
        ("SPLIT 55 40", "OK 57 58"),
        ("ERASE 58", "OK"),
        (draw_over, "OK 59"),
        ("SHOW 52", "ERR missing"),
      ],
      "bo",
    )
  })
}

test "a join fills the gap between two ranges, and a street's old name starts a new street" {
  with_server(() => {
    use_ids_through(59)
    expect_replies([
      ("ADD Reed Ashby odd:1-3 none 0,1100;50,1100", "OK 60"),
      ("ADD Reed Ashby odd:101-109 none 50,1100;100,1100", "OK 61"),
      ("PLACE 60 40 left 51", "ERR unfit"),
      ("JOIN 60 61", "OK 62"),
      ("SHOW 62", "62 odd:1-109 none"),
      ("PLACE 60 40 left 51", `OK 51 "Reed" "Ashby" 62 40 left 41,1100`),

      ("ADD Fern Ashby odd:51-51 none 0,1200;50,1200", "OK 63"),
      ("PLACE 63 10 left", `OK 51 "Fern" "Ashby" 63 10 left 11,1200`),
      ("ASSIGN 63 REED Ashby", "ERR taken"),
      ("RENAME Reed Ashby Rush", "OK"),
      ("ASSIGN 63 REED Ashby", "OK"),
    ])
    expect send("ann", "SHOW 63").contains(`HOUSE 51 "REED" "Ashby" 63 10 left 11,1200`)
  })
}

test "different dashes make different names, and a joiner can't be in one" {
  with_server(() => {
    use_ids_through(63)
    expect_replies([
      ("ADD St-Jean Ashby odd:1-1 none 0,1300;9,1300", "OK 64"),
      ("ADD St–Jean Ashby odd:1-1 none 0,1310;9,1310", "OK 65"),
      ("PLACE 64 0 left", `OK 1 "St-Jean" "Ashby" 64 0 left 1,1300`),
      ("PLACE 65 0 left", `OK 1 "St–Jean" "Ashby" 65 0 left 1,1310`),
      ("RENAME St–Jean Ashby St-Jean", "ERR taken"),
      ("RENAME St-Jean Ashby St\u{200c}Jean", "ERR bad"),
      ("RENAME St-Jean Ashby St\u{200d}Jean", "ERR bad"),
    ])
  })
}

test "the highest number takes a letter, a bad WATCH changes nothing, and spacing is ignored" {
  with_server(() => {
    use_ids_through(65)
    expect_replies([
      ("ADD Top Ashby mixed:999999-1000000 none 0,1400;9,1400", "ERR bad"),
      ("ADD Top Ashby mixed:999999-999999 none 0,1400;9,1400", "OK 66"),
      ("PLACE 66 0 left", `OK 999999 "Top" "Ashby" 66 0 left 1,1400`),
      ("PLACE 66 1 left", `OK 999999A "Top" "Ashby" 66 1 left 2,1400`),
    ])

    expect send("map", "UNWATCH") == "OK"
    expect send("map", "WATCH 0,1400 9,1400").ends_with("OK 68")
    expect send("map", "WATCH 0,0") == "ERR bad"
    expect send("ann", "REMOVE 66 1 left 999999A") == "OK"
    expect only_change() == ["REMOVED 66 1 left"]

    shown = send("ann", "SHOW 66")
    expect shown.starts_with("SEGMENT 66 ")
    expect send("ann", "SHOW 66\r") == shown and send("ann", "SHOW   66  ") == shown
    for i, line in ["show 66", ""] {
      reply = write_bytes("stranger-{i}", "{line}\n", 1s)
      expect reply.bytes() == "ERR unknown\n" and reply.is_closed()
    }
  })
}
