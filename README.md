# Street numbers

This is a TCP server for one map of streets and house numbers, which registry clerks in several towns
edit at once. Clerks draw roads, add junctions, rename streets and place houses, and the server picks
a number that fits between each new house's neighbors. An edit lands where its clerk meant, even if
someone else has just changed that road. No edit renumbers a house, or gives it another's address. A
client can also subscribe to a rectangle of the map, and be sent each change that touches it.

## The map
The map is flat, and is measured in whole meters.

- A **segment** is a piece of one street in one town. It runs from its start to its end through a list
  of points, and it's named by a number, which is its id. Segments meet at *junctions*.
- A **range** is the house numbers on one side of a segment, from its start to its end. So `odd:1-19`
  has 1 at the start, and then 3, 5 and so on up to 19. A side with no range has no houses.
- A **house** stands beside one meter of a segment, on its left or its right as you face the end. Its
  number is in that side's range, and may have a letter, as 5A does.
- A **lot** is what a demolished house leaves. It keeps the house's place and number, and counts as a
  house in every rule.
- A **retired id** is the id of a segment that has been split, joined or reversed, since those edits
  issue new ids. It still works, until its road is erased, and its distances and sides mean what they
  did when you saw it.

## Try it
Build the server, and start it. It keeps the map in the folder `data`, which it creates if need be.
There's no sign-in or encryption, so listen only where everyone may edit.

    stet build
    tmp/main --listen 127.0.0.1:7000 --data data

In another terminal, connect with `nc 127.0.0.1 7000`, and type what follows each `>`. These are the
replies on a new map:

    > ADD "Elm Row" Ashby odd:1-19 even:2-20 0,0;100,0
    OK 1
    > PLACE 1 20 left
    OK 5 "Elm Row" "Ashby" 1 20 left 21,0
    > PLACE 1 30 left 7
    OK 7 "Elm Row" "Ashby" 1 30 left 31,0
    > SPLIT 1 40
    OK 2 3
    > REVERSE 2
    OK 4
    > WATCH 22,-5 28,5
    SEGMENT 4 "Elm Row" "Ashby" even:8-2 odd:7-1 40,0;0,0 40
    OK 5
    > PLACE 1 25 left
    OK 5A "Elm Row" "Ashby" 4 14 right 26,0
    CHANGE 6
    HOUSE 5A "Elm Row" "Ashby" 4 14 right 26,0
    END

That draws segment 1, which is 100 meters long, and places two houses on its left. The server numbers
the first, and you number the second. You then split the road at 40 meters, turn its first piece
round, and subscribe to a small rectangle.

The last edit still names segment 1, which is retired by then. The place that it means is now on the
right of segment 4. No number fits between 5 and 7, so the house gets a letter, and your subscription
tells you of it.

## The protocol
A request is one line of UTF-8. Its reply is any lines of data, and then `OK …` or `ERR word`. An edit
gets `OK` once it's on disk.

### Requests
| Request | What it does | Reply |
|-|-|-|
| `ADD street town left right points` | It draws a segment, with a range for each side. | `OK id` |
| `ERASE id` | It takes a road with no houses off the map. | `OK` |
| `SPLIT id meters` | It adds a junction that far from the start. | `OK id id` |
| `JOIN id id` | It removes the junction between two segments. | `OK id` |
| `REVERSE id` | It turns a segment round. | `OK id …` |
| `RENAME street town name` | It renames a whole street. | `OK` |
| `ASSIGN id street town` | It moves all of an id's road to another street. | `OK` |
| `RANGE id side range` | It sets one side's range. | `OK` |
| `PLACE id at side [number]` | It adds a house, with your number or the server's, or rebuilds a lot. | `OK house` |
| `PROPOSE id at side` | It says what PLACE would add, and reserves nothing. | `OK house` |
| `REMOVE id at side number` | It takes the house or lot there off the map, if that's its number. | `OK` |
| `DEMOLISH id at side number` | It makes the house there a lot, if that's its number. | `OK` |
| `SHOW id` | It lists what a segment has become, with the houses. | lines, `OK` |
| `VIEW point point` | It lists a rectangle, given two opposite corners. | lines, `OK version` |
| `WATCH point point` | It does the same, and then sends the rectangle's changes. | lines, `OK version` |
| `UNWATCH` | It stops those changes. | `OK` |

- A name goes in double quotes if it has spaces. Case makes no difference to it, and `'`, `‘` and `’`
  count as one character. If an older map has a street under two such spellings, RENAME takes the one
  whose apostrophes you type.
- A point is `x,y`, and `points` has `;` between them.
- A range is written as `odd:1-99`, `even:98-2`, `mixed:1-20` or `none`. The word before the colon is
  its *scheme*.
- `at` counts a segment's meters from 0, and `side` is `left` or `right`.
- `version` counts the changes that the map has had.

The lines of data are these, and `house` in a reply is what follows `HOUSE`:

    SEGMENT id "street" "town" left right points length
    HOUSE number "street" "town" id at side point
    LOT number "street" "town" id at side point
    GONE id
    REMOVED id at side

### Subscriptions
A subscriber gets `CHANGE version`, the lines of that change that touch its rectangle, and `END`,
always between replies. To keep a copy, let `SEGMENT` replace the segment with its id, `HOUSE` or `LOT`
replace what's at its id, `at` and side, `REMOVED` remove what's there, and `GONE` remove a segment
with its houses and lots.

A subscriber that keeps up gets every change. One that falls far behind gets `RESET version`, the whole
rectangle and `END`, and should drop its old copy. That comes sooner when memory is short.

### Errors
| Word | What it means |
|-|-|
| `bad` | An argument is missing, extra, malformed or out of range. |
| `missing` | There's no such segment or street, or that road has been erased. |
| `drawn` | There's already a road between two of those points. |
| `off_end` | That's past the end of the segment. |
| `junction` | There's already a junction there. |
| `apart` | The segments have no end in common. |
| `same` | They're one segment already. |
| `joined` | Someone has since joined the segment to another. |
| `in_use` | Another segment ends at their junction. |
| `streets` | The segments are on different streets. |
| `ranges` | One segment's numbers don't carry on from the other's. |
| `no_range` | That side of the segment has no numbers. |
| `occupied` | A house is there, or a lot with another number. For ERASE, any lot counts. |
| `no_house` | Nothing there has that number, or it has been demolished already. |
| `unfit` | A house's number wouldn't be one of that side's, or would be out of order. |
| `taken` | Two houses would have the same address. |
| `too_big` | A street or a segment would be over its limit. |
| `unsaved` | The disk or the memory is full or failing, and nothing changed. |
| `unsure` | The edit may or may not have been saved. The connection closes. |
| `unknown` | There's no such command. The connection closes. |
| `too_long` | The request has too many bytes. The connection closes. |
| `busy` | The server has too many connections. This one closes. |

## What the edits do

### Drawing and splitting a road
ADD gets `ERR drawn` if two of its consecutive points were ever consecutive points of a segment, either
way round, and any of that segment's road between them is left. Once none is, ADD can draw there again.
That's new road, and no older id leads to it.

SPLIT gives its ids in the direction of the id that you named, even if the road has been reversed
since. The second is the piece that has the meter beginning at your distance.

### Numbering a house
A house can take a number from beyond its own segment, along its *run*. That's one real side of a
street, along segments that follow each other.

- A house gets a free number from its own segment's range, if one fits.
- Otherwise its neighbors are the nearest houses along the run. It gets the run's free number that
  fits between them and is nearest to its own range, the lower on a tie, or else a letter.
- A clerk's own number is `unfit` if the run doesn't have it, or it passes one of those neighbors.
- If the number is outside the segment's range, that range grows just enough to have it. The ranges
  in its way give up that number and those that it passed. But one that has a house with that number
  keeps it, and one that would be left empty has just that number. The segments keep their ids, and
  subscribers get the new ranges and the house in one change.
- On a lot, PLACE rebuilds the house with the lot's number and no other, even on a street that's at
  its limit.

The run is followed both ways from the new house's segment, and goes through a junction if just one
other of the street's segments there carries it on. That segment's range on that side has to carry on
in one scheme and direction with no number skipped, as `5-19` does after `1-3` or `1-5`. If several do,
the run ends there. Other streets at the junction make no difference, nor does the way that a segment
points. A run never enters or leaves a segment that's a loop, but may pass one.

A run also ends before its numbers would turn back, or it would come round to a segment that it has
been along. If the turn is at the new house's segment, as at `5-5` between `1-3` and `3-1`, the run is
that segment alone.

### Correcting a range
RANGE goes by the id's own side and direction. If that road is now in several segments, they share
the range as if it had been set on the whole, with today's houses, and SPLIT had then cut at each
junction in turn from the id's start. They keep their ids, and subscribers get just those whose range
changed. No other range moves, even if a run is made or broken. RANGE gets the first of these refusals
that applies:

1. It's `joined` if one of the segments isn't just an unbroken part of the id's road.
2. It's `streets` if they're on different streets.
3. It's `unfit` if a house on that side would be outside the range or out of its order, letters
   aside. So `none` needs an empty side.

### Erasing a road
ERASE takes all of the segments that the id's road is now in, whichever way they run and whatever
streets they're on. Subscribers get one change, with `GONE` for each. Other segments keep their ids
and ranges, even if a run is made or broken. ERASE gets the first of these refusals that applies:

1. It's `bad` if the request doesn't have just one id.
2. It's `missing` if there's no such id, or some of its road has been erased already.
3. It's `joined` if other road has been joined on. SPLIT that off first.
4. It's `occupied` if the road has a house or a lot, on either side. REMOVE each one first.

Erased road doesn't count at a junction or toward a limit, and a street with no segment left is gone.

An id with no road left gets `missing` in every request. If it has lost only part, SHOW lists what's
left, and places there keep their distances and sides. A place on the erased part gets `missing`, and
so do JOIN, REVERSE, ASSIGN, RANGE and ERASE of that id.

## Limits

### Sizes and connections
- Coordinates go up to ±100,000,000, and numbers go from 1 to 999,999.
- A name has up to 120 bytes, a request has up to 8,192 bytes, and a segment has up to 200 points.
- A street has up to 1,000 segments and 10,000 houses, and so does the road of one REVERSE.
- A connection that isn't watching is closed after an hour of silence. Any that stops reading a message
  for a minute, or takes ten minutes over one, is closed too.
- There's no sign-in, so anyone who can reach the port may edit any town.

### Roads and numbers
- A segment is in one town, even on a border.
- Overlaps that aren't `drawn` are accepted. `0,0;40,0` can be drawn along a `0,0;100,0` that never
  had that piece, and each can have a house at one place.
- JOIN fills a gap between two ranges, so `odd:1-3` and `odd:101-109` become `odd:1-109`.
- Letters may be out of order. Nothing sorts between 5 and 5A, and nobody is renumbered, so a house
  between them becomes 5B.

### Names
- Turkish and Greek capitals, and look-alike letters, make different names. `Işık` and `IŞIK` are two
  streets, and so are `Οδός` and `ΟΔΟΣ`, so each can have a house 1.
- Different dashes make different names, so `St-Jean` and `St–Jean` are two streets. The joiners
  U+200C and U+200D, which some Persian and Sinhala names have, get `ERR bad`.
- RENAME means the street that has the name now. If others have since renamed Elm, and given that
  name to Ash, a late `RENAME Elm` renames Ash.
- ADD or ASSIGN with a street's old name starts a new street.
- RENAME doesn't respell a town, and each street has its own spelling of its town. To move Elm from
  `ashby` to `Ashby`, ASSIGN one of its segments to a name that the town doesn't use, as in
  `ASSIGN 1 Spare Ashby`. Then send `RENAME Elm Ashby Spare` if Elm has other segments, and last
  `RENAME Spare Ashby Elm`.

### Memory and the saved map
- The whole map is kept in memory, and a retired id takes memory for good, even if its road is erased.
  About 13,000 reversals of a 200-point segment filled a server with 200 MB, and the next got
  `ERR unsaved`.
- An edit that's too large for the memory left may lose its connection, with no reply. Other edits
  that are under way use memory too. So does a client that has stalled partway through a message,
  until it's closed a minute later.
- Cutting the data file short, or swapping its folder while the server runs, can lose confirmed edits.
- This build opens the maps that older ones saved, but an older build may refuse a map that this one
  has saved.

On one machine, 100,000 segments and 400,000 houses took 120 MB, and 50 clerks made 15,000 edits a
second, or 900 with 1,000 subscribers. A PLACE that had to follow a run of 1,000 segments took 1 to
5 ms, or 40 to 150 ms if each had 200 points. A RANGE that was shared among 1,000 segments took 10 to
60 ms. ERASE has no limit on its pieces, and one of 50,000 held up other edits for about a second.

## What's proved, and what's only tested
`stet prove --thorough` checks the proofs, and `stet test --thorough --scripts` runs the tests. In
what follows, *in order* goes by numbers alone, so 5A may come before 5.

### Proved
These rules are proved of a new map and of every change to it, so any command that's added later has
to keep them too:
- No edit changes a house's number, or moves it along or across the road. An edit that removes a
  house changes no other house and no segment. The server also checks both of those on every edit.
- No two houses share a full address. The server also checks on every edit that no two are stored with
  one address and the same apostrophes.
- Every meter of road is on exactly one segment, and every house is beside one. An edit that takes
  road away only removes whole segments, and changes no other segment and no house.
- The houses on each side of a segment are in that side's range, and in order.
- An id's distances and sides keep their meaning, even once it's retired. An id never gains road, not
  even when its erased road is drawn again.

These are proved of today's commands:
- SPLIT, JOIN and REVERSE change no house, and only ADD makes new road.
- Only ERASE takes road off the map, and only road that its id still had.
- PLACE, PROPOSE, REMOVE, DEMOLISH and SPLIT act at the place that the id meant, however old the id
  is. They're refused if its road there has been erased, even if that has been drawn again.
- Of the two segments that SPLIT returns, the second has the meter that begins at the distance given,
  whichever way the road runs now. That the reply gives them in that order is only tested.
- PLACE builds one house, and changes no other.
- Only REMOVE takes a house off the map. It takes just the one at that place, only if that has the
  number that was given, and changes nothing else.
- DEMOLISH makes just the house that was named into a lot, with the same address. PLACE on a lot
  gives the house that address and changes nothing else, and PROPOSE there offers it.
- RANGE changes no house. It's accepted only if the range has all of that side's houses in order,
  and is `unfit` only if it doesn't.
- The number that PLACE or PROPOSE picks for an empty place isn't in use on the street, and is in
  order with the segment's houses on that side. PLACE never refuses its own pick as `unfit` or `taken`.
- That pick is a plain number from the segment's own range, if one fits that no house on the street
  has, with or without a letter.

These are proved of single steps within those commands. It's only tested that a command gives each
step the right input, and stores or sends its answer.
- A pick from further along a run is the nearest free number between the neighbors, and has a letter
  only if there's none. That leaves out the neighbors' own numbers, such as a free 5 before a 5A.
- When ranges move to make room for a house, they have the same numbers between them as before.
- Splitting, joining or reversing a segment keeps its road, and each of its numbers on the same real
  side.
- The list of a segment's houses has each at its real place, and leaves none out.

The proofs don't rule out a crash or a hang, and they assume that the store works as documented. A
server that refused every edit would meet them, so it's the tests that show that edits are accepted.
They count roads that overlap as different roads. They also start from a new map. One that an earlier
build saved isn't checked when it's loaded, and may have two houses whose addresses differ only in an
apostrophe.

### Only tested
- **Requests.** Tests check that each is read correctly and runs the right edit, what its reply says,
  which are refused and why, and the limits.
- **Retired ids.** Tests check which segments JOIN, REVERSE, RENAME, ASSIGN and RANGE act on, and which
  SHOW lists, even that it leaves out redrawn road. They also check that ERASE takes all of its id's
  road, and that an id still leads to all that's left of its own.
- **Drawing.** Tests check that ADD refuses a piece that a split made, even after more splits, joins or
  reversals.
- **Numbers.** Tests check how a run and the neighbors along it are found, which letter a house gets,
  that a free 5 is offered before a 5A, how far each range moves, and how RANGE shares one out. They
  also check that an edit stores the right ranges, and leaves the others alone.
- **Names.** Tests check which spellings are one name, that an edit stores the right street, and that a
  lot stays a lot through RENAME and ASSIGN.
- **Geometry.** Tests check lengths and points, and that joined pieces really meet.
- **Views and subscriptions.** Tests check what they list, that a subscriber's copy matches VIEW, that
  old changes are freed, and that a subscriber who keeps up still gets every one.
- **Saving.** Tests check that confirmed edits survive crashes, and that refused ones change nothing.

The tests include random edits by retired ids, checked against a simple model of the town, clerks who
race, and simulated disk faults. The scripts in test/ try the built server with the largest street,
the longest run, a junction of 1,000 segments, a range that 1,000 share, an ERASE of 2,000, older maps
and small memory limits.

Two slow checks are run by hand, after `stet build`. `python3 slow/reader.py` tests that a client is
closed if it reads one message for ten minutes, and `python3 slow/rebuild.py` rebuilds one house
130,000 times in 64 MB.

## How it's built
A house is stored beside a straight line of road as it was first drawn, and a segment is a route
over parts of such lines. So splitting, joining and reversing never touch a house. A retired id is
redirected by going from its route to the ground, and from there to the segment that has it now.

[AGENTS.md](AGENTS.md) says what each module does. [NOTES.md](NOTES.md) has the rules that must always
hold, and the finer rules that this page leaves out.
