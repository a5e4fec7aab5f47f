# Reviews

## 2027-01-07, at 4596c6b (after ERASE)
One small bug. No panic, wrong redirect, doubled address or slow request turned up.

All of this was tried on the built server:
- 1,500 random runs of 500 requests, on slanted, looping and crossing roads, with old ids and kills.
  A separate model checked the redirects, most refusals, each house and three subscribers' copies.
- 300,000 houses on split, joined and reversed streets, for a needless letter or a wrong `unfit`.
- The largest coordinates and request, odd names, a request cut short, and an HTTP request. On the
  largest street, with long accented names, RENAME took under a second.
- ERASE racing PLACE, kills under load, a file size limit, full memory, a damaged or replaced data
  file, a second server through a link, and a map that the build before ERASE saved.

### Bug: a road can be drawn twice once its piece has been split again

    ADD Elm Ashby odd:1-19 none 0,0;100,0     OK 1
    SPLIT 1 40                                OK 2 3
    PLACE 3 10 left 9                         OK 9 "Elm" "Ashby" 3 10 left 51,0
    ADD Elm Ashby odd:9-19 none 40,0;100,0    ERR drawn
    SPLIT 3 30                                OK 4 5
    ERASE 5                                   OK
    ADD Elm Ashby odd:9-19 none 40,0;100,0    OK 6
    PLACE 6 10 left                           OK 11 "Elm" "Ashby" 6 10 left 51,0

**The right answer** to the last ADD is `ERR drawn`. Segment 3 ran between those two points, and
`SHOW 3` still lists 30 meters of it. README.md allows the ADD "once nothing is left of the road that
ran between them", and NOTES.md refuses a second road "whether the first was drawn that way or a split
left it there". The ticket's case 4 has that refusal for a road that was drawn.

**The program** accepts it, with or without the ERASE. Those meters are then on the map twice, and
houses 9 and 11 both stand on the left at 51,0. It's small because other overlaps are allowed.

### For the owner to decide
Each of these was seen, and could hurt a user, but isn't counted as a bug.
- **Should ERASE take road that another town now has?** After `SPLIT 6 50` (`OK 7 8`) and
  `ASSIGN 8 High Barton`, a late `ERASE 6` takes Barton's segment too, as the ticket says, if it has no
  house. The reply is just `OK`, and there's no undo or sign-in.
- **Should a lot's address outlive its road?** ERASE needs each lot removed first (NOTES.md's open
  question). That frees the address, and the redrawn street gave it to its next house.
- **Should a split put a plain number among letters?** On `odd:1-19`, with 5A at 10 m, 5B at 30 m and a
  split at 15 m, a house at 20 m gets 5. The street reads 5A, 5, 5B. NOTES.md allows it.
- **Should JOIN make up numbers?** `odd:1-3` and `odd:101-109` join as `odd:1-109`, so 5 to 99 are then
  on offer, though a run stops at such a gap.
- **Should a late REVERSE turn road that was joined on?** After `JOIN 9 10`, `REVERSE 9` turns 10's road
  as well, as NOTES.md says. ASSIGN, RANGE and ERASE answer `joined`.
- **Are hyphens like apostrophes?** `St-Jean` and `St–Jean` are two streets, and each took a house 1.
  So are `Oʼ` (U+02BC) and `O’`, as look-alike letters.
- **Is the store's care of its files enough?** If the server was killed and its data file is then cut
  short, it starts without the lost edits, only logs a torn line, and issues their ids again. After a
  clean stop it refuses to start. If the data folder is swapped for a copy while it runs, an edit still
  gets `OK`, and isn't in that folder at the next start.

The limits in README.md that the owner has already settled are as it says.

## 2027-01-07, at eb38d42 (a second look)
No new bug. The code hasn't changed, so the bug above is still open.

All of this was tried on the built server:
- 5,700 maps that three older builds saved, 1,380 of them with twin streets, some with a kill as the
  new build started. Each opened unchanged. An old build refuses a map that has had an ERASE.
- 400 random edits on each of those maps. A model written from README.md checked runs round rings and
  turns, the ranges that moved, that no twin or doubled address was added, and a subscriber's copy.
- Subscribers who stall until `RESET`, or are halfway through a request. A disk that fails and
  recovers five times, with eight clerks and a subscriber.
- Requests sent in bulk: with a blank line among them, during SIGTERM, and 1,500 of the slowest
  PROPOSE, which held others up for 0.2 s at most. RENAME of the largest street with 1,000 subscribers
  held them up for about 2 s.
- 28,000 pairs of names that differ in case or in how an accent is typed, and numbers near 2^63.
- A map of 250,000 segments and 980,000 houses that filled its memory limit. It restarted in 2 s.

### For the owner to decide
Each of these was seen, and could hurt a user, but isn't counted as a bug. The first matters most.
- **Should SPLIT give its ids in the order that I saw the road?** On `0,0;100,0`, the second id from
  `SPLIT 1 40` is the last 60 meters. If someone has just sent `REVERSE 1`, the reply is `OK 3 4`, and
  4 is the *first* 40. So `ASSIGN 4 High Barton` moves the wrong houses to Barton, and `ERASE 4` takes
  the wrong road. A test expects this order, but the reply, README.md and NOTES.md don't warn of it.
- **Should a late ASSIGN bring back a street's old name?** After `RENAME Elm Ashby High`,
  `ASSIGN 2 Elm Ashby` gets `OK` and starts a new Elm, even where it was `ERR taken` just before.
  NOTES.md says that only of ADD, and its rule 4 has RENAME as the one exception.
- **Should a split still cost a house its number at a fork?** On `odd:1-19`, with 3 at 10 m and 19 at
  90 m, a house at 13 m is offered 5. If a spur of the same street begins at 15 m, even one with no
  numbers, a split there makes that 3A, and 5 is `unfit`. Where `1-5` turns back as `3-1`, a split that
  leaves `5-5` likewise gave 5A for 3. Both follow README.md's rules for a run.
- **Should old news give way when memory is short?** The server keeps about 55 MB of it, even with no
  subscriber. With `STET_MEMORY=64M`, 189,000 DEMOLISHes and PLACEs on a map of one house left ADD,
  SPLIT and PLACE getting `ERR unsaved`, even a minute later. A restart frees the memory.
- **Should an edit that runs out of memory midway get `ERR unsaved`?** With `STET_MEMORY=128M`, the
  18th ASSIGN of 9,000 houses to names of about 120 bytes had its connection reset, with no reply.
  Nothing changed. The server library stopped it, but README.md gives `unsaved` for full memory.
- **Should Persian and Sinhala names be accepted?** Their usual spelling may have U+200C or U+200D, as
  in Aliabad and Sri. Those get `ERR bad`, as invisible characters.
- **How is a town's spelling corrected?** If Elm was drawn in `ashby`, `ASSIGN 1 Elm Ashby` and
  `RENAME Elm Ashby Elm` each get `OK`, and leave it in `ashby`.
