# Reviews

## 2027-01-07, at 4596c6b (after ERASE)
One small bug. No panic, wrong redirect, doubled address or slow request turned up.

All of this was tried on the built server:
- 1,500 random runs of 500 requests, on slanted, looping and crossing roads, with old ids and kills.
  A separate model checked the redirects, most refusals, each house and three subscribers' copies.
- 300,000 houses on split, joined and reversed streets, for a needless letter or a wrong `unfit`.
- The largest coordinates and request, odd names, a request cut short, and an HTTP request. On the
  largest street, with long accented names, RENAME took under a second.
- ERASE racing PLACE, kills under load, a file size limit, full memory, a damaged or replaced data
  file, a second server through a link, and a map that the build before ERASE saved.

### Bug: a road can be drawn twice once its piece has been split again

    ADD Elm Ashby odd:1-19 none 0,0;100,0     OK 1
    SPLIT 1 40                                OK 2 3
    PLACE 3 10 left 9                         OK 9 "Elm" "Ashby" 3 10 left 51,0
    ADD Elm Ashby odd:9-19 none 40,0;100,0    ERR drawn
    SPLIT 3 30                                OK 4 5
    ERASE 5                                   OK
    ADD Elm Ashby odd:9-19 none 40,0;100,0    OK 6
    PLACE 6 10 left                           OK 11 "Elm" "Ashby" 6 10 left 51,0

**The right answer** to the last ADD is `ERR drawn`. Segment 3 ran between those two points, and
`SHOW 3` still lists 30 meters of it. README.md allows the ADD "once nothing is left of the road that
ran between them", and NOTES.md refuses a second road "whether the first was drawn that way or a split
left it there". The ticket's case 4 has that refusal for a road that was drawn.

**The program** accepts it, with or without the ERASE. Those meters are then on the map twice, and
houses 9 and 11 both stand on the left at 51,0. It's small because other overlaps are allowed.

### For the owner to decide
Each of these was seen, and could hurt a user, but isn't counted as a bug.
- **Should ERASE take road that another town now has?** After `SPLIT 6 50` (`OK 7 8`) and
  `ASSIGN 8 High Barton`, a late `ERASE 6` takes Barton's segment too, as the ticket says, if it has no
  house. The reply is just `OK`, and there's no undo or sign-in.
- **Should a lot's address outlive its road?** ERASE needs each lot removed first (NOTES.md's open
  question). That frees the address, and the redrawn street gave it to its next house.
- **Should a split put a plain number among letters?** On `odd:1-19`, with 5A at 10 m, 5B at 30 m and a
  split at 15 m, a house at 20 m gets 5. The street reads 5A, 5, 5B. NOTES.md allows it.
- **Should JOIN make up numbers?** `odd:1-3` and `odd:101-109` join as `odd:1-109`, so 5 to 99 are then
  on offer, though a run stops at such a gap.
- **Should a late REVERSE turn road that was joined on?** After `JOIN 9 10`, `REVERSE 9` turns 10's road
  as well, as NOTES.md says. ASSIGN, RANGE and ERASE answer `joined`.
- **Are hyphens like apostrophes?** `St-Jean` and `St–Jean` are two streets, and each took a house 1.
  So are `Oʼ` (U+02BC) and `O’`, as look-alike letters.
- **Is the store's care of its files enough?** If the server was killed and its data file is then cut
  short, it starts without the lost edits, only logs a torn line, and issues their ids again. After a
  clean stop it refuses to start. If the data folder is swapped for a copy while it runs, an edit still
  gets `OK`, and isn't in that folder at the next start.

The limits in README.md that the owner has already settled are as it says.
