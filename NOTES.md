# Notes
README.md explains the words that are used here. A lot counts as a house in every rule.

## Rules that must always hold
1. No edit changes my house's number, or moves it along or across the street. Only REMOVE takes a
   house off the map, and only the one that I named, so ERASE gets `ERR occupied` while its road has one.
2. No two houses share a full address, whichever apostrophe was typed. So a demolished house's number
   is kept for its own place.
3. The server gives a new house a letter only when no free number fits between its neighbors along
   the run. A house that's rebuilt keeps its lot's letter.
4. When PLACE or RANGE changes ranges, the houses that were there don't change, and every house is in
   its own segment's range and in order. After PLACE, the segments of the run that was followed have
   the same numbers between them as before.
5. My edit lands on the piece of street that I meant, whatever others have done to it since I looked,
   and the second id from SPLIT has the road that begins at my distance. RENAME is the exception,
   since it goes by a street's name.
6. ERASE takes only road that my id had, and changes no other segment.
7. A road that's drawn again is new road, and no older id leads to it.
8. Splitting, joining or reversing never lets me draw a road that was `drawn` before.
9. I hear of every change that touches my rectangle, in order, and of no others. So my copy has just
   what VIEW would list.
10. An edit that the server confirmed is never lost, and one that it refused changes nothing.
11. Past edits that added no house or id, however many, never use up the memory that my next one
    needs.

## Other rules

### Names
- A full address is a town, a street, a number and its letter.
- A name has single spaces between its words, and no quotes or invisible characters.
- Case is compared by Unicode's default rules, and how an accent was typed makes no difference to a
  name. A street keeps its spelling until it's renamed.
- RENAME or ASSIGN to a street that exists merges into it, unless two houses would share an address.
- ASSIGN of a retired id is refused if other road has been joined on.
- An older map may have *twins*: streets whose names differ only in their apostrophes. They keep their
  houses, even two with one address, but no other house can get an address that either has. A name
  means the twin with its apostrophes, or if there's none, the first in the order `'`, `‘`, `’`.
  Twins count together toward a street's limits. No JOIN, RANGE or run goes from one to the other
  until RENAME or ASSIGN has merged them. A lot can be rebuilt though the twin has its address.

### Houses and their numbers
- One meter of one side has at most one house, so a PLACE that's sent twice adds one.
- REMOVE and DEMOLISH get `ERR no_house` at an empty place, even on a side with no range.
- Two segments of a street may have ranges that overlap. A proposal skips the numbers in use.
- A proposal spreads its own range's free numbers evenly between the neighbors on its segment. That
  looks at nothing across a junction, so where two ranges share 5, it may come after a 5A there.
- At a fork, a segment that the run has already been along counts if its range would carry it on, so
  the run ends there. From a range of one number, both higher and lower numbers carry a run on.
- Ranges that PLACE moves may then carry on into another branch of a fork, so the next house's run
  can differ.
- A letter goes on the lower neighbor's number, or on the only neighbor's, or with no neighbor on the
  lowest of the segment's own range. Letters run A to Z, AA and so on.
- A range or a run of just one number goes the way that its first and last houses' letters do. With
  fewer than two houses, it goes from the segment's start.
- A clerk's own number may have any letter.

### Segments and ranges
- A split may give two overlapping roads the same ends. ADD makes no junction in another segment.
- SPLIT goes by the meter that begins at its distance. So where an id's erased road begins it gets
  `ERR missing`, even at 0, and where the road that's left begins again it gets `ERR junction`.
- A distance past an id's end gets `ERR off_end` while any of its road is left, even if that end isn't.
- On a slanted road, two meters may round to one point. A split that would leave a piece at just one
  point gets `ERR junction`.
- A split shares the free numbers by length. Both pieces get the number at the junction if there's
  no other to give, as between 5 and 5A.
- JOIN needs one street, ranges that carry on from each other, and no third segment at the junction.
  A ring counts as one segment there. A side with no range takes the other's. The result runs as the
  first segment does now. If the two meet twice, they're joined at the first one's end.
- REVERSE of a retired id turns each segment that still runs the way that it did, including any road
  that has been joined on. If a segment has that road both ways round, its first meter decides. So
  two clerks who reverse one id reverse it once.
- RANGE of a ring's id gets `ERR joined` once a JOIN has run a segment through that id's start, even
  though the segment has no other road. The segment's own id still works.
- A RANGE that changes no range gets `OK`, and isn't news.

### Subscribers and connections
- A segment touches a rectangle if it comes within about half a meter. A house does if its point,
  which is on the road, is inside or on the edge.
- A connection watches one rectangle, and another WATCH replaces it.
- A subscriber may get RESET once the news behind its next change takes over an eighth of the memory
  that edits have left, but at least 256 KB and at most 32 MB. Changes elsewhere on the map count.
  Waiting for its own edit's reply never costs it a change.
