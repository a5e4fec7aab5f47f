// The stored map, and the rules that every change to it has to follow. Its parts, in atlas/, are
// the only other code that can reach the tables.
part atlas/roads, atlas/houses, atlas/names, atlas/redirects, atlas/drawn, atlas/areas, atlas/news
part atlas/soundness, atlas/lemmas

import server/saved_state
import server/store
import ./feed { Entry, Feed }
import ./frontage { Listing }
import ./gaps { Gap }
import ./geometry { Area, Line, Offset, Point }
import ./grid { Cell }
import ./house_numbers { HouseNumber, Letter, max_letter }
import ./ranges { Number, Range }
import ./refusal { Refusal }
import ./routes { Place, Route, Side, Spot, Stretch }
import ./segments { Segment, SegmentId }
import ./streets { Street, StreetKey }

// A change to a whole street holds up all the others, so a street's size has a limit.
pub const max_segments_per_street = 1_000
pub const max_houses_per_street = 10_000

expect max_houses_per_street < max_letter  // So every number has a free letter.

data SegmentIndexes {
  street: store.Index<(StreetKey, Text)>,  // with its apostrophes
  stretch: store.Index<(Line, Offset)>,
  end: store.Index<(Point, Street)>,
  cell: store.Index<Cell>,

  // atlas/drawn.stet explains these two.
  cut: store.Index<Cut>,
  later_part: store.Index<Line>,
}

SegmentIndexes is store.Indexes<SegmentId, Segment> {
  fn add_keys(edit self, _id: SegmentId, segment: Segment) {
    claim every stretch in segment.route.stretches { @stretch.has((stretch.line, stretch.low())) }
    claim every line: Line {
      @has_line(line)
        == ((old self).has_line(line)
          or segment.route.stretches.any(stretch => stretch.line == line))
    }

    @street.add((segment.street.key(), segment.street.apostrophes()))
    @cell.add(grid.cell_of(segment.route.bounds()))
    @end.add((segment.route.start(), segment.street))
    @end.add((segment.route.end(), segment.street))
    for i, stretch in segment.route.stretches {
      invariant every done in segment.route.stretches[..i] { @stretch.has((done.line, done.low())) }
      invariant every line: Line {
        @has_line(line)
          == ((old self).has_line(line)
            or segment.route.stretches[..i].any(done => done.line == line))
      }

      @stretch.add_unique((stretch.line, stretch.low()))
      if cut_of(stretch) is some(cut) { @cut.add(cut) }
      if stretch.low() > 0 { @later_part.add(stretch.line) }
    }
  }
}

// A segment that's on the map now.
pub data Piece { id: SegmentId, segment: Segment }

// A demolished house is a *lot*. It stays in the table, so it counts as a house in every rule.
pub data House { street: Street, number: HouseNumber, is_lot: Bool = false }

// The apostrophes come last, and no lookup goes by them. They let a map open though two houses on
// twin streets have the same address.
type Address = (StreetKey, Number, Letter, Text)

fn House.address(self) -> Address {
  (@street.key(), @number.number, @number.letter, @street.apostrophes())
}

data HouseIndexes { address: store.Index<Address> }

HouseIndexes is store.Indexes<Spot, House> {
  fn add_keys(edit self, _spot: Spot, house: House) { @address.add_unique(house.address()) }
}

// A house is kept under its spot, and doesn't say which segment it's on. So no edit to segments has
// to touch it.
pub type Atlas {
  last_id: Int = 0,
  segments: store.Table<SegmentId, Segment, store.InMemory, SegmentIndexes> = store.Table(),
  retired: store.Table<SegmentId, Route, store.InMemory, RetiredIndexes> = store.Table(),
  houses: store.Table<Spot, House, store.InMemory, HouseIndexes> = store.Table(),

  // A line is *cleared* when the last of its road is erased. This has what `last_id` was then.
  cleared: store.Table<Line, Int> = store.Table(),
  pub readonly feed: Feed = Feed(),
}

pub Atlas is store.Tables

pub const database = saved_state.Database<Atlas>.new()

pub fn Atlas.new() -> Atlas { Atlas {} }

pub Atlas is saved_state.Stored {
  fn add_to_change(before: Atlas, edit after: Atlas, edit _tx: saved_state.Tx) {
    after.publish_changes(before)
  }

  // This runs after every change, and nothing is saved if a rule is broken.
  fn rules(before: Atlas, after: Atlas, edit tx: saved_state.Tx) {
    houses_stay = after.houses.all_changes(before.houses, (spot, was, now) => if now is none {
      after.changes_only(spot, before)
    } else {
      was is none or now?.number == was?.number
    })

    kept_houses_stay =
      tx.keeps_rule("a house keeps its spot and number, or is removed alone", houses_stay)
    proved require kept_houses_stay

    if not tx.skips_proof {
      proved require if before.is_sound() { after.is_sound() and after.keeps_ids_of(before) }
      proved require if before.is_sound() { after.revives_no_id_of(before) }
      proved require after.keeps_roads_of(before) or after.only_lacks_segments_of(before)
    }
  }
}

// So a house can't be moved, or be lost in the course of another edit.
inline fn Atlas.changes_only(self, spot: Spot, before: Atlas) -> Bool {
  @houses.all_changes(before.houses, (changed, _, _) => changed == spot)
    and @segments.all_changes(before.segments, (_, _, _) => false)
}
