// PLACE, PROPOSE, REMOVE and DEMOLISH, which each act at one place beside the road.
import ./atlas { Atlas, House, Piece }
import ./frontage { Listing }
import ./gaps { Gap }
import ./house_numbers { HouseNumber }
import ./ranges { Number, Range }
import ./refusal { Refusal }
import ./routes { Place, Spot }
import ./runs
import ./segments { SegmentId }

// An empty place where a house could go.
data Site { piece: Piece, place: Place, spot: Spot, gap: Gap }

spec fn Site.is_on(self, atlas: Atlas) -> Bool {
  (segment, place) = (@piece.segment, @place)
  atlas.segment(@piece.id) == segment
    and segment.route.ground(place.at, place.side) == @spot
    and atlas.house(@spot) is none
    and segment.range(place.side) == @gap.range
    and frontage.is_gap(atlas, segment.route, place.side, place.at, place.at + 1, @gap)
}

fn find_site(atlas: Atlas, spot: Spot) -> Site {
  proved require atlas.house(spot) is none
  claim if succeeds { result.is_on(atlas) and result.spot == spot }

  (piece, place) = atlas.locate(spot)
  gap = frontage.gap(atlas, piece.segment, place.side, place.at, place.at + 1)
    else fail Refusal.no_range
  Site { piece, place, spot, gap }
}

// A number is in order with the whole side just when it's between the two neighbors.
proof fn Site.neighbors_decide(self, atlas: Atlas) {
  require @is_on(atlas)
  claim if atlas.is_sound() {
    every number: Int {
      atlas.has_fit(@piece.segment, @place.at, @place.side, number)
        == @gap.is_between_neighbors(number)
    }
  }

  if atlas.is_sound() { atlas.segment_is_numbered(@piece) }
}

// The site's segment is as it was, apart from this side's range, and the number now fits there.
spec fn Site.has_room_for(self, atlas: Atlas, number: Int) -> Bool {
  atlas.segment(@piece.id) is some(segment)
    and segment.range(@place.side) is some(range)
    and segment == @piece.segment.with_range(@place.side, range)
    and range.has_in_order(@gap.before.house?.number else number, number)
    and range.has_in_order(number, @gap.after.house?.number else number)
}

proof fn Site.room_is_enough(self, before: Atlas, after: Atlas, number: Int) {
  require @is_on(before) and after.is_sound() and after.has_houses_of(before)
  require @has_room_for(after, number)
  claim after.has_fit_at(@spot, number) and after.is_on_street(@spot, @piece.segment.street)
  claim any range: Range {
    before.has_fit(@piece.segment.with_range(@place.side, range), @place.at, @place.side, number)
  }

  if after.segment(@piece.id) is some(segment) {
    piece = Piece { ..@piece, segment }
    after.side_is_in_order(piece, @place.side)
    after.one_fit_is_enough(piece, @place, @spot, number)
  }
}

// Picks the house's number, and moves the ranges if it comes from beyond its own.
fn Site.take_best_number(self, edit atlas: Atlas) -> HouseNumber {
  proved require @is_on(atlas)
  claim succeeds and @has_room_for(atlas, result.number)
  claim atlas.has_houses_of(old atlas)
  claim atlas.has_roads_of(old atlas) and atlas.keeps_ids_of(old atlas)
  claim if (old atlas).is_sound() { atlas.is_sound() }
  claim succeeds and not (old atlas).has_address(@piece.segment.street, result)
  claim if succeeds
      and (old atlas).is_sound()
      and (result.letter != 0 or not @gap.is_between_neighbors(result.number)) {
    every number: Number {
      if @gap.is_between_neighbors(number) {
        (old atlas).uses_number(@piece.segment.street, number)
      }
    }
  }

  street = @piece.segment.street
  prove if atlas.is_sound() and @gap.before.house is some(number) {
    atlas.has_address(street, number)
  }

  prove if atlas.is_sound() and @gap.after.house is some(number) {
    atlas.has_address(street, number)
  }

  var taken = atlas.numbers_between(street, @gap.low(), @gap.high())
  if @gap.free_number(taken) is some(number) { return HouseNumber { number } }

  run = runs.through(atlas, @piece, @place.side, @gap)
  if run.gap.low() != @gap.low() or run.gap.high() != @gap.high() {
    taken = atlas.numbers_between(street, run.gap.low(), run.gap.high())
  }

  best = run.gap.propose_beyond(@gap.range, taken)
  run.make_room(edit atlas, best.number)
  best
}

// The same for a clerk's own number.
fn Site.take_number(self, edit atlas: Atlas, wanted: HouseNumber) -> HouseNumber {
  proved require @is_on(atlas)
  claim if succeeds { result == wanted and @has_room_for(atlas, wanted.number) }
  claim atlas.has_houses_of(old atlas)
  claim atlas.has_roads_of(old atlas) and atlas.keeps_ids_of(old atlas)
  claim if (old atlas).is_sound() { atlas.is_sound() }

  if not @gap.fits(wanted.number) {
    run = runs.through(atlas, @piece, @place.side, @gap)
    run.make_room(edit atlas, wanted.number)
  }

  wanted
}

fn Site.listing(self, number: HouseNumber) -> Listing {
  house = House { street: @piece.segment.street, number }
  Listing { house, segment: @piece.id, place: @place, point: @spot.point() }
}

// A dry run of `place_house`, so the two can't disagree. The store's tables share their rows with a
// copy, so this takes no longer on a large map.
pub fn propose_house(atlas: Atlas, id: SegmentId, place: Place) -> Listing {
  claim if succeeds {
    atlas.ground(id, place.at, place.side) is some(spot)
      and atlas.ground(result.segment, result.place.at, result.place.side) == spot
      and match atlas.house(spot) {
        some(lot) => lot.is_lot and result.house == House { ..lot, is_lot: false }
        none => if atlas.is_sound() { atlas.is_good_proposal(result) }
      }
  }

  var draft = copy atlas

  // allow(lost-edit): a proposal reserves nothing.
  place_house(edit draft, id, place, none)
}

pub fn place_house(
  edit atlas: Atlas,
  id: SegmentId,
  place: Place,
  wanted: HouseNumber?,
) -> Listing {
  claim atlas.keeps_numbers_of(old atlas)
  claim if succeeds { atlas.has_roads_of(old atlas) }
  claim if succeeds and (old atlas).is_sound() {
    atlas.is_sound() and atlas.keeps_ids_of(old atlas)
  }

  // One house is built, on the spot that the clerk named, and the result says where that is now.
  claim if succeeds {
    (old atlas).ground(id, place.at, place.side) is some(spot)
      and atlas.house(spot) == result.house
      and not result.house.is_lot
      and atlas.segment(result.segment) is some(segment)
      and segment.route.ground(result.place.at, result.place.side) == spot
      and every other: Spot {
        other == spot or atlas.house(other) == (old atlas).house(other)
      }
  }

  claim if succeeds {
    (old atlas).ground(result.segment, result.place.at, result.place.side)
      == (old atlas).ground(id, place.at, place.side)
  }

  claim if succeeds and wanted is some(number) { result.house.number == number }

  // The spot was a lot, whose address the house has, and no range has moved. Or it was empty, and
  // the server's own number is a good one.
  claim if succeeds and (old atlas).ground(id, place.at, place.side) is some(spot) {
    match (old atlas).house(spot) {
      some(lot) => lot.is_lot
        and result.house == House { ..lot, is_lot: false }
        and atlas.differs_only_at(spot, old atlas)
      none => if wanted is none and (old atlas).is_sound() { (old atlas).is_good_proposal(result) }
    }
  }

  // The server's own number is never refused.
  claim if fails reason and wanted is none { reason != :unfit and reason != :taken }

  spot = atlas.spot(id, place)
  if atlas.house_at(spot) is some(house) {
    if not house.is_lot or (wanted is some(own) and own != house.number) { fail Refusal.occupied }
    atlas.set_is_lot(spot, false)
    return atlas.listing(spot, House { ..house, is_lot: false })
  }

  site = find_site(atlas, spot)
  proof site.neighbors_decide(atlas)
  number = match wanted {
    some(own) => site.take_number(edit atlas, own)
    none => site.take_best_number(edit atlas)
  }

  proof if (old atlas).is_sound() { site.room_is_enough(old atlas, atlas, number.number) }
  listing = site.listing(number)
  atlas.add_house(site.spot, listing.house)
  listing
}

// The number guards against a stale view, in which the place had another house.
fn find_house(atlas: Atlas, id: SegmentId, place: Place, number: HouseNumber) -> Spot {
  claim if succeeds {
    atlas.ground(id, place.at, place.side) == result and atlas.house(result)?.number == number
  }

  spot = atlas.spot(id, place)
  if atlas.house_at(spot)?.number != number { fail Refusal.no_house }
  spot
}

pub fn remove_house(edit atlas: Atlas, id: SegmentId, place: Place, number: HouseNumber) {
  claim if succeeds { has_removed(old atlas, atlas, id, place, number) }
  claim if succeeds and (old atlas).is_sound() { atlas.is_sound() }

  atlas.remove_house(find_house(atlas, id, place, number))
}

// The spot that the clerk named had that number and is now empty, and nothing else has changed.
pub spec fn has_removed(
  before: Atlas,
  after: Atlas,
  id: SegmentId,
  place: Place,
  number: HouseNumber,
) -> Bool {
  before.ground(id, place.at, place.side) is some(spot)
    and before.house(spot)?.number == number
    and after.house(spot) is none
    and after.differs_only_at(spot, before)
}

pub fn demolish(edit atlas: Atlas, id: SegmentId, place: Place, number: HouseNumber) {
  claim atlas.keeps_numbers_of(old atlas)
  claim if succeeds and (old atlas).is_sound() { atlas.is_sound() }

  // The house that the clerk named is now a lot with the same address, and nothing else changes.
  claim if succeeds {
    (old atlas).ground(id, place.at, place.side) is some(spot)
      and (old atlas).house(spot) is some(house)
      and house.number == number
      and not house.is_lot
      and atlas.house(spot) == House { ..house, is_lot: true }
      and atlas.differs_only_at(spot, old atlas)
  }

  spot = find_house(atlas, id, place, number)
  if atlas.house_at(spot)?.is_lot == true { fail Refusal.no_house }
  atlas.set_is_lot(spot, true)
}
