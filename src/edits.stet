// What clerks can do to the map. Each edit works on a draft of the Atlas, which is discarded if the
// edit is refused.
import ./atlas { Atlas, House }
import ./frontage { Listing }
import ./gaps { Gap }
import ./house_numbers { HouseNumber }
import ./refusal { Refusal }
import ./routes { Place, Spot }
import ./segments { Segment, SegmentId }

pub fn add(edit atlas: Atlas, segment: Segment) -> SegmentId {
  lines = segment.route.stretches.map(stretch => stretch.line)
  if Set.of(lines).size < lines.size or lines.any(line => atlas.has_road_on(line)) {
    fail Refusal.drawn
  }

  atlas.add_segment(Segment { ..segment, street: atlas.usual_spelling(segment.street) })
}

// ## Houses

// An empty place where a house could go.
data Lot { id: SegmentId, segment: Segment, place: Place, spot: Spot, gap: Gap }

fn find_lot(atlas: Atlas, id: SegmentId, place: Place) -> Lot {
  segment = atlas.segment(id)
  spot = segment.route.spot(place) else fail Refusal.off_end
  if atlas.has_house_at(spot) { fail Refusal.occupied }
  gap = frontage.gap(atlas, segment, place.side, place.at, place.at + 1) else fail Refusal.no_range
  Lot { id, segment, place, spot, gap }
}

fn Lot.best_number(self, atlas: Atlas) -> HouseNumber {
  @gap.propose(atlas.numbers_between(@segment.street, @gap.low(), @gap.high()))
}

fn Lot.listing(self, number: HouseNumber) -> Listing {
  house = House { street: @segment.street, number }
  Listing { house, segment: @id, place: @place, point: @spot.point() }
}

// The house that `place_house` would add now, if it were given no number.
pub fn propose_house(atlas: Atlas, id: SegmentId, place: Place) -> Listing {
  lot = find_lot(atlas, id, place)
  lot.listing(lot.best_number(atlas))
}

pub fn place_house(
  edit atlas: Atlas,
  id: SegmentId,
  place: Place,
  wanted: HouseNumber?,
) -> Listing {
  lot = find_lot(atlas, id, place)
  number = wanted else lot.best_number(atlas)
  if not lot.gap.fits(number.number) { fail Refusal.unfit }
  listing = lot.listing(number)
  atlas.add_house(lot.spot, listing.house)
  listing
}
