// Looks up houses by their places and addresses, and adds, removes and changes them.
part of atlas

pub spec fn Atlas.house(self, spot: Spot) -> House? { @houses.row(spot) }

pub spec fn Atlas.keeps_numbers_of(self, earlier: Atlas) -> Bool {
  every spot: Spot {
    if earlier.houses.row(spot) is some(house) { @houses.row(spot)?.number == house.number }
  }
}

pub fn Atlas.house_at(self, spot: Spot) -> House? {
  claim result == @house(spot)

  @houses.get(spot)
}

// Shows a house in terms of the segment that it's beside now.
pub fn Atlas.listing(self, spot: Spot, house: House) -> Listing {
  (piece, place) = @locate(spot)
  Listing { house, segment: piece.id, place, point: spot.point() }
}

// The houses on one side of a stretch, in the order that it passes them.
pub fn Atlas.houses_beside(self, stretch: Stretch, side: Side) -> List<(Spot, House)> {
  claim every (spot, house) in result { stretch.has_beside(side, spot) and @house(spot) == house }
  claim every spot: Spot {
    if stretch.has_beside(side, spot) and @house(spot) is not none {
      result.any(row => row.0 == spot)
    }
  }

  @walk_beside(stretch, side).to_list()
}

pub fn Atlas.first_house_beside(self, stretch: Stretch, side: Side) -> (Spot, House)? {
  claim if result is some((spot, house)) {
    stretch.has_beside(side, spot) and @house(spot) == house
  }

  claim every spot: Spot {
    if stretch.has_beside(side, spot) and @house(spot) is not none {
      result is some((first, _)) and stretch.meters_to(first.meter) <= stretch.meters_to(spot.meter)
    }
  }

  @walk_beside(stretch, side).limit(1).to_list().first()
}

inline fn Atlas.walk_beside(self, stretch: Stretch, side: Side) -> store.Iter<Spot, House> {
  claim every spot: Spot {
    result.plan.rows.get(spot) == if stretch.has_beside(side, spot) { @house(spot) } else { none }
  }

  low = Spot { line: stretch.line, is_left: stretch.faces_left(side), meter: stretch.low() }
  walk = @houses.all().from(low).before(Spot { ..low, meter: stretch.high() })
  prove every spot: Spot {
    walk.plan.rows.get(spot) == if stretch.has_beside(side, spot) { @house(spot) } else { none }
  } by {
    keys_between(low, stretch.high(), spot)
  }

  if stretch.is_forward() { walk } else { walk.reversed() }
}

// The spots that have a house, on both sides of a route.
fn Atlas.houses_along(self, route: Route) -> List<Spot> {
  claim every spot: Spot {
    result.has(spot) == (route.passes(spot) and @house(spot) is not none)
  }

  var spots = List<Spot>()
  for i, stretch in route.stretches {
    invariant every spot: Spot {
      spots.has(spot)
        == (route.stretches[..i].any(done => done.has(spot)) and @house(spot) is not none)
    }

    spots.append(@houses_beside(stretch, :left).map(row => row.0))
    spots.append(@houses_beside(stretch, :right).map(row => row.0))
  }

  spots
}

// The numbers from `low` to `high` that are in use on a street, with their letters.
pub fn Atlas.numbers_between(self, street: Street, low: Number, high: Number) -> Set<HouseNumber> {
  claim every number in result { @has_address(street, number) }
  claim every number: HouseNumber {
    if low <= number.number <= high and @has_address(street, number) { result.has(number) }
  }

  key = street.key()
  prove every address: Address {
    if is_between(address, key, (key, low), (key, high)) {
      address.0 == key
    } else {
      address.0 != key or not low <= address.1 <= high
    }
  } by {
    address_is_not_before(address, key, low)
    addresses_in_order(address, key, high)
  }

  Set.of(@houses_between(key, (key, low), (key, high)).map(house => house.number))
}

fn Atlas.houses_between(
  self,
  key: StreetKey,
  first: (StreetKey, Number),
  last: (StreetKey, Number),
) -> List<House> {
  claim every house in result { is_between(house.address(), key, first, last) }
  claim every house in result {
    house.street.key() returns _ and any spot: Spot { @house(spot) == house }
  }

  claim every spot: Spot {
    if @house(spot) is some(house) {
      if house.address() returns address {
        if is_between(address, key, first, last) { result.has(house) }
      }
    }
  }

  @houses.all_by(it => it.address).under(key).from(first).through(last).values()
}

// Whether a house at some other spot has this one's address.
fn Atlas.is_taken(self, house: House, spot: Spot) -> Bool {
  claim if result { @has_address(house.street, house.number) }
  claim every other: Spot {
    if @house(other) is some(other_house) and other != spot and not result {
      house.number != other_house.number or not house.street.is_same_as(other_house.street)
    }
  }

  HouseNumber { number, letter } = house.number
  key = house.street.key()
  prove every address: Address {
    is_under(address, (key, number, letter))
      == (address.0 == key and address.1 == number and address.2 == letter)
  } by {
    addresses_alike(address, key, number, letter)
  }

  @spots_under((key, number, letter)).any(other => other != spot)
}

fn Atlas.spots_under(self, prefix: (StreetKey, Number, Letter)) -> List<Spot> {
  claim every spot in result {
    @house(spot) is some(house)
      and house.street.key() returns _
      and is_under(house.address(), prefix)
  }

  claim every spot: Spot {
    if @house(spot) is some(house) {
      if house.address() returns address {
        if is_under(address, prefix) { result.has(spot) }
      }
    }
  }

  @houses.all_by(it => it.address).under(prefix).keys()
}

pub fn Atlas.add_house(edit self, spot: Spot, take house: House) {
  claim if fails reason {
    reason == :too_big
      or (reason == :taken and (old self).has_address((old house).street, (old house).number))
  }

  claim identical(self, Atlas { ..old self, houses: @houses })
  claim if succeeds { (old self).house(spot) is none and @house(spot) == old house }
  claim every other: Spot { other == spot or @house(other) == (old self).house(other) }
  claim if succeeds
      and (old self).is_sound()
      and (old self).is_on_street(spot, (old house).street)
      and (old self).has_fit_at(spot, (old house).number.number) {
    @is_sound()
  }

  if @is_taken(house, spot) { fail Refusal.taken }
  @houses.insert(spot, house)
  prove if (old self).is_sound() and (old self).has_fit_at(spot, house.number.number) {
    has_numbers_in_order(@segments, @houses)
  } by {
    new_house_keeps_order(old self, @houses, spot, house.number)
  }

  @check_size(house.street)
}

pub fn Atlas.remove_house(edit self, spot: Spot) {
  claim @house(spot) is none and @differs_only_at(spot, old self)
  claim if (old self).is_sound() { @is_sound() }

  @houses.remove(spot)
}

// Demolishes or rebuilds a house. No address changes, so there's no limit or clash to check.
pub fn Atlas.set_is_lot(edit self, spot: Spot, is_lot: Bool) {
  proved require @house(spot) is not none
  claim (old self).house(spot) is some(house) and @house(spot) == House { ..house, is_lot }
  claim @differs_only_at(spot, old self)
  claim if (old self).is_sound() { @is_sound() }

  house = @houses.get(spot) else panic("the caller found it")
  @houses.put(spot, House { ..house, is_lot })
  proof same_numbers_keep_order(old @houses, @houses)
}
