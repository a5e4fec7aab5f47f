// What's true of the whole map, however it has been edited. None of this runs. A new map is proved
// to be sound, and `Atlas.rules` has every change prove that it stays so.
part of atlas

type Houses = store.Table<Spot, House, store.InMemory, HouseIndexes>

pub spec fn Atlas.is_sound(self) -> Bool { has_unique_addresses(@houses) }

pub proof fn new_map_is_sound() { claim Atlas().is_sound() }

spec fn has_unique_addresses(houses: Houses) -> Bool {
  opaque
  every spot: Spot, other: Spot {
    if houses.row(spot) is some(house) and houses.row(other) is some(twin) and spot != other {
      house.number != twin.number or not house.street.is_same_as(twin.street)
    }
  }
}
