// What the botanist last saw at each spot. It doesn't follow the island, so it goes out of date.
import ./grid { Direction, Spot }
import ./island { Colony, Island }
import ./species { Salt, Soil, Species }

pub type Origin = yours | wild

// It has an `origin` only if she knew whose the plant was when she stood there.
pub data Entry { year: Int, soil: Soil, salt: Salt, plant: Species?, origin: Origin? = none }

// The species that could grow on the entry's ground in `year`, as far as she can tell from it. Once
// a winter has passed, the soil may be any richer, so it may have risen to the least that a species
// needs.
pub fn Entry.prospects(self, year: Int) -> List<Species> {
  Species.all.filter(species => {
    soil = if year == @year { @soil } else { max(@soil, species.soil.0) }
    species.can_grow(soil, @salt)
  })
}

// What she finds when she looks at a spot, having `examined` some colonies.
pub fn look(island: Island, spot: Spot, year: Int, examined: [Colony]) -> Entry {
  claim result.year == year
    and result.soil == island.soils[spot]
    and result.salt == island.terrain.salt(spot)
  claim match island.plants[spot] {
    some(colony) => result.plant == island.arrivals[colony].species
    none => result.plant is none
  }

  // She knows whose a plant is just if it's plantain or she has examined its colony.
  claim (result.origin is not none)
    == (island.plants[spot] is some(colony)
      and (island.arrivals[colony].species == :plantain or examined.has(colony)))

  // She's never told that a wild plant is hers, or that one of hers is wild.
  claim if result.origin is some(origin) and island.plants[spot] is some(colony) {
    (origin == :yours) == (island.arrivals[colony].carrier == :boots)
  }

  Entry {
    year,
    soil: island.soils[spot],
    salt: island.salt(spot),
    plant: island.species_at(spot),
    origin: known_origin(island, spot, examined),
  }
}

// Plantain only travels by boot, so she needs nothing to tell her that it's hers.
fn known_origin(island: Island, spot: Spot, examined: [Colony]) -> Origin? {
  colony = try island.plants[spot]
  if island.species_at(spot) != :plantain and not examined.has(colony) { return none }
  if island.is_her_doing(spot) { :yours } else { :wild }
}

pub type Notebook { pub readonly entries: List<Entry?> } where entries.size == grid.spot_count

pub fn Notebook.new() -> Notebook {
  Notebook { entries: List<Entry?>.filled(grid.spot_count, none) }
}

pub fn Notebook.plant_at(self, spot: Spot) -> Species? { (try @entries[spot]).plant }

pub fn Notebook.origin_at(self, spot: Spot) -> Origin? { (try @entries[spot]).origin }

fn Notebook.write(edit self, spot: Spot, entry: Entry) { @entries[spot] = entry }

// Notes what she finds at a spot, in place of any entry that it had.
pub fn Notebook.note(edit self, island: Island, spot: Spot, year: Int, examined: [Colony]) {
  @write(spot, look(island, spot, year, examined))
}

// Notes the bare land beside her. An entry that she already has stays until she stands on its spot.
pub fn Notebook.note_ground_beside(edit self, island: Island, here: Spot, year: Int) {
  for direction in Direction.all {
    spot = grid.beside(here, direction) else continue
    if @entries[spot] is none and island.terrain.is_land(spot) and island.plants[spot] is none {
      @note(island, spot, year, examined: [])
    }
  }
}

test "a second visit replaces the entry, even with bare ground" {
  var notebook = Notebook.new()
  notebook.write(5, Entry { year: 2, soil: 1, salt: 0, plant: :moss })
  expect notebook.plant_at(5) == :moss and notebook.entries[6] is none

  bare = Entry { year: 4, soil: 4, salt: 0, plant: none }
  notebook.write(5, bare)
  expect notebook.plant_at(5) is none and notebook.entries[5] == bare
}
