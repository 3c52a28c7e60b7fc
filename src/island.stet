// What really grows on the island, and where each plant came from. A plant can only appear by
// `arrive` or `spread`.
import ./grid { Spot }
import ./species { Carrier, Salt, Soil, Species }
import ./terrain { Terrain }

// A seed that was carried to a spot. Its `source` is where on the island it was picked up, if it
// didn't come from overseas. `year` is that of the summer before it sprouts.
pub data Seed { species: Species, carrier: Carrier, spot: Spot, year: Int, source: Spot? = none }

// Where a seed off her boots was picked up.
pub fn Seed.source_name(self) -> Text {
  if @source is some(spot) { grid.label(spot) } else { "the mainland" }
}

// A colony is all the plants that descend from one arrival. It's known by that arrival's position
// in `Island.arrivals`.
pub type Colony = Size

// `arrivals` has each carried seed that took root, the oldest first. A spot has at most one plant,
// and `plants` holds its colony.
pub type Island {
  pub readonly terrain: Terrain,
  pub readonly soils: List<Soil>,
  pub readonly plants: List<Colony?>,
  pub readonly arrivals: List<Seed>,
} where soils.size == grid.spot_count and plants.size == grid.spot_count
  // Every plant belongs to a recorded arrival, and stands on land that suits its species.
  claim every spot in 0..grid.spot_count {
    if @plants[spot] is some(colony) {
      colony < @arrivals.size
        and @terrain.is_land(spot)
        and @arrivals[colony].species.can_grow(@soils[spot], @terrain.salt(spot))
    }
  }

  claim every method { @has_grown_from(old self) }

// The land and its salt stay as they are, soil never gets poorer, and the record is only added to.
pub spec fn Island.has_grown_from(self, earlier: Island) -> Bool {
  @terrain == earlier.terrain
    and earlier.arrivals.is_prefix_of(@arrivals)
    and every spot in 0..grid.spot_count { @soils[spot] >= earlier.soils[spot] }
}

pub fn Island.new(take terrain: Terrain) -> Island {
  claim result.terrain == terrain and result.arrivals.is_empty()
  claim every spot in 0..grid.spot_count { result.soils[spot] == terrain.ground(spot).first_soil }

  soils: List<Soil> = List.filled_by(grid.spot_count, spot => terrain.ground(spot).first_soil)
  Island { terrain, soils, plants: List<Colony?>.filled(grid.spot_count, none), arrivals: [] }
}

pub fn Island.salt(self, spot: Spot) -> Salt { @terrain.salt(spot) }

pub fn Island.species_at(self, spot: Spot) -> Species? { @arrivals[try @plants[spot]].species }

pub fn Island.plant_count(self) -> Size { @plants.count(plant => plant is not none) }

// Whether the plant on this spot descends from a seed that came by boots.
pub fn Island.is_her_doing(self, spot: Spot) -> Bool {
  @plants[spot] is some(colony) and @arrivals[colony].carrier == :boots
}

// Whether a seed off her boots has ever taken root, even if its line has died out.
pub spec fn Island.has_her_colony(self) -> Bool { @arrivals.any(seed => seed.carrier == :boots) }

pub fn Island.has_room_for(self, species: Species, spot: Spot) -> Bool {
  claim result
    == (@terrain.ground(spot) != :sea
      and @plants[spot] is none
      and species.soil.0 <= @soils[spot] <= species.soil.1
      and species.salt.0 <= @terrain.salt(spot) <= species.salt.1)

  @terrain.is_land(spot) and @plants[spot] is none and species.can_grow(@soils[spot], @salt(spot))
}

// A seed that takes root is recorded, and founds a colony. Any other leaves no trace.
pub fn Island.arrive(edit self, seed: Seed) {
  claim @soils == old @soils
  claim if (old self).has_room_for(seed.species, seed.spot) {
    @arrivals == old @arrivals + [seed] and @plants[seed.spot] == (old @arrivals).size
  } else {
    identical(self, old self)
  }

  claim every spot in 0..grid.spot_count {
    if spot != seed.spot { @plants[spot] == (old @plants)[spot] }
  }

  if not @has_room_for(seed.species, seed.spot) { return }
  @plants[seed.spot] = @arrivals.size
  @arrivals.push(seed)
}

// The plant on `from`, if there is one, seeds another spot. Its child is of the same colony.
pub fn Island.spread(edit self, from: Spot, to: Spot) {
  claim @arrivals == old @arrivals and @soils == old @soils
  claim if (old self).species_at(from) is some(species) and (old self).has_room_for(species, to) {
    @plants[to] == (old @plants)[from]
  } else {
    identical(self, old self)
  }

  claim every spot in 0..grid.spot_count {
    if spot != to { @plants[spot] == (old @plants)[spot] }
  }

  if @species_at(from) is some(species) and @has_room_for(species, to) {
    @plants[to] = @plants[from]
  }
}

// Adds to the soil. A pioneer that needs poor ground dies once it's too rich.
pub fn Island.enrich(edit self, spot: Spot) {
  claim @arrivals == old @arrivals
  claim @soils[spot] == min((old @soils)[spot] + 1, 9)
  claim if (old self).species_at(spot) is some(species) and @soils[spot] > species.soil.1 {
    @plants[spot] is none
  } else {
    @plants[spot] == (old @plants)[spot]
  }

  claim every other in 0..grid.spot_count {
    if other != spot {
      @soils[other] == (old @soils)[other] and @plants[other] == (old @plants)[other]
    }
  }

  richer = Soil.of(@soils[spot] + 1) else return
  if @species_at(spot) is some(species) and not species.can_grow(richer, @salt(spot)) {
    @plants[spot] = none
  }

  @soils[spot] = richer
}

// A storm kills the plant, or she pulls it up.
pub fn Island.remove_plant(edit self, spot: Spot) {
  claim @arrivals == old @arrivals and @soils == old @soils
  claim @plants == (old @plants).with_item_at(spot, none)

  @plants[spot] = none
}
