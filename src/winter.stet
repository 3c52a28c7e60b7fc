// What happens to the island between two visits.
//
// The dice are thrown by year and by spot, and never depend on what grows elsewhere. So the same
// island without the botanist gets the same waves, wind and storms, and differs only by her seeds.
import random
import ./grid { Spot }
import ./island { Island, Seed }
import ./species { Carrier, Percent, Species }
import ./terrain { Terrain }

// The gulls find the ledges in this year, counted from the eruption.
pub const first_gull_year = 3

const enrich_chance = 45
const litter_chance = 15
const storm_chance = 8

pub fn happens(edit rng: random.Rng, chance: Percent) -> Bool { rng.below(100) < chance }

type Purpose = carrying | spreading | weathering

// One year of one island's weather.
pub data Weather { island_number: Int, year: Int }

fn Weather.dice(self, purpose: Purpose, spot: Spot) -> random.Rng {
  round = @year * Purpose.all.size + Int(purpose)
  random.stream(@island_number, round * grid.spot_count + spot)
}

fn is_near_ledges(terrain: Terrain, spot: Spot) -> Bool {
  terrain.ground(spot) == :ledges
    or grid.neighbors(spot).any(neighbor => terrain.ground(neighbor) == :ledges)
}

// The chance in 1,000 that a carrier leaves a seed on this spot in a year.
fn chance_of_seed(carrier: Carrier, terrain: Terrain, spot: Spot, year: Int) -> Int {
  match carrier {
    :waves => if terrain.is_shore(spot) { 70 } else { 0 }
    :wind => 28
    :birds => if year >= first_gull_year and is_near_ledges(terrain, spot) { 90 } else { 0 }
    :boots => 0
  }
}

// The seeds that waves, wind and birds bring in one year. Most fall where they can't grow.
fn wild_seeds(terrain: Terrain, weather: Weather) -> List<Seed> {
  claim every seed in result { seed.carrier != :boots }

  var seeds = List<Seed>()
  for spot in 0..grid.spot_count {
    var rng = weather.dice(:carrying, spot)
    for carrier in [Carrier.waves, :wind, :birds] {
      if rng.below(1000) < chance_of_seed(carrier, terrain, spot, weather.year) {
        species = rng.choice(Species.all.filter(each => each.carrier == carrier))
          else panic("each carrier brings some species")
        seeds.push(Seed { species, carrier, spot, year: weather.year })
      }
    }
  }

  seeds
}

spec fn has_descended(later: Island, earlier: Island) -> Bool {
  every spot in 0..grid.spot_count {
    if later.plants[spot] is some(colony) {
      colony >= earlier.arrivals.size or earlier.plants.has(colony)
    }
  }
}

fn sow(edit island: Island, seeds: [Seed]) {
  claim island.has_grown_from(old island)
  claim every at in (old island.arrivals).size..island.arrivals.size {
    seeds.has(island.arrivals[at])
  }

  claim has_descended(island, old island)

  for seed in seeds { island.arrive(seed) }
}

fn spread(edit island: Island, parents: [Spot], weather: Weather) {
  claim island.has_grown_from(old island) and island.arrivals == old island.arrivals
  claim has_descended(island, old island)

  for parent in parents {
    species = island.species_at(parent) else panic("nothing dies before it has set seed")
    var rng = weather.dice(:spreading, parent)
    for neighbor in grid.neighbors(parent) {
      if happens(edit rng, species.spread) { island.spread(parent, neighbor) }
    }
  }
}

// Grown plants enrich the soil under and around them, and storms kill some. Gulls enrich the
// ledges.
fn age(edit island: Island, grown: [Spot], weather: Weather) {
  claim island.has_grown_from(old island) and island.arrivals == old island.arrivals
  claim has_descended(island, old island)

  for spot in grown {
    var rng = weather.dice(:weathering, spot)
    if happens(edit rng, enrich_chance) { island.enrich(spot) }
    if happens(edit rng, storm_chance) { island.wither(spot) }
    for neighbor in grid.neighbors(spot) {
      if happens(edit rng, litter_chance) and island.terrain.is_land(neighbor) {
        island.enrich(neighbor)
      }
    }
  }

  if weather.year < first_gull_year { return }
  for spot in 0..grid.spot_count {
    if island.terrain.ground(spot) == :ledges { island.enrich(spot) }
  }
}

// `dropped` has the seeds that fell from her boots in the summer. They sprout first, so they meet
// the ground just as she saw it.
pub fn pass(edit island: Island, weather: Weather, dropped: [Seed]) {
  claim island.has_grown_from(old island)

  // Nothing is put down to boots but what fell from them.
  claim every at in (old island.arrivals).size..island.arrivals.size {
    if island.arrivals[at].carrier == :boots { dropped.has(island.arrivals[at]) }
  }

  // No plant comes from nowhere: its colony is new this winter, or had a plant in the summer.
  claim has_descended(island, old island)

  grown = grid.spots_where(spot => island.plants[spot] is not none)
  sow(edit island, dropped)
  spread(edit island, grown, weather)
  sow(edit island, wild_seeds(island.terrain, weather))
  age(edit island, grown, weather)
}

// The island after this many years with nobody on it.
pub fn untouched(island_number: Int, years: Size) -> Island {
  claim every seed in result.arrivals { seed.carrier != :boots }

  var island = Island.new(Terrain.new(island_number))
  for year in 0..years { pass(edit island, Weather { island_number, year }, []) }
  island
}
