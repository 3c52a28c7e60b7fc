// What happens to the island between two visits.
//
// The dice are thrown by year and by spot, and never depend on what grows elsewhere. So the same
// island without the botanist gets the same waves, wind and storms, and differs only by her seeds.
import random
import ./grid { Spot }
import ./island { Island, Seed }
import ./species { Carrier, Percent, Species }
import ./terrain { Terrain }

// The gulls find the ledges in this year, counted from the eruption.
pub const first_gull_year = 3

const enrich_chance = 45
const litter_chance = 15
const storm_chance = 8

pub fn happens(edit rng: random.Rng, chance: Percent) -> Bool { rng.below(100) < chance }

type Purpose = carrying | spreading | weathering

// One year of one island's weather.
pub data Weather { island_number: Int, year: Int }

fn Weather.dice(self, purpose: Purpose, spot: Spot) -> random.Rng {
  round = @year * Purpose.all.size + Int(purpose)
  random.stream(@island_number, round * grid.spot_count + spot)
}

fn is_near_ledges(terrain: Terrain, spot: Spot) -> Bool {
  terrain.ground(spot) == :ledges
    or grid.neighbors(spot).any(neighbor => terrain.ground(neighbor) == :ledges)
}

// The chance in 1,000 that a carrier leaves a seed on this spot in a year.
fn chance_of_seed(carrier: Carrier, terrain: Terrain, spot: Spot, year: Int) -> Int {
  match carrier {
    :waves => if terrain.is_shore(spot) { 70 } else { 0 }
    :wind => 28
    :birds => if year >= first_gull_year and is_near_ledges(terrain, spot) { 90 } else { 0 }
    :boots => 0
  }
}

// The seed is wild, and it isn't plantain, which never comes but by boots.
pub spec fn could_come_without_her(seed: Seed) -> Bool {
  seed.carrier != :boots and seed.species != :plantain
}

// The seeds that waves, wind and birds bring in one year. Most fall where they can't grow.
fn wild_seeds(terrain: Terrain, weather: Weather) -> List<Seed> {
  claim every seed in result { could_come_without_her(seed) }

  var seeds = List<Seed>()
  for spot in 0..grid.spot_count {
    var rng = weather.dice(:carrying, spot)
    for carrier in [Carrier.waves, :wind, :birds] {
      if rng.below(1000) < chance_of_seed(carrier, terrain, spot, weather.year) {
        species = rng.choice(Species.all.filter(each => each.carrier == carrier))
          else panic("each carrier brings some species")
        seeds.push(Seed { species, carrier, spot, year: weather.year })
      }
    }
  }

  seeds
}

// The spots where the seeds of a plant on `parent` fall this year.
fn Weather.seedfall(self, parent: Spot, species: Species) -> List<Spot> {
  claim every spot in result { grid.distance(parent, spot) == 1 }

  var rng = @dice(:spreading, parent), spots = grid.neighbors(parent)
  spots.retain(_ => happens(edit rng, species.spread))
  spots
}

// Whether a plant on `parent` drops a seed on `spot` this year, and that could grow there.
spec fn can_seed(island: Island, weather: Weather, parent: Spot, spot: Spot) -> Bool {
  island.species_at(parent) is some(species)
    and grid.distance(parent, spot) == 1
    and island.has_room_for(species, spot)
    and weather.seedfall(parent, species).has(spot)
}

// Each plant stood on its spot already, or arrived on that very spot, or is of the same colony as
// the plant beside it whose seed fell there.
pub spec fn has_descended(later: Island, earlier: Island, weather: Weather) -> Bool {
  every spot in 0..grid.spot_count {
    if later.plants[spot] is some(colony) {
      if earlier.plants[spot] is not none {
        earlier.plants[spot] == colony
      } else if colony >= earlier.arrivals.size {
        later.arrivals[colony].spot == spot
      } else {
        any parent in 0..grid.spot_count {
          earlier.plants[parent] == colony and can_seed(earlier, weather, parent, spot)
        }
      }
    }
  }
}

// The seeds that take root, in order: each that has room, unless an earlier one took its spot.
pub spec fn rooted(island: Island, seeds: [Seed]) -> [Seed] {
  claim every seed in result {
    seeds.has(seed) and island.has_room_for(seed.species, seed.spot)
  }

  claim every seed in seeds {
    if island.has_room_for(seed.species, seed.spot) { result.any(other => other.spot == seed.spot) }
  }

  seed = seeds.last() else return []
  earlier = rooted(island, seeds[..seeds.size - 1])
  is_taken = earlier.any(other => other.spot == seed.spot)
  if island.has_room_for(seed.species, seed.spot) and not is_taken {
    earlier + [seed]
  } else {
    earlier
  }
}

// The record has gained each dropped seed that could take root, once, and then only wild arrivals.
pub spec fn has_sown(later: Island, earlier: Island, dropped: [Seed]) -> Bool {
  with_hers = earlier.arrivals + rooted(earlier, dropped)
  with_hers.is_prefix_of(later.arrivals) and every at in with_hers.size..later.arrivals.size {
    could_come_without_her(later.arrivals[at])
  }
}

fn sow(edit island: Island, seeds: [Seed]) {
  claim island.has_grown_from(old island) and island.soils == old island.soils
  claim island.arrivals == old island.arrivals + rooted(old island, seeds)
  claim if rooted(old island, seeds).is_empty() { island == old island }
  claim every at in (old island.arrivals).size..island.arrivals.size {
    island.plants[island.arrivals[at].spot] == at
  }

  // A spot only changes if it was bare, and a new colony is founded there.
  claim every spot in 0..grid.spot_count {
    island.plants[spot] == (old island.plants)[spot]
      or ((old island.plants)[spot] is none
        and island.plants[spot] is some(colony)
        and colony >= (old island.arrivals).size
        and island.arrivals[colony].spot == spot)
  }

  for at, seed in seeds {
    invariant every spot in 0..grid.spot_count {
      is_taken = rooted(old island, seeds[..at]).any(other => other.spot == spot)
      (island.plants[spot] is not none) == ((old island.plants)[spot] is not none or is_taken)
    }

    island.arrive(seed)
  }
}

fn spread(edit island: Island, parents: [Spot], weather: Weather) {
  proved require every parent in parents { island.plants[parent] is not none }
  claim island.has_grown_from(old island) and island.arrivals == old island.arrivals
  claim island.soils == old island.soils

  // A new plant is of the colony of a parent whose seed fell there.
  claim every spot in 0..grid.spot_count {
    island.plants[spot] == (old island.plants)[spot] or any parent in parents {
      can_seed(old island, weather, parent, spot)
        and island.plants[spot] == (old island.plants)[parent]
    }
  }

  // Wherever a seed falls that can grow, there's a plant.
  claim every parent in parents {
    every spot in 0..grid.spot_count {
      if can_seed(old island, weather, parent, spot) { island.plants[spot] is not none }
    }
  }

  for parent in parents {
    species = island.species_at(parent) else panic("nothing dies before it has set seed")
    for spot in weather.seedfall(parent, species) { island.spread(parent, spot) }
  }
}

// Grown plants enrich the soil under and around them, and storms kill some. Gulls enrich the
// ledges.
fn age(edit island: Island, grown: [Spot], weather: Weather) {
  claim island.has_grown_from(old island) and island.arrivals == old island.arrivals

  // Plants can only die here, and a seedling only does if its soil gets too rich.
  claim every spot in 0..grid.spot_count {
    island.plants[spot] == (old island.plants)[spot]
      or (island.plants[spot] is none
        and (old island).species_at(spot) is some(species)
        and (grown.has(spot) or island.soils[spot] > species.soil.1))
  }

  for spot in grown {
    var rng = weather.dice(:weathering, spot)
    if happens(edit rng, enrich_chance) { island.enrich(spot) }
    if happens(edit rng, storm_chance) { island.remove_plant(spot) }
    for neighbor in grid.neighbors(spot) {
      if happens(edit rng, litter_chance) and island.terrain.is_land(neighbor) {
        island.enrich(neighbor)
      }
    }
  }

  if weather.year < first_gull_year { return }
  for spot in 0..grid.spot_count {
    if island.terrain.ground(spot) == :ledges { island.enrich(spot) }
  }
}

// `dropped` has the seeds that fell from her boots in the summer. They sprout first, so they meet
// the ground just as she saw it.
pub fn pass(edit island: Island, weather: Weather, dropped: [Seed]) {
  claim island.has_grown_from(old island)
  claim has_descended(island, old island, weather)

  // Each dropped seed gets its chance, and nothing is put down to boots but what fell from them.
  claim has_sown(island, old island, dropped)
  claim every at in (old island.arrivals).size..island.arrivals.size {
    if island.arrivals[at].carrier == :boots { dropped.has(island.arrivals[at]) }
  }

  // Wild seeds come after the plants have spread, so they only get the spots that are left.
  spec first_wild = (old island.arrivals).size + rooted(old island, dropped).size
  claim every at in first_wild..island.arrivals.size {
    every parent in 0..grid.spot_count {
      not can_seed(old island, weather, parent, island.arrivals[at].spot)
    }
  }

  grown = grid.spots_where(spot => island.plants[spot] is not none)
  sow(edit island, dropped)
  prove every parent in 0..grid.spot_count, spot in 0..grid.spot_count {
    if can_seed(old island, weather, parent, spot) and island.plants[spot] is none {
      grown.has(parent) and can_seed(island, weather, parent, spot)
    }
  }

  spread(edit island, grown, weather)
  prove every parent in 0..grid.spot_count, spot in 0..grid.spot_count {
    if can_seed(old island, weather, parent, spot) { island.plants[spot] is not none }
  }

  sow(edit island, wild_seeds(island.terrain, weather))
  age(edit island, grown, weather)
}

// `pass` as a function of the island, which a claim can call.
fn passed(take island: Island, weather: Weather, dropped: [Seed]) -> Island {
  claim if rooted(island, dropped).first() is some(seed) { result.arrivals.has(seed) }

  pass(edit island, weather, dropped)
  island
}

// The island after this many years with nobody on it.
pub fn untouched(island_number: Int, years: Size) -> Island {
  claim every seed in result.arrivals { could_come_without_her(seed) }

  if years == 0 { return Island.new(Terrain.new(island_number)) }
  year = years - 1
  passed(untouched(island_number, year), Weather { island_number, year }, [])
}

pub spec fn is_untouched(island: Island, island_number: Int, years: Size) -> Bool {
  if untouched(island_number, years) returns wild { island == wild }
}

// A winter in which none of her seeds takes root is just like one without her.
pub proof fn stays_untouched(island: Island, island_number: Int, year: Size, dropped: [Seed]) {
  claim if Size.of(year + 1) is some(next_year)
      and is_untouched(island, island_number, year)
      and dropped.all(seed => seed.carrier == :boots)
      and passed(island, Weather { island_number, year }, dropped) returns later
      and not later.has_her_colony() {
    is_untouched(later, island_number, next_year)
  }

  unrooted_seeds_change_nothing(island, Weather { island_number, year }, dropped)
}

proof fn unrooted_seeds_change_nothing(island: Island, weather: Weather, dropped: [Seed]) {
  claim if rooted(island, dropped).is_empty() {
    passed(island, weather, dropped) == passed(island, weather, [])
  }
}
