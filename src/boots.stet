// The seeds on the botanist's boots. They're too small to see, so all that she knows is which
// plants she has trodden on since she last cleaned them.
import random
import ./grid { Spot }
import ./island { Seed }
import ./species { Species }
import ./winter { happens }

// The chance that each seed falls off at each step.
const fall_chance = 25

const most_stowaways = 3

// `source` is where it was picked up, or none for the mainland.
pub data Clinging { species: Species, source: Spot? }

pub type Boots { seeds: List<Clinging>, pub readonly suspects: List<Species> }
  // She's warned of every species that she carries.
  claim every seed in @seeds { @suspects.has(seed.species) }

pub spec fn Boots.is_seedless(self) -> Bool { @seeds.is_empty() }

pub spec fn Boots.count_of(self, kind: Clinging) -> Int { @seeds.count_of(kind) }

pub spec fn count_fallen(fallen: [Seed], kind: Clinging) -> Int {
  fallen.count(seed => seed.species == kind.species and seed.source == kind.source)
}

// Boots as they come off the boat, with seeds of a weed from the harbor.
pub fn Boots.from_mainland(edit rng: random.Rng) -> Boots {
  claim 1 <= result.seeds.size <= 3 and result.suspects == [:plantain]
  claim every seed in result.seeds { seed.source is none }

  stowaway = Clinging { species: :plantain, source: none }
  Boots { seeds: List.filled(rng.between(1, most_stowaways), stowaway), suspects: [:plantain] }
}

pub fn Boots.tread_on(edit self, species: Species, spot: Spot, edit rng: random.Rng) {
  claim @seeds == old @seeds or @seeds == old @seeds + [Clinging { species, source: spot }]
  claim every other: Species {
    @suspects.has(other) == (other == species or (old @suspects).has(other))
  }

  @suspects.push_unique(species)
  if happens(edit rng, species.cling) { @seeds.push(Clinging { species, source: spot }) }
}

// Returns the seeds that fall off with a step onto `spot`.
pub fn Boots.shed(edit self, spot: Spot, year: Int, edit rng: random.Rng) -> List<Seed> {
  claim every seed in result {
    seed.carrier == :boots
      and seed.spot == spot
      and seed.year == year
      and (old @suspects).has(seed.species)
  }

  // Each seed either falls or stays, and she can't tell which.
  claim result.size + @seeds.size == (old @seeds).size and @suspects == old @suspects
  claim every kind: Clinging {
    count_fallen(result, kind) + @count_of(kind) == (old self).count_of(kind)
  }

  var fallen = List<Seed>(), kept = List<Clinging>()
  for at, seed in @seeds {
    invariant every kind: Clinging {
      count_fallen(fallen, kind) + kept.count_of(kind) == @seeds[..at].count_of(kind)
    }

    if happens(edit rng, fall_chance) {
      fallen.push(Seed { species: seed.species, carrier: :boots, spot, year, source: seed.source })
    } else {
      kept.push(seed)
    }
  }

  @seeds = kept
  fallen
}

// Returns how many seeds came off. They leave the island in a sealed bag.
pub fn Boots.clean(edit self) -> Size {
  claim @is_seedless() and @suspects.is_empty() and result == (old @seeds).size

  count = @seeds.size
  self = Boots { seeds: [], suspects: [] }
  count
}
