// The plants that can reach the island, and the ground that each of them needs.

// From bare rock to rich earth.
pub type Soil = Int where 0 <= it <= 9

// From none, far inland, to the spray at the shore.
pub type Salt = Int where 0 <= it <= 3

pub type Percent = Int where 0 <= it <= 100

// What brings a seed to a spot, other than a plant that grows nearby.
pub type Carrier = waves | wind | birds | boots

// `spread` is the chance that a plant seeds each spot beside it in a year, and `cling` is the
// chance that a seed sticks to a boot that treads on it.
pub table Species | title: Str | letter: Str | carrier: Carrier | soil: (Soil, Soil)
    | salt: (Salt, Salt) | spread: Percent | cling: Percent {
  sea_rocket   | "sea rocket"   | "R" | :waves | (1, 2) | (2, 3) | 45 | 50
  sandwort     | "sandwort"     | "S" | :waves | (1, 6) | (2, 3) | 35 | 50
  lyme_grass   | "lyme grass"   | "L" | :waves | (2, 9) | (1, 3) | 40 | 80
  moss         | "moss"         | "M" | :wind  | (0, 3) | (0, 1) | 30 | 40
  cottongrass  | "cottongrass"  | "C" | :wind  | (1, 6) | (0, 1) | 25 | 80
  willow       | "willow"       | "W" | :wind  | (2, 9) | (0, 1) | 30 | 30
  scurvy_grass | "scurvy grass" | "V" | :birds | (2, 9) | (2, 3) | 40 | 60
  meadow_grass | "meadow grass" | "G" | :birds | (3, 9) | (0, 2) | 55 | 90
  plantain     | "plantain"     | "P" | :boots | (1, 9) | (0, 1) | 45 | 90
}

pub fn Species.can_grow(self, soil: Soil, salt: Salt) -> Bool {
  claim result == not (soil < @soil.0 or soil > @soil.1 or salt < @salt.0 or salt > @salt.1)

  @soil.0 <= soil <= @soil.1 and @salt.0 <= salt <= @salt.1
}

test "a species grows at the ends of its ranges, and not past them" {
  rocket = Species.sea_rocket
  expect rocket.can_grow(1, 2) and rocket.can_grow(2, 3)
  expect not rocket.can_grow(0, 3) and not rocket.can_grow(3, 3) and not rocket.can_grow(1, 1)
  expect not Species.moss.can_grow(0, 2)
}

test "each species has a letter of its own" {
  expect Set.of(Species.all.map(species => species.letter)).size == Species.all.size
}
