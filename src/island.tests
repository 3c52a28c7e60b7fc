fn bare_island() -> Island { Island.new(Terrain.new(1)) }

// Two spots of beach, side by side.
fn beach(island: Island) -> (Spot, Spot) {
  for spot in grid.spots_where(spot => island.terrain.ground(spot) == :sand) {
    for next in grid.neighbors(spot) {
      if island.terrain.ground(next) == :sand { return (spot, next) }
    }
  }

  panic("this island has a beach")
}

fn seed_of(species: Species, spot: Spot, carrier: Carrier = :waves) -> Seed {
  Seed { species, carrier, spot, year: 1 }
}

test "a seed takes root only on free land that suits it" {
  var island = bare_island()
  (spot, _) = beach(island)
  island.arrive(seed_of(:sea_rocket, 0))       // in the sea
  island.arrive(seed_of(:moss, spot))          // too salty
  island.arrive(seed_of(:scurvy_grass, spot))  // too poor
  expect island == bare_island()

  island.arrive(seed_of(:sea_rocket, spot))
  island.arrive(seed_of(:sandwort, spot))  // taken
  expect island.species_at(spot) == :sea_rocket and island.arrivals == [seed_of(:sea_rocket, spot)]
}

test "blame passes to a child, and outlives the parent" {
  var island = bare_island()
  (spot, next) = beach(island)
  carrier = each(Carrier.all)
  island.arrive(seed_of(:sandwort, spot, carrier))
  island.spread(spot, next)
  island.remove_plant(spot)
  expect island.species_at(next) == :sandwort and island.arrivals.size == 1
  expect island.is_her_doing(next) == (carrier == :boots) and not island.is_her_doing(spot)
}

test "a pioneer dies when its soil gets too rich, and the soil stops at 9" {
  var island = bare_island()
  (spot, _) = beach(island)
  island.arrive(seed_of(:sea_rocket, spot))
  island.enrich(spot)
  expect island.soils[spot] == 2 and island.species_at(spot) == :sea_rocket
  island.enrich(spot)
  expect island.soils[spot] == 3 and island.species_at(spot) is none

  for _ in 0..10 { island.enrich(spot) }
  expect island.soils[spot] == 9
}
