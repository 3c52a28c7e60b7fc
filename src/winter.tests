fn planted(island: Island) -> List<Spot> {
  grid.spots_where(spot => island.plants[spot] is not none)
}

test "a plant has stood there, or is a child of its neighbor, or has just arrived on that spot" {
  island_number = each(0..10)
  var island = untouched(island_number, 0)
  for year in 0..12 {
    before = copy island
    pass(edit island, Weather { island_number, year }, [])
    for spot in planted(island) {
      colony = island.plants[spot] else panic("it's planted")
      if colony >= before.arrivals.size {
        expect island.arrivals[colony].spot == spot and island.arrivals[colony].year == year
      } else {
        expect (grid.neighbors(spot) + [spot]).any(parent => before.plants[parent] == colony)
      }
    }
  }
}

test "waves reach only the shore, birds only their ledges, and neither brings plantain" {
  island = untouched(each(0..10), 12)
  for seed in island.arrivals {
    expect seed.carrier == seed.species.carrier and seed.species != :plantain
    if seed.carrier == :waves { expect island.terrain.is_shore(seed.spot) }
    if seed.carrier == :birds {
      expect is_near_ledges(island.terrain, seed.spot) and seed.year >= first_gull_year
    }
  }

  expect Set.of(island.arrivals.map(seed => seed.carrier)).size == 3
}

test "plants spread and enrich the soil, and never make it poorer" {
  island_number = each(0..10)
  (young, older) = (untouched(island_number, 3), untouched(island_number, 10))
  expect planted(older).size > 3 * planted(young).size
  expect grid.spots_where(spot => older.soils[spot] < young.soils[spot]).is_empty()
  expect planted(older).any(spot => {
    older.terrain.ground(spot) == :ash and older.soils[spot] > young.soils[spot]
  })
}

test "a dropped seed that can't grow changes nothing, and one that can is hers" {
  var island = untouched(1, 3)
  spot = grid.spots_where(each => island.has_room_for(:plantain, each))[0]
  pass(edit island, Weather { island_number: 1, year: 3 }, [
    Seed { species: :sea_rocket, carrier: :boots, spot, year: 3 },
  ])
  expect island == untouched(1, 4)

  island = untouched(1, 3)
  pass(edit island, Weather { island_number: 1, year: 3 }, [
    Seed { species: :plantain, carrier: :boots, spot, year: 3 },
  ])
  expect grid.spots_where(each => island.is_her_doing(each)) == [spot]
}

test "of several seeds on one spot, the first that can grow there takes it" {
  var island = untouched(1, 3)
  spot = grid.spots_where(each => {
    island.has_room_for(:plantain, each) and island.has_room_for(:cottongrass, each)
  })[0]

  first = Seed { species: :cottongrass, carrier: :boots, spot, year: 3, source: 7 }
  pass(edit island, Weather { island_number: 1, year: 3 }, [
    Seed { ..first, species: :sea_rocket },
    first,
    first,
    Seed { ..first, species: :plantain },
  ])
  expect island.arrivals.filter(seed => seed.carrier == :boots) == [first]
  expect island.species_at(spot) == :cottongrass and island.is_her_doing(spot)
}

test "a seed of hers changes nothing farther off than a step for each winter" (
  island_number: u32,
  choice: u8,
) {
  var wild = untouched(island_number, 3)
  var island = copy wild
  spots = grid.spots_where(spot => wild.has_room_for(:moss, spot))
  start = spots[choice % spots.size]
  for year in 3..12 {
    seed = Seed { species: :moss, carrier: :boots, spot: start, year }
    pass(edit island, Weather { island_number, year }, if year == 3 { [seed] } else { [] })
    pass(edit wild, Weather { island_number, year }, [])
    changed = grid.spots_where(spot => {
      island.is_her_doing(spot)
        or island.species_at(spot) != wild.species_at(spot)
        or island.soils[spot] != wild.soils[spot]
    })

    expect changed.all(spot => grid.distance(start, spot) <= year - 3)
  }

  expect island.arrivals.count(seed => seed.carrier == :boots) == 1
}

test "no two years, purposes or spots share their dice" {
  var throws = Set<u64>()
  for year in 0..12 {
    for purpose in Purpose.all {
      for spot in 0..grid.spot_count {
        var rng = Weather { island_number: 1, year }.dice(purpose, spot)
        throws.add(rng.next())
      }
    }
  }

  expect throws.size == 12 * 3 * grid.spot_count
}

test "bare ground with no plant beside it only gets richer where gulls nest" {
  island_number = each(0..10)
  var island = untouched(island_number, 0)
  for year in 0..12 {
    before = copy island
    pass(edit island, Weather { island_number, year }, [])
    for spot in 0..grid.spot_count {
      if (grid.neighbors(spot) + [spot]).any(near => before.plants[near] is not none) { continue }
      has_gulls = year >= 3 and island.terrain.ground(spot) == :ledges
      expect island.soils[spot] == min(before.soils[spot] + if has_gulls { 1 } else { 0 }, 9)
    }
  }
}

test "storms kill about 8 in 100 grown plants" {
  var grown = 0, killed = 0
  for island_number in 0..30 {
    before = untouched(island_number, 11)
    after = passed(before, Weather { island_number, year: 11 }, [])
    for spot in planted(before) {
      species = before.species_at(spot) else panic("it's planted")
      if after.soils[spot] > species.soil.1 { continue }
      grown += 1
      if after.plants[spot] is none { killed += 1 }
    }
  }

  expect 6 * grown < 100 * killed < 10 * grown
}

test "a plant seeds each spot beside it as often as its species says" {
  species = each(Species.all)
  var chances = 0, seeds = 0
  for year in 0..3 {
    for spot in 0..grid.spot_count {
      chances += grid.neighbors(spot).size
      seeds += Weather { island_number: 1, year }.seedfall(spot, species).size
    }
  }

  expect (100 * seeds - chances * species.spread).abs() < 3 * chances
}

test "of 1,000 spots that they reach, waves seed about 70 in a year, wind 28 and birds 90" {
  terrain = Terrain.new(1)
  (carrier, rate, reach) = each(
    (Carrier.waves, 70, grid.spots_where(spot => terrain.is_shore(spot)).size),
    (Carrier.wind, 28, grid.spot_count),
    (Carrier.birds, 90, grid.spots_where(spot => is_near_ledges(terrain, spot)).size),
  )

  var seeds = 0
  for island_number in 0..300 {
    seeds += wild_seeds(terrain, Weather { island_number, year: first_gull_year })
      .count(seed => seed.carrier == carrier)
  }

  expected = 300 * reach * rate / 1000
  expect (seeds - expected).abs() < expected / 8
}

test "the sea gets no soil" {
  island = untouched(each(0..4), 12)
  expect grid.spots_where(spot => island.soils[spot] > 0).all(spot => island.terrain.is_land(spot))
}
