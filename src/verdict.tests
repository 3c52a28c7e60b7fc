import ./terrain { Terrain }

test "her colonies count against her, and her records of them don't count" {
  bare = Island.new(Terrain.new(1))
  [a, b, c, d, ..] = grid.spots_where(spot => bare.has_room_for(:moss, spot)) else panic("lava")
  var island = copy bare
  island.arrive(Seed { species: :moss, carrier: :wind, spot: a, year: 0 })
  untouched = copy island
  died = Seed { species: :moss, carrier: :boots, spot: b, year: 2, source: a }
  thrived = Seed { ..died, spot: c }
  island.arrive(died)
  island.arrive(thrived)
  island.remove_plant(b)
  island.spread(c, d)

  records: List<Record> = [
    Record { species: :moss, is_her_doing: false },
    Record { species: :moss, is_her_doing: false },
    Record { species: :moss, is_her_doing: true },
    Record { species: :plantain, is_her_doing: true },
  ]
  verdict = Verdict.new(island, untouched, records, 7, [])
  expect verdict.blames == [
    Blame { colony: 1, founder: died, plants: 0 },
    Blame { colony: 2, founder: thrived, plants: 2 },
  ]
  expect verdict.island.plant_count() == 3 and verdict.her_plants() == 2
  expect grid.spots_where(spot => verdict.is_changed(spot)) == [c, d]
  expect verdict.wild_records() == 2 and verdict.wild_species() == 1
  expect verdict.score() == 2 + 5 - 4

  // Only the wild plants that she pulled cost anything.
  weeded = Verdict.new(island, untouched, records, 7, [0, 1, 2, 0, 2, 2])
  expect weeded.wild_pulls() == 2 and weeded.pulled_from(1) == 1 and weeded.pulled_from(2) == 3
  expect weeded.score() == verdict.score() - 6
}
