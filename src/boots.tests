test "seeds cling, and each drops once, farther along, knowing where it came from" {
  var rng = random.new(each(0..20))
  var boots = Boots { seeds: [], suspects: [] }
  for _ in 0..20 { boots.tread_on(:meadow_grass, 7, edit rng) }
  carried = boots.seeds.size
  expect carried > 10 and boots.suspects == [:meadow_grass]

  var fallen = List<Seed>()
  for spot in 8..80 { fallen.append(boots.shed(spot, 2, edit rng)) }
  expect fallen.size == carried and fallen.any(seed => seed.spot > 9)
  expect fallen.all(seed => seed.species == :meadow_grass and seed.source == 7 and seed.year == 2)

  // She can't tell that they've all gone.
  expect boots.suspects == [:meadow_grass] and boots.clean() == 0
}

test "boots bring plantain from the mainland, unless they're cleaned" {
  var rng = random.new(each(0..20))
  var boots = Boots.from_mainland(edit rng)
  expect boots.seeds.all(seed => seed == Clinging { species: :plantain, source: none })
  expect 1 <= boots.clean() <= 3 and boots.suspects.is_empty()
  for spot in 0..50 { expect boots.shed(spot, 2, edit rng).is_empty() }
}

test "seeds cling as often as their species says, and a quarter of them fall at a step" {
  species = each(Species.all)
  var rng = random.new(1), boots = Boots { seeds: [], suspects: [] }
  for _ in 0..4000 { boots.tread_on(species, 7, edit rng) }
  carried = boots.seeds.size
  expect (100 * carried - 4000 * species.cling).abs() < 3 * 4000

  fallen = boots.shed(8, 2, edit rng).size
  expect 21 * carried < 100 * fallen < 29 * carried
}
