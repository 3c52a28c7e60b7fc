fn reachable_from(terrain: Terrain, start: Spot) -> Set<Spot> {
  var reached = Set<Spot>(), pending: List<Spot> = [start]
  while pending.pop() is some(spot) {
    if terrain.is_land(spot) and not reached.has(spot) {
      reached.add(spot)
      pending.extend(grid.neighbors(spot))
    }
  }

  reached
}

test "every island has each kind of ground, and all of it can be reached from a landing" {
  terrain = Terrain.new(each(0..60))
  expect Ground.all.all(ground => terrain.grounds.has(ground))

  land = grid.spots_where(spot => terrain.is_land(spot))
  expect 180 <= land.size <= 290
  for side in Direction.all {
    expect terrain.is_shore(terrain.landing(side))
    expect reachable_from(terrain, terrain.landing(side)).size == land.size
  }
}

test "the shore is saltiest, and the middle has no salt" {
  terrain = Terrain.new(each(0..20))
  for spot in grid.spots_where(spot => terrain.is_land(spot)) {
    expect (terrain.salt(spot) == 3) == terrain.is_shore(spot)
  }

  expect terrain.salt(middle) == 0
}

test "the seed decides the island" {
  expect Terrain.new(1) == Terrain.new(1) and Terrain.new(1) != Terrain.new(2)
}

test "any island has sea all around it, and can be walked from any landing" (island_number: u32) {
  terrain = Terrain.new(island_number)
  land = grid.spots_where(spot => terrain.is_land(spot))
  expect land.all(spot => grid.neighbors(spot).size == 4)
  for side in Direction.all {
    expect grid.beside(terrain.landing(side), side) is some(mooring)
      and not terrain.is_land(mooring)
    expect reachable_from(terrain, terrain.landing(side)) == Set.of(land)
  }
}

test "salt is 3 at the shore, and then 2, 1, 1 and 0" (island_number: u32) {
  terrain = Terrain.new(island_number)
  var wet = Set.of(grid.spots_where(spot => not terrain.is_land(spot)))
  for salt in [3, 2, 1, 1] {
    ring = grid.spots_where(
      spot => not wet.has(spot) and grid.neighbors(spot).any(near => wet.has(near))
    )
    expect ring.all(spot => terrain.salt(spot) == salt)
    wet.extend(ring)
  }

  expect grid.spots_where(spot => not wet.has(spot) and terrain.salt(spot) != 0).is_empty()
}
