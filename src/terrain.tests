fn reachable_from(terrain: Terrain, start: Spot) -> Set<Spot> {
  var reached = Set<Spot>(), pending: List<Spot> = [start]
  while pending.pop() is some(spot) {
    if terrain.is_land(spot) and not reached.has(spot) {
      reached.add(spot)
      pending.extend(grid.neighbors(spot))
    }
  }

  reached
}

test "every island has each kind of ground, and all of it can be reached from a landing" {
  terrain = Terrain.new(each(0..60))
  expect Ground.all.all(ground => terrain.grounds.has(ground))

  land = grid.spots_where(spot => terrain.is_land(spot))
  expect 180 <= land.size <= 290
  for side in Direction.all {
    expect terrain.is_shore(terrain.landing(side))
    expect reachable_from(terrain, terrain.landing(side)).size == land.size
  }
}

test "the shore is saltiest, and the middle has no salt" {
  terrain = Terrain.new(each(0..20))
  for spot in grid.spots_where(spot => terrain.is_land(spot)) {
    expect (terrain.salt(spot) == 3) == terrain.is_shore(spot)
  }

  expect terrain.salt(middle) == 0
}

test "the seed decides the island" {
  expect Terrain.new(1) == Terrain.new(1) and Terrain.new(1) != Terrain.new(2)
}
