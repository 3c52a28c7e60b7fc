import ./field_notes

fn landed(island_number: Int, side: Direction) -> Expedition {
  var trip = Expedition.new(island_number)
  _ = trip.land(side) catch _ { panic("she starts on the boat") }
  trip
}

fn Expedition.here(self) -> Spot {
  :ashore(spot) = @place else panic("she's ashore")
  spot
}

// Walks at random until the summer's time has run out. If she's careful, she cleans her boots
// before any step that could drop a seed.
fn Expedition.wander(edit self, edit rng: random.Rng, is_careful: Bool) {
  while @minutes_left >= minutes_to_clean {
    if is_careful and not @boots.suspects.is_empty() {
      _ = @clean_boots()
    } else {
      direction = Direction.all[rng.below(4)]
      for _ in 0..3 {
        if is_careful and not @boots.suspects.is_empty() { break }
        _ = @walk(direction) catch :water | :too_late(_) { break }
      }
    }
  }
}

fn whole_game(island_number: Int, is_careful: Bool) -> Expedition {
  var trip = Expedition.new(island_number), rng = random.new(island_number)
  while trip.place is :on_boat {
    _ = trip.land(Direction.all[rng.below(4)])
    trip.wander(edit rng, is_careful)
    trip.sail_home()
  }

  trip
}

test "ash takes 20 minutes, lava 40 and cleaning 60" {
  var trip = landed(1, :west)
  _ = trip.walk(:east)
  _ = trip.walk(:east)
  expect trip.ground(trip.here()) == :ash and trip.minutes_left == 1400
  _ = trip.clean_boots()
  expect trip.minutes_left == 1340
  expect trip.clean_boots() fails :already_clean

  trip = landed(1, :east)
  _ = trip.walk(:west)
  expect trip.ground(trip.here()) == :lava and trip.minutes_left == 1400
}

test minutes_to_enter {
  :sea    => none
  :sand   => 20
  :ash    => 20
  :lava   => 40
  :crater => 40
  :ledges => 40
}

test "she can't walk into the sea, or outside a summer" {
  side = each(Direction.all)
  var trip = landed(1, side)
  expect trip.walk(side) fails :water
  expect trip.land(side) fails :wrong_place
  trip.sail_home()
  expect trip.walk(side) fails :wrong_place
  expect trip.sail_home() fails :wrong_place
  expect trip.clean_boots() fails :wrong_place
  expect trip.examine() fails :wrong_place
  expect trip.pull() fails :wrong_place
}

test "a summer has time for 72 easy steps, and no more" {
  var trip = landed(1, :west)
  for _ in 0..36 {
    _ = trip.walk(:east)
    _ = trip.walk(:west)
  }

  expect trip.walk(:east) fails :too_late(20)
  expect trip.clean_boots() fails :too_late(60)
}

test "the notebook goes out of date, until she stands there again" {
  var trip = landed(1, :west)
  spot = trip.here()
  trip.sail_home()
  trip.island.remove_plant(spot)
  trip.island.arrive(Seed { species: :sea_rocket, carrier: :waves, spot, year: 2 })
  _ = trip.land(:east)
  expect trip.notebook.entries[spot]?.year == 2 and trip.notebook.plant_at(spot) is none

  trip.sail_home()
  expect trip.land(:west) == :new_species(:sea_rocket)
  expect trip.notebook.plant_at(spot) == :sea_rocket and trip.boots.suspects.has(:sea_rocket)

  // The same plant isn't a second record.
  records = trip.record_count()
  _ = trip.walk(:east)
  expect trip.walk(:west) == :already_recorded(:sea_rocket) and trip.record_count() == records

  trip.sail_home()
  trip.island.remove_plant(spot)
  expect trip.land(:west) == :gone(:sea_rocket) and trip.notebook.plant_at(spot) is none
}

test "she glimpses the shore from the boat, and three steps around her on foot" {
  var trip = landed(2, :west)
  for _ in 0..5 {
    trip.sail_home()
    _ = trip.land(:west)
  }

  expected = grid.spots_where(spot => {
    is_in_sight = trip.island.terrain.is_shore(spot) or grid.distance(spot, trip.here()) <= 3
    is_in_sight and trip.island.plants[spot] is not none
  })

  expect trip.glimpses == Set.of(expected) and not expected.is_empty()
}

test "a botanist who always cleans her boots leaves the island as it would have been" {
  island_number = each(0..10)
  trip = whole_game(island_number, is_careful: true)
  expect trip.place is :retired and trip.dropped.is_empty() and trip.record_count() > 0
  expect trip.island == winter.untouched(island_number, final_map_year)
}

test "a careless one changes it, but only once a seed of hers has taken root" {
  island_number = each(0..10)
  var trip = Expedition.new(island_number), rng = random.new(island_number)
  while trip.place is :on_boat {
    _ = trip.land(Direction.all[rng.below(4)])
    trip.wander(edit rng, is_careful: false)
    (year, before) = (trip.year, copy trip.island)
    first_to_root = trip.dropped
      .first_where(seed => {
        seed.year == year and before.has_room_for(seed.species, seed.spot)
      })
      .map(seed => seed)
    trip.sail_home()

    if first_to_root is some(seed) { expect trip.island.arrivals[before.arrivals.size] == seed }
    has_rooted = trip.island.arrivals.any(seed => seed.carrier == :boots)
    expect has_rooted == (trip.island != winter.untouched(island_number, trip.year))
  }

  expect trip.island.arrivals.any(seed => seed.carrier == :boots)
}

test "the island is what the winters make of each summer's seeds" (island_number: u32) {
  var trip = Expedition.new(island_number), rng = random.new(island_number)
  var model = Island.new(Terrain.new(island_number))
  for year in 0..12 {
    var seeds = List<Seed>()
    if 2 <= year <= 9 {
      expect trip.year == year and trip.island == model and trip.verdict() is none
      expect trip.boots.suspects == [:plantain] and trip.minutes_left == 24 * 60

      earlier_seeds = trip.dropped.size
      _ = trip.land(Direction.all[rng.below(4)])
      trip.wander(edit rng, is_careful: rng.below(4) == 0)
      seeds.extend(trip.dropped[earlier_seeds..])
      trip.sail_home()
    }

    winter.pass(edit model, Weather { island_number, year }, seeds)
  }

  expect trip.verdict()?.island == model
}

test "she glimpses eight steps around her from the crater rim" {
  var trip = landed(2, :west)
  for _ in 0..7 {
    trip.sail_home()
    _ = trip.land(:west)
  }

  while trip.ground(trip.here()) != :crater { _ = trip.walk(:east) }
  unseen =
    grid.spots_where(spot => trip.island.plants[spot] is not none and not trip.glimpses.has(spot))
  expect unseen.map(spot => grid.distance(spot, trip.here())).min() == 9
}

// On island 3 in 1966, at J9, where wild moss grows. She may be carrying its seeds.
fn on_wild_moss() -> Expedition {
  var trip = landed(3, :west)
  trip.sail_home()
  _ = trip.land(:west)
  for _ in 0..6 { _ = trip.walk(:east) }
  _ = trip.walk(:north)
  trip
}

test "examining and pulling leave her boots, her seeds and her luck alone" {
  var plain = on_wild_moss(), busy = on_wild_moss()
  expect busy.examine().carrier == :wind and busy.pull() == :moss
  for direction in [Direction.east, :north, :west, :west, :west, :south] {
    _ = plain.walk(direction)
    _ = busy.walk(direction)
  }

  expect busy.boots == plain.boots and busy.dropped == plain.dropped
  expect busy.rng.next() == plain.rng.next() and busy.records == plain.records
}

test "the winter after a pull is that of an island where the plant never stood" {
  var trip = on_wild_moss()
  var model = copy trip.island
  model.remove_plant(trip.here())
  _ = trip.pull()
  expect trip.island == model

  seeds = trip.dropped.filter(seed => seed.year == 3)
  winter.pass(edit model, Weather { island_number: 3, year: 3 }, seeds)
  trip.sail_home()
  expect trip.island == model
}

test "an entry for bare ground stays as it is while she's only beside its spot" {
  var trip = landed(3, :west)
  ahead = trip.here() + 1
  if each(false, true) { _ = trip.walk(:east) }  // She may have stood there, or only seen it.
  trip.sail_home()
  trip.island.enrich(ahead)

  _ = trip.land(:west)
  expect trip.notebook.entries[ahead]?.year == 2 and trip.notebook.entries[ahead]?.soil == 1
  expect trip.walk(:east) == :bare
  expect trip.notebook.entries[ahead]?.year == 3 and trip.notebook.entries[ahead]?.soil == 2
}

test "passing a noted plant that has died doesn't make it a second record when it grows again" {
  var trip = landed(3, :east)
  expect trip.walk(:north) == :new_species(:sandwort)
  spot = trip.here()
  trip.sail_home()
  trip.island.remove_plant(spot)
  _ = trip.land(:east)
  expect trip.notebook.plant_at(spot) == :sandwort

  trip.sail_home()
  trip.island.remove_plant(spot)
  trip.island.arrive(Seed { species: :sandwort, carrier: :waves, spot, year: 3 })
  _ = trip.land(:east)
  expect trip.walk(:north) == :already_recorded(:sandwort) and trip.record_count() == 1
}

// Compares the words of each entry for bare ground with the island as it really is.
fn Expedition.check_bare_entries(self) {
  for spot, noted in @notebook.entries {
    entry = noted else continue
    if entry.plant is not none { continue }

    (_, some(advice)) = field_notes.entry_line(self, spot).cut_text("bare.") else panic("it's bare")
    named = advice.words().map(word => word.trim_chars(ascii_set(";.")))
    for species in Species.all {
      if species.can_grow(@island.soils[spot], @island.salt(spot)) {
        expect named.has(species.letter)
      }
    }

    expect advice.contains("could grow") == (entry.year == @year)
  }
}

test "an entry for bare ground names all that its spot suits now, however old it is" {
  island_number = each(0..6)
  var trip = Expedition.new(island_number), rng = random.new(island_number)
  while trip.place is :on_boat {
    _ = trip.land(Direction.all[rng.below(4)])
    trip.wander(edit rng, is_careful: false)
    trip.check_bare_entries()
    trip.sail_home()
    trip.check_bare_entries()
  }
}
