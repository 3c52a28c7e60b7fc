// The last screen: its three maps, with their keys and counts, her colonies and the score sheet.
import ../expedition { calendar }
import ../grid { Spot }
import ../helpers/player { Player }
import ../helpers/screen { cell_at, cells_named, info_on, key_on, spot_named, words_on }
import ../helpers/walks { down, left, long_walk, to_her_plantain, to_sandwort_cleanly, up }
import ../species { Carrier, Species }
import ../tiles
import ../winter

fn has_letter(screen: Str, spot: Spot) -> Bool {
  cell_at(screen, spot).bytes.any(byte => byte.is_letter())
}

// The marks that the map has on land.
fn Player.marks_on(self, screen: Str) -> List<Text> {
  grid.spots_where(spot => @app.trip.ground(spot) != :sea).map(spot => cell_at(screen, spot))
}

// The species whose letter is in a mark, as a capital or not.
fn species_in(mark: Str) -> Species? {
  Species.all.first_where(species => mark.upper_ascii().contains(species.letter)).map(each => each)
}

// A mark as a key would show it, with moss in place of its species.
fn as_moss(mark: Str) -> Text {
  letter = species_in(mark)?.letter else return mark
  mark.replace(letter, "M").replace(letter.lower_ascii(), "m")
}

// Words such as "3 by wind", for the plants that came by each of these carriers.
fn shares_of(plants: [Carrier], carriers: [Carrier]) -> Text {
  carriers.map(by => "{plants.count(plant => plant == by)} by {by.name}").join(", ")
}

const untouched_key = "Had you never come  m  same  M+ would grow  -- would be bare"

// The maps and their keys

test "the left arrow turns back through the pages, and the notebook's has no boat or botanist" {
  var player = Player()
  first = player.sow_twice()
  expect first.lines()[1].ends_with(" A pleasant holiday")
  expect cell_at(first, spot_named("F10")) == "(P"

  screen = player.press(left)
  expect key_on(screen).starts_with("Your notebook")
  expect not screen.contains("\\/") and not screen.contains("@")
  expect key_on(player.press(left)).starts_with("Had you never come")
  expect player.press(left) == first and key_on(first).starts_with("The final map")
}

test "the keys of a summer change nothing on the last screen" {
  var player = Player()
  screen = player.sow_twice()
  for key in ["n", "?", "\r", "c"] { expect player.press(key) == screen }
}

test "the final map marks each plant that she caused, and no other" {
  var player = Player(each(0..6))
  screen = player.finish(long_walk)
  last_screen = player.last_screen()
  island = last_screen.verdict.island
  expect screen.contains("The final map")
    and screen.contains("{last_screen.verdict.her_plants()} by boots")
  expect screen.contains("You caused {last_screen.verdict.blames.size} colonies")

  for spot in 0..grid.spot_count {
    species = island.species_at(spot) else continue
    expect cell_at(screen, spot).contains(
      if island.is_her_doing(spot) { species.letter } else { species.letter.lower_ascii() }
    )
  }
}

test "on land, the notebook's map and the final map have a letter just where they have a plant" {
  var player = Player(each(0..6))
  final_screen = player.finish(long_walk)
  notebook_screen = player.press("h")
  island = player.verdict().island
  for spot in grid.spots_where(spot => island.terrain.is_land(spot)) {
    expect has_letter(final_screen, spot) == (island.plants[spot] is not none)
    expect has_letter(notebook_screen, spot)
      == (player.app.trip.notebook.plant_at(spot) is not none)
  }
}

test "the second map shows the island without her, and marks where that differs" {
  island_number = each(0..6)
  var player = Player(island_number)
  _ = player.finish(long_walk)
  screen = player.press("l")
  real = player.verdict().island
  wild = winter.untouched(island_number, 12)
  for spot in grid.spots_where(spot => wild.terrain.is_land(spot)) {
    species = wild.species_at(spot)
    expected = if species != real.species_at(spot) {
      if species is some(growing) { "{growing.letter}+" } else { "--" }
    } else if species is some(growing) {
      "{growing.letter.lower_ascii()} "
    } else {
      tiles.ground_tile(wild.terrain.ground(spot)).text()
    }

    expect cell_at(screen, spot) == expected
  }
}

test "the island without her shows what would grow and what would be bare, and its key has both" {
  var player = Player()
  _ = player.sow_twice()
  screen = player.press("l")
  expect key_on(screen) == "{untouched_key}  18 spots differ"
  expect cells_named(screen, ["E10", "F10", "F8"]) == ["R+", "M+", "--"]
  expect player.marks_on(screen).count(mark => mark == "--") == 12
}

test "the key says how many spots differ, even if that's one or none" {
  (island_number, walk, ending) =
    each((5, "lll", "1 spot differs"), (121, "llll", "0 spots differ"))
  var player = Player(island_number)
  _ = player.finish(walk)
  expect key_on(player.press("l")) == "{untouched_key}  {ending}"
}

test "after any game, no mark is both hers and wild, and the second map's key explains it all" (
  island_number: u32,
) {
  var player = Player(island_number)
  player.play_at_random()
  (final_screen, screen, notebook_screen) = (player.press(""), player.press("l"), player.press("l"))
  verdict = player.verdict()

  // Whether each mark is on a plant of hers, on whichever page. The notebook doesn't always say.
  var is_hers = Map<Text, Bool>(), differences = 0
  for spot in grid.spots_where(spot => verdict.island.terrain.is_land(spot)) {
    (real, wild) = (verdict.island.species_at(spot), verdict.untouched.species_at(spot))
    for (page, is_shown, hers) in [
      (final_screen[..], real is not none, verdict.island.is_her_doing(spot)),
      (screen[..], wild is not none, false),
      (notebook_screen[..], player.app.trip.notebook.origin_at(spot) == :yours, true),
    ] {
      if is_shown {
        expect is_hers.get_or_insert(as_moss(cell_at(page, spot)), hers) == hers
      }
    }

    if real is none and wild is none { continue }
    meaning = if real == wild {
      "same"
    } else if wild is none {
      "would be bare"
    } else {
      "would grow"
    }

    expect key_on(screen).contains("  {as_moss(cell_at(screen, spot))} {meaning}  ")
    if real != wild { differences += 1 }
  }

  expect key_on(screen).contains("  {differences} spot")
}

// The counts of plants

test "the island without her has its own count of plants, and the other pages have the real one" {
  var player = Player()
  real = "106 plants live here: 27 by waves, 47 by wind, 18 by birds, 14 by boots."
  screen = player.sow_twice()
  expect info_on(screen) == real and words_on(screen).contains(" Score -21 ")
  expect info_on(player.press("l"))
    == "96 plants would live here: 26 by waves, 52 by wind, 18 by birds."
  expect info_on(player.press("l")) == real
}

test "after any game, each island's count is that of the plants on its map" (island_number: u32) {
  var player = Player(island_number)
  player.play_at_random()

  // A wild plant came as its species does. On the final map, hers are the capitals.
  var screen = player.press("")
  real: List<Carrier> = player.marks_on(screen).filter_map(mark => {
    species = try species_in(mark)
    if mark.contains(species.letter) { Carrier.boots } else { species.carrier }
  })

  real_count = "{real.size} plants live here: {shares_of(real, Carrier.all)}."
  expect info_on(screen) == real_count

  screen = player.press("l")
  wild = player.marks_on(screen).filter_map(mark => species_in(mark)?.carrier)
  expect info_on(screen)
    == "{wild.size} plants would live here: {shares_of(wild, [:waves, :wind, :birds])}."
  expect info_on(player.press("l")) == real_count
}

// Her colonies and their stories

test "each colony has its story, and there are two maps to compare with" {
  var player = Player()
  screen = player.finish(long_walk)
  expect screen.contains("An accidental gardener") and screen.contains("Score                   4")
  expect screen.contains(
    "In 1968 you carried a seed of plantain from H7 to I7. Its colony now has 6"
  )
  expect screen.contains("P*P*P*P*") and screen.contains("(PP*")
  expect player.press("j")
    .contains("In 1967 you carried a seed of plantain from the mainland to H7.")
  expect player.press("l").contains("{untouched_key}  20 spots differ")
  expect player.press("l").contains("Your notebook")
  expect player.press(up).contains("The final map")
  _ = player.press("q")
  expect player.session.has_quit()
}

test "each of her colonies can be chosen, and then just its plants are starred" {
  var player = Player(each(0..6))
  var screen = player.finish(long_walk)
  island = player.verdict().island
  next_key = each("j", down)
  var chosen = List<Size>()
  for _ in 0..island.arrivals.count(seed => seed.carrier == :boots) {
    last_screen = player.last_screen()
    colony = last_screen.blames[last_screen.selected].colony
    founder = island.arrivals[colony]
    chosen.push_unique(colony)

    plants = island.plants.count(plant => plant == colony)
    story = words_on(screen)
    expect story.contains(
      "In {calendar(founder.year)} you carried a seed of {founder.species.title}"
    )
    expect story.contains(
      "to {grid.label(founder.spot)}. {if plants == 0 { "It took root, but" } else { "Its colony now has {plants} " }}"
    )

    size = if plants == 0 { "gone" } else { "{plants}" }
    expect story.contains("{founder.species.title} {calendar(founder.year)} {size} ")

    for spot in 0..grid.spot_count {
      cell = cell_at(screen, spot)
      expect cell.starts_with("(") == (spot == founder.spot)
      if spot == founder.spot { continue }
      expect cell.ends_with("*") == (island.plants[spot] == colony)
      expect cell.ends_with("!") == (island.is_her_doing(spot) and island.plants[spot] != colony)
    }

    screen = player.press(next_key)
  }

  expect chosen.size == island.arrivals.count(seed => seed.carrier == :boots) and chosen.size > 1
}

test "a botanist who never leaves the beach causes nothing" {
  var player = Player()
  screen = player.finish("")
  expect screen.contains("You caused no colonies.") and screen.contains("Not one seed fell")
  expect player.press("jkl").contains("  0 spots differ")
}

test "seeds that fall where they can't grow leave the island as it would have been" {
  var player = Player()
  _ = player.press("\r{"lh".repeat(6)}\ry")  // It's too salty here for the harbor's plantain.
  screen = player.finish("")
  expect screen.contains("You caused no colonies.") and screen.contains("and none took root")
  other = player.press("l")
  expect other.contains("  0 spots differ")
  expect grid.spots_where(spot => cell_at(screen, spot) != cell_at(other, spot)).is_empty()
}

test "a colony that she pulled all of is listed, and costs nothing" {
  var player = Player()
  _ = player.press("{to_her_plantain}xp")
  var words = words_on(player.retire())
  expect words.contains("You caused 1 colony") and words.contains(" plantain 1965 gone ")
  expect words.contains("to F10. You pulled 1 plant. Its line has died out.")
  expect words.contains(" 1 struck out 0 ") and words.contains(" 0 wild plants pulled 0 ")
  expect words.contains(" Score 7 ")

  player = Player()
  _ = player.press(to_her_plantain)
  words = words_on(player.retire())
  expect words.contains(" plantain 1965 14 ") and words.contains(" Score -21 ")
  expect not words.contains("You pulled")
}

// The score

test "the last screen's numbers are those of the island and of her records" {
  var player = Player(each(0..6))
  words = words_on(player.finish(long_walk))
  verdict = player.verdict()
  founders = verdict.island.plants.filter_map(plant => verdict.island.arrivals[try plant])
  shares = shares_of(founders.map(seed => seed.carrier), Carrier.all)
  expect words.contains("{founders.size} plants live here: {shares}.")

  wild = verdict.records.filter(record => not record.is_her_doing)
  species = Set.of(wild.map(record => record.species)).size
  hers = founders.count(seed => seed.carrier == :boots)
  expect words.contains(" {wild.size} wild records {wild.size} ")
  expect words.contains(" {species} wild species {5 * species} ")
  expect words.contains(" {verdict.records.size - wild.size} struck out 0 ")
  expect words.contains(" {hers.with_noun("plant", "plants")} of yours {-2 * hers} ")
  expect words.contains(" Score {wild.size + 5 * species - 2 * hers} ")
}

test "she's blamed by descent, even where the same species would have grown anyway" {
  var player = Player(121)
  words = words_on(player.finish("llll"))
  expect words.contains(" 16 plants of yours -32 ") and words.contains(" Score -19 ")
  expect info_on(player.press("l"))
    == "73 plants would live here: 12 by waves, 40 by wind, 21 by birds."
}

test "a wild plant that she pulled costs 3 points, and the island isn't as it would have been" {
  var player = Player()
  _ = player.press("{to_sandwort_cleanly}p\rnpypj")
  words = words_on(player.retire())
  expect words.contains("You caused no colonies.") and words.contains(" 1 wild plant pulled -3 ")
  expect words.contains(" Score 10 ") and words.contains("But you pulled 1 wild plant.")
  expect not words.contains("as it would have been")

  screen = player.press("l")
  marked = grid.spots_where(spot => cell_at(screen, spot)[1] is '+' | '-')
  expect marked.map(spot => grid.label(spot)) == ["U8", "T9", "U9"]
  expect not words_on(screen + player.press("l")).contains("as it would have been")

  player = Player()
  _ = player.press("{to_sandwort_cleanly}j")
  expect words_on(player.retire()).contains(" Score 13 ")
}

test "one wild record is in the singular" {
  var player = Player()
  words = words_on(player.press("{to_sandwort_cleanly}\ry{"j\r\ry".repeat(7)}"))
  expect words.contains(" 1 wild record 1 ") and words.contains(" Score 6 ")
}
