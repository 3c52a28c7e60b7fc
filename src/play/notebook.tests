// What goes into the notebook, and how it reads.
import random
import ../field_notes
import ../grid { Spot }
import ../helpers/player { Player }
import ../helpers/screen { cell_at, cells_named, info_on, spot_named }
import ../helpers/walks { any_arrow, pacing }
import ../models/notes { Notes }
import ../tiles
import ../winter

test "reading the notebook shows old entries, and changes nothing" {
  var player = Player()
  _ = player.press("l\rk\ryh\r")
  before = copy player.app.trip
  screen = player.press("n{"l".repeat(18)}k")
  expect screen.contains("V9, ash, 1965: soil 1, salt 2, sandwort.") and screen.contains("s<")
  expect player.press("h").contains("U9, ash, 1965: soil 1, salt 1, bare.")
  expect player.press("h").contains("T9, ash: not visited.")
  expect player.press("c{"k".repeat(30)}").contains("T1, sea.")
  expect player.press("n").contains("D10, sand, 1966")
  after = player.app.trip
  expect after.notebook == before.notebook and after.boots == before.boots
  expect after.place == before.place and after.minutes_left == before.minutes_left
}

test "under any keys, nothing is cut off, and an entry is rewritten only under her feet" {
  var player = Player(each(0..4)), rng = random.new(player.app.trip.island_number)
  keys = "h j k l hh jj kk ll h j k l c x p n ? \r y".split(' ').list()
  var keys_after_the_end = 0
  while keys_after_the_end < 30 {
    if player.app.last_screen is not none { keys_after_the_end += 1 }
    for key in keys[rng.below(keys.size)].chars {
      before = copy player.app.trip.notebook
      expect not player.press("{key}").contains("…")

      trip = player.app.trip
      for spot in grid.spots_where(spot => trip.notebook.entries[spot] != before.entries[spot]) {
        :ashore(here) = trip.place else panic("the notebook changed while she wasn't ashore")
        is_first_look = before.entries[spot] is none and grid.distance(here, spot) == 1
        expect spot == here or (is_first_look and trip.notebook.plant_at(spot) is none)
      }
    }
  }
}

// What the screen said while she stood on a spot. Bare ground has no `letter`.
data Sighting { line: Text, letter: Text }

test "the screen keeps what she saw at each spot, through every winter" {
  var player = Player(each(0..4)), rng = random.new(player.app.trip.island_number)
  var sightings = Map<Spot, Sighting>()
  for _ in 0..8 {
    _ = player.press("{any_arrow(edit rng)}\r")
    for step in 0..30 {
      screen = player.press(if step == 0 { "" } else { any_arrow(edit rng) })
      here = player.app.focus()
      sightings[here] = Sighting {
        line: info_on(screen),
        letter: cell_at(screen, here)[1..].trim(),
      }
    }

    var screen = player.press("\ry")
    if player.app.last_screen is not none { screen = player.press("h") }  // the notebook's page
    for spot, sighting in sightings {
      line = field_notes.entry_line(player.app.trip, spot)
      if sighting.line.cut_text("bare. ") is (noted, some(advice)) {
        suited = advice.trim_suffix(" could grow here.").replace("Nothing", "none")
        expect line.cut(';').0.trim_suffix(".") == "{noted}bare. Suited {suited}"
      } else {
        expect line == sighting.line
      }

      cell = cell_at(screen, spot)
      if not sighting.letter.is_empty() {
        mark = if sighting.letter == "P" { "!" } else { " " }
        expect cell == "{sighting.letter.lower_ascii()}{mark}"
      } else if not (cell == "? " and player.app.trip.glimpses.has(spot)) {
        expect cell[..1] == tiles.ground_tile(player.app.trip.ground(spot)).text()[..1]
        expect sighting.line.contains("soil {cell[1..]},")
      }
    }
  }

  expect sightings.any((_, sighting) => not sighting.letter.is_empty())
}

test "through whole games, the notebook has what a model has, and nothing else" {
  island_number = each(0..4)
  var player = Player(island_number), rng = random.new(island_number), model = Notes {}
  for year in 2..=9 {
    island = winter.untouched(island_number, year)  // She cleans before every step.
    _ = player.press("{any_arrow(edit rng)}\r")
    model.come_to(player.app.focus(), island, year)
    for _ in 0..12 {
      arrow = any_arrow(edit rng)
      for _ in 0..3 {
        if not player.press("c").contains("Your boots are clean") { break }
        _ = player.press(arrow)
        model.come_to(player.app.focus(), island, year)
      }
    }

    _ = player.press("\ry")
    for spot in 0..grid.spot_count {
      expect (player.app.trip.notebook.entries[spot] is not none) == model.lines.has(spot)
      if model.lines.get(spot) is some(line) {
        expect field_notes.entry_line(player.app.trip, spot).contains(line)
      }
    }
  }

  expect model.lines.size > 50 and player.app.trip.record_count() > 0
}

// Looking at the ground beside her

test "landing notes the bare land beside her, and the boat and the cursor note nothing" {
  var player = Player()
  expect info_on(player.press("n")) == "D10, sand: not visited."
  expect info_on(player.press("l")) == "E10, ash: not visited."

  screen = player.press("n\r")
  expect info_on(screen).starts_with("D10") and screen.contains("24h00 left")
  expect cells_named(screen, ["D9", "D11", "E10"]) == [".1", ".1", ",1"]
  expect info_on(player.press("nl")) == "E10, ash, 1965: soil 1, salt 2, bare. R S could grow here."
  expect player.has_no_entry("E9") and player.has_no_entry("F10")
  expect info_on(player.press("hh")) == "C10, sea."
  expect player.app.trip.notebook.entries[spot_named("C10")] is none
}

test "a step notes the bare land beside the spot that she comes to" {
  var player = Player()
  expect player.press("\rl").contains("23h40 left")
  expect player.entry("F10") == "F10, ash, 1965: soil 1, salt 1, bare. M C P could grow here."
  expect player.entry(each("E9", "E11")).contains("1965: soil 1, salt 2, bare.")
  expect player.has_no_entry("G10")
}

test "a plant beside her stays a question mark until she stands on it" {
  var player = Player()
  var screen = player.press("l\r")
  expect cells_named(screen, ["U10", "V11", "V9"]) == ["#0", "#0", "? "]
  expect player.entry("U10") == "U10, lava, 1965: soil 0, salt 2, bare. Nothing could grow here."
  expect player.has_no_entry("V9") and screen.contains("0 records")

  screen = player.press("k")
  expect screen.contains("A first for the island: sandwort!") and screen.contains("1 record,")
  expect cells_named(screen, ["V8", "U9", "W9"]) == [",1", ",1", "? "]
}

test "looking leaves her boots clean, and reaches just one step even from the crater rim" {
  var player = Player()
  screen = player.press("\rcllllll")
  expect info_on(screen).starts_with("J10") and screen.contains("21h00 left")
  expect cells_named(screen, ["K10", "J9"]) == ["^0", "? "]
  expect player.entry("K10").ends_with("soil 0, salt 0, bare. M could grow here.")
  expect screen.contains("0 records") and screen.contains("Your boots are clean")

  expect info_on(player.press("l")).starts_with("K10, crater rim")
  expect not player.has_no_entry("L10")
    and player.has_no_entry("M10")
    and player.has_no_entry("L11")
}

test "the summer's last step notes the ground ahead, and a refused one doesn't" {
  var player = Player()
  screen = player.press("\r{pacing(70)}ll")
  expect info_on(screen).starts_with("F10") and screen.contains("0h00 left")
  expect player.entry("G10").contains("1965: soil 1, salt 1, bare.")
  player.check_refusal("l", "There isn't time for that.")
  expect player.has_no_entry("H10")
}

test "ground noted from beside goes out of date, and is in the last screen's notebook" {
  var player = Player()
  screen = player.press("\r\ryl\r\ry")
  expect screen.contains("Island 3, 1967") and cell_at(screen, spot_named("D9")) == "? "
  expect player.entry("D11").contains("1965: soil 1, salt 3, bare.")
  expect player.entry("U10").contains("1966: soil 0, salt 2, bare.")
  expect player.entry("D9") == "D9, sand, 1965: soil 1, salt 3, bare. Suited R S; if richer, L V."

  last_page = player.press("{"\r\ry".repeat(6)}h")
  expect last_page.contains("Your notebook")
  expect cells_named(last_page, ["D9", "D11", "U10"]) == [".1", ".1", "#0"]
}

// What an entry says could grow

test "the notebook says what could grow on bare ground" {
  var player = Player()
  expect player.press("\r").contains("soil 1, salt 3, bare. R S could grow here.")
  expect player.press("ll").contains("soil 1, salt 1, bare. M C P could grow here.")
}

test "an old entry for bare ground warns of what richer soil would suit" {
  var player = Player(4)
  _ = player.press("\rl\ry\r\ry\rl")
  expect info_on(player.press("nl"))
    == "E10, gull ledges, 1965: soil 0, salt 1, bare. Suited M; if richer, L C W G P."
  expect info_on(player.press("nl"))
    == "E10, gull ledges, 1967: soil 1, salt 1, bare. M C P could grow here."
}

test "on the boat, last summer's entries are old too, and may have suited nothing" {
  var player = Player()
  _ = player.press("\r\ryl\r\ry")
  expect info_on(player.press("nh"))
    == "U10, lava, 1966: soil 0, salt 2, bare. Suited none; if richer, R S L V G."
  expect info_on(player.press("nhnk"))
    == "D9, sand, 1965: soil 1, salt 3, bare. Suited R S; if richer, L V."
}

test "a dead plant stays as noted until she stands there, and rich ground has no second list" {
  var player = Player(4)
  expect info_on(player.press("k\rl")).ends_with("sea rocket.")
  expect cell_at(player.press("\ry\r"), spot_named("O3")) == "r "
  expect info_on(player.press("l"))
    == "O3, sand, 1966: soil 4, salt 3, bare. S L V could grow here."
  expect info_on(player.press("\rynl")) == "O3, sand, 1966: soil 4, salt 3, bare. Suited S L V."
}

test "the longest entry fills the screen's 80 columns, and isn't cut off" {
  var player = Player(4)
  expect info_on(player.press("\rl\rynl"))
    == "D10, gull ledges, 1965: soil 0, salt 2, bare. Suited none; if richer, R S L V G."
}
