// Landing, walking, recording plants and cleaning her boots, summer after summer.
import crc
import random
import ../chart
import ../helpers/player { Player }
import ../helpers/screen { cell_at, info_on, message_on, words_on }
import ../helpers/walks { any_arrow, long_walk, pacing, right, to_her_plantain, to_sandwort, up }
import ../island { Island }

test "she lands, walks to a plant, records it and cleans her boots" {
  var player = Player()
  expect player.press("").contains("Summer 1 of 8")
  expect player.press("{right}\r").contains("You wade ashore")

  var screen = player.press(each(up, "k", "w"))
  expect screen.contains("A first for the island: sandwort!")
    and screen.contains("1 record, 1 species")
  expect screen.contains("V9, ash, 1965: soil 1, salt 2, sandwort.")
  expect screen.contains("Day 1, 09:20   23h40 left") and screen.contains("Your boots may carry")

  screen = player.press("c")
  expect screen.contains("Your boots are clean") and screen.contains("Day 1, 10:20")
  expect player.press("c").contains("clean already")
}

test "a first for the island comes with a guess at what brought it" {
  (keys, first) = each(
    (to_sandwort, "sandwort! Its seeds float, so the waves may have brought it."),
    ("\rcllllllk", "moss! It may have come on the wind."),
    (to_her_plantain, "plantain! But that only grows where people walk..."),
  )
  var player = Player()
  expect message_on(player.press(keys)) == "A first for the island: {first}"
}

test "she can find a first for the island just by landing on it" {
  var player = Player(4)
  screen = player.press("{"\r\ry".repeat(4)}\r")
  expect screen.contains("Island 4, 1969")
  expect message_on(screen)
    == "You wade ashore, with harbor mud on your boots. A first for the island: scurvy grass! The gulls may have brought it."
}

test "a plant that she comes back to is already in her notebook" {
  var player = Player()
  expect message_on(player.press("{to_sandwort}jk"))
    == "The sandwort here is already in your notebook."
}

test "the boat keeps to the shore that she last chose, and she's told when a plant has gone" {
  var player = Player(4)
  expect info_on(player.press("k\rl\ry\r")).starts_with("N3, ")
  expect message_on(player.press("l")) == "The sea rocket that you noted here has gone."
}

test "each winter has its news" {
  var player = Player()
  for year in 1966..=1972 {
    news = match year {
      1967 => "Gulls have begun to nest on the ledges, and they bring seeds."
      1972 => "The grant is running out, so this is your last summer."
      else => "Your notebook is a year older."
    }

    screen = player.press("\r\ry")
    expect screen.contains("Island 3, {year}")
    expect message_on(screen)
      == "A winter has passed. {news} Choose a shore, and press Enter to land."
  }
}

test "cleaning says how many seeds came off, and takes its hour even if none did" {
  var player = Player()
  expect message_on(player.press("\rc"))
    == "An hour's scrubbing. You pick out 1 seed for the sealed bag."

  player = Player()
  screen = player.press("\r{pacing(12)}c")
  expect message_on(screen) == "An hour's scrubbing, and nothing in the treads but grit."
  expect screen.contains("19h00 left")
}

test "the warning shows each species that she has trodden on since she cleaned her boots" {
  var player = Player(each(0..4)), longest = 0
  for _ in 0..8 {
    var trodden: List<Text> = ["P"]
    _ = player.press("")
    for key in "\r{long_walk}".chars {
      screen = player.press("{key}")
      letter = cell_at(screen, player.app.focus())[1..]
      if letter != " " { trodden.push_unique(letter) }
      expect words_on(screen.lines()[7][chart.columns..]) == trodden.join(" ")
    }

    longest = max(longest, trodden.size)
    _ = player.press("\ry")
  }

  expect longest > 2
}

test "a player who only steps when the screen says that her boots are clean drops nothing" {
  var player = Player(each(0..4)), rng = random.new(player.app.trip.island_number)
  for _ in 0..8 {
    var screen = player.press("{any_arrow(edit rng)}\r")
    for _ in 0..40 {
      is_clean = screen.contains("Your boots are clean")
      expect is_clean != screen.contains("Your boots may carry")
      screen = player.press(if is_clean { any_arrow(edit rng) } else { "c" })
    }

    _ = player.press("\ry")
  }

  expect player.press("").contains("Not one seed fell") and player.app.trip.record_count() > 0
  expect player.press("l").contains("  0 spots differ")
}

// These change only if the game itself does, and never with what the screen says of it.
test "the same keys give the same island, notebook and score as they always have" {
  (island_number, island_sum, notebook_sum, score) = each(
    (3, 150038314, 3473703007, 1),
    (4, 3948565950, 788363107, -10),
    (121, 2746970244, 1236229890, -9),
  )
  var player = Player(island_number)
  player.play_at_random()
  verdict = player.verdict()
  island = "{verdict.island.soils} {verdict.island.plants} {verdict.island.arrivals}"
  expect Int(crc.crc32(0, island)) == island_sum
  expect Int(crc.crc32(0, "{player.app.trip.notebook.entries}")) == notebook_sum
  expect verdict.score() == score
}
