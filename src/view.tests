import colors { ColorSupport }
import crc
import random
import ./helpers/player { Player }
import ./helpers/screen { cell_at, invisible, words_on }
import ./helpers/walks { any_arrow, long_walk, right, up }

test "she lands, walks to a plant, records it and cleans her boots" {
  var player = Player()
  expect player.press("").contains("Summer 1 of 8")
  expect player.press("{right}\r").contains("You wade ashore")

  var screen = player.press(each(up, "k", "w"))
  expect screen.contains("A first for the island: sandwort!")
    and screen.contains("1 record, 1 species")
  expect screen.contains("V9, ash, 1965: soil 1, salt 2, sandwort.")
  expect screen.contains("Day 1, 09:20   23h40 left") and screen.contains("Your boots may carry")

  screen = player.press("c")
  expect screen.contains("Your boots are clean") and screen.contains("Day 1, 10:20")
  expect player.press("c").contains("clean already")
}

test "a small window pauses the game" {
  var player = Player(size: each((79, 24), (80, 23)))
  expect player.press("\r").contains("Enlarge") and player.app.trip.place is :on_boat
  player.session.resize((120, 40))
  _ = player.press("")
  expect player.press("\r").contains("You wade ashore")
}

test "the help fits on the screen, and Enter closes it without landing" {
  var player = Player()
  screen = player.press("?")
  expect screen.contains("Survey.") and screen.contains("struck out.") and not screen.contains("…")
  expect player.press("\r").contains("Summer 1 of 8") and player.app.trip.place is :on_boat
}

test "a player who only steps when the screen says that her boots are clean drops nothing" {
  var player = Player(each(0..4)), rng = random.new(player.app.trip.island_number)
  for _ in 0..8 {
    var screen = player.press("{any_arrow(edit rng)}\r")
    for _ in 0..40 {
      is_clean = screen.contains("Your boots are clean")
      expect is_clean != screen.contains("Your boots may carry")
      screen = player.press(if is_clean { any_arrow(edit rng) } else { "c" })
    }

    _ = player.press("\ry")
  }

  expect player.press("").contains("Not one seed fell") and player.app.trip.record_count() > 0
  expect player.press("l").contains("  0 spots differ")
}

test "the warning shows each species that she has trodden on since she cleaned her boots" {
  var player = Player(each(0..4)), longest = 0
  for _ in 0..8 {
    var trodden: List<Text> = ["P"]
    _ = player.press("")
    for key in "\r{long_walk}".chars {
      screen = player.press("{key}")
      letter = cell_at(screen, player.app.focus())[1..]
      if letter != " " { trodden.push_unique(letter) }
      expect words_on(screen.lines()[7][chart.columns..]) == trodden.join(" ")
    }

    longest = max(longest, trodden.size)
    _ = player.press("\ry")
  }

  expect longest > 2
}

test "all that's written on any screen of a game can be seen, in few colors or many" {
  var player = Player(each(0..3))
  palette: ColorSupport = each(:ansi16, :ansi256)

  // The boat, the help, a walk, the notebook's cursor, cleaning, examining and each question.
  summer = ["", "?", "?\r", long_walk[..20], "n", "nc", "x", "p", "y", "q", "n\r", "y"]
  for _ in 0..8 {
    for keys in summer {
      expect invisible(player.frame_after(keys).runs().join([]), palette) == []
    }
  }

  for page in app.Page.all {
    expect player.app.final?.page == page
    expect invisible(player.frame_after("").runs().join([]), palette) == []
    _ = player.press("l")
  }
}

test "the key line and the help cover examining and pulling" {
  var player = Player()
  expect not player.press("").contains("x examine")
  expect player.press("\r").lines()[23]
    == " arrows walk  x examine  p pull  c clean  n notebook  Enter sail  ? help  q quit"

  words = words_on(player.press("?"))
  expect words.contains("x examines it, for 40 minutes and one of the summer's 3 slides")
  expect words.contains("p pulls it up in 20 minutes")
    and words.contains("! for one noted as yours")
  expect words.contains("You lose 3 for each wild plant pulled")
}

test "the help says that she notes the ground beside her" {
  var player = Player()
  expect words_on(player.press("?")).contains("You also note bare ground beside you")
}

// These change only if the game itself does, and never with what the screen says of it.
test "the same keys give the same island, notebook and score as they always have" {
  (island_number, island_sum, notebook_sum, score) = each(
    (3, 150038314, 3473703007, 1),
    (4, 3948565950, 788363107, -10),
    (121, 2746970244, 1236229890, -9),
  )
  var player = Player(island_number)
  player.play_at_random()
  outcome = player.verdict()
  island = "{outcome.island.soils} {outcome.island.plants} {outcome.island.arrivals}"
  expect Int(crc.crc32(0, island)) == island_sum
  expect Int(crc.crc32(0, "{player.app.trip.notebook.entries}")) == notebook_sum
  expect outcome.score() == score
}
