// The questions about sailing, pulling and quitting, in a window of any size.
import random
import ../expedition { calendar }
import ../grid
import ../helpers/player { Player }
import ../helpers/screen { cell_at, info_on, spot_named, words_on }
import ../helpers/walks {
  escape, long_walk, pacing, right, to_her_moss, to_sandwort, to_sandwort_cleanly,
}
import ../models/questions { Front, Press, Questions, Window }

test "sailing early needs a yes, and the notebook is kept" {
  var player = Player()
  expect player.press("l\r\r\r\rk").contains("Sail home early?")
  expect player.press("n").contains("24h00 left") and player.app.trip.year == 2

  screen = player.press("\ry")
  expect screen.contains("Summer 2 of 8") and screen.contains("V10, lava, 1965: soil 0")
}

test "sailing is early with an hour left, but not with less" {
  var player = Player()
  var screen = player.press("\r{pacing(69)}\r")
  expect screen.contains("Sail home early?") and screen.contains("There's still time this summer.")
  expect player.press("n").contains("1h00 left")

  screen = player.press("h\r")
  expect screen.contains("Sail home?") and screen.contains("The summer is as good as over.")
}

test "when time has run out, she's still asked before sailing" {
  var player = Player()
  expect player.press("\r{pacing(72)}").contains("The light is going.")
  expect player.press("l").contains("There isn't time")
  screen = player.press("\r")
  expect screen.contains("Sail home?") and screen.contains("0h00 left")
  expect player.press("y").contains("Summer 2 of 8")
}

test "extra Enters at the end of a summer don't cost her the choice of a shore" {
  var player = Player()
  var screen = player.press("\r{pacing(70)}")
  expect screen.contains("D10, sand") and screen.contains("0h40 left")

  screen = player.press("\r\r\r")
  expect screen.contains("Sail home?") and screen.contains("Island 3, 1965")
  expect player.press("y").contains("Island 3, 1966") and player.app.trip.place is :on_boat
  expect player.press("{right}\r").contains("V10, lava, 1966")
}

test "if she doesn't sail, she keeps the time that she had" {
  var player = Player()
  _ = player.press("\r{pacing(70)}\r{each("n", escape)}")
  screen = player.press(right)
  expect screen.contains("E10, ") and screen.contains("Island 3, 1965")
  expect screen.contains("0h20 left") and not screen.contains("Sail home")
}

test "she's asked in the last summer too" {
  var player = Player()
  screen = player.press("{"\r\ry".repeat(7)}\r{pacing(72)}\r\r")
  expect screen.contains("Sail home?") and screen.contains("Summer 8 of 8")
  expect player.press("y").contains("The final map")
}

test "the sailing question can't be answered in a small window" {
  var player = Player()
  _ = player.press("\r\r")
  player.session.resize((70, 20))  // The key comes before the screen is drawn again.
  expect player.press(each("y", "n", escape)).contains("Enlarge")

  screen = player.resize((80, 24))
  expect screen.contains("Island 3, 1965") and screen.contains("Sail home early?")
}

test "she's asked before pulling an unknown plant, and isn't told whose it was" {
  var player = Player()
  _ = player.press(to_her_moss)
  expect player.press("p").contains("It may be wild.")
  screen = player.press("y")
  expect screen.lines()[grid.height + 3].trim() == "You pull up the moss."
  expect not screen.contains("yours") and not screen.contains("wild")
}

test "only a yes pulls an unknown plant, and its spot is then bare with no question mark" {
  var player = Player()
  before = player.press(to_sandwort_cleanly)
  expect before.contains("22h40 left")
  var screen = player.press("p\r")
  expect screen.contains("Pull it up?") and screen.contains("It may be wild.")
  expect player.press(each("n", escape)) == before

  screen = player.press("py")
  expect screen.contains("22h20 left") and screen.contains("1 record, 1 species")
  player.check_refusal("p", "There's no plant here.")
  expect cell_at(player.press("j"), spot_named("V9")) == ",1"
}

test "the question about pulling waits out a small window, and gives way to q" {
  var player = Player()
  expect player.press("{to_sandwort}{pacing(70)}x").contains("3 slides")
  _ = player.press("p")
  _ = player.resize((70, 20))
  expect player.press(each("y", "n", escape)).contains("Enlarge")
  var screen = player.resize((80, 24))
  expect screen.contains("Pull it up?") and info_on(screen).ends_with("sandwort.")

  screen = player.press("q")
  expect screen.contains("Quit?") and not screen.contains("Pull it up?")
  screen = player.press("npy")
  expect info_on(screen).starts_with("V9, ash, 1965: soil 1, salt 2, bare.")
  expect screen.contains("0h00 left") and screen.contains("Island 3, 1965")
  expect screen.contains("The light is going.")
}

test "quitting needs a yes" {
  var player = Player()
  _ = player.press("qn")
  expect not player.session.has_quit()
  _ = player.press("qy")
  expect player.session.has_quit()
}

const plain_question = "Quit? This survey will be lost. Press y for yes or n for no."

test "in a small window, quitting needs a yes too, and the question wraps" {
  var player = Player(size: each((79, 24), (80, 23), (40, 10), (10, 10), (200, 1)))
  expect words_on(player.press("q")) == plain_question
  expect not player.session.has_quit()
  _ = player.press("y")
  expect player.session.has_quit()
}

test "withdrawing the question in a small window leaves her where she was" {
  var player = Player()
  _ = player.press("\r{right.repeat(3)}")
  _ = player.resize((70, 20))
  expect player.press("q").contains(plain_question)
  expect player.press("{right}c?q\r").contains(plain_question)
  expect player.press(each("n", escape)).contains("Enlarge")

  screen = player.resize((80, 24))
  expect screen.contains("G10, ") and screen.contains("23h00 left")
  expect not screen.contains("Quit?") and not player.session.has_quit()
}

test "the question about quitting stays up through a resize, even with no room to read it" {
  var player = Player()
  _ = player.press("\r")
  _ = player.resize((70, 20))
  _ = player.press("q")
  screen = player.resize((80, 24))
  expect screen.contains("Quit?") and screen.contains("Summer 1 of 8")

  _ = player.resize(each((1, 1), (0, 0), (0, 24), (80, 0)))
  key = each("y", "n", escape)
  _ = player.press(key)
  expect player.session.has_quit() == (key == "y")
  expect key == "y" or not player.resize((80, 24)).contains("Quit?")
}

test "q puts its question in place of the one about sailing" {
  var player = Player()
  _ = player.press("\r\r")
  _ = player.resize((70, 20))
  expect player.press("y").contains("Enlarge")
  var screen = player.resize((80, 24))
  expect screen.contains("Island 3, 1965") and screen.contains("Sail home early?")

  _ = player.resize(each((80, 24), (70, 20)))
  screen = player.press("q")
  expect screen.contains("Quit?") and not screen.contains("Sail home")

  _ = player.press(each("n", escape))
  screen = player.resize((80, 24))
  expect screen.contains("D10, sand, 1965") and screen.contains("24h00 left")
  expect not screen.contains("Quit?") and not screen.contains("Sail home")
}

test "once q has taken the sailing question's place, y quits and doesn't sail" {
  var player = Player()
  screen = player.press("\r{pacing(each(0, 70))}\rq\r")
  expect screen.contains("Quit?") and not player.session.has_quit()
  _ = player.press("y")
  expect player.session.has_quit() and calendar(player.app.trip.year) == 1965
}

test "on the final map, q quits at once in a window of any size" {
  var player = Player()
  screen = player.finish("")
  expect screen.contains("The final map") and screen.contains("Island 3, 1975")
  _ = player.resize(each((80, 24), (70, 20), (1, 1)))
  _ = player.press("q")
  expect player.session.has_quit()
}

test "under any keys and resizing, the questions follow their rules" (seed: u32) {
  var rng = random.new(seed)
  starts: List<(Int, Text, Front)> = [
    (1, "\r", :nothing),
    (1, "\r{pacing(70)}", :nothing),
    (8, "\r", :nothing),
    (8, "\r{pacing(70)}", :nothing),
    (1, "{to_sandwort}p", :pulling),
  ]
  for (summer, keys, front) in starts {
    var player = Player(), model = Questions { summer, front }
    _ = player.press("{"\r\ry".repeat(summer - 1)}{keys}")
    for _ in 0..40 {
      key = rng.choice(Press.all) else panic("there are keys")
      window = rng.choice(Window.all) else panic("there are windows")
      model.check_key(edit player, key, window)
      if model.has_quit { break }
    }
  }
}

test "questions that are asked and withdrawn at every step don't change how a game ends" {
  island_number = each(0..3)
  var steady = Player(island_number), wavering = Player(island_number)
  screen = steady.finish(long_walk)
  expect wavering.finish(long_walk.char_list().map(key => "\rnqn\rqn{key}").join("")) == screen
  expect wavering.app.trip.verdict() == steady.app.trip.verdict()
}
