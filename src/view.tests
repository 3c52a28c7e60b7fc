// The window, the key line, the help and the colors. The game itself is played in play/.
import colors { ColorSupport }
import ./helpers/player { Player }
import ./helpers/screen { invisible, key_on, words_on }
import ./helpers/walks { long_walk }
import ./last_screen { Page }

test "a small window pauses the game" {
  var player = Player(size: each((79, 24), (80, 23)))
  expect player.press("\r").contains("Enlarge") and player.app.trip.place is :on_boat
  player.session.resize((120, 40))
  _ = player.press("")
  expect player.press("\r").contains("You wade ashore")
}

test "in a larger window, the game is the same size, and in the middle" {
  var smallest = Player(), large = Player(size: (100, 30))
  game = smallest.press("").lines().map(line => "{" ".repeat(10)}{line}")
  expect game.size == 24
  expect large.press("").trim_end() == "\n\n\n{game.join("\n")}"
}

test "the line under the map gives each ground's mark and minutes" {
  var player = Player()
  expect key_on(player.press(""))
    == "?  a plant  .  sand 20m  ,  ash 20m  #  lava 40m  ^  crater 40m  =  ledges 40m"
}

test "the key line and the help cover examining and pulling" {
  var player = Player()
  expect not player.press("").contains("x examine")
  expect player.press("\r").lines()[23]
    == " arrows walk  x examine  p pull  c clean  n notebook  Enter sail  ? help  q quit"

  words = words_on(player.press("?"))
  expect words.contains("x examines it, for 40 minutes and one of the summer's 3 slides")
  expect words.contains("p pulls it up in 20 minutes")
    and words.contains("! for one noted as yours")
  expect words.contains("You lose 3 for each wild plant pulled")
}

test "the help fits on the screen, and Enter closes it without landing" {
  var player = Player()
  screen = player.press("?")
  expect screen.contains("Survey.") and screen.contains("struck out.") and not screen.contains("…")
  expect player.press("\r").contains("Summer 1 of 8") and player.app.trip.place is :on_boat
}

test "the help says that she notes the ground beside her" {
  var player = Player()
  expect words_on(player.press("?")).contains("You also note bare ground beside you")
}

test "all that's written on any screen of a game can be seen, in few colors or many" {
  var player = Player(each(0..3))
  palette: ColorSupport = each(:ansi16, :ansi256)

  // The boat, the help, a walk, the notebook's cursor, cleaning, examining and each question.
  summer = ["", "?", "?\r", long_walk[..20], "n", "nc", "x", "p", "y", "q", "n\r", "y"]
  for _ in 0..8 {
    for keys in summer {
      expect invisible(player.frame_after(keys).runs().join([]), palette) == []
    }
  }

  for page in Page.all {
    expect player.app.last_screen?.page == page
    expect invisible(player.frame_after("").runs().join([]), palette) == []
    _ = player.press("l")
  }
}
