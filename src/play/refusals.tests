// What's refused, and what the screen says of it. A refusal asks nothing and costs nothing.
import random
import extra/term_ui as ui
import ../app { App }
import ../expedition { Expedition }
import ../grid { Direction, Spot }
import ../helpers/player { Player }
import ../helpers/screen { info_on, words_on }
import ../helpers/walks { pacing, to_her_plantain, to_sandwort, to_sandwort_cleanly }

test "the sea stops her, and takes no time" {
  var player = Player()
  screen = player.press("\rh")
  expect screen.contains("That's the sea.") and screen.contains("24h00 left")
}

test "x is refused on bare ground and on plantain" {
  var player = Player()
  _ = player.press(to_her_plantain)
  player.check_refusal("x", "You already know whose this plant is.")
  _ = player.press("h")
  player.check_refusal("x", "There's no plant here.")
}

test "she has three slides in a summer, however many she left in earlier ones" {
  var player = Player()
  _ = player.press("\r\ry\r\ry\rc")
  for (walk, spot, species, slides) in [
    ("k", "D9", "sea rocket", "2 slides"),
    ("kklll", "G7", "moss", "1 slide "),
    ("kl", "H6", "cottongrass", "0 slides"),
  ] {
    screen = player.press("{walk}x")
    expect info_on(screen).starts_with(spot) and screen.contains("This {species} is wild.")
    expect words_on(screen).contains(slides)
  }

  screen = player.press("jjjl")
  expect info_on(screen).starts_with("I9") and info_on(screen).ends_with("moss.")
  expect screen.contains("17h00 left")
  player.check_refusal("x", "You have no slides left this summer.")
}

test "x and p do nothing on the boat, in the help, in the notebook or on the final map" {
  var player = Player()
  screen = player.press(
    each("", "{to_sandwort}\ry", "{to_sandwort}?", "{to_sandwort}n", "\r\ry".repeat(8))
  )
  expect player.press(each("x", "p", "py")) == screen
}

// Refusals for want of time

test "a cleaning that she has no time for says what it takes, and she can still walk" {
  var player = Player()
  expect player.press("\r{pacing(70)}").contains("0h40 left")
  player.check_refusal("c", "That takes 60 minutes, and you have 40 left.")
  expect not player.press("").contains("boat")
  expect info_on(player.press("l")).starts_with("E10")
}

test "examining can take the summer's last 40 minutes, but not its last 20" {
  var player = Player()
  expect player.press("{to_sandwort}{pacing(70)}").contains("0h20 left")
  player.check_refusal("x", "That takes 40 minutes, and you have 20 left.")

  player = Player()
  words = words_on(player.press("{to_sandwort_cleanly}{pacing(66)}x"))
  expect words.contains("This sandwort is wild.") and words.contains("0h00 left")
  expect words.contains("The light is going. Press Enter for the boat.")
}

test "with no time left, p is refused without a question" {
  var player = Player()
  expect player.press("{to_sandwort_cleanly}{pacing(68)}").contains("0h00 left")
  player.check_refusal("p", "There isn't time for that.")
}

test "she's sent to the boat only once she has no time left" {
  var player = Player()
  screen = player.press("{to_sandwort}{"kj".repeat(35)}")
  expect info_on(screen).starts_with("V9") and screen.contains("0h20 left")
  player.check_refusal(each("x", "j"), "That takes 40 minutes, and you have 20 left.")

  expect player.press("py").contains("0h00 left")
  player.check_refusal(each("c", "k"), "There isn't time for that. Press Enter for the boat.")
}

// The minutes that a key would take, from the rules alone, or none if there's another reason to
// refuse it.
fn minutes_for(key: Str, trip: Expedition, here: Spot) -> Int? {
  has_plant = trip.notebook.plant_at(here) is not none
  is_unknown = has_plant and trip.notebook.origin_at(here) is none
  match key {
    "c" => if trip.boots.suspects.is_empty() { none } else { 60 }
    "x" => if is_unknown and trip.slides_left > 0 { 40 } else { none }
    "p" => if has_plant { 20 } else { none }
    else => match trip.ground(try grid.beside(here, Direction.all[try "kljh".find_bytes(key)])) {
      :sea => none
      :sand | :ash => 20
      :lava | :crater | :ledges => 40
    }
  }
}

// Tries each key that takes time on a copy of the game. `refusals` gains the minutes that each
// refused act takes, and those that she had left.
fn check_time_refusals(start: App, edit refusals: Set<(Text, Int, Int)>) {
  left = start.trip.minutes_left
  for key in ["h", "j", "k", "l", "c", "x", "p"] {
    var player = Player { app: start, session: ui.Session.new((80, 24)) }
    if minutes_for(key, start.trip, start.focus()) is some(needed) and needed > left {
      reason: Text = if left == 0 {
        "There isn't time for that. Press Enter for the boat."
      } else {
        "That takes {needed} minutes, and you have {left} left."
      }

      player.check_refusal(key, reason)
      expect player.app.message == reason
      refusals.add((if "hjkl".contains(key) { "step" } else { key }, needed, left))
    } else {
      screen = player.press(key)
      expect not screen.contains("That takes") and not screen.contains("isn't time")
      expect not screen.contains("for the boat") or screen.contains(" 0h00 left")
    }
  }
}

test "whatever she tries in a summer's last hour, she's sent to the boat only with no time left" {
  var refusals = Set<(Text, Int, Int)>()
  for island_number in 0..6 {
    var game = App.new(island_number), rng = random.new(island_number)
    while game.last_screen is none {
      game.side = Direction.all[rng.below(4)]
      game.land()
      for _ in 0..100 {
        before = game.trip.minutes_left
        if rng.below(8) == 0 { game.examine() } else { game.walk(Direction.all[rng.below(4)]) }
        if game.trip.minutes_left < min(before, 61) { check_time_refusals(game, edit refusals) }
      }

      game.sail_home()
    }
  }

  // Each of the two kinds of step, cleaning, examining and pulling, with each time that's too
  // short.
  expect refusals.size == 1 + 2 + 3 + 2 + 1
}
