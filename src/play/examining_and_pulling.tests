// Knowing whose a plant is, and pulling it up. questions.tests has the question before a pull.
import random
import ../helpers/player { Player }
import ../helpers/screen { cell_at, info_on, spot_named, words_on }
import ../helpers/walks { long_walk, pacing, to_her_moss, to_her_plantain, to_wild_moss }
import ../models/botanist { Botanist }
import ../winter

test "she knows plantain as hers, and the map marks it in that summer and later ones" {
  var player = Player()
  var screen = player.press(to_her_plantain)
  expect info_on(screen) == "F10, ash, 1966: soil 1, salt 1, plantain, yours."
  expect screen.contains("23h20 left") and cell_at(screen, spot_named("F10")) == "@P"
  expect cell_at(player.press("h"), spot_named("F10")) == "P!"
  expect cell_at(player.press("\ry"), spot_named("F10")) == "p!"

  screen = player.press("{"\r\ry".repeat(6)}h")
  expect cell_at(screen, spot_named("F10")) == "p!" and screen.contains("m! noted as yours")
}

test "examining a wild plant tells of its arrival, and she knows its colony where she stands" {
  var player = Player()
  var screen = player.press(to_wild_moss)
  expect info_on(screen) == "K9, crater rim, 1965: soil 0, salt 0, moss."
  expect screen.contains("20h00 left") and screen.contains("3 slides")

  screen = player.press("x")
  expect screen.contains("This moss is wild. Its colony came by wind in 1963 to K9.")
  expect screen.contains("19h20 left") and screen.contains("2 slides")
  expect info_on(screen).ends_with("moss, wild.")

  screen = player.press("nh")
  expect info_on(screen).starts_with("J9") and info_on(screen).ends_with("moss.")
  screen = player.press("nh")
  expect info_on(screen).starts_with("J9") and info_on(screen).ends_with("moss, wild.")
  expect cell_at(screen, spot_named("K9")) == "M "
  expect screen.contains("19h00 left") and screen.contains("2 slides")
  player.check_refusal("x", "You already know whose this plant is.")
}

test "examining her own plant tells where she picked up the seed, and nothing of other colonies" {
  var player = Player()
  var screen = player.press("{to_her_moss}x")
  expect screen.contains(
    "This moss is yours. Its colony came on your boots in 1965, from K9 to I9."
  )
  expect info_on(screen).ends_with("moss, yours.") and screen.contains("20h20 left")

  screen = player.press("l")
  expect info_on(screen).starts_with("J9") and info_on(screen).ends_with("moss.")
  expect cell_at(screen, spot_named("I9")) == "M!"

  screen = player.press("\ry")
  expect screen.contains("Island 3, 1967") and screen.contains("3 slides")
  expect cell_at(screen, spot_named("I9")) == "m!"
}

test "a plant that she knows as hers is pulled at once" {
  var player = Player()
  var screen = player.press("{to_her_plantain}xp")
  expect screen.contains("You pull up the plantain.") and not screen.contains("Pull it up?")
  expect info_on(screen).starts_with("F10, ash, 1966: soil 1, salt 1, bare.")
  expect screen.contains("23h00 left") and screen.contains("3 slides")

  player = Player()
  screen = player.press("{to_her_moss}xp")
  expect screen.contains("You pull up the moss.") and screen.contains("20h00 left")
}

test "a seed off her boots can take a pulled plant's place, and its colony is unknown" {
  var player = Player()
  var screen = player.press("{to_wild_moss}xhlp")
  expect screen.contains("Pull it up?") and screen.contains("It's wild.")

  screen = player.press("y\ry\rcllllllk")
  expect info_on(screen).starts_with("J9") and info_on(screen).ends_with("moss, wild.")
  screen = player.press("l")
  expect info_on(screen).starts_with("K9") and info_on(screen).ends_with("moss.")
  expect screen.contains("You kneel and record moss.") and screen.contains("3 records")
  expect player.press("x")
    .contains("This moss is yours. Its colony came on your boots in 1965, from K9 to K9.")
}

test "what she's told, what she pulls and what it costs are as a model has them" {
  set_time_limit(120s)
  island_number = each(0..6)
  var rng = random.new(island_number)
  acts = ["", "", "x", "p", "xp"]
  steps = "{long_walk}{pacing(10)}".char_list()
  summers = List.filled_by(8, _ => steps.map(step => "{step}{acts[rng.below(acts.size)]}").join(""))

  // The model can't see her seeds fall, so it takes those that took root from a first game.
  var first = Player(island_number)
  for keys in summers { _ = first.press("\r{keys.replace("p", "py")}\ry") }
  arrivals = first.verdict().island.arrivals

  var player = Player(island_number)
  var model = Botanist { island: winter.untouched(island_number, 2) }
  for year in 2..12 {
    if summers.get(year - 2) is some(keys) {
      model.slides = 3
      for key in "\r{keys}".chars {
        if key is 'x' | 'p' {
          model.check_act(edit player, "{key}")
        } else {
          _ = player.press("{key}")
        }

        model.check_notes(edit player)
      }

      _ = player.press("\ry")
    }

    seeds = arrivals.filter(seed => seed.carrier == :boots and seed.year == year)
    winter.pass(edit model.island, winter.Weather { island_number, year }, seeds)
  }

  last_screen = player.last_screen()
  verdict = last_screen.verdict
  wild = model.pulled.count(colony => model.owner(colony) == "wild")
  expect verdict.island == model.island and 1 < wild < model.pulled.size
  score = verdict.wild_records() + 5 * verdict.wild_species() - 2 * verdict.her_plants() - 3 * wild
  var words = words_on(player.press(""))
  expect words.contains(" {wild} wild plants pulled {-3 * wild} ")
    and words.contains(" Score {score} ")
  for blame in last_screen.blames {
    pulled = model.pulled.count(colony => colony == blame.colony)
    expect words.contains("You pulled") == (pulled > 0)
    expect pulled == 0 or words.contains("You pulled {pulled} plant")
    words = words_on(player.press("j"))
  }
}
