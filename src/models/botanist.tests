// A model of examining and pulling, from the game's written rules alone, with an island of its own.
// Keep it independent of the code.
import ../field_notes
import ../grid { Spot }
import ../helpers/player { Player }
import ../helpers/screen { cell_at, info_on, words_on }
import ../island { Colony, Island }

// `notes` has the word that each spot's entry should end in, if it has one.
pub data Botanist {
  island: Island,
  slides: Int = 3,
  examined: Set<Colony> = Set(),
  notes: Map<Spot, Text> = Map(),
  pulled: List<Colony> = [],
}

pub fn Botanist.owner(self, colony: Colony) -> Text {
  if @island.arrivals[colony].carrier == :boots { "yours" } else { "wild" }
}

fn Botanist.knowledge(self, spot: Spot) -> Text {
  colony = @island.plants[spot] else return ""
  if @island.arrivals[colony].species == :plantain { return "yours" }
  if @examined.has(colony) { @owner(colony) } else { "" }
}

// Presses x, or p and then y, and compares what happens with the model.
pub fn Botanist.check_act(edit self, edit player: Player, key: Str) {
  (here, minutes) = (player.app.focus(), player.app.trip.minutes_left)
  known = @knowledge(here)
  colony = @island.plants[here] else return player.check_refusal(key, "no plant")
  if key == "x" {
    if known != "" { return player.check_refusal(key, "already know") }
    if @slides == 0 { return player.check_refusal(key, "no slides") }
    if minutes == 0 { return player.check_refusal(key, "isn't time") }
    if minutes < 40 {
      return player.check_refusal(key, "takes 40 minutes, and you have {minutes} left")
    }

    founder = @island.arrivals[colony]
    words = words_on(player.press(key))
    expect words.contains(" is {@owner(colony)}. ") and words.contains(founder.carrier.name)
    expect words.contains(" in {1963 + founder.year}")
    expect words.contains(" to {grid.label(founder.spot)}.")
    if founder.source is some(source) { expect words.contains("from {grid.label(source)} to") }
    expect player.app.trip.minutes_left == minutes - 40
    @slides -= 1
    @examined.add(colony)
  } else {
    if minutes < 20 { return player.check_refusal(key, "isn't time") }

    screen = player.press(key)
    expect screen.contains("It may be wild.") == (known == "")
    expect screen.contains("It's wild.") == (known == "wild")
    expect info_on(player.press("y")).contains(", bare.")
      and player.app.trip.minutes_left == minutes - 20
    @island.remove_plant(here)
    @pulled.push(colony)
  }
}

// Notes the spot that she stands on, and compares every spot's entry and mark with the model.
pub fn Botanist.check_notes(edit self, edit player: Player) {
  screen = player.press("")
  here = player.app.focus()
  expect player.app.trip.notebook.plant_at(here) == @island.species_at(here)
  expect screen.contains("  {@slides} slide")
  @notes[here] = @knowledge(here)
  for spot, note in @notes {
    line = field_notes.entry_line(player.app.trip, spot)
    expect line.ends_with("yours.") == (note == "yours")
    expect line.ends_with("wild.") == (note == "wild")
    expect cell_at(screen, spot).ends_with("!") == (note == "yours" and spot != here)
  }
}
