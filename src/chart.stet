// Draws the island, with two columns for each spot. Every kind of spot has its own characters, so
// the map can be read without color.
import extra/tui { Color, Frame, Style }
import ./expedition { Expedition }
import ./grid { Direction, Spot }
import ./island { Colony, Island }
import ./palette
import ./species { Species }
import ./terrain { Ground }
import ./verdict { Verdict }

pub const columns = 2 * grid.width

pub data Tile { text: Text, style: Style }

const marker = Style { color: palette.black, background: palette.yellow, bold: true }

// The ground's mark, the color of that mark, and the color behind it.
table ground_look(ground: Ground) -> (Str, Color, Color) {
  :sea    => (" ", palette.deep_blue, palette.navy)
  :sand   => (".", palette.khaki, palette.olive)
  :ash    => (",", palette.light_gray, palette.ash_gray)
  :lava   => ("#", palette.stone_gray, palette.charcoal)
  :crater => ("^", palette.brick_red, palette.maroon)
  :ledges => ("=", palette.lavender, palette.slate_purple)
}

table species_color(species: Species) -> Color {
  :sea_rocket   => palette.lilac
  :sandwort     => palette.yellow_green
  :lyme_grass   => palette.aqua
  :moss         => palette.sea_green
  :cottongrass  => palette.mint
  :willow       => palette.ocher
  :scurvy_grass => palette.pale_blue
  :meadow_grass => palette.bright_green
  :plantain     => palette.peach
}

pub fn ground_tile(ground: Ground) -> Tile {
  (mark, color, background) = ground_look(ground)
  Tile { text: "{mark} ", style: Style { color, background } }
}

pub fn plant_tile(species: Species) -> Tile {
  style = Style { color: palette.black, background: species_color(species) }
  Tile { text: "{species.letter} ", style }
}

// A plant in the background: one from an earlier summer, or a wild one on the final map.
pub fn faded_tile(species: Species) -> Tile {
  style = Style { color: species_color(species), background: palette.dark_green }
  Tile { text: "{species.letter.lower_ascii()} ", style }
}

// A plant's tile, for one that the notebook has as hers.
pub fn Tile.noted_as_hers(self) -> Tile { Tile { ..self, text: "{@text[..1]}!" } }

pub fn glimpse_tile(ground: Ground) -> Tile {
  Tile { text: "? ", style: Style { ..ground_tile(ground).style, color: palette.lime, bold: true } }
}

pub fn blamed_tile(species: Species, is_selected: Bool) -> Tile {
  if is_selected {
    Tile { text: "{species.letter}*", style: marker }
  } else {
    Tile {
      text: "{species.letter}!",
      style: Style { color: palette.white, background: palette.red },
    }
  }
}

pub fn founding_tile() -> Tile {
  Tile { text: "()", style: Style { color: palette.black, background: palette.orange, bold: true } }
}

// What would grow on a spot that she has changed. It would be wild, so it never has a `!`.
pub fn changed_tile(species: Species?) -> Tile {
  Tile {
    text: if species is some(wild) { "{wild.letter}+" } else { "--" },
    style: Style { color: palette.black, background: palette.sky_blue },
  }
}

// The edge of the map is always sea, so it has room for the names of the columns and rows.
fn sea_tile(spot: Spot) -> Tile {
  (x, y) = (grid.column(spot), grid.row(spot))
  text = if x == 0 and y > 0 {
    "{y + 1}".pad_end(2)
  } else if y == 0 {
    "{grid.label(spot)[..1]} "
  } else if (3 * x + 5 * y * y) % 7 == 0 {
    "~ "
  } else {
    "  "
  }

  Tile { ..ground_tile(:sea), text }
}

// A spot as the notebook has it. Bare ground that she has noted shows its soil.
fn noted_tile(trip: Expedition, spot: Spot) -> Tile {
  ground = trip.ground(spot)
  if ground is :sea { return sea_tile(spot) }
  if trip.glimpses.has(spot) and trip.notebook.plant_at(spot) is none {
    return glimpse_tile(ground)
  }

  bare = ground_tile(ground)
  entry = trip.notebook.entries[spot] else return bare
  is_fresh = entry.year == trip.year
  if entry.plant is some(species) {
    tile = if is_fresh { plant_tile(species) } else { faded_tile(species) }
    return if entry.origin == :yours { tile.noted_as_hers() } else { tile }
  }

  Tile {
    text: "{bare.text[..1]}{entry.soil}",
    style: Style {
      ..bare.style,
      color: if is_fresh { palette.white } else { palette.silver },
      bold: is_fresh,
    },
  }
}

fn put(edit frame: Frame, spot: Spot, tile: Tile) {
  frame.put(2 * grid.column(spot), grid.row(spot), tile.text, tile.style)
}

// The island as she knows it.
pub fn draw_notebook(edit frame: Frame, trip: Expedition) {
  for spot in 0..grid.spot_count { put(edit frame, spot, noted_tile(trip, spot)) }
}

// The same, with her on it or her boat off one `side`.
pub fn draw_survey(edit frame: Frame, trip: Expedition, side: Direction) {
  draw_notebook(edit frame, trip)
  if trip.place is :ashore(here) {
    underfoot = trip.notebook.plant_at(here)?.letter else " "
    put(edit frame, here, Tile { text: "@{underfoot}", style: marker })
  } else if trip.place is :on_boat {
    mooring = grid.beside(trip.landing(side), side) else panic("the edge of the map is sea")
    put(edit frame, mooring, Tile { text: "\\/", style: marker })
  }
}

pub fn draw_cursor(edit frame: Frame, trip: Expedition, spot: Spot) {
  style = Style { color: palette.black, background: palette.white, bold: true }
  put(edit frame, spot, Tile { text: "{noted_tile(trip, spot).text[..1]}<", style })
}

fn wild_tile(island: Island, spot: Spot) -> Tile {
  if island.species_at(spot) is some(species) { return faded_tile(species) }
  if island.terrain.is_land(spot) {
    ground_tile(island.terrain.ground(spot))
  } else {
    sea_tile(spot)
  }
}

// The island as it really is, with her colonies marked.
pub fn draw_blame(edit frame: Frame, island: Island, selected: Colony?) {
  for spot in 0..grid.spot_count {
    tile = if island.is_her_doing(spot) and island.species_at(spot) is some(species) {
      blamed_tile(species, is_selected: island.plants[spot] == selected)
    } else {
      wild_tile(island, spot)
    }

    put(edit frame, spot, tile)
  }

  if selected is some(colony) { mark_founding(edit frame, island, colony) }
}

// A plant on the spot keeps its letter.
fn mark_founding(edit frame: Frame, island: Island, colony: Colony) {
  spot = island.arrivals[colony].spot
  text = match island.species_at(spot) {
    none => founding_tile().text
    some(species) if island.is_her_doing(spot) => "({species.letter}"
    some(species) => "({species.letter.lower_ascii()}"
  }

  put(edit frame, spot, Tile { ..founding_tile(), text })
}

// The island as it would be if she had never come.
pub fn draw_untouched(edit frame: Frame, outcome: Verdict) {
  for spot in 0..grid.spot_count {
    tile = if outcome.is_changed(spot) {
      changed_tile(outcome.untouched.species_at(spot))
    } else {
      wild_tile(outcome.untouched, spot)
    }

    put(edit frame, spot, tile)
  }
}
