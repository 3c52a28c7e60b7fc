// Every mark that a map can have. chart.stet decides which one goes where.
//
// Each kind of spot has its own characters, so a map can be read without color.
import extra/tui { Color, Style }
import ./grid { Spot }
import ./palette
import ./species { Soil, Species }
import ./terrain { Ground }

// A spot's two columns. Mostly the `left` says what's there, and the `right` adds to that.
pub data Tile { left: Char, right: Char = ' ', style: Style }

pub fn Tile.text(self) -> Text { "{@left}{@right}" }

const marker = Style { color: palette.black, background: palette.yellow, bold: true }

// ---- Ground and sea ----

// The ground's mark, the color of that mark, and the color behind it.
table ground_look(ground: Ground) -> (Char, Color, Color) {
  :sea    => (' ', palette.deep_blue, palette.navy)
  :sand   => ('.', palette.khaki, palette.olive)
  :ash    => (',', palette.light_gray, palette.ash_gray)
  :lava   => ('#', palette.stone_gray, palette.charcoal)
  :crater => ('^', palette.brick_red, palette.maroon)
  :ledges => ('=', palette.lavender, palette.slate_purple)
}

pub fn ground_tile(ground: Ground) -> Tile {
  (mark, color, background) = ground_look(ground)
  Tile { left: mark, style: Style { color, background } }
}

// Bare ground that she has noted. The entry `is_fresh` if it's from this summer.
pub fn soil_tile(ground: Ground, soil: Soil, is_fresh: Bool) -> Tile {
  (mark, _, background) = ground_look(ground)
  color = if is_fresh { palette.white } else { palette.silver }
  Tile { left: mark, right: digit(soil), style: Style { color, background, bold: is_fresh } }
}

// The edge of the map is always sea, so it has room for the names of the columns and rows.
pub fn sea_tile(spot: Spot) -> Tile {
  (x, y) = (grid.column(spot), grid.row(spot))
  sea = ground_tile(:sea)
  if y == 0 { return Tile { ..sea, left: grid.column_letter(spot) } }
  if x == 0 { return row_number_tile(y + 1) }
  if has_wave(x, y) { Tile { ..sea, left: '~' } } else { sea }
}

fn row_number_tile(number: Int) -> Tile {
  sea = ground_tile(:sea)
  if number < 10 { return Tile { ..sea, left: digit(number) } }
  Tile { ..sea, left: digit(number / 10), right: digit(number % 10) }
}

// Waves are only for looks. This puts one on every seventh spot of a row, and squaring y shifts the
// rows unevenly, so that the waves don't line up in stripes. It needs no dice, so they stay still.
fn has_wave(x: Int, y: Int) -> Bool { (3 * x + 5 * y * y) % 7 == 0 }

fn digit(number: Int) -> Char { Char(u8(Int('0') + number)) }

// ---- Plants ----

table species_color(species: Species) -> Color {
  :sea_rocket   => palette.lilac
  :sandwort     => palette.yellow_green
  :lyme_grass   => palette.aqua
  :moss         => palette.sea_green
  :cottongrass  => palette.mint
  :willow       => palette.ocher
  :scurvy_grass => palette.pale_blue
  :meadow_grass => palette.bright_green
  :plantain     => palette.peach
}

fn capital(species: Species) -> Char { Char(species.letter[0]) }

fn small_letter(species: Species) -> Char { capital(species).lower_ascii() }

pub fn glimpse_tile(ground: Ground) -> Tile {
  Tile { left: '?', style: Style { ..ground_tile(ground).style, color: palette.lime, bold: true } }
}

pub fn plant_tile(species: Species) -> Tile {
  style = Style { color: palette.black, background: species_color(species) }
  Tile { left: capital(species), style }
}

// A plant in the background: one from an earlier summer, or a wild one on the final map.
pub fn faded_tile(species: Species) -> Tile {
  style = Style { color: species_color(species), background: palette.dark_green }
  Tile { left: small_letter(species), style }
}

// A plant's tile, for one that the notebook has as hers.
pub fn Tile.noted_as_hers(self) -> Tile { Tile { ..self, right: '!' } }

// ---- The botanist, her boat and the cursor ----

pub fn botanist_tile(underfoot: Species?) -> Tile {
  Tile {
    left: '@',
    right: if underfoot is some(species) { capital(species) } else { ' ' },
    style: marker,
  }
}

pub fn boat_tile() -> Tile { Tile { left: '\\', right: '/', style: marker } }

pub fn Tile.under_cursor(self) -> Tile {
  style = Style { color: palette.black, background: palette.white, bold: true }
  Tile { ..self, right: '<', style }
}

// ---- The last screen ----

pub fn blamed_tile(species: Species, is_selected: Bool) -> Tile {
  if is_selected {
    return Tile { left: capital(species), right: '*', style: marker }
  }

  style = Style { color: palette.white, background: palette.red }
  Tile { left: capital(species), right: '!', style }
}

// Where the chosen colony's seed fell: `()` if it's bare, or else `(M` for a plant of hers and `(m`
// for a wild one.
pub fn founding_tile(plant: Species? = none, is_hers: Bool = false) -> Tile {
  right = match plant {
    none => ')'
    some(species) if is_hers => capital(species)
    some(species) => small_letter(species)
  }

  Tile {
    left: '(',
    right,
    style: Style { color: palette.black, background: palette.orange, bold: true },
  }
}

// What would grow on a spot that she has changed. It would be wild, so it never has a `!`.
pub fn changed_tile(species: Species?) -> Tile {
  style = Style { color: palette.black, background: palette.sky_blue }
  wild = species else return Tile { left: '-', right: '-', style }
  Tile { left: capital(wild), right: '+', style }
}
