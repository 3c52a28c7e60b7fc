// The writing around the map: her time, slides and boots, the field guide and notebook entries.
import extra/term_ui as ui
import extra/tui { Run, Style }
import ./expedition { Expedition, Minutes, calendar, minutes_per_day, minutes_per_summer }
import ./grid { Spot }
import ./notebook { Entry }
import ./palette
import ./species { Species }
import ./terrain { Ground }
import ./tiles { Tile }

const first_hour = 9

pub const heading = Style { bold: true, color: palette.cream }
pub const muted = Style { color: palette.mid_gray }
pub const narration = Style { color: palette.pale_yellow }
const warning = Style { bold: true, color: palette.amber }

pub fn swatch(tile: Tile) -> Run { Run { text: tile.text(), style: tile.style } }

pub fn sidebar(trip: Expedition) {
  summers = expedition.last_year - expedition.first_year + 1
  summer = "Summer {trip.year - expedition.first_year + 1} of {summers}"
  slides = trip.slides_left.with_noun("slide", "slides")
  ui.styled_text([Run { text: summer, style: heading }, Run { text: "  {slides}" }], wraps: false)
  hours_left = "{trip.minutes_left / 60}h{(trip.minutes_left % 60).zero_pad(2)} left"
  ui.label("{clock(trip.minutes_left)}   {hours_left}")
  ui.progress_bar(
    trip.minutes_left,
    minutes_per_summer,
    style: Style { color: palette.gray_blue },
    width: :fixed(26),
  )
  species_found = Species.all.count(species => trip.has_recorded(species))
  ui.label("{trip.record_count().with_noun("record", "records")}, {species_found} species")
  ui.label("")

  if trip.boots.suspects.is_empty() {
    ui.label("Your boots are clean", style: Style { color: palette.soft_green })
  } else {
    ui.label("Your boots may carry", style: warning)
  }

  ui.styled_text(
    trip.boots.suspects.map(species => swatch(tiles.plant_tile(species))),
    wraps: false,
  )
  ui.label("")
  field_guide(trip)
}

// The last day ends in the evening, and doesn't roll over to another.
fn clock(minutes_left: Minutes) -> Text {
  spent = minutes_per_summer - minutes_left
  day = min(spent / minutes_per_day, expedition.days_per_summer - 1)
  minutes = spent - day * minutes_per_day
  "Day {day + 1}, {(first_hour + minutes / 60).zero_pad(2)}:{(minutes % 60).zero_pad(2)}"
}

expect clock(1440) == "Day 1, 09:00" and clock(980) == "Day 1, 16:40"
expect clock(960) == "Day 2, 09:00" and clock(0) == "Day 3, 17:00"

// What she may be carrying stands out, and what she has yet to find is dim.
fn field_guide(trip: Expedition) {
  ui.label("Field guide     soil salt", style: heading)
  for species in Species.all {
    style = if trip.boots.suspects.has(species) {
      warning
    } else if trip.has_recorded(species) {
      Style {}
    } else {
      muted
    }

    needs = "{species.soil.0}-{species.soil.1}  {species.salt.0}-{species.salt.1}"
    text = " {species.title.pad_end(12)}  {needs}"
    ui.styled_text([swatch(tiles.plant_tile(species)), Run { text, style }], wraps: false)
  }
}

pub fn legend() {
  var runs: List<Run> = [swatch(tiles.glimpse_tile(:ash)), Run { text: " a plant", style: muted }]
  for ground in Ground.all {
    minutes = expedition.minutes_to_enter(ground) else continue
    runs.extend([Run { text: "  " }, swatch(tiles.ground_tile(ground))])
    runs.push(Run { text: " {ground.name} {minutes}m", style: muted })
  }

  ui.styled_text(runs, wraps: false)
}

// What the notebook says about a spot.
pub fn entry_line(trip: Expedition, spot: Spot) -> Text {
  place = "{grid.label(spot)}, {trip.ground(spot).title}"
  if trip.ground(spot) is :sea { return "{place}." }
  entry = trip.notebook.entries[spot] else return "{place}: not visited."
  seen = "{place}, {calendar(entry.year)}: soil {entry.soil}, salt {entry.salt}"
  if entry.plant is some(species) {
    origin = entry.origin else return "{seen}, {species.title}."
    return "{seen}, {species.title}, {origin.name}."
  }

  "{seen}, bare. {outlook(entry, trip.year)}"
}

// What an entry's bare ground suits. Only one from this `year` can speak of the present.
fn outlook(entry: Entry, year: Int) -> Text {
  prospects = entry.prospects(year)
  if entry.year == year {
    return "{letters(prospects) else "Nothing"} could grow here."
  }

  suited = entry.prospects(entry.year)
  past = "Suited {letters(suited) else "none"}"
  others = letters(prospects.filter(species => not suited.has(species))) else return "{past}."
  "{past}; if richer, {others}."
}

fn letters(list: [Species]) -> Text? {
  if list.is_empty() { none } else { list.map(species => species.letter).join(" ") }
}
