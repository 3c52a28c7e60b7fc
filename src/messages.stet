// What the game says under the map, after each thing that she does.
import ./expedition { Finding, Minutes, Refusal, calendar }
import ./grid
import ./island { Seed }
import ./species { Carrier, Species }
import ./winter

pub const opening = "Two years ago this was open sea. Choose a shore with the arrows, and press Enter to land. Press ? to learn how to play."

pub fn landed(finding: Finding) -> Text {
  "You wade ashore, with harbor mud on your boots. {found(finding)}"
}

pub fn found(finding: Finding) -> Text {
  match finding {
    :bare => ""
    :gone(species) => "The {species.title} that you noted here has gone."
    :already_recorded(species) => "The {species.title} here is already in your notebook."
    :new_plant(species) => "You kneel and record {species.title}."
    :new_species(species) =>
      "A first for the island: {species.title}! {arrival_guess(species.carrier)}"
  }
}

// She only knows how a species usually travels.
table arrival_guess(carrier: Carrier) -> Str {
  :waves => "Its seeds float, so the waves may have brought it."
  :wind  => "It may have come on the wind."
  :birds => "The gulls may have brought it."
  :boots => "But that only grows where people walk..."
}

pub fn cleaned(seeds: Size) -> Text {
  if seeds == 0 {
    "An hour's scrubbing, and nothing in the treads but grit."
  } else {
    "An hour's scrubbing. You pick out {seeds.with_noun("seed", "seeds")} for the sealed bag."
  }
}

// What a slide shows of a plant that descends from this seed.
pub fn examined(founder: Seed) -> Text {
  (title, year, spot) = (founder.species.title, calendar(founder.year), grid.label(founder.spot))
  if founder.carrier == :boots {
    "This {title} is yours. Its colony came on your boots in {year}, from {founder.source_name()} to {spot}."
  } else {
    "This {title} is wild. Its colony came by {founder.carrier.name} in {year} to {spot}."
  }
}

pub fn pulled(species: Species) -> Text { "You pull up the {species.title}." }

// The message of an act that took the summer's last minutes.
pub fn at_dusk(message: Str) -> Text {
  "{message} The light is going. Press Enter for the boat.".trim()
}

pub fn refused(refusal: Refusal, minutes_left: Minutes) -> Text {
  match refusal {
    :wrong_place => "You can't do that from here."
    :water => "That's the sea."
    :too_late(_) if minutes_left == 0 => "There isn't time for that. Press Enter for the boat."
    :too_late(needed) => "That takes {needed} minutes, and you have {minutes_left} left."
    :already_clean => "Your boots are clean already."
    :no_plant => "There's no plant here."
    :already_known => "You already know whose this plant is."
    :no_slide => "You have no slides left this summer."
  }
}

pub fn new_summer(year: Int) -> Text {
  "A winter has passed. {news(year)} Choose a shore, and press Enter to land."
}

fn news(year: Int) -> Str {
  if year == winter.first_gull_year + 1 {
    "Gulls have begun to nest on the ledges, and they bring seeds."
  } else if year == expedition.last_year {
    "The grant is running out, so this is your last summer."
  } else {
    "Your notebook is a year older."
  }
}
