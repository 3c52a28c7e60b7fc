// The state of the interface, and what the player can do to it.
import ./expedition { Expedition, Finding, Minutes, Refusal }
import ./grid { Direction, Spot }
import ./island { Seed }
import ./last_screen { LastScreen }
import ./species { Carrier }
import ./winter

// The calendar year of the eruption.
const eruption = 1963

pub fn calendar(year: Int) -> Int { eruption + year }

// What the keys do at present. While she's `reading` the notebook, they move a cursor.
pub type Mode = playing | reading(Spot) | helping | asking_to_sail | asking_to_pull | asking_to_quit

// `side` is the side of the island where the boat is.
pub data App {
  trip: Expedition,
  side: Direction = :west,
  mode: Mode = :playing,
  message: Text,
  last_screen: LastScreen? = none,
}

pub fn App.new(island_number: Int) -> App {
  App {
    trip: Expedition.new(island_number),
    message: "Two years ago this was open sea. Choose a shore with the arrows, and press Enter to land. Press ? to learn how to play.",
  }
}

// The spot that the screen describes.
pub fn App.focus(self) -> Spot {
  if @mode is :reading(cursor) { return cursor }
  if @trip.place is :ashore(here) { here } else { @trip.landing(@side) }
}

pub fn App.move_cursor(edit self, direction: Direction) {
  if grid.beside(@focus(), direction) is some(next) { @mode = :reading(next) }
}

pub fn App.land(edit self) {
  finding = @trip.land(@side) catch refusal { return @refuse(refusal) }
  @message = "You wade ashore, with harbor mud on your boots. {describe(finding)}"
}

pub fn App.walk(edit self, direction: Direction) {
  finding = @trip.walk(direction) catch refusal { return @refuse(refusal) }
  @report(describe(finding))
}

pub fn App.clean_boots(edit self) {
  seeds = @trip.clean_boots() catch refusal { return @refuse(refusal) }
  @report(
    if seeds == 0 {
      "An hour's scrubbing, and nothing in the treads but grit."
    } else {
      "An hour's scrubbing. You pick out {seeds.with_noun("seed", "seeds")} for the sealed bag."
    }
  )
}

pub fn App.examine(edit self) {
  founder = @trip.examine() catch refusal { return @refuse(refusal) }
  @report(diagnosis(founder))
}

// She's asked first, unless she knows the plant as hers.
pub fn App.pull_or_ask(edit self) {
  // Asking costs nothing.
  claim if App.pull never called { identical(@trip, old @trip) }

  here = @trip.spot_to_pull() catch refusal { return @refuse(refusal) }
  if @trip.notebook.origin_at(here) == :yours { @pull() } else { @mode = :asking_to_pull }
}

pub fn App.pull(edit self) {
  @mode = :playing
  species = @trip.pull() catch refusal { return @refuse(refusal) }
  @report("You pull up the {species.title}.")
}

pub fn App.sail_home(edit self) {
  // The last voyage brings up the final map, with the expedition's own verdict.
  claim if (old @trip).place is :ashore(_) { @last_screen?.verdict == @trip.verdict() }

  @mode = :playing
  @trip.sail_home() catch refusal { return @refuse(refusal) }
  @last_screen = @trip.verdict().map(verdict => LastScreen.new(verdict))
  @message = "A winter has passed. {news(@trip.year)} Choose a shore, and press Enter to land."
}

fn App.report(edit self, message: Str) {
  @message = message
  if @trip.minutes_left == 0 {
    @message = "{message} The light is going. Press Enter for the boat.".trim()
  }
}

fn App.refuse(edit self, refusal: Refusal) { @message = explain(refusal, @trip.minutes_left) }

fn explain(refusal: Refusal, minutes_left: Minutes) -> Text {
  match refusal {
    :wrong_place => "You can't do that from here."
    :water => "That's the sea."
    :too_late(_) if minutes_left == 0 => "There isn't time for that. Press Enter for the boat."
    :too_late(needed) => "That takes {needed} minutes, and you have {minutes_left} left."
    :already_clean => "Your boots are clean already."
    :no_plant => "There's no plant here."
    :already_known => "You already know whose this plant is."
    :no_slide => "You have no slides left this summer."
  }
}

fn describe(finding: Finding) -> Text {
  match finding {
    :bare => ""
    :gone(species) => "The {species.title} that you noted here has gone."
    :known(species) => "The {species.title} here is already in your notebook."
    :new_plant(species) => "You kneel and record {species.title}."
    :new_species(species) =>
      "A first for the island: {species.title}! {arrival_guess(species.carrier)}"
  }
}

// What a slide shows of a plant that descends from this seed.
fn diagnosis(founder: Seed) -> Text {
  (title, year, spot) = (founder.species.title, calendar(founder.year), grid.label(founder.spot))
  if founder.carrier == :boots {
    "This {title} is yours. Its colony came on your boots in {year}, from {founder.source_name()} to {spot}."
  } else {
    "This {title} is wild. Its colony came by {founder.carrier.name} in {year} to {spot}."
  }
}

// She only knows how a species usually travels.
table arrival_guess(carrier: Carrier) -> Str {
  :waves => "Its seeds float, so the waves may have brought it."
  :wind  => "It may have come on the wind."
  :birds => "The gulls may have brought it."
  :boots => "But that only grows where people walk..."
}

fn news(year: Int) -> Str {
  if year == winter.first_gull_year + 1 {
    "Gulls have begun to nest on the ledges, and they bring seeds."
  } else if year == expedition.last_year {
    "The grant is running out, so this is your last summer."
  } else {
    "Your notebook is a year older."
  }
}
