// The state of the interface, and what the player can do to it.
import ./expedition { Expedition, Refusal }
import ./grid { Direction, Spot }
import ./last_screen { LastScreen }
import ./messages

pub type Question = sail | pull | quit

// What the keys do at present. While she's `reading` the notebook, they move a cursor.
pub type Mode = playing | reading(Spot) | helping | asking(Question)

// `side` is the side of the island where the boat is.
pub data App {
  trip: Expedition,
  side: Direction = :west,
  mode: Mode = :playing,
  message: Text,
  last_screen: LastScreen? = none,
}

pub fn App.new(island_number: Int) -> App {
  App { trip: Expedition.new(island_number), message: messages.opening }
}

// The spot that the screen describes.
pub fn App.focus(self) -> Spot {
  if @mode is :reading(cursor) { return cursor }
  if @trip.place is :ashore(here) { here } else { @trip.landing(@side) }
}

pub fn App.move_cursor(edit self, direction: Direction) {
  if grid.beside(@focus(), direction) is some(next) { @mode = :reading(next) }
}

pub fn App.land(edit self) {
  finding = @trip.land(@side) catch refusal { return @refuse(refusal) }
  @message = messages.landed(finding)
}

pub fn App.walk(edit self, direction: Direction) {
  finding = @trip.walk(direction) catch refusal { return @refuse(refusal) }
  @report(messages.found(finding))
}

pub fn App.clean_boots(edit self) {
  seeds = @trip.clean_boots() catch refusal { return @refuse(refusal) }
  @report(messages.cleaned(seeds))
}

pub fn App.examine(edit self) {
  founder = @trip.examine() catch refusal { return @refuse(refusal) }
  @report(messages.examined(founder))
}

// She's asked first, unless she knows the plant as hers.
pub fn App.pull_or_ask(edit self) {
  // Asking costs nothing.
  claim if App.pull never called { identical(@trip, old @trip) }

  here = @trip.spot_to_pull() catch refusal { return @refuse(refusal) }
  if @trip.notebook.origin_at(here) == :yours { @pull() } else { @mode = :asking(:pull) }
}

pub fn App.pull(edit self) {
  @mode = :playing
  species = @trip.pull() catch refusal { return @refuse(refusal) }
  @report(messages.pulled(species))
}

pub fn App.sail_home(edit self) {
  // The last voyage brings up the final map, with the expedition's own verdict.
  claim if (old @trip).place is :ashore(_) { @last_screen?.verdict == @trip.verdict() }

  @mode = :playing
  @trip.sail_home() catch refusal { return @refuse(refusal) }
  @last_screen = @trip.verdict().map(verdict => LastScreen.new(verdict))
  @message = messages.new_summer(@trip.year)
}

fn App.report(edit self, message: Str) {
  @message = message
  if @trip.minutes_left == 0 { @message = messages.at_dusk(message) }
}

fn App.refuse(edit self, refusal: Refusal) {
  @message = messages.refused(refusal, @trip.minutes_left)
}
