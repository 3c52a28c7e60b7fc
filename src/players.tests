// Automatic players, which know only what the screen shows. They check that care pays.
import ./expedition { Expedition, minutes_to_enter }
import ./grid { Direction, Spot }
import ./verdict { Verdict }

// When a player cleans her boots. A `thoughtful` one does it before she steps on bare ground where
// what she may be carrying could grow.
type Habit = careless | fussy | thoughtful

fn is_worth_a_visit(trip: Expedition, spot: Spot) -> Bool {
  trip.glimpses.has(spot) and trip.notebook.plant_at(spot) is none
}

// The first step toward the nearest spot that's wanted.
fn step_toward(trip: Expedition, here: Spot, is_wanted: fn(Spot) -> Bool) -> Direction? {
  var queue = Deque<(Spot, Direction?)>(), seen = Set.of([here])
  queue.push_back((here, none))
  while queue.pop_front() is some((spot, first)) {
    if first is not none and is_wanted(spot) { return first }
    for direction in Direction.all {
      next = grid.beside(spot, direction) else continue
      if seen.has(next) or minutes_to_enter(trip.ground(next)) is none { continue }
      seen.add(next)
      queue.push_back((next, first else direction))
    }
  }

  none
}

fn is_risky(trip: Expedition, here: Spot, next: Spot) -> Bool {
  if trip.glimpses.has(next) { return false }
  known = trip.notebook.entries[next] else trip.notebook.entries[here] else panic("she's here")
  trip.boots.suspects.any(species => species.can_grow(known.soil, known.salt))
}

fn survey(edit trip: Expedition, habit: Habit) {
  while trip.place is :ashore(here) {
    direction = step_toward(trip, here, spot => is_worth_a_visit(trip, spot))
      else step_toward(trip, here, spot => trip.notebook.entries[spot] is none)
      else return
    next = grid.beside(here, direction) else panic("the path is on the map")
    wants_to_clean = match habit {
      :careless => false
      :fussy => not trip.boots.suspects.is_empty()
      :thoughtful => is_risky(trip, here, next)
    }

    if wants_to_clean {
      _ = trip.clean_boots() catch :too_late(_) { return }
    }

    _ = trip.walk(direction) catch :too_late(_) { return }
  }
}

fn play(island_number: Int, habit: Habit) -> Verdict {
  var trip = Expedition.new(island_number)
  while trip.place is :on_boat {
    _ = trip.land(Direction.all[trip.year % 4])
    survey(edit trip, habit)
    trip.sail_home()
  }

  trip.verdict() else panic("she has retired")
}

fn total_score(habit: Habit) -> Int { List.filled_by(12, n => play(n, habit).score()).sum() }

test "thinking about when to clean beats always cleaning, which beats never cleaning" {
  fussy = total_score(:fussy)
  expect total_score(:thoughtful) > fussy * 11 / 10
  expect total_score(:careless) < fussy * 8 / 10
}

test "on any island, the plants that she's blamed for are those from seeds off her boots" {
  island_number = each(0, 1, 2, 999_999, 4_294_967_295)
  careless = play(island_number, :careless)
  hers = grid.spots_where(spot => careless.island.is_her_doing(spot))
  expect careless.her_plants() == hers.size and not hers.is_empty()
  expect careless.wild_records() < careless.records.size

  fussy = play(island_number, :fussy)
  expect fussy.blames.is_empty() and fussy.island == fussy.untouched
  expect fussy.wild_records() == fussy.records.size
}
