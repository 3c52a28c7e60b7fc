// Plays the game by its keys, for tests. A Session runs the view with no terminal.
import random
import extra/term_ui as ui
import extra/tui
import ../app { App }
import ../expedition { Expedition }
import ../field_notes
import ../last_screen { LastScreen }
import ../verdict { Verdict }
import ../view
import ./screen { spot_named }
import ./walks { any_arrow }

pub data Player { app: App, session: ui.Session }

pub fn Player.new(island_number: Int = 3, size: (Int, Int) = (80, 24)) -> Player {
  Player { app: App.new(island_number), session: ui.Session.new(size) }
}

pub fn Player.frame_after(edit self, keys: Str) -> tui.Frame {
  @session.send_keys(keys)
  @session.render((edit provider) => with ui.View = edit provider { view.show(edit @app) })
}

// Returns the text on the screen after these keys.
pub fn Player.press(edit self, keys: Str) -> Text { @frame_after(keys).text() }

// Returns the text on the screen at this size.
pub fn Player.resize(edit self, size: (Int, Int)) -> Text {
  @session.resize(size)
  @press("")
}

// Takes the same walk in each of the eight summers.
pub fn Player.finish(edit self, walk: Str) -> Text {
  for _ in 0..8 { _ = @press("\r{walk}\ry") }

  @press("")
}

// Sails, and then lands in the west and sails at once in each summer that's left.
pub fn Player.retire(edit self) -> Text {
  _ = @press("\ry")
  while @app.last_screen is none { _ = @press("h\r\ry") }
  @press("")
}

// She goes two east in 1965 and 1966, and stays on the beach after that.
pub fn Player.sow_twice(edit self) -> Text { @press("{"\rll\ry".repeat(2)}{"\r\ry".repeat(6)}") }

// Plays all eight summers by keys that the island's number decides.
pub fn Player.play_at_random(edit self) {
  var rng = random.new(@app.trip.island_number)
  acts = ["", "", "", "c", "x", "py"]
  for _ in 0..8 {
    var keys = "{any_arrow(edit rng)}\r"
    for _ in 0..12 {
      keys.add("{any_arrow(edit rng).repeat(3)}{acts[rng.below(acts.size)]}")
    }

    _ = @press("{keys}\ry")
  }
}

pub fn Player.last_screen(self) -> LastScreen { @app.last_screen else panic("the game is over") }

pub fn Player.verdict(self) -> Verdict { @last_screen().verdict }

// What the notebook says about the spot with a name such as F10.
pub fn Player.entry(self, name: Str) -> Text { field_notes.entry_line(@app.trip, spot_named(name)) }

pub fn Player.has_no_entry(self, name: Str) -> Bool { @entry(name).ends_with(": not visited.") }

// Presses a key that's refused, and sees that it says why, asks nothing and costs nothing.
pub fn Player.check_refusal(edit self, key: Str, reason: Str) {
  before = copy @app.trip
  expect @press(key).contains(reason)
  expect @app.mode is :playing and looks_the_same(@app.trip, before)
}

pub fn looks_the_same(trip: Expedition, before: Expedition) -> Bool {
  (trip.year, trip.place, trip.minutes_left, trip.slides_left)
      == (before.year, before.place, before.minutes_left, before.slides_left)
    and trip.notebook == before.notebook
    and trip.boots == before.boots
    and trip.glimpses == before.glimpses
}
