// A model of the questions, from the game's written rules alone. Keep it independent of the code.
import ../expedition { calendar }
import ../helpers/player { Player, looks_the_same }
import ../helpers/walks { escape }

pub table Press | keys: Str {
  enter         | "\r"
  yes           | "y"
  no            | "n"
  back          | escape
  quit          | "q"
  help          | "?"
  east          | "l"
  clean         | "c"
  examine       | "x"
  pull          | "p"
}

pub table Window | size: (Int, Int) | is_playable: Bool {
  usual          | (80, 24)         | true
  large          | (120, 40)        | true
  narrow         | (79, 24)         | false
  short          | (80, 23)         | false
  tiny           | (1, 1)           | false
}

// What's in front of the game. A `page` is the help or the notebook, which `closed_by` also closes.
pub type Front = nothing | page(closed_by: Press) | sailing | pulling | quitting

// After summer 8 comes the final map.
pub data Questions {
  summer: Int,
  is_ashore: Bool = true,
  front: Front = :nothing,
  has_quit: Bool = false,
}

// She `is_doubtful` on a plant that she has time to pull, and doesn't know as hers.
fn Questions.press(edit self, key: Press, window: Window, is_doubtful: Bool) {
  if @summer > 8 {
    @has_quit = key is :quit
    return
  }

  match (@front, key) {
    (_, :quit) => @front = :quitting
    (:quitting, :yes) => @has_quit = true
    (:quitting, :no | :back) => @front = :nothing
    _ if not window.is_playable => {}
    (:sailing, :yes) => (@summer, @is_ashore, @front) = (@summer + 1, false, :nothing)
    (:sailing, :no | :back) | (:pulling, :yes | :no | :back) => @front = :nothing
    (:page(closed_by), _) if key == closed_by or key is :enter | :back => @front = :nothing
    (:nothing, :enter) => if @is_ashore { @front = :sailing } else { @is_ashore = true }
    (:nothing, :pull) if is_doubtful => @front = :pulling
    (:nothing, :no | :help) => @front = :page(key)
    else => {}
  }
}

// Presses a key in a window of some size, and compares what happens with the model.
pub fn Questions.check_key(edit self, edit player: Player, key: Press, window: Window) {
  before = copy player.app.trip
  was = self
  player.session.resize(window.size)
  screen = player.press(key.keys)
  is_doubtful = before.place is :ashore(here)
    and before.notebook.plant_at(here) is not none
    and before.notebook.origin_at(here) != :yours
    and before.minutes_left >= 20
  @press(key, window, is_doubtful)

  trip = player.app.trip
  expect player.session.has_quit() == @has_quit
  expect calendar(trip.year) == if @summer > 8 { 1975 } else { 1964 + @summer }
  expect (trip.place is :ashore(_)) == @is_ashore
  if @has_quit { return }

  expect screen.contains("Sail home") == (@front is :sailing and window.is_playable)
  expect screen.contains("Pull it up?") == (@front is :pulling and window.is_playable)
  expect window is :tiny or screen.contains("Quit?") == (@front is :quitting)

  is_pull = (was.front, key) is (:pulling, :yes) and window.is_playable
  if is_pull { expect trip.notebook.plant_at(player.app.focus()) is none }

  is_act = key is :east | :clean | :examine or (key is :pull and not is_doubtful)
  is_play = is_pull or (window.is_playable and was.front is :nothing and is_act)
  if not is_play and @summer == was.summer and @is_ashore == was.is_ashore {
    expect looks_the_same(trip, before)
  }
}
