// What the screen shows, and what each key does.
import extra/term_ui as ui
import extra/tui { Key, Style }
import ./app { App }
import ./chart
import ./expedition { calendar }
import ./field_notes
import ./final_map
import ./grid { Direction }
import ./help
import ./last_screen { LastScreen }
import ./palette
import ./questions

const screen_columns = 80
const screen_rows = 24

const page_style = Style { color: palette.off_white, background: palette.near_black }

table keys_for(direction: Direction) -> [Key; 3] {
  :north => [:up, :char('k'), :char('w')]
  :east  => [:right, :char('l'), :char('d')]
  :south => [:down, :char('j'), :char('s')]
  :west  => [:left, :char('h'), :char('a')]
}

// This runs again after every key, so the state changes only inside a handler.
pub fn show(edit app: App) {
  ui.with_size((columns, rows) => window(edit app, columns, rows))
}

fn window(edit app: App, columns: Size, rows: Size) {
  // A summer ends only at a yes to the sailing question, in a window that's large enough.
  claim before App.sail_home(_) {
    old app.mode is :asking(:sail)
      and ui.is_pressed(key: :char('y')) returned true
      and columns >= 80
      and rows >= 24
  }

  // Before the final map, the game ends only at a yes to the question about quitting.
  claim before ui.quit() {
    old app.last_screen is not none
      or (old app.mode is :asking(:quit) and ui.is_pressed(key: :char('y')) returned true)
  }

  // A plant is pulled only at a yes to that question, or at a p if she knows it as hers.
  claim before App.pull(puller) {
    is_hers = puller.trip.place is :ashore(here) and puller.trip.notebook.origin_at(here) == :yours
    columns >= 80
      and rows >= 24
      and if old app.mode is :asking(:pull) {
        ui.is_pressed(key: :char('y')) returned true
      } else {
        is_hers and ui.is_pressed(key: :char('p')) returned true
      }
  }

  // The keys that ask and withdraw a question never change the expedition.
  spec is_ashore = (old app).trip.place is :ashore(_)
  claim identical(app.trip, old app.trip) or any ui.is_pressed(key: pressed) returned true {
    not (pressed is :char('q') | :char('n') | :escape or (pressed is :enter and is_ashore))
  }

  // While a question is up, nothing but the sailing or pulling that it asks about changes the
  // expedition.
  claim if old app.mode is :asking(:sail | :quit) and App.sail_home never called {
    identical(app.trip, old app.trip)
  }

  claim if old app.mode is :asking(:pull) and App.pull never called {
    identical(app.trip, old app.trip)
  }

  // This is read first, so that q goes by the screen that she pressed it on.
  is_over = app.last_screen is not none
  if columns < screen_columns or rows < screen_rows {
    small_window(edit app)
  } else {
    margins = ((columns - screen_columns) / 2, (rows - screen_rows) / 2)
    ui.column(height: :fill, padding: margins, style: page_style, () => page(edit app))
  }

  questions.quit_key(edit app, is_over)
}

// The game is paused. She can still quit, even if there's no room to show any of this.
fn small_window(edit app: App) {
  if app.mode is :asking(:quit) {
    questions.ask_in_text(edit app, :quit)
  } else {
    ui.text(
      "The island needs {screen_columns} columns and {screen_rows} rows. Enlarge the window, or press q to quit."
    )
  }
}

fn page(edit app: App) {
  title_bar(app)
  if edit app.last_screen is some(last_screen) {
    final_map.show(app.trip, edit last_screen)
    return last_screen_keys(edit last_screen)
  }

  if app.mode is :helping { help.show() } else { survey(app) }
  match app.mode {
    :playing => playing_keys(edit app)
    :reading(_) => reading_keys(edit app)
    :helping => help_keys(edit app)
    :asking(question) => questions.ask_in_dialog(edit app, question)
  }
}

fn title_bar(app: App) {
  ui.row(style: Style { color: palette.cream, background: palette.dark_gray, bold: true }, () => {
    ui.label(" Seeds on Your Boots")
    ui.spacer()
    ui.label("Island {app.trip.island_number}, {calendar(app.trip.year)} ")
  })
}

fn survey(app: App) {
  ui.row(height: :fixed(grid.height), gap: 1, () => {
    ui.canvas(width: :fixed(chart.columns), (edit frame) => {
      chart.draw_survey(edit frame, app.trip, app.side)
      if app.mode is :reading(cursor) { chart.draw_cursor(edit frame, app.trip, cursor) }
    })

    ui.column(width: :fill, () => field_notes.sidebar(app.trip))
  })

  field_notes.legend()
  ui.label(field_notes.entry_line(app.trip, app.focus()))
  ui.column(height: :fixed(2), () => ui.text(app.message, style: field_notes.narration))
}

fn playing_keys(edit app: App) {
  if app.trip.place is :on_boat {
    key_line("arrows choose a shore   Enter land   n notebook   ? help   q quit")
    if pressed_direction() is some(side) { app.side = side }
    if ui.is_pressed(:enter) { app.land() }
  } else {
    // This line only fits in 80 columns with its keys closer together than the others have them.
    key_line("arrows walk  x examine  p pull  c clean  n notebook  Enter sail  ? help  q quit")
    if pressed_direction() is some(direction) { app.walk(direction) }
    if ui.is_pressed(:char('c')) { app.clean_boots() }
    if ui.is_pressed(:char('x')) { app.examine() }
    if ui.is_pressed(:char('p')) { app.pull_or_ask() }
    if ui.is_pressed(:enter) { app.mode = :asking(:sail) }
  }

  if ui.is_pressed(:char('n')) { app.mode = :reading(app.focus()) }
  if ui.is_pressed(:char('?')) { app.mode = :helping }
}

fn reading_keys(edit app: App) {
  key_line("arrows read another spot   n close the notebook   q quit")
  if pressed_direction() is some(direction) { app.move_cursor(direction) }
  close_on(edit app, 'n')
}

fn help_keys(edit app: App) {
  key_line("Enter back   (h j k l and w a s d also work as arrows)   q quit")
  close_on(edit app, '?')
}

// The key that opened a page closes it too.
fn close_on(edit app: App, key: Char) {
  if ui.is_pressed(:char(key)) or ui.is_pressed(:escape) or ui.is_pressed(:enter) {
    app.mode = :playing
  }
}

fn last_screen_keys(edit last_screen: LastScreen) {
  key_line("left/right other maps   up/down your colonies   q quit")

  // The list has taken the up and down arrows, but not the letters that stand for them.
  if pressed_direction() is some(direction) {
    last_screen.turn_page(direction.dx)
    if Size.of(last_screen.selected + direction.dy) is some(next)
        and next < last_screen.blames.size {
      last_screen.select(next)
    }
  }
}

fn pressed_direction() -> Direction? {
  for direction in Direction.all {
    for key in keys_for(direction) {
      if ui.is_pressed(key) { return direction }
    }
  }

  none
}

fn key_line(keys: Str) {
  ui.label(" {keys}", style: Style { background: palette.dark_gray })
}
