// The questions about sailing, pulling and quitting: their words, their answers and the key q.
import extra/term_ui as ui
import ./app { App, Question }

// A question, and the warning that goes with it.
fn wording(question: Question, app: App) -> (Str, Str) {
  from constants

  match question {
    :sail if app.trip.minutes_left >= 60 => ("Sail home early?", "There's still time this summer.")
    :sail => ("Sail home?", "The summer is as good as over.")
    :pull => {
      is_wild = app.trip.notebook.origin_at(app.focus()) == :wild
      ("Pull it up?", if is_wild { "It's wild." } else { "It may be wild." })
    }
    :quit => ("Quit?", "This survey will be lost.")
  }
}

pub fn ask_in_dialog(edit app: App, question: Question) {
  (title, warning) = wording(question, app)
  var is_yes = false
  ui.dialog("confirm", title, width: :fixed(40), () => {
    ui.label(warning)
    is_yes = is_answered_yes(edit app)
    quit_key(edit app, is_over: false)  // While a dialog is open, the window's keys don't work.
    ui.key_help()
  })

  if is_yes { carry_out(edit app, question) }
}

// This is for a window that may have no room for a dialog.
pub fn ask_in_text(edit app: App, question: Question) {
  (title, warning) = wording(question, app)
  ui.text("{title} {warning} Press y for yes or n for no.")
  if is_answered_yes(edit app) { carry_out(edit app, question) }
}

// Only y confirms, so that a key that's held down can't. A no withdraws the question.
fn is_answered_yes(edit app: App) -> Bool {
  is_yes = ui.is_pressed(:char('y'), help: "yes")
  if ui.is_pressed(:char('n'), help: "no") or ui.is_pressed(:escape) { app.mode = :playing }
  is_yes
}

fn carry_out(edit app: App, question: Question) {
  match question {
    :sail => app.sail_home()
    :pull => app.pull()
    :quit => ui.quit()
  }
}

// Until the game `is_over`, q asks first, in place of any other question.
pub fn quit_key(edit app: App, is_over: Bool) {
  if not ui.is_pressed(:char('q')) { return }
  if is_over { ui.quit() } else { app.mode = :asking(:quit) }
}
