// seeds [--island NUMBER]
//
// Runs the game on the terminal until the player quits.
import cli
import io
import screen_io { ScreenIo }
import terminal
import extra/term_ui as ui
import ./app { App }
import ./expedition { Expedition }
import ./island { Island }
import ./view
import ./winter

// Only a winter or pulling changes an island, so what's proved of those covers every change.
claim never uses Island.arrive except [winter.pass]
claim never uses Island.spread except [winter.pass]
claim never uses Island.enrich except [winter.pass]
claim never uses Island.remove_plant except [winter.pass, Expedition.pull]

// There's no way to sail, pull or quit but those that view.window's claims cover.
claim never uses Expedition.sail_home except [App.sail_home]
claim never uses App.sail_home except [view.window]
claim never uses Expedition.pull except [App.pull]
claim never uses App.pull except [view.window]
claim never uses ui.quit except [view.window]

// Survey a newborn island, and try not to change what grows there.
data Options {
  island: u32?,  // play this island, and not a random one
}

Options is cli.Cli { island as "--island NUMBER" }

// A random island gets a number that's short enough to pass on.
const random_islands = 1_000_000

// How long the program has to finish after a signal such as SIGTERM.
const time_to_stop = 5s

// Takes over the terminal, runs the view until it ends, and then puts the terminal back.
fn run_on_screen(edit app: App) -> ui.Ending {
  (ending, received) = terminal.full_screen(time_to_stop, screen => with ScreenIo = screen.io() {
    ui.run(
      edit app,
      ui.Options { uses_mouse: false },
      (edit draft, edit provider) => with ui.View = edit provider { view.show(edit draft) },
    )
  })

  // If a signal stopped the program, it exits by that signal once main has returned.
  if received is some(signal) { Signals.exit_with_signal(signal) }
  ending
}

fn main() -> u8 {
  options = cli.read<Options>("seeds") catch e { return cli.report(e) }
  var app =
    App.new(if options.island is some(number) { number } else { Random.below(random_islands) })
  ending = run_on_screen(edit app) catch e {
    return io.report(1, "seeds: can't use the terminal: {e}")
  }

  match ending {
    :quit => 0
    :interrupted => 130  // as a shell reports Ctrl-C
  }
}
