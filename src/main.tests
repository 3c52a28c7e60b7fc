// These tests run the real main on a fake terminal. Time is simulated, so waiting takes no time.
import sockets { FakeSignals }
import system { FakeEnv, FakeLog, FakeStdin, FakeStdout }
import unix { FakeTerminal }
import extra/tui

with Env = FakeEnv.new(),
  Log = FakeLog.new(),
  Signals = FakeSignals.new(),
  Stdin = FakeStdin { input: [], stays_open: true },
  Stdout, Console = FakeStdout.new(),
  Terminal = FakeTerminal.new()

test "q quits, and the terminal is put back" {
  // If the q were lost, the program would rightly keep running.
  run_as_written()
  Stdin.after(1s, "\r")
  Stdin.after(2s, "q")
  Stdin.after(3s, "y")
  expect main() == 0 and Terminal.mode is :normal
  expect Stdout.out.contains("Seeds on Your Boots")
}

test "Ctrl-C isn't a success, and never asks" {
  run_as_written()
  Terminal.columns = each(80, 70)
  Stdin.after(1s, "{each("", "q", "\r\r")}\x03")
  expect main() == 130
}

test "the terminal is put back after SIGTERM" {
  run_as_written()  // If the signal were lost, the program would rightly keep running.
  Signals.after(1s, :term)
  _ = main()
  expect Terminal.mode is :normal and Signals.exit_signal == :term
}

test "it says so if there's no terminal" {
  Terminal.attached = false
  expect main() == 1 and Log.lines.any(line => line.contains("can't use the terminal"))
}

test "--island chooses the island" {
  run_as_written()
  Env.arguments = ["--island", "4294967295"]
  Stdin.after(1s, "qy")
  expect main() == 0 and Stdout.out.contains("Island 4294967295")
}

test "an island's number is checked before the screen opens" {
  Env.arguments = ["--island", each("-1", "4294967296", "Surtsey")]
  expect main() == 2 and Stdout.out.is_empty()
}

fn resize_after(time: Duration, columns: Int, rows: Int) {
  Terminal.after(time, columns, rows)
  Signals.after(time, :winch)
}

const end_of_frame = "\x1b[?2026l"

// Only the cells that change are sent, so this plays each frame on a terminal emulator.
fn has_shown(text: Str) -> Bool {
  var screen = tui.Pane.new(80, 24, 0)
  for frame in Stdout.out.utf8_lossy().split_text(end_of_frame) {
    _ = screen.push("{frame}{end_of_frame}".bytes)
    if screen.frame(0).text().contains(text) { return true }
  }

  false
}

test "a yes quits with status 0, even in a window of 1 by 1" {
  run_as_written()
  Env.arguments = ["--island", "3"]
  Stdin.after(1s, "\r")
  resize_after(2s, 70, 20)
  Stdin.after(3s, "q")
  resize_after(4s, 80, 24)
  resize_after(5s, 1, 1)
  Stdin.after(6s, "y")
  start = Clock.monotonic()
  expect main() == 0 and Clock.monotonic() - start > 5s
  expect has_shown("Press y for yes or n for no.") and has_shown("╭ Quit? ─")
}

test "on the final map, q alone quits with status 0 in a small window" {
  run_as_written()
  Env.arguments = ["--island", "3"]
  Stdin.after(1s, "\r\ry".repeat(8))
  resize_after(2s, 70, 20)
  Stdin.after(3s, "q")
  expect main() == 0 and has_shown("Island 3, 1975") and has_shown("Enlarge the window")
}
