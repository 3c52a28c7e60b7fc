// Plays the example in README.md, and compares the screens with the ones printed there.
import ../helpers/player { Player }
import ../helpers/screen { info_on, message_on }
import ../helpers/walks { right }

const readme: Str = embed "../../README.md"

test "the short game in README.md runs as shown" {
  var player = Player()
  first = player.press("\r{right}{right}")
  second = player.press("\ry\r{right}{right}")
  last = player.press("\ry{"\r\ry".repeat(6)}")

  printed = readme.split_text("```text\n").list()[1..].map(rest => rest.cut_text("\n```").0)
  expect printed == [first.trim_end(), "{info_on(second)}\n{message_on(second)}", last.trim_end()]
}
