// Reads back what's on a screen, for tests.
import colors { ColorSupport }
import extra/tui { Run, Style }
import ../chart
import ../grid { Spot }

// The words on the screen, wherever its lines break.
pub fn words_on(screen: Str) -> Text { screen.words().list().join(" ") }

// The spot with a name such as F10.
pub fn spot_named(name: Str) -> Spot { grid.spots_where(spot => grid.label(spot) == name)[0] }

// The two characters that the map has for a spot.
pub fn cell_at(screen: Str, spot: Spot) -> Text {
  screen.lines()[1 + grid.row(spot)].pad_end(chart.columns)[2 * grid.column(spot)..][..2]
}

pub fn cells_named(screen: Str, names: [Str]) -> List<Text> {
  names.map(name => cell_at(screen, spot_named(name)))
}

// The line under the map. On the last screen, it has the page's title too.
pub fn key_on(screen: Str) -> Text { screen.lines()[grid.height + 1].trim() }

// The line under the key, which has a notebook entry or, on the last screen, the count of plants.
pub fn info_on(screen: Str) -> Text { screen.lines()[grid.height + 2].trim() }

// The message, which has the two lines above the keys.
pub fn message_on(screen: Str) -> Text {
  words_on(screen.lines()[grid.height + 3..][..2].join(" "))
}

// A style as a terminal gets it, with the nearest colors that it has.
fn as_sent(style: Style, palette: ColorSupport) -> Style {
  (start, _) = tui.format_runs([Run { text: "x", style }], palette).cut('m')
  Style {}.after_codes(start.trim_prefix("\x1b["))
}

// The texts that a terminal would draw in the color of their own background.
pub fn invisible(runs: [Run], palette: ColorSupport) -> List<Text> {
  runs
    .filter(run => {
      sent = as_sent(run.style, palette)
      not run.text.is_blank() and sent.color == sent.background and sent.color != :usual
    })
    .map(run => run.text)
}
