// Shared by the tests of the screen.
import colors { ColorSupport }
import extra/tui { Run, Style }

// A style as a terminal gets it, with the nearest colors that it has.
fn as_sent(style: Style, palette: ColorSupport) -> Style {
  (start, _) = tui.format_runs([Run { text: "x", style }], palette).cut('m')
  Style {}.after_codes(start.trim_prefix("\x1b["))
}

// The texts that a terminal would draw in the color of their own background.
pub fn invisible(runs: [Run], palette: ColorSupport) -> List<Text> {
  runs
    .filter(run => {
      sent = as_sent(run.style, palette)
      not run.text.is_blank() and sent.color == sent.background and sent.color != :usual
    })
    .map(run => run.text)
}
