// The page that explains the game.
import extra/term_ui as ui
import extra/tui { Run }
import ./expedition
import ./field_notes { heading }
import ./verdict

pub fn show() {
  ui.column(height: :fill, gap: 1, padding: (2, 1), () => {
    topic(
      "Survey.",
      "You have {expedition.days_per_summer} days each summer. Stand on a plant to record it. A ? is something green, which you can see from farthest on the crater rim.",
    )
    topic(
      "Your boots.",
      "Seeds cling when you tread on a plant, and drop over the next several steps. You bring plantain from the harbor each year, too. Cleaning takes an hour, and gets them all.",
    )
    topic(
      "The ground.",
      "A seed takes root only on bare ground whose soil and salt suit it. Lava starts with soil 0, and sand and ash with 1. Plants and gulls enrich it. Salt is 3 at the shore, and 2, 1, 1 and 0 as you walk inland. So clean before you cross ground that suits what you may be carrying.",
    )
    topic(
      "Your notebook.",
      "The map shows what you last saw: a capital for a plant from this summer, a small letter for an older sighting, and a digit for the soil of bare ground. Reading it takes no time.",
    )
    topic(
      "The final map.",
      "You get 1 point for each wild plant that you recorded, and {verdict.points_per_species} for each wild species. You lose {verdict.penalty_per_plant} for each living plant that descends from a seed off your boots, and your records of such plants are struck out.",
    )
  })
}

fn topic(title: Str, body: Str) {
  ui.styled_text([Run { text: title, style: heading }, Run { text: " {body}" }])
}
