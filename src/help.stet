// The page that explains the game.
import extra/term_ui as ui
import extra/tui { Run }
import ./expedition
import ./field_notes { heading }
import ./verdict { Term }

pub fn show() {
  ui.column(height: :fill, gap: 1, padding: (1, 0), () => {
    topic(
      "Survey.",
      "You have {expedition.days_per_summer} days each summer. Stand on a plant to record it. A ? is something green, seen from farthest on the crater rim. The map shows what you last noted: a capital for this summer's plant, a small letter for an older one, a ! for one noted as yours, and a digit for bare ground's soil. You also note bare ground beside you, if it has no entry. Reading notes takes no time.",
    )
    topic(
      "Your boots.",
      "Seeds cling when you tread on a plant, and drop farther along. You bring plantain each year, too. Cleaning takes an hour, and gets them all.",
    )
    topic(
      "The ground.",
      "A seed takes root only on bare ground whose soil and salt suit it. Lava starts with soil 0, and sand and ash with 1. Plants and gulls enrich it. Salt is 3 at the shore, and 2, 1, 1 and 0 as you walk inland. So clean before you cross ground that suits what you may be carrying.",
    )
    topic(
      "The plant underfoot.",
      "x examines it, for {expedition.minutes_to_examine} minutes and one of the summer's {expedition.slides_per_summer} slides, and tells whether it's yours or wild. You then know any plant of its colony when you stand on it. Plantain is always yours. p pulls it up in {expedition.minutes_to_pull} minutes, and asks first unless you know that it's yours.",
    )
    topic(
      "The final map.",
      "You get {Term.wild_record.points_each.with_noun("point", "points")} for each wild plant recorded, and {Term.wild_species.points_each} for each wild species. You lose {-Term.wild_pull.points_each} for each wild plant pulled, and {-Term.her_plant.points_each} for each living plant that descends from your seeds. Records of your plants are struck out.",
    )
  })
}

fn topic(title: Str, body: Str) {
  ui.styled_text([Run { text: title, style: heading }, Run { text: " {body}" }])
}
