// The last screen, which reveals what grew and which colonies she caused.
import extra/term_ui as ui
import extra/tui { Run, Style }
import ./app { Page, Reveal, calendar }
import ./chart
import ./expedition { Expedition }
import ./field_notes { heading, muted, swatch }
import ./grid
import ./island { Island }
import ./species { Carrier }
import ./verdict { Blame, Term, Verdict }

pub fn show(trip: Expedition, edit final: Reveal) {
  ui.row(height: :fixed(grid.height), gap: 1, () => {
    ui.canvas(width: :fixed(chart.columns), (edit frame) => match final.page {
      :blame =>
        chart.draw_blame(edit frame, final.verdict.island, final.blames.get(final.selected)?.colony)
      :untouched => chart.draw_untouched(edit frame, final.verdict)
      :notebook => chart.draw_notebook(edit frame, trip, :west)
    })

    ui.column(width: :fill, () => {
      score_sheet(final.verdict)
      colony_list(edit final)
    })
  })

  ui.styled_text(caption(final), wraps: false)
  ui.label(census(final.verdict, final.page))
  ui.column(height: :fixed(2), () => ui.text(story(final), style: field_notes.narration))
}

fn score_sheet(outcome: Verdict) {
  score = outcome.score()
  ui.label(reputation(score, outcome.her_plants(), outcome.wild_pulls()), style: heading)
  for term in Term.all {
    score_line(tally(term, outcome.count(term)), outcome.points(term))
  }

  score_line("Score", score, heading)
  ui.label("")
}

fn tally(term: Term, count: Int) -> Text {
  match term {
    :wild_record => count.with_noun("wild record", "wild records")
    :wild_species => "{count} wild species"
    :struck_out => "{count} struck out"
    :her_plant => count.with_noun("plant of yours", "plants of yours")
    :wild_pull => count.with_noun("wild plant pulled", "wild plants pulled")
  }
}

fn score_line(title: Str, points: Int, style: Style = Style {}) {
  figure = "{points}"
  ui.label("{title} ".pad_end(25 - figure.size) + figure, style: style)
}

table reputation(score: Int, her_plants: Int, wild_pulls: Int) -> Str {
  140.. | 0    | 0 => "A ghost with a notebook"
  140.. | _    | _ => "The standard reference"
  _     | 20.. | _ => "An accidental gardener"
  100.. | _    | _ => "A sound survey"
  50..  | _    | _ => "A patchy survey"
  _     | _    | _ => "A pleasant holiday"
}

fn colony_list(edit final: Reveal) {
  if final.blames.is_empty() { return ui.label("You caused no colonies.", style: heading) }

  ui.label("You caused {final.blames.size.with_noun("colony", "colonies")}", style: heading)
  selected = ui.list("colonies", final.blames.size, final.selected, at => {
    blame = final.blames[at]
    plants = if blame.plants == 0 { "gone" } else { "{blame.plants}" }
    ui.label(
      "{blame.founder.species.title.pad_end(13)}{calendar(blame.founder.year)}{plants.pad_start(6)}"
    )
  })

  final.select(selected)
}

fn caption(final: Reveal) -> List<Run> {
  title = Run { text: "{final.page.title}  ", style: heading }
  key: List<(chart.Tile, Text)> = match final.page {
    :blame => [
      (chart.faded_tile(:moss), "wild"),
      (chart.blamed_tile(:moss, is_selected: false), "yours"),
      (chart.blamed_tile(:moss, is_selected: true), "chosen colony"),
      (chart.founding_tile(), "where its seed fell"),
    ]
    :untouched => [
      (chart.faded_tile(:moss), "same"),
      (chart.changed_tile(:moss), "would grow"),
      (chart.changed_tile(none), "would be bare"),
    ]
    :notebook => [
      (chart.faded_tile(:moss), "as you last saw it"),
      (chart.faded_tile(:moss).noted_as_hers(), "noted as yours"),
    ]
  }

  var runs: List<Run> = [title]
  for (tile, meaning) in key {
    runs.extend([swatch(tile), Run { text: " {meaning}  ", style: muted }])
  }

  if final.page is :untouched {
    changed = grid.spots_where(spot => final.verdict.is_changed(spot)).size
    runs.push(Run { text: changed.with_noun("spot differs", "spots differ"), style: muted })
  }

  runs
}

fn plants_by(island: Island, carrier: Carrier) -> Size {
  island.plants.count(plant => plant is some(colony) and island.arrivals[colony].carrier == carrier)
}

fn census(outcome: Verdict, page: Page) -> Text {
  if page is :untouched {
    plants = outcome.untouched.plant_count().with_noun("plant", "plants")
    "{plants} would live here: {shares(outcome.untouched, [:waves, :wind, :birds])}."
  } else {
    plants_live = outcome.island.plant_count().with_noun("plant lives", "plants live")
    "{plants_live} here: {shares(outcome.island, Carrier.all)}."
  }
}

fn shares(island: Island, carriers: [Carrier]) -> Text {
  carriers.map(carrier => "{plants_by(island, carrier)} by {carrier.name}").join(", ")
}

fn story(final: Reveal) -> Text {
  outcome = final.verdict
  seeds = outcome.seeds_dropped.with_noun("seed", "seeds")
  if final.blames.get(final.selected) is some(blame) {
    return "{colony_story(blame, outcome.pulled_from(blame.colony))} In all, you dropped {seeds}."
  }

  sowing: Text = if outcome.seeds_dropped == 0 {
    "Not one seed fell from your boots."
  } else {
    "You dropped {seeds}, and none took root."
  }

  if outcome.wild_pulls() == 0 {
    "{sowing} The island is just as it would have been."
  } else {
    "{sowing} But you pulled {outcome.wild_pulls().with_noun("wild plant", "wild plants")}."
  }
}

fn colony_story(blame: Blame, pulled: Size) -> Text {
  seed = blame.founder
  weeding = if pulled == 0 { "" } else { "You pulled {pulled.with_noun("plant", "plants")}. " }
  fate = if blame.plants > 0 {
    "Its colony now has {blame.plants.with_noun("plant", "plants")}."
  } else if pulled > 0 {
    "Its line has died out."
  } else {
    "It took root, but its line has died out."
  }

  "In {calendar(seed.year)} you carried a seed of {seed.species.title} from {seed.source_name()} to {grid.label(seed.spot)}. {weeding}{fate}"
}
