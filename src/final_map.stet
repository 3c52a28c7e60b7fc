// The last screen, which reveals what grew and which colonies she caused.
import extra/term_ui as ui
import extra/tui { Frame, Run, Style }
import ./chart
import ./expedition { Expedition, calendar }
import ./field_notes { heading, muted, swatch }
import ./grid
import ./island { Island }
import ./last_screen { LastScreen }
import ./species { Carrier }
import ./tiles { Tile }
import ./verdict { Blame, Term, Verdict }

// What a page has under its map. The `key` gives each mark's meaning, and a `remark` follows it.
data Caption { key: List<(Tile, Text)>, remark: Text = "", census: Text }

pub fn show(trip: Expedition, edit last_screen: LastScreen) {
  match last_screen.page {
    :blame => blame_page(edit last_screen)
    :untouched => untouched_page(edit last_screen)
    :notebook => notebook_page(trip, edit last_screen)
  }
}

fn blame_page(edit last_screen: LastScreen) {
  caption = Caption {
    key: [
      (tiles.faded_tile(:moss), "wild"),
      (tiles.blamed_tile(:moss, is_selected: false), "yours"),
      (tiles.blamed_tile(:moss, is_selected: true), "chosen colony"),
      (tiles.founding_tile(), "where its seed fell"),
    ],
    census: real_census(last_screen.verdict),
  }

  chosen = last_screen.blames.get(last_screen.selected)?.colony
  lay_out(
    edit last_screen,
    caption,
    (edit frame, verdict) => chart.draw_blame(edit frame, verdict.island, chosen),
  )
}

fn untouched_page(edit last_screen: LastScreen) {
  changed = grid.spots_where(spot => last_screen.verdict.is_changed(spot)).size
  caption = Caption {
    key: [
      (tiles.faded_tile(:moss), "same"),
      (tiles.changed_tile(:moss), "would grow"),
      (tiles.changed_tile(none), "would be bare"),
    ],
    remark: changed.with_noun("spot differs", "spots differ"),
    census: untouched_census(last_screen.verdict),
  }

  lay_out(
    edit last_screen,
    caption,
    (edit frame, verdict) => chart.draw_untouched(edit frame, verdict),
  )
}

fn notebook_page(trip: Expedition, edit last_screen: LastScreen) {
  caption = Caption {
    key: [
      (tiles.faded_tile(:moss), "as you last saw it"),
      (tiles.faded_tile(:moss).noted_as_hers(), "noted as yours"),
    ],
    census: real_census(last_screen.verdict),
  }

  lay_out(edit last_screen, caption, (edit frame, _) => chart.draw_notebook(edit frame, trip))
}

// The score sheet, the colonies and their stories are the same on every page.
fn lay_out(edit last_screen: LastScreen, caption: Caption, draw_map: fn(edit Frame, Verdict)) {
  ui.row(height: :fixed(grid.height), gap: 1, () => {
    ui.canvas(
      width: :fixed(chart.columns),
      (edit frame) => draw_map(edit frame, last_screen.verdict),
    )
    ui.column(width: :fill, () => {
      score_sheet(last_screen.verdict)
      colony_list(edit last_screen)
    })
  })

  map_key(last_screen.page.title, caption)
  ui.label(caption.census)
  ui.column(height: :fixed(2), () => ui.text(story(last_screen), style: field_notes.narration))
}

fn map_key(title: Str, caption: Caption) {
  var runs: List<Run> = [Run { text: "{title}  ", style: heading }]
  for (tile, meaning) in caption.key {
    runs.extend([swatch(tile), Run { text: " {meaning}  ", style: muted }])
  }

  runs.push(Run { text: caption.remark, style: muted })
  ui.styled_text(runs, wraps: false)
}

fn real_census(verdict: Verdict) -> Text {
  census(verdict.island, "plant lives", "plants live", Carrier.all)
}

// Nothing would have come by boots, so they get no share.
fn untouched_census(verdict: Verdict) -> Text {
  census(verdict.untouched, "plant would live", "plants would live", [:waves, :wind, :birds])
}

fn census(island: Island, singular: Str, plural: Str, carriers: [Carrier]) -> Text {
  shares = carriers.map(carrier => "{plants_by(island, carrier)} by {carrier.name}")
  "{island.plant_count().with_noun(singular, plural)} here: {shares.join(", ")}."
}

fn plants_by(island: Island, carrier: Carrier) -> Size {
  island.plants.count(plant => plant is some(colony) and island.arrivals[colony].carrier == carrier)
}

fn score_sheet(verdict: Verdict) {
  score = verdict.score()
  ui.label(reputation(score, verdict.her_plants(), verdict.wild_pulls()), style: heading)
  for term in Term.all {
    score_line(tally(term, verdict.count(term)), verdict.points(term))
  }

  score_line("Score", score, heading)
  ui.label("")
}

fn tally(term: Term, count: Int) -> Text {
  match term {
    :wild_record => count.with_noun("wild record", "wild records")
    :wild_species => "{count} wild species"
    :struck_out => "{count} struck out"
    :her_plant => count.with_noun("plant of yours", "plants of yours")
    :wild_pull => count.with_noun("wild plant pulled", "wild plants pulled")
  }
}

fn score_line(title: Str, points: Int, style: Style = Style {}) {
  figure = "{points}"
  ui.label("{title} ".pad_end(25 - figure.size) + figure, style: style)
}

table reputation(score: Int, her_plants: Int, wild_pulls: Int) -> Str {
  140.. | 0    | 0 => "A ghost with a notebook"
  140.. | _    | _ => "The standard reference"
  _     | 20.. | _ => "An accidental gardener"
  100.. | _    | _ => "A sound survey"
  50..  | _    | _ => "A patchy survey"
  _     | _    | _ => "A pleasant holiday"
}

fn colony_list(edit last_screen: LastScreen) {
  if last_screen.blames.is_empty() { return ui.label("You caused no colonies.", style: heading) }

  ui.label("You caused {last_screen.blames.size.with_noun("colony", "colonies")}", style: heading)
  selected = ui.list("colonies", last_screen.blames.size, last_screen.selected, at => {
    blame = last_screen.blames[at]
    plants = if blame.plants == 0 { "gone" } else { "{blame.plants}" }
    ui.label(
      "{blame.founder.species.title.pad_end(13)}{calendar(blame.founder.year)}{plants.pad_start(6)}"
    )
  })

  last_screen.select(selected)
}

fn story(last_screen: LastScreen) -> Text {
  verdict = last_screen.verdict
  seeds = verdict.seeds_dropped.with_noun("seed", "seeds")
  if last_screen.blames.get(last_screen.selected) is some(blame) {
    return "{colony_story(blame, verdict.pulled_from(blame.colony))} In all, you dropped {seeds}."
  }

  sowing: Text = if verdict.seeds_dropped == 0 {
    "Not one seed fell from your boots."
  } else {
    "You dropped {seeds}, and none took root."
  }

  if verdict.wild_pulls() == 0 {
    "{sowing} The island is just as it would have been."
  } else {
    "{sowing} But you pulled {verdict.wild_pulls().with_noun("wild plant", "wild plants")}."
  }
}

fn colony_story(blame: Blame, pulled: Size) -> Text {
  seed = blame.founder
  weeding = if pulled == 0 { "" } else { "You pulled {pulled.with_noun("plant", "plants")}. " }
  fate = if blame.plants > 0 {
    "Its colony now has {blame.plants.with_noun("plant", "plants")}."
  } else if pulled > 0 {
    "Its line has died out."
  } else {
    "It took root, but its line has died out."
  }

  "In {calendar(seed.year)} you carried a seed of {seed.species.title} from {seed.source_name()} to {grid.label(seed.spot)}. {weeding}{fate}"
}
