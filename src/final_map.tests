import ./island { Seed }
import ./species { Species }
import ./terrain { Terrain }
import ./verdict { Record }

// A survey with 500 wild records and no colony of hers, of an island that has one moss.
fn survey_after(wild_pulls: Size) -> Verdict {
  var island = Island.new(Terrain.new(1))
  spot = grid.spots_where(each => island.has_room_for(:moss, each))[0]
  island.arrive(Seed { species: :moss, carrier: :wind, spot, year: 0 })
  records = List.filled(500, Record { species: :moss, is_her_doing: false })
  Verdict.new(island, island, records, 0, List<Size>.filled(wild_pulls, 0))
}

fn sheet_after(wild_pulls: Size) -> List<Text> {
  verdict = survey_after(wild_pulls)
  var session = ui.Session.new((80 - chart.columns - 1, grid.height))
  frame = session.render((edit provider) => with ui.View = edit provider { score_sheet(verdict) })
  frame.text().lines().map(line => "{line.trim()}")
}

test "she's no ghost if she pulled a wild plant, however well she scored" {
  expect sheet_after(0)[0] == "A ghost with a notebook"
  expect sheet_after(each(1, 100))[0] == "The standard reference"
}

test "the line for pulled plants fits beside the map" {
  expect sheet_after(0)[5] == "0 wild plants pulled    0"
  expect sheet_after(1)[5] == "1 wild plant pulled    -3"
  expect sheet_after(99)[5] == "99 wild plants pulled -297"
  expect sheet_after(288)[5] == "288 wild plants pulled -864"  // one at every step of a game
}

test "the longest story fits in its two lines" {
  species = each(Species.all)
  source: grid.Spot? = if species == :plantain { none } else { 400 }
  founder = Seed { species, carrier: :boots, spot: 400, year: 9, source }
  text = colony_story(Blame { colony: 0, founder, plants: each(0, 1, 200) }, each(0, 1, 200))

  var session = ui.Session.new((80, 2))
  frame = session.render((edit provider) => with ui.View = edit provider {
    ui.text("{text} In all, you dropped 600 seeds.")
  })

  expect frame.text().trim().ends_with("seeds.")
}

test "a count of one plant is in the singular" {
  verdict = survey_after(0)
  expect real_census(verdict)
    == "1 plant lives here: 0 by waves, 1 by wind, 0 by birds, 0 by boots."
  expect untouched_census(verdict) == "1 plant would live here: 0 by waves, 1 by wind, 0 by birds."
}
