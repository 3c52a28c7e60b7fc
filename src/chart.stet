// Draws the island's maps, by choosing a tile for each spot.
import extra/tui { Frame }
import ./expedition { Expedition }
import ./grid { Direction, Spot }
import ./island { Colony, Island }
import ./tiles { Tile }
import ./verdict { Verdict }

pub const columns = 2 * grid.width

// A spot as the notebook has it. Bare ground that she has noted shows its soil.
fn noted_tile(trip: Expedition, spot: Spot) -> Tile {
  ground = trip.ground(spot)
  if ground is :sea { return tiles.sea_tile(spot) }
  if trip.glimpses.has(spot) and trip.notebook.plant_at(spot) is none {
    return tiles.glimpse_tile(ground)
  }

  entry = trip.notebook.entries[spot] else return tiles.ground_tile(ground)
  is_fresh = entry.year == trip.year
  if entry.plant is some(species) {
    tile = if is_fresh { tiles.plant_tile(species) } else { tiles.faded_tile(species) }
    return if entry.origin == :yours { tile.noted_as_hers() } else { tile }
  }

  tiles.soil_tile(ground, entry.soil, is_fresh)
}

fn put(edit frame: Frame, spot: Spot, tile: Tile) {
  frame.put(2 * grid.column(spot), grid.row(spot), tile.text(), tile.style)
}

// The island as she knows it.
pub fn draw_notebook(edit frame: Frame, trip: Expedition) {
  for spot in 0..grid.spot_count { put(edit frame, spot, noted_tile(trip, spot)) }
}

// The same, with her on it or her boat off one `side`.
pub fn draw_survey(edit frame: Frame, trip: Expedition, side: Direction) {
  draw_notebook(edit frame, trip)
  if trip.place is :ashore(here) {
    put(edit frame, here, tiles.botanist_tile(trip.notebook.plant_at(here)))
  } else if trip.place is :on_boat {
    mooring = grid.beside(trip.landing(side), side) else panic("the edge of the map is sea")
    put(edit frame, mooring, tiles.boat_tile())
  }
}

pub fn draw_cursor(edit frame: Frame, trip: Expedition, spot: Spot) {
  put(edit frame, spot, noted_tile(trip, spot).under_cursor())
}

fn wild_tile(island: Island, spot: Spot) -> Tile {
  if island.species_at(spot) is some(species) { return tiles.faded_tile(species) }
  if island.terrain.is_land(spot) {
    tiles.ground_tile(island.terrain.ground(spot))
  } else {
    tiles.sea_tile(spot)
  }
}

// The island as it really is, with her colonies marked.
pub fn draw_blame(edit frame: Frame, island: Island, selected: Colony?) {
  for spot in 0..grid.spot_count {
    tile = if island.is_her_doing(spot) and island.species_at(spot) is some(species) {
      tiles.blamed_tile(species, is_selected: island.plants[spot] == selected)
    } else {
      wild_tile(island, spot)
    }

    put(edit frame, spot, tile)
  }

  if selected is some(colony) {
    spot = island.arrivals[colony].spot
    put(edit frame, spot, tiles.founding_tile(island.species_at(spot), island.is_her_doing(spot)))
  }
}

// The island as it would be if she had never come.
pub fn draw_untouched(edit frame: Frame, verdict: Verdict) {
  for spot in 0..grid.spot_count {
    tile = if verdict.is_changed(spot) {
      tiles.changed_tile(verdict.untouched.species_at(spot))
    } else {
      wild_tile(verdict.untouched, spot)
    }

    put(edit frame, spot, tile)
  }
}
