// A model of the notebook, from the game's written rules alone. Keep it independent of the code.
import ../grid { Spot }
import ../island { Island }

// `lines` has what each entry should say.
pub data Notes { lines: Map<Spot, Text> = Map() }

// She has landed on a spot or stepped onto it.
pub fn Notes.come_to(edit self, here: Spot, island: Island, year: Int) {
  for spot in grid.spots_where(spot => island.terrain.is_land(spot)) {
    offset = (grid.column(spot) - grid.column(here), grid.row(spot) - grid.row(here))
    is_beside = offset is (0, -1) | (1, 0) | (0, 1) | (-1, 0)
    if spot == here or (is_beside and island.plants[spot] is none and not @lines.has(spot)) {
      ground = "soil {island.soils[spot]}, salt {island.salt(spot)}"
      @lines[spot] = "{1963 + year}: {ground}, {island.species_at(spot)?.title else "bare"}."
    }
  }
}
