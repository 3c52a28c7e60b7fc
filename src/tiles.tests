import extra/tui { Run }
import ./helpers/screen { invisible }

// Each kind of tile, with what it says is on its spot.
fn every_tile() -> List<(Tile, Text)> {
  var tiles: List<(Tile, Text)> = [(founding_tile(), "a founding"), (changed_tile(none), "nothing")]
  for ground in Ground.all {
    tiles.extend([(ground_tile(ground), ground.title), (glimpse_tile(ground), "a glimpse")])
  }

  for species in Species.all {
    for tile in [plant_tile(species), faded_tile(species), changed_tile(species)] {
      tiles.push((tile, species.title))
    }

    for is_selected in [false, true] {
      tiles.push((blamed_tile(species, is_selected), species.title))
    }
  }

  tiles
}

test "the mark of every ground and every species can be seen, in few colors or many" {
  runs = every_tile().map(((tile, _)) => Run { text: tile.text(), style: tile.style })
  expect invisible(runs, each(:ansi16, :ansi256)) == []
}

// The second character can give way to the soil or the cursor, so the first has to be enough.
test "a tile's first character has only one meaning" {
  var meanings = Map<Text, Text>()
  for (tile, meaning) in every_tile() {
    expect meanings.get_or_insert(tile.text()[..1], meaning) == meaning
  }
}
