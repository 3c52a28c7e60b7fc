import extra/tui { Run }
import ./helpers { invisible }
import ./island { Seed }
import ./terrain { Terrain }

fn drawn(trip: Expedition, side: Direction = :west) -> Frame {
  var frame = Frame.new((columns, grid.height))
  draw_notebook(edit frame, trip, side)
  frame
}

fn text_at(frame: Frame, spot: Spot) -> Text {
  frame.text().lines()[grid.row(spot)].pad_end(columns)[2 * grid.column(spot)..][..2]
}

test "the boat lies off the chosen shore, until she lands" {
  side = each(Direction.all)
  var trip = Expedition.new(1)
  mooring = grid.beside(trip.landing(side), side) else panic("there's sea")
  expect text_at(drawn(trip, side), mooring) == "\\/"

  _ = trip.land(side)
  expect text_at(drawn(trip, side), trip.landing(side)).starts_with("@")
  expect not drawn(trip, side).text().contains("\\/")
}

test "a plant is a question mark, then a capital, and in later years a small letter" {
  var trip = Expedition.new(3)
  spot = trip.landing(:east) - grid.width
  expect text_at(drawn(trip), spot) == ", "  // It's too far inland to see from the boat.

  _ = trip.land(:east)
  expect text_at(drawn(trip), spot) == "? "
  _ = trip.walk(:north)
  expect text_at(drawn(trip), spot) == "@S"
  _ = trip.walk(:south)
  expect text_at(drawn(trip), spot) == "S "
  trip.sail_home()
  expect text_at(drawn(trip), spot) == "s "
}

test "bare ground shows its soil once she has stood on it" {
  var trip = Expedition.new(1)
  expect text_at(drawn(trip), trip.landing(:west)) == ". "
  _ = trip.land(:west)
  _ = trip.walk(:east)
  expect text_at(drawn(trip), trip.landing(:west)) == ".1"
}

test "a plant that has taken the spot where her seed fell is only a capital if it's hers too" {
  var island = Island.new(Terrain.new(1))
  spot = grid.spots_where(each => island.has_room_for(:moss, each))[0]
  hers = Seed { species: :moss, carrier: :boots, spot, year: 2 }
  island.arrive(hers)
  island.wither(spot)
  (successor, expected) = each(
    (Seed { ..hers, species: :sea_rocket }, "()"),  // This one can't grow there.
    (Seed { ..hers, carrier: :wind }, "(m"),
    (hers, "(M"),
  )
  island.arrive(successor)

  var frame = Frame.new((columns, grid.height))
  draw_blame(edit frame, island, 0)
  expect text_at(frame, spot) == expected
}

test "moss from an earlier summer can be seen in 16 colors" {
  var frame = Frame.new((columns, grid.height))
  put(edit frame, 0, faded_tile(:moss))
  expect invisible(frame.runs()[0], :ansi16) == []
}

// Each kind of tile, with what it says is on its spot.
fn every_tile() -> List<(Tile, Text)> {
  var tiles: List<(Tile, Text)> = [(founding_tile(), "a founding"), (changed_tile(none), "nothing")]
  for ground in Ground.all {
    tiles.extend([(ground_tile(ground), ground.title), (glimpse_tile(ground), "a glimpse")])
  }

  for species in Species.all {
    for tile in [plant_tile(species), faded_tile(species), changed_tile(species)] {
      tiles.push((tile, species.title))
    }

    for is_selected in [false, true] {
      tiles.push((blamed_tile(species, is_selected), species.title))
    }
  }

  tiles
}

test "the mark of every ground and every species can be seen, in few colors or many" {
  runs = every_tile().map(((tile, _)) => Run { text: tile.text, style: tile.style })
  expect invisible(runs, each(:ansi16, :ansi256)) == []
}

// The second character can give way to the soil or the cursor, so the first has to be enough.
test "a tile's first character has only one meaning" {
  var meanings = Map<Text, Text>()
  for (tile, meaning) in every_tile() {
    expect meanings.get_or_insert(tile.text[..1], meaning) == meaning
  }
}

test "without color, the final map shows whether scurvy grass grows on a ledge" {
  var island = Island.new(Terrain.new(3))
  spot = grid.spots_where(
    each => island.terrain.ground(each) == :ledges and island.terrain.is_shore(each)
  )[0]

  var bare = Frame.new((columns, grid.height)), grown = Frame.new((columns, grid.height))
  draw_blame(edit bare, island, none)
  for _ in 0..2 { island.enrich(spot) }
  island.arrive(Seed { species: :scurvy_grass, carrier: :birds, spot, year: 4 })
  draw_blame(edit grown, island, none)
  expect island.species_at(spot) == :scurvy_grass
  expect text_at(grown, spot) != text_at(bare, spot)
}
