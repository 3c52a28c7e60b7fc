import ./helpers/screen { cell_at, invisible }
import ./island { Seed }
import ./terrain { Terrain }

// A screen that has just a map, below the row for the title bar.
fn screen_of(draw: fn(edit Frame)) -> Text {
  var frame = Frame.new((columns, grid.height))
  draw(edit frame)
  "\n{frame.text()}"
}

fn drawn(trip: Expedition, side: Direction = :west) -> Text {
  screen_of((edit frame) => draw_survey(edit frame, trip, side))
}

test "the boat lies off the chosen shore, until she lands" {
  side = each(Direction.all)
  var trip = Expedition.new(1)
  mooring = grid.beside(trip.landing(side), side) else panic("there's sea")
  expect cell_at(drawn(trip, side), mooring) == "\\/"

  _ = trip.land(side)
  expect cell_at(drawn(trip, side), trip.landing(side)).starts_with("@")
  expect not drawn(trip, side).contains("\\/")
}

test "a plant is a question mark, then a capital, and in later years a small letter" {
  var trip = Expedition.new(3)
  spot = trip.landing(:east) - grid.width
  expect cell_at(drawn(trip), spot) == ", "  // It's too far inland to see from the boat.

  _ = trip.land(:east)
  expect cell_at(drawn(trip), spot) == "? "
  _ = trip.walk(:north)
  expect cell_at(drawn(trip), spot) == "@S"
  _ = trip.walk(:south)
  expect cell_at(drawn(trip), spot) == "S "
  trip.sail_home()
  expect cell_at(drawn(trip), spot) == "s "
}

test "bare ground shows its soil once she has stood on it" {
  var trip = Expedition.new(1)
  expect cell_at(drawn(trip), trip.landing(:west)) == ". "
  _ = trip.land(:west)
  _ = trip.walk(:east)
  expect cell_at(drawn(trip), trip.landing(:west)) == ".1"
}

test "a plant that has taken the spot where her seed fell is only a capital if it's hers too" {
  var island = Island.new(Terrain.new(1))
  spot = grid.spots_where(each => island.has_room_for(:moss, each))[0]
  hers = Seed { species: :moss, carrier: :boots, spot, year: 2 }
  island.arrive(hers)
  island.remove_plant(spot)
  (successor, expected) = each(
    (Seed { ..hers, species: :sea_rocket }, "()"),  // This one can't grow there.
    (Seed { ..hers, carrier: :wind }, "(m"),
    (hers, "(M"),
  )
  island.arrive(successor)

  expect cell_at(screen_of((edit frame) => draw_blame(edit frame, island, 0)), spot) == expected
}

test "moss from an earlier summer can be seen in 16 colors" {
  var frame = Frame.new((columns, grid.height))
  put(edit frame, 0, tiles.faded_tile(:moss))
  expect invisible(frame.runs()[0], :ansi16) == []
}

test "without color, the final map shows whether scurvy grass grows on a ledge" {
  var island = Island.new(Terrain.new(3))
  spot = grid.spots_where(
    each => island.terrain.ground(each) == :ledges and island.terrain.is_shore(each)
  )[0]

  bare = screen_of((edit frame) => draw_blame(edit frame, island, none))
  for _ in 0..2 { island.enrich(spot) }
  island.arrive(Seed { species: :scurvy_grass, carrier: :birds, spot, year: 4 })
  grown = screen_of((edit frame) => draw_blame(edit frame, island, none))
  expect island.species_at(spot) == :scurvy_grass
  expect cell_at(grown, spot) != cell_at(bare, spot)
}
