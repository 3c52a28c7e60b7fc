// The squares of the map.

pub const width = 26
pub const height = 18
pub const spot_count = width * height

// Spots are numbered row by row, from the northwest corner.
pub type Spot = Int where 0 <= it < spot_count

pub table Direction | dx: Int | dy: Int {
  north             | 0       | -1
  east              | 1       | 0
  south             | 0       | 1
  west              | -1      | 0
}

pub fn column(spot: Spot) -> Int { spot % width }

pub fn row(spot: Spot) -> Int { spot / width }

// Returns none past the edge of the map.
pub fn spot_at(x: Int, y: Int) -> Spot? {
  if 0 <= x < width and 0 <= y < height { y * width + x } else { none }
}

pub fn beside(spot: Spot, direction: Direction) -> Spot? {
  claim match direction {
    :north => result == if spot >= width { spot - width } else { none }
    :east => result == if spot % width < width - 1 { spot + 1 } else { none }
    :south => result == if spot + width < spot_count { spot + width } else { none }
    :west => result == if spot % width > 0 { spot - 1 } else { none }
  }

  spot_at(column(spot) + direction.dx, row(spot) + direction.dy)
}

pub fn neighbors(spot: Spot) -> List<Spot> {
  Direction.all.filter_map(direction => beside(spot, direction))
}

// The number of steps from one spot to another.
pub fn distance(from: Spot, to: Spot) -> Int {
  claim (result == 1) == any direction: Direction { beside(from, direction) == to }

  (column(from) - column(to)).abs() + (row(from) - row(to)).abs()
}

pub fn spots_where(is_wanted: fn(Spot) -> Bool) -> List<Spot> {
  var spots = List<Spot>()
  for spot in 0..spot_count {
    if is_wanted(spot) { spots.push(spot) }
  }

  spots
}

pub fn column_letter(spot: Spot) -> Char { Char(u8(Int('A') + column(spot))) }

// A spot's name on the map, such as C12.
pub fn label(spot: Spot) -> Text { "{column_letter(spot)}{row(spot) + 1}" }

test "the map doesn't wrap around at its edges" {
  expect beside(0, :west) is none and beside(0, :north) is none
  expect beside(width - 1, :east) is none and beside(spot_count - 1, :south) is none
  expect neighbors(width) == [0, width + 1, 2 * width]
}

test "a neighbor is one step away" (spot: Spot) {
  expect neighbors(spot).all(neighbor => distance(spot, neighbor) == 1)
}

expect label(0) == "A1" and label(spot_count - 1) == "Z18"
