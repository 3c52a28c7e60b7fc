// The island as the eruption left it: its shape, its ground, and its first soil and salt.
import math { tau }
import random
import ./grid { Direction, Spot }
import ./species { Salt, Soil }

// Gulls nest on the ledges.
pub table Ground | title: Str    | first_soil: Soil {
  sea            | "sea"         | 0
  sand           | "sand"        | 1
  ash            | "ash"         | 1
  lava           | "lava"        | 0
  crater         | "crater rim"  | 0
  ledges         | "gull ledges" | 0
}

pub type Terrain { grounds: List<Ground>, salts: List<Salt> }
  where grounds.size == grid.spot_count and salts.size == grid.spot_count

pub fn Terrain.ground(self, spot: Spot) -> Ground { @grounds[spot] }

pub fn Terrain.salt(self, spot: Spot) -> Salt { @salts[spot] }

pub fn Terrain.is_land(self, spot: Spot) -> Bool { @grounds[spot] != :sea }

pub fn Terrain.is_shore(self, spot: Spot) -> Bool {
  @is_land(spot) and grid.neighbors(spot).any(neighbor => not @is_land(neighbor))
}

// Where the boat puts in on one side of the island: the last land on a line from the middle.
pub fn Terrain.landing(self, side: Direction) -> Spot {
  var spot = middle
  while grid.beside(spot, side) is some(next) and @is_land(next) { spot = next }
  spot
}

const middle: Spot = grid.height / 2 * grid.width + grid.width / 2

// A place as seen from the middle. The map's edge is at a `reach` of about 1.
data Bearing { angle: F64, reach: F64 }

fn bearing(spot: Spot) -> Bearing {
  x = (F64(grid.column(spot)) + 0.5) / F64(grid.width / 2) - 1.0
  y = (F64(grid.row(spot)) + 0.5) / F64(grid.height / 2) - 1.0
  Bearing { angle: y.atan2(x), reach: (x * x + y * y).sqrt() }
}

// A smooth random wobble around a circle, from -1 to 1.
type Wobble { phases: [F64; 3] }

fn Wobble.new(edit rng: random.Rng) -> Wobble {
  Wobble { phases: [tau * rng.float(), tau * rng.float(), tau * rng.float()] }
}

fn Wobble.at(self, angle: F64) -> F64 {
  0.4 * (2.0 * angle + @phases[0]).sin()
    + 0.35 * (3.0 * angle + @phases[1]).sin()
    + 0.25 * (5.0 * angle + @phases[2]).sin()
}

// Land grows outward from the middle, so all of it can be reached on foot.
fn raise_land(coast: Wobble) -> Set<Spot> {
  var land = Set<Spot>(), frontier: List<Spot> = [middle]
  while frontier.pop() is some(spot) {
    place = bearing(spot)
    is_off_the_edge = grid.neighbors(spot).size < 4
    if land.has(spot) or is_off_the_edge or place.reach > 0.8 + 0.17 * coast.at(place.angle) {
      continue
    }

    land.add(spot)
    frontier.extend(grid.neighbors(spot))
  }

  land
}

table salt_at(steps_from_sea: Int) -> Salt {
  0..=1 => 3
  2     => 2
  3..=4 => 1
  else  => 0
}

// Lava has run from the crater down one side, to cliffs. The other side is ash, with beaches.
pub fn Terrain.new(seed: Int) -> Terrain {
  var rng = random.new(seed)
  land = raise_land(Wobble.new(edit rng))
  flow_edge = Wobble.new(edit rng)
  flow_angle = tau * rng.float()
  sea = grid.spots_where(spot => not land.has(spot))
  ledge = grid
      .spots_where(spot => land.has(spot))
      .max_by(spot => bearing(spot).reach * (bearing(spot).angle - flow_angle).cos())
    else panic("the middle is land")

  var grounds = List<Ground>(), salts = List<Salt>()
  for spot in 0..grid.spot_count {
    inland = sea.map(water => grid.distance(spot, water)).min() else panic("the edge is sea")
    place = bearing(spot)
    downstream =
      (place.angle - flow_angle).cos() + 0.7 * flow_edge.at(place.angle + 2.0 * place.reach)
    salts.push(salt_at(inland))
    grounds.push(
      if inland == 0 {
        :sea
      } else if 0.11 < place.reach < 0.23 {
        :crater
      } else if grid.distance(spot, ledge) <= 4 and inland <= 3 {
        :ledges
      } else if place.reach <= 0.11 or downstream > 0.3 {
        :lava
      } else if inland == 1 or (inland == 2 and downstream < -0.6) {
        :sand
      } else {
        :ash
      }
    )
  }

  Terrain { grounds, salts }
}
