// The triangular grid. Seen from above, the sea is to the north and inland is to the south.

// This is far beyond the edge of any shore, and keeps sums of coordinates from overflowing.
pub type Coordinate = Int where -1000 <= it <= 1000

// A grid point. `q` counts steps to the east, and `r` counts steps to the south-east.
pub data Point { q: Coordinate, r: Coordinate }

// The two ropes, and the two corners of a base that they pivot it on.
pub type Side = left | right

// The ways that a statue can face, in the order that left turns take it through them.
pub table Facing | label: Str {
  north          | "north"
  north_west     | "north-west"
  south_west     | "south-west"
  south          | "south"
  south_east     | "south-east"
  north_east     | "north-east"
}

pub const inland = Facing.south

// A sixth of a full turn to one side.
pub fn Facing.turned(self, side: Side) -> Facing {
  claim Int(result) == (Int(self) + (if side == :left { 1 } else { 5 })) % 6

  match self {
    :north => if side == :left { :north_west } else { :north_east }
    :north_west => if side == :left { :south_west } else { :north }
    :south_west => if side == :left { :south } else { :north_west }
    :south => if side == :left { :south_east } else { :south_west }
    :south_east => if side == :left { :north_east } else { :south }
    :north_east => if side == :left { :north } else { :south_east }
  }
}

// A way from one point to another, as someone who faces some way would pace it out: `across` steps
// straight to their right, and `ahead` steps along the grid line that leads forward and right.
pub data Paces { across: Int, ahead: Int }

pub fn Point.walk(self, facing: Facing, paces: Paces) -> Point {
  Paces { across, ahead } = paces
  match facing {
    :north => Point { q: @q + across + ahead, r: @r - ahead }
    :north_west => Point { q: @q + across, r: @r - across - ahead }
    :south_west => Point { q: @q - ahead, r: @r - across }
    :south => Point { q: @q - across - ahead, r: @r + ahead }
    :south_east => Point { q: @q - across, r: @r + across + ahead }
    :north_east => Point { q: @q + ahead, r: @r + across }
  }
}

pub fn Point.paces_to(self, goal: Point, facing: Facing) -> Paces {
  claim @walk(facing, result) == goal

  (q, r) = (goal.q - @q, goal.r - @r)
  match facing {
    :north => Paces { across: q + r, ahead: -r }
    :north_west => Paces { across: q, ahead: -q - r }
    :south_west => Paces { across: -r, ahead: -q }
    :south => Paces { across: -q - r, ahead: r }
    :south_east => Paces { across: -q, ahead: q + r }
    :north_east => Paces { across: r, ahead: q }
  }
}

pub fn Point.neighbors(self) -> List<Point> {
  Facing.all.map(facing => @walk(facing, Paces { across: 1, ahead: 0 }))
}

// The page counts rows from the sea, and columns from the west in half steps, both from 1.
pub fn Point.row(self) -> Int { @r + 1 }
pub fn Point.column(self) -> Int { 2 * @q + @r + 1 }
