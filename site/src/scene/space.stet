// Places in the scene and on the screen.
import ../rules/grid { Point }
import ../rules/statue { Statue }

// A place or a direction in the scene, in grid steps: x is east, y is south and z is up.
pub data Vector { x: F64 = 0.0, y: F64 = 0.0, z: F64 = 0.0 }
pub Vector is vector

// A place on the canvas, in CSS pixels.
pub data Pixel { x: F64, y: F64 }
pub Pixel is vector

// The distance between two rows of the grid.
pub const row_gap: F64 = 0.75.sqrt()

pub const up = Vector { z: 1.0 }

pub fn Vector.dot(self, other: Vector) -> F64 { @x * other.x + @y * other.y + @z * other.z }
pub fn Vector.length(self) -> F64 { @dot(self).sqrt() }
pub fn Vector.unit(self) -> Vector { self / @length() }
pub fn Vector.toward(self, other: Vector, part: F64) -> Vector { self + (other - self) * part }

pub fn Vector.cross(self, other: Vector) -> Vector {
  Vector {
    x: @y * other.z - @z * other.y,
    y: @z * other.x - @x * other.z,
    z: @x * other.y - @y * other.x,
  }
}

pub fn middle(places: [Vector]) -> Vector {
  var total = Vector {}
  for place in places { total += place }
  total / F64(places.size)
}

// The point on a level circle at some angle from the east, turning toward the north.
pub fn around(angle: F64, radius: F64) -> Vector {
  Vector { x: radius * angle.cos(), y: -radius * angle.sin() }
}

pub fn place_of(point: Point) -> Vector {
  Vector { x: F64(point.q) + F64(point.r) / 2.0, y: F64(point.r) * row_gap }
}

// The grid point that's nearest to a place, or to the edge of the grid if it's far out at sea.
pub fn nearest_point(place: Vector) -> Point {
  above = (place.y / row_gap).floor().to_int_clamped(-100, 100)
  choices = [above, above + 1].map(r => {
    Point { q: (place.x - F64(r) / 2.0).round().to_int_clamped(-100, 100), r }
  })

  (first, second) = (place_of(choices[0]) - place, place_of(choices[1]) - place)
  choices[if first.length() <= second.length() { 0 } else { 1 }]
}

// The left corner, the right corner and the toe.
pub fn base_of(statue: Statue) -> List<Vector> {
  [place_of(statue.left), place_of(statue.corner(:right)), place_of(statue.toe())]
}

pub data Bounds { west: F64, east: F64, north: F64, south: F64 }

pub fn bounds_of(places: [Vector]) -> Bounds {
  var bounds = Bounds {
    west: places[0].x,
    east: places[0].x,
    north: places[0].y,
    south: places[0].y,
  }

  for place in places {
    bounds.west = min(bounds.west, place.x)
    bounds.east = max(bounds.east, place.x)
    bounds.north = min(bounds.north, place.y)
    bounds.south = max(bounds.south, place.y)
  }

  bounds
}

pub fn Bounds.center_x(self) -> F64 { (@west + @east) / 2.0 }

pub fn mix(from: F64, to: F64, part: F64) -> F64 { from + (to - from) * part }

// Goes from 0 to 1 as `part` does, but starts and stops gently.
pub fn eased(part: F64) -> F64 { part * part * (3.0 - 2.0 * part) }
