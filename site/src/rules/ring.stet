// The ring of rocks that closes in a shore. A made shore keeps the ring that it was copied with,
// however many rocks are put against it.
import ./atlas
import ./board { Ground }
import ./grid { Point }
import ./tour

// A ring goes by the number of a shore that has it. All the uncharted shores have the same one.
pub type RingNumber = Int where 1 <= it <= tour.count + 1
pub data Ring { number: RingNumber }

pub fn Ring.round(shore: atlas.Number) -> Ring { Ring { number: min(shore, tour.count + 1) } }

// A link gives a point as one byte, which is its position in this list.
pub type Inside = List<Point> where it.size <= 255

const insides: List<Inside> =
  List.filled_by(tour.count + 1, i => filled_in(atlas.shore(i + 1).game.board.ground))

// On a numbered shore, each inner rock has open ground on both sides of it, in its own row.
fn filled_in(ground: Ground) -> Inside {
  var points = List<Point>()
  for point in ground {
    if points.last() is some(last) and last.r == point.r {
      for q in last.q + 1..point.q { points.push(Point { q, r: point.r }) }
    }

    points.push(point)
  }

  points
}

// The grid points inside the ring, row by row from the sea, and from west to east.
pub fn Ring.points(self) -> read Inside { insides[@number - 1] }

pub fn Ring.has(self, point: Point) -> Bool { @points().has(point) }

pub fn Ring.middle(self) -> Point {
  row = @points().filter(it => it.r == @points()[@points().size / 2].r)
  row[row.size / 2]
}

// The point inside the ring that's nearest to some rows down and some steps east of another. From
// row to row it zigzags between two columns, so that going up undoes going down.
pub fn Ring.step(self, from: Point, rows: Int, across: Int) -> Point {
  row = from.row() + rows
  column = 2 * ((from.column() - 1).floor_div(2) + across) + 1 + (row - 1).floor_mod(2)
  @points().min_by(it => ((it.row() - row).abs(), (it.column() - column).abs()))
    else panic("a ring has points inside it")
}
