// The ground that the statues walk on, with its grid, its rocks and its platforms.
import browser
import math { tau }
import random
import ../rules/board { Ground }
import ../rules/game { Filling, Platform }
import ../rules/grid { Point }
import ../rules/ring { Ring }
import ./brush { Brush }
import ./color { hex, ink, white }
import ./solid { Solid, loft }
import ./space { Bounds, Vector, around, base_of, bounds_of, middle, place_of }

pub data Rock { place: Vector, solid: Solid }

pub data Field {
  bounds: Bounds,
  outline: List<Vector>,
  grid_lines: List<(Vector, Vector)>,
  edge_rocks: List<Rock>,
  inner_rocks: List<Rock>,
}

pub fn Field.new(ring: Ring, ground: Ground) -> Field {
  var grid_lines = List<(Vector, Vector)>()
  for point in ground {
    for next in point.neighbors() {
      // A line between two open points is met from both ends, and is kept just once.
      if not ground.has(next) or (point.q, point.r) < (next.q, next.r) {
        grid_lines.push((place_of(point), place_of(next)))
      }
    }
  }

  var edge = Set<Point>(), edge_rocks = List<Rock>()
  for next in ring.points().flat_map(point => point.neighbors()) {
    if ring.has(next) or edge.has(next) { continue }
    edge.add(next)
    edge_rocks.push(rock_at(next, 0.68))
  }

  Field {
    bounds: bounds_of(ring.points().map(point => place_of(point))),
    outline: outline_of(edge_rocks),
    grid_lines,
    edge_rocks,
    inner_rocks: ring.points().filter(it => not ground.has(it)).map(it => rock_at(it, 1.0)),
  }
}

// Goes round the first and the last rock of each row.
fn outline_of(rocks: [Rock]) -> List<Vector> {
  places = rocks.map(rock => rock.place).sorted_by(place => (place.y, place.x))
  var west = List<Vector>(), east = List<Vector>()
  for i, place in places {
    if i == 0 or places[i - 1].y < place.y { west.push(place) }
    if i == places.size - 1 or place.y < places[i + 1].y { east.push(place) }
  }

  west + east.reversed()
}

// A swing misses a point that isn't in it by at least 0.46 of a step, so it never grazes a rock of
// this size.
const rock_radius = 0.36

fn rock_at(point: Point, size: F64) -> Rock {
  var rng = random.new(point.q * 131 + point.r)
  place = place_of(point)
  turn = rng.float() * tau
  rim = List.filled_by(
    6,
    i => around(turn + F64(i) * tau / 6.0, size * rock_radius * (0.72 + 0.28 * rng.float())),
  )
  height = size * size * (0.32 + 0.2 * rng.float())
  peak = around(rng.float() * tau, 0.07)
  rings = [
    rim.map(it => place + it),
    rim.map(it => place + it * 0.92 + Vector { z: height * 0.55 }),
    rim.map(it => place + it * 0.5 + peak + Vector { z: height + it.x * 0.15 }),
  ]

  Rock { place, solid: loft(rings, hex(0x6d6a70).toward(hex(0x8a7f78), rng.float())) }
}

pub fn Field.draw_ground(self, brush: Brush) {
  earth = brush.palette.earth
  brush.outline(@outline, earth, 1.05, opacity: 0.35)
  brush.outline(@outline, earth, 0.7)
  brush.fill_path(earth)

  brush.pen.begin_path()
  for (from, to) in @grid_lines { brush.trace([from, to]) }
  brush.stroke_path(earth * 0.84, 0.02)
}

// A platform is paving that's level with the ground. Its arrow points inland.
pub fn draw_platform(brush: Brush, platform: Platform, filling: Filling) {
  corners = base_of(platform)
  center = middle(corners)
  curb = if filling == :filled { hex(0xffd34d) } else { hex(0x5d5550) }
  brush.outline(corners, ink, 0.25, opacity: 0.25)
  brush.outline(corners, curb, 0.19)
  brush.fill_path(hex(0xf6efe0))
  brush.outline(corners.map(corner => center.toward(corner, 0.8)), hex(0xcfc3ad), 0.025)

  size = 0.07 + 0.08 * F64(platform.width)
  for row in [-0.55, 0.25] {
    chevron = [(-1.0, row - 0.2), (0.0, row + 0.8), (1.0, row - 0.2)]
    brush.line(chevron.map(((x, y)) => center + Vector { x, y } * size), hex(0xb98520), size * 0.36)
  }
}
