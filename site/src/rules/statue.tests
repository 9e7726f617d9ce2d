import math { pi }

const origin = Point { q: 0, r: 0 }

fn walked(statue: Statue, pulls: [Side]) -> Statue {
  var moved = statue
  for side in pulls { moved = moved.pivoted(side) }
  moved
}

test "a pull turns a statue toward its rope, about that corner" {
  statue = Statue { left: origin, facing: :north, width: 2 }
  expect statue.corner(:right) == Point { q: 2, r: 0 } and statue.toe() == Point { q: 2, r: -2 }
  expect statue.pivoted(:left) == Statue { left: origin, facing: :north_west, width: 2 }
  expect statue.pivoted(:right)
    == Statue { left: Point { q: 2, r: -2 }, facing: :north_east, width: 2 }
}

test "a wide base takes longer strides" (width: Width) {
  statue = Statue { left: origin, facing: :north, width }
  expect walked(statue, [:left, :right, :right, :left])
    == Statue { ..statue, left: Point { q: width, r: -2 * width } }
}

test "six pulls on one rope walk a statue round in a circle" (
  facing: Facing,
  width: Width,
  side: Side,
) {
  statue = Statue { left: origin, facing, width }
  expect walked(statue, List.filled(6, side)) == statue
}

// The rest of this file checks the grid's rules against plain geometry, with y to the north.
data Spot { x: F64, y: F64 }

fn spot(point: Point) -> Spot {
  Spot { x: F64(point.q) + F64(point.r) / 2.0, y: -F64(point.r) * 0.75.sqrt() }
}

// Where the left corner, the right corner and the toe really are.
fn triangle(statue: Statue) -> List<Spot> {
  heading = pi / 2.0 + F64(Int(statue.facing)) * pi / 3.0
  left = spot(statue.left)
  [left] + [heading - pi / 2.0, heading - pi / 6.0].map(angle => Spot {
    x: left.x + F64(statue.width) * angle.cos(),
    y: left.y + F64(statue.width) * angle.sin(),
  })
}

fn is_inside(at: Spot, corners: [Spot]) -> Bool {
  [0, 1, 2].all(i => {
    (from, to) = (corners[i], corners[(i + 1) % 3])
    (to.x - from.x) * (at.y - from.y) - (to.y - from.y) * (at.x - from.x) >= -1e-9
  })
}

fn Spot.turned_about(self, center: Spot, angle: F64) -> Spot {
  (x, y) = (@x - center.x, @y - center.y)
  Spot {
    x: center.x + x * angle.cos() - y * angle.sin(),
    y: center.y + x * angle.sin() + y * angle.cos(),
  }
}

test "a base covers just the grid points that are really under it" (facing: Facing, width: Width) {
  statue = Statue { left: Point { q: 1, r: -2 }, facing, width }
  for q in -7..=7 {
    for r in -7..=7 {
      point = Point { q, r }
      expect statue.covers(point) == is_inside(spot(point), triangle(statue))
    }
  }
}

test "a pull takes each corner a sixth of a real circle round the pivot" (
  facing: Facing,
  width: Width,
  side: Side,
) {
  statue = Statue { left: Point { q: 1, r: -2 }, facing, width }
  corners = triangle(statue)
  (pivot, angle) = if side == :left { (corners[0], pi / 3.0) } else { (corners[1], -pi / 3.0) }
  moved = statue.pivoted(side)
  for i, point in [moved.corner(:left), moved.corner(:right), moved.toe()] {
    expected = corners[i].turned_about(pivot, angle)
    expect (spot(point).x - expected.x).hypot(spot(point).y - expected.y) < 1e-9
  }
}

// The ground that a turning base passes over is a third of a disc, centered on the pivot.
data Fan { center: Spot, radius: F64, middle_angle: F64 }

fn fan(statue: Statue, side: Side) -> Fan {
  heading = pi / 2.0 + F64(Int(statue.facing)) * pi / 3.0
  middle_angle = if side == :left { heading - pi / 6.0 } else { heading + pi / 6.0 }
  Fan { center: spot(statue.corner(side)), radius: F64(statue.width), middle_angle }
}

fn Fan.holds(self, at: Spot) -> Bool {
  (x, y) = (at.x - @center.x, at.y - @center.y)
  along = x * @middle_angle.cos() + y * @middle_angle.sin()
  x.hypot(y) <= @radius + 1e-9 and along >= x.hypot(y) / 2.0 - 1e-9
}

// Spots all round the fan's edge, close together.
fn Fan.outline(self) -> List<Spot> {
  var spots = List<Spot>()
  for step in 0..=60 {
    part = F64(step) / 60.0
    for (reach, turn) in [(part, -1.0), (part, 1.0), (1.0, 2.0 * part - 1.0)] {
      angle = @middle_angle + turn * pi / 3.0
      spots.push(Spot {
        x: @center.x + reach * @radius * angle.cos(),
        y: @center.y + reach * @radius * angle.sin(),
      })
    }
  }

  spots
}

test "a swing has just the grid points that the base really passes over" {
  for facing in Facing.all {
    for width in 1..=3 {
      statue = Statue { left: origin, facing, width }
      for side in Side.all {
        for q in -7..=7 {
          for r in -7..=7 {
            point = Point { q, r }
            expect statue.swing(side).has(point) == fan(statue, side).holds(spot(point))
          }
        }
      }
    }
  }
}

test "two swings share a grid point exactly when their true arcs touch" {
  for side in Side.all {
    for (width, other_width) in [(1, 1), (1, 2), (1, 3), (2, 2), (2, 3), (3, 3)] {
      statue = Statue { left: origin, facing: :north, width }
      for facing in Facing.all {
        for q in -9..=9 {
          for r in -9..=9 {
            other = Statue { left: Point { q, r }, facing, width: other_width }
            wider = fan(other, side)
            expect statue.swing(side).any(point => other.sweeps(side, point))
              == fan(statue, side).outline().any(at => wider.holds(at))
          }
        }
      }
    }
  }
}
