// One statue: where its base is, and where a pull takes it.
import ./grid { Facing, Paces, Point, Side }

// Up to this width, two swings touch exactly when they share a grid point, so the rules need only
// look at grid points. statue.tests checks that against the true arcs.
pub type Width = Int where 1 <= it <= 3

// A base is a triangle with sides of `width` steps and its corners on grid points. The statue's own
// left and right corners are at the back, and the third corner, its toe, points the way it faces.
pub data Statue { left: Point, facing: Facing, width: Width }

pub fn Statue.corner(self, side: Side) -> Point {
  match side {
    :left => @left
    :right => @left.walk(@facing, Paces { across: @width, ahead: 0 })
  }
}

pub fn Statue.toe(self) -> Point { @left.walk(@facing, Paces { across: 0, ahead: @width }) }

// Where a pull leaves the statue, if nothing is in its way.
pub fn Statue.pivoted(self, side: Side) -> Statue {
  // The pivot corner stays on exactly the same grid point, and the statue turns toward the rope.
  claim result.corner(side) == @corner(side)
  claim result.facing == @facing.turned(side) and result.width == @width

  // It ends up within its swing, so a clear swing means that there's room to land.
  claim every point: Point {
    if result.covers(point) { @sweeps(side, point) }
  }

  facing = @facing.turned(side)
  left = match side {
    :left => @left
    :right => @corner(:right).walk(facing, Paces { across: -@width, ahead: 0 })
  }

  Statue { left, facing, width: @width }
}

// Whether the point is under the base, counting its edges and corners.
pub fn Statue.covers(self, point: Point) -> Bool {
  Paces { across, ahead } = @left.paces_to(point, @facing)
  across >= 0 and ahead >= 0 and across + ahead <= @width
}

// Whether the base is over the point at any time during a pull. Such points make a diamond, which
// is the triangle that the statue leaves and the one that it lands on.
pub fn Statue.sweeps(self, side: Side, point: Point) -> Bool {
  claim if @covers(point) { result }

  Paces { across, ahead } = @left.paces_to(point, @facing)
  sideways = if side == :left { across + ahead } else { across }
  0 <= ahead <= @width and 0 <= sideways <= @width
}

// Every point that the base is over during a pull.
pub fn Statue.swing(self, side: Side) -> List<Point> {
  claim every point: Point { result.has(point) == @sweeps(side, point) }

  var points = List<Point>()
  for ahead in 0..=@width {
    for sideways in 0..=@width {
      across = if side == :left { sideways - ahead } else { sideways }
      points.push(@left.walk(@facing, Paces { across, ahead }))
    }
  }

  points
}

// Every point under the base.
pub fn Statue.footprint(self) -> List<Point> {
  claim every point: Point { result.has(point) == @covers(point) }

  @swing(:left).filter(point => @covers(point))
}
