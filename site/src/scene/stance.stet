// How a statue stands at one instant, which may be partway through a pull.
import math { pi }
import ../rules/grid { Side }
import ../rules/statue { Statue, Width }
import ./solid { Face, Solid }
import ./space { Vector, around, place_of, row_gap }

// Everything is measured from the pivot corner, so no turn or lean can move that corner.
pub data Stance {
  pivot: Vector,
  side: Side,
  width: Width,
  right: Vector,
  forward: Vector,
  lean: F64,
}

// `turn` is the part of a pull's turn that has been made. `lean` is the angle by which the base is
// tipped up onto the pivot.
pub fn Stance.new(statue: Statue, side: Side = :left, turn: F64 = 0.0, lean: F64 = 0.0) -> Stance {
  sixths = F64(Int(statue.facing)) + (if side == :left { turn } else { -turn })
  Stance {
    pivot: place_of(statue.corner(side)),
    side,
    width: statue.width,
    right: around(sixths * pi / 3.0, 1.0),
    forward: around(sixths * pi / 3.0 + pi / 2.0, 1.0),
    lean,
  }
}

// A statue's own coordinates start at the middle of its base. There, x is to its right, y is
// forward and z is up.
pub fn own_corner(width: Width, side: Side) -> Vector {
  Vector { x: if side == :left { -0.5 } else { 0.5 }, y: -row_gap / 3.0 } * F64(width)
}

pub fn own_base(width: Width) -> List<Vector> {
  toe = Vector { y: F64(width) * row_gap * 2.0 / 3.0 }
  [own_corner(width, :left), own_corner(width, :right), toe]
}

// Turns a direction in the statue's own coordinates into one in the scene.
pub fn Stance.direction(self, own: Vector) -> Vector {
  roll = if @side == :left { @lean } else { -@lean }
  (sine, cosine) = (roll.sin(), roll.cos())
  @right * (own.x * cosine - own.z * sine)
    + @forward * own.y
    + Vector { z: own.x * sine + own.z * cosine }
}

pub fn Stance.place(self, own: Vector) -> Vector {
  @pivot + @direction(own - own_corner(@width, @side))
}

pub fn Stance.center(self) -> Vector { @place(Vector {}) }

pub fn Stance.solid(self, own: Solid) -> Solid {
  faces = own.faces.map(face => Face {
    corners: face.corners.map(corner => @place(corner)),
    normal: @direction(face.normal),
    color: face.color,
  })

  Solid { faces }
}
