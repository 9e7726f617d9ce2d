// The tools that figure.stet carves with. They work in a statue's own coordinates.
import ../rules/statue { Width }
import ./color { Color, hex }
import ./solid { Solid, face, loft }
import ./space { Vector }

// The model is about one and a half units tall. `size` stretches it for one figure.
pub data Carver { size: Vector, stone: Color }

pub fn Carver.new(width: Width) -> Carver {
  match width {
    1 => Carver { size: Vector { x: 0.95, y: 0.95, z: 0.95 }, stone: hex(0xd08a62) }
    2 => Carver { size: Vector { x: 1.55, y: 1.55, z: 1.45 }, stone: hex(0xaebbb4) }
    3 => Carver { size: Vector { x: 2.15, y: 2.1, z: 1.7 }, stone: hex(0xa89aa0) }
  }
}

pub const plinth_height = 0.13

pub fn Carver.at(self, x: F64, y: F64, z: F64) -> Vector {
  Vector { x: x * @size.x, y: y * @size.y, z: z * @size.z + plinth_height }
}

// A level cut through a block, which is centered from side to side on `x`.
pub data Cut { z: F64, half_width: F64, back: F64, front: F64, x: F64 = 0.0 }

pub fn cut(z: F64, half_width: F64, back: F64, front: F64, x: F64 = 0.0) -> Cut {
  Cut { z, half_width, back, front, x }
}

// A block whose corners are beveled by some part of its half width.
pub fn Carver.block(self, cuts: [Cut], bevel: F64, color: Color) -> Solid {
  rings = cuts.map(it => {
    (wide, edge) = (it.half_width, it.half_width * bevel)
    half = [
      (wide - edge, it.front),
      (wide, it.front - edge),
      (wide, it.back + edge),
      (wide - edge, it.back),
    ]
    half.map(((x, y)) => @at(it.x + x, y, it.z))
      + half.reversed().map(((x, y)) => @at(it.x - x, y, it.z))
  })

  loft(rings, color)
}

// A flat patch of color, which looks away from the middle of the figure.
pub fn Carver.patch(self, corners: [(F64, F64, F64)], color: Color) -> Solid {
  places = corners.map(((x, y, z)) => @at(x, y, z))
  Solid { faces: [face(places, Vector { z: places[0].z }, color)] }
}

// A level line that's cut into the front or the back.
pub fn Carver.groove(self, from_x: F64, to_x: F64, y: F64, z: F64) -> Solid {
  top = z + 0.025
  @patch([(from_x, y, z), (to_x, y, z), (to_x, y, top), (from_x, y, top)], @stone * 0.7)
}
