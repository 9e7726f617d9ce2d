// The carving of the three stone figures. Each is the same model at its own size.
import math { tau }
import ../rules/grid { Side }
import ../rules/statue { Width }
import ./brush { Brush }
import ./color { Color, hex, ink, of_rope, white }
import ./solid { Solid, face, loft }
import ./space { Vector, around }
import ./stance { Stance, own_base, own_corner }

pub table name(width: Width) -> Str {
  1 => "Child"
  2 => "Watcher"
  3 => "Elder"
}

// The model is about one and a half units tall. `size` stretches it for one figure.
data Carver { size: Vector, stone: Color }

fn carver_for(width: Width) -> Carver {
  match width {
    1 => Carver { size: Vector { x: 0.95, y: 0.95, z: 0.95 }, stone: hex(0xd08a62) }
    2 => Carver { size: Vector { x: 1.55, y: 1.55, z: 1.45 }, stone: hex(0xaebbb4) }
    3 => Carver { size: Vector { x: 2.15, y: 2.1, z: 1.7 }, stone: hex(0xa89aa0) }
  }
}

const plinth_height = 0.13

fn Carver.at(self, x: F64, y: F64, z: F64) -> Vector {
  Vector { x: x * @size.x, y: y * @size.y, z: z * @size.z + plinth_height }
}

// A level cut through a block, which is centered from side to side on `x`.
data Cut { z: F64, half_width: F64, back: F64, front: F64, x: F64 = 0.0 }

fn cut(z: F64, half_width: F64, back: F64, front: F64, x: F64 = 0.0) -> Cut {
  Cut { z, half_width, back, front, x }
}

// A block whose corners are beveled by some part of its half width.
fn Carver.block(self, cuts: [Cut], bevel: F64, color: Color) -> Solid {
  rings = cuts.map(it => {
    (wide, edge) = (it.half_width, it.half_width * bevel)
    half = [
      (wide - edge, it.front),
      (wide, it.front - edge),
      (wide, it.back + edge),
      (wide - edge, it.back),
    ]
    half.map(((x, y)) => @at(it.x + x, y, it.z))
      + half.reversed().map(((x, y)) => @at(it.x - x, y, it.z))
  })

  loft(rings, color)
}

// A flat patch of color, which looks away from the middle of the figure.
fn Carver.patch(self, corners: [(F64, F64, F64)], color: Color) -> Solid {
  places = corners.map(((x, y, z)) => @at(x, y, z))
  Solid { faces: [face(places, Vector { z: places[0].z }, color)] }
}

// Each pivot corner has a peg in its rope's color, and a stripe that runs from there to the toe.
fn Carver.plinth(self, width: Width) -> List<Solid> {
  base = own_base(width)
  top = base.map(corner => corner * (1.0 - 0.12 / F64(width)) + Vector { z: plinth_height })
  var parts: List<Solid> = [loft([base, top], @stone * 0.9)]
  for side in Side.all {
    (corner, other) = (top[Int(side)], top[1 - Int(side)])
    stripe = [corner, top[2], corner + (other - corner).unit() * (0.1 + 0.05 * F64(width))]
    parts.push(Solid { faces: [face(stripe, Vector {}, of_rope(side) * 1.15)] })
  }

  for side in Side.all {
    rim = List.filled_by(8, i => own_corner(width, side) + around(F64(i) * tau / 8.0, 0.1))
    parts.push(
      loft([rim, rim.map(it => it + Vector { z: plinth_height * 1.3 })], of_rope(side) * 1.2)
    )
  }

  parts
}

fn Carver.torso(self) -> List<Solid> {
  torso = [
    cut(0.0, 0.27, -0.2, 0.25), cut(0.26, 0.3, -0.2, 0.26), cut(0.52, 0.29, -0.18, 0.16),
    cut(0.62, 0.17, -0.13, 0.11),
  ]
  var parts: List<Solid> = [@block(torso, 0.42, @stone)]

  // Long fingers meet over the belly, and a belt crosses the back.
  for way in [-1.0, 1.0] {
    for z in [0.09, 0.15, 0.21] {
      (near, far) = (way * 0.03, way * 0.16)
      parts.push(
        @patch(
          [(near, 0.26, z), (far, 0.26, z), (far, 0.26, z + 0.02), (near, 0.26, z + 0.02)],
          @stone * 0.7,
        )
      )
    }
  }

  for z in [0.14, 0.21] {
    parts.push(
      @patch(
        [(-0.16, -0.2, z), (0.16, -0.2, z), (0.16, -0.2, z + 0.03), (-0.16, -0.2, z + 0.03)],
        @stone * 0.7,
      )
    )
  }

  parts
}

fn Carver.head(self) -> Solid {
  @block(
    [
      cut(0.58, 0.17, -0.1, 0.25), cut(0.68, 0.21, -0.14, 0.26), cut(1.36, 0.21, -0.16, 0.16),
      cut(1.44, 0.17, -0.12, 0.13),
    ],
    0.2,
    @stone,
  )
}

// Something that juts out from the side of the head that faces `outward`.
data Feature { outward: Vector, solid: Solid }

// These go from the chin up, so that each overhangs the one before.
fn Carver.features(self, is_awake: Bool) -> List<Feature> {
  var on_face: List<Solid> = [
    @block([cut(0.72, 0.1, 0.25, 0.27), cut(0.755, 0.125, 0.24, 0.3)], 0.1, @stone * 0.92),
    @block([cut(0.755, 0.12, 0.24, 0.305), cut(0.775, 0.12, 0.24, 0.305)], 0.1, @stone * 0.45),
    @block([cut(0.775, 0.125, 0.24, 0.31), cut(0.81, 0.1, 0.23, 0.26)], 0.1, @stone),
  ]

  for way in [-1.0, 1.0] { on_face.append(@eye(way, is_awake)) }
  on_face.push(
    @block([cut(0.88, 0.085, 0.22, 0.35), cut(1.22, 0.03, 0.17, 0.22)], 0.35, @stone * 1.06)
  )
  on_face.push(@block([cut(1.21, 0.2, 0.17, 0.235), cut(1.29, 0.19, 0.16, 0.2)], 0.08, @stone))

  ears = [-1.0, 1.0].map(way => {
    cuts = [
      cut(0.84, 0.018, -0.02, 0.04, x: way * 0.228),
      cut(1.24, 0.026, -0.07, 0.04, x: way * 0.236),
    ]
    Feature { outward: Vector { x: way }, solid: @block(cuts, 0.4, @stone * 0.95) }
  })

  ears + on_face.map(solid => Feature { outward: Vector { y: 1.0, z: 0.15 }, solid })
}

// The sockets are empty until a statue is home. Then it's given eyes of white coral.
fn Carver.eye(self, way: F64, is_awake: Bool) -> List<Solid> {
  socket =
    @eye_patch(way, [(0.03, 1.22), (0.175, 1.22), (0.165, 1.08), (0.05, 1.05)], @stone * 0.42)
  if not is_awake { return [socket] }
  [
    socket,
    @eye_patch(
      way,
      [(0.04, 1.12), (0.075, 1.18), (0.14, 1.18), (0.175, 1.125), (0.14, 1.07), (0.075, 1.07)],
      white * 1.5,
    ),
    @eye_patch(way, [(0.085, 1.16), (0.13, 1.16), (0.13, 1.09), (0.085, 1.09)], ink),
  ]
}

fn Carver.eye_patch(self, way: F64, outline: [(F64, F64)], color: Color) -> Solid {
  @patch(outline.map(((x, z)) => (way * x, 0.36 - 0.147 * z, z)), color)
}

// Only the Elder wears a topknot of red stone.
fn Carver.topknot(self, width: Width) -> List<Solid> {
  if width < 3 { return [] }
  [
    @block([cut(1.44, 0.2, -0.19, 0.19), cut(1.62, 0.22, -0.21, 0.21)], 0.58, hex(0xb5573f)),
    @block([cut(1.62, 0.09, -0.09, 0.09), cut(1.68, 0.08, -0.08, 0.08)], 0.58, hex(0xb5573f)),
  ]
}

// Where a rope that comes from some place meets the figure's neck.
pub fn rope_hold(stance: Stance, from: Vector) -> Vector {
  carver = carver_for(stance.width)
  neck = stance.place(carver.at(0.0, 0.0, 0.58))
  neck + (from - neck).unit() * (0.21 * carver.size.x)
}

// A figure in its own coordinates.
pub data Figure { body: List<Solid>, head: Solid, features: List<Feature>, topknot: List<Solid> }

pub fn Figure.new(width: Width, is_awake: Bool) -> Figure {
  carver = carver_for(width)
  Figure {
    body: carver.plinth(width) + carver.torso(),
    head: carver.head(),
    features: carver.features(is_awake),
    topknot: carver.topknot(width),
  }
}

// The figure's blocks in the scene, in the order to draw them. The viewer is always above, so
// that's from the bottom up, with the head in front of any feature on its far side.
pub fn Figure.blocks(self, stance: Stance, brush: Brush) -> List<Solid> {
  var far = List<Solid>(), near = List<Solid>()
  for feature in @features {
    edit group = if brush.camera.sees(stance.direction(feature.outward)) { near } else { far }
    group.push(feature.solid)
  }

  (@body + far + [@head] + near + @topknot).map(solid => stance.solid(solid))
}
