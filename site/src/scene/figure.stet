// The carving of the three stone figures. Each is the same model at its own size.
import math { tau }
import ../rules/grid { Side }
import ../rules/statue { Width }
import ./brush { Brush }
import ./carver { Carver, cut, plinth_height }
import ./color { Color, hex, ink, of_rope, white }
import ./solid { Solid, face, loft }
import ./space { Vector, around }
import ./stance { Stance, own_base, own_corner }

pub table name(width: Width) -> Str {
  1 => "Child"
  2 => "Watcher"
  3 => "Elder"
}

// A stripe in each rope's color runs from its pivot corner to the toe.
fn plinth(carver: Carver, width: Width) -> List<Solid> {
  base = own_base(width)
  top = base.map(corner => corner * (1.0 - 0.12 / F64(width)) + Vector { z: plinth_height })
  var parts: List<Solid> = [loft([base, top], carver.stone * 0.9)]
  for side in Side.all {
    (corner, other) = (top[Int(side)], top[1 - Int(side)])
    stripe = [corner, top[2], corner + (other - corner).unit() * (0.1 + 0.05 * F64(width))]
    parts.push(Solid { faces: [face(stripe, Vector {}, of_rope(side) * 1.15)] })
  }

  parts
}

pub fn pegs(width: Width) -> List<Solid> {
  Side.all.map(side => {
    rim = List.filled_by(8, i => own_corner(width, side) + around(F64(i) * tau / 8.0, 0.1))
    loft([rim, rim.map(it => it + Vector { z: plinth_height * 1.3 })], of_rope(side) * 1.2)
  })
}

// Long fingers meet over the belly, and a belt crosses the back.
fn torso(carver: Carver) -> List<Solid> {
  (hips, belly) = (cut(0.0, 0.27, -0.2, 0.25), cut(0.26, 0.3, -0.2, 0.26))
  (shoulders, neck) = (cut(0.52, 0.29, -0.18, 0.16), cut(0.62, 0.17, -0.13, 0.11))
  var parts: List<Solid> = [carver.block([hips, belly, shoulders, neck], 0.42, carver.stone)]
  for way in [-1.0, 1.0] {
    for z in [0.09, 0.15, 0.21] { parts.push(carver.groove(way * 0.03, way * 0.16, 0.26, z)) }
  }

  for z in [0.14, 0.21] { parts.push(carver.groove(-0.16, 0.16, -0.2, z)) }
  parts
}

fn head(carver: Carver) -> Solid {
  (chin, jaw) = (cut(0.58, 0.17, -0.1, 0.25), cut(0.68, 0.21, -0.14, 0.26))
  (forehead, crown) = (cut(1.36, 0.21, -0.16, 0.16), cut(1.44, 0.17, -0.12, 0.13))
  carver.block([chin, jaw, forehead, crown], 0.2, carver.stone)
}

// Something that juts out from the side of the head that faces `outward`.
data Feature { outward: Vector, solid: Solid }

fn features(carver: Carver, is_awake: Bool) -> List<Feature> {
  stone = carver.stone
  nose = carver.block([cut(0.88, 0.085, 0.22, 0.35), cut(1.22, 0.03, 0.17, 0.22)], 0.35, stone)
  brow = carver.block([cut(1.21, 0.2, 0.17, 0.235), cut(1.29, 0.19, 0.16, 0.2)], 0.08, stone)

  // These go from the chin up, so that each overhangs the one before.
  on_face = lips(carver) + eye(carver, -1.0, is_awake) + eye(carver, 1.0, is_awake) + [nose, brow]
  on_face.map(solid => Feature { outward: Vector { y: 1.0, z: 0.15 }, solid })
    + [-1.0, 1.0].map(way => Feature { outward: Vector { x: way }, solid: ear(carver, way) })
}

fn lips(carver: Carver) -> List<Solid> {
  (lower, upper) = (cut(0.755, 0.125, 0.24, 0.3), cut(0.775, 0.125, 0.24, 0.31))
  [
    carver.block([cut(0.72, 0.1, 0.25, 0.27), lower], 0.1, carver.stone * 0.92),
    carver.block([lower, upper], 0.1, carver.stone * 0.45),
    carver.block([upper, cut(0.81, 0.1, 0.23, 0.26)], 0.1, carver.stone),
  ]
}

// `way` is -1 on the figure's left, and 1 on its right.
fn ear(carver: Carver, way: F64) -> Solid {
  lobe = cut(0.84, 0.018, -0.02, 0.04, x: way * 0.228)
  tip = cut(1.24, 0.026, -0.07, 0.04, x: way * 0.236)
  carver.block([lobe, tip], 0.4, carver.stone * 0.95)
}

// The sockets are empty until a statue is home. Then it's given eyes of white coral.
fn eye(carver: Carver, way: F64, is_awake: Bool) -> List<Solid> {
  socket = [(0.03, 1.22), (0.175, 1.22), (0.165, 1.08), (0.05, 1.05)]
  coral = [(0.04, 1.12), (0.075, 1.18), (0.14, 1.18), (0.175, 1.125), (0.14, 1.07), (0.075, 1.07)]
  pupil = [(0.085, 1.16), (0.13, 1.16), (0.13, 1.09), (0.085, 1.09)]
  var parts: List<Solid> = [eye_patch(carver, way, socket, carver.stone * 0.42)]
  if is_awake {
    parts.push(eye_patch(carver, way, coral, white * 1.5))
    parts.push(eye_patch(carver, way, pupil, ink))
  }

  parts
}

// The outline is given across and up, and is laid on the slope of the face.
fn eye_patch(carver: Carver, way: F64, outline: [(F64, F64)], color: Color) -> Solid {
  carver.patch(outline.map(((x, z)) => (way * x, 0.36 - 0.147 * z, z)), color)
}

// Only the Elder wears a topknot of red stone.
fn topknot(carver: Carver, width: Width) -> List<Solid> {
  if width < 3 { return [] }
  [
    carver.block([cut(1.44, 0.2, -0.19, 0.19), cut(1.62, 0.22, -0.21, 0.21)], 0.58, hex(0xb5573f)),
    carver.block([cut(1.62, 0.09, -0.09, 0.09), cut(1.68, 0.08, -0.08, 0.08)], 0.58, hex(0xb5573f)),
  ]
}

// Where a rope that comes from some place meets the figure's neck.
pub fn rope_hold(stance: Stance, from: Vector) -> Vector {
  carver = Carver(stance.width)
  neck = stance.place(carver.at(0.0, 0.0, 0.58))
  neck + (from - neck).unit() * (0.21 * carver.size.x)
}

// A figure in its own coordinates.
pub data Figure { body: List<Solid>, head: Solid, features: List<Feature>, topknot: List<Solid> }

pub fn Figure.new(width: Width, is_awake: Bool) -> Figure {
  carver = Carver(width)
  Figure {
    body: plinth(carver, width) + pegs(width) + torso(carver),
    head: head(carver),
    features: features(carver, is_awake),
    topknot: topknot(carver, width),
  }
}

// The figure's blocks in the scene, in the order to draw them. The viewer is always above, so
// that's from the bottom up, with the head in front of any feature on its far side.
pub fn Figure.blocks(self, stance: Stance, brush: Brush) -> List<Solid> {
  var far = List<Solid>(), near = List<Solid>()
  for feature in @features {
    edit group = if brush.camera.sees(stance.direction(feature.outward)) { near } else { far }
    group.push(feature.solid)
  }

  (@body + far + [@head] + near + @topknot).map(solid => stance.solid(solid))
}
