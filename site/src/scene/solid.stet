// Convex blocks of stone. No face of one can hide another, so they need no sorting.
import browser
import ./brush { Brush }
import ./color { Color }
import ./space { Vector, middle }

pub data Face { corners: List<Vector>, normal: Vector, color: Color }
pub data Solid { faces: List<Face> }

// Stretches a skin over some rings, which go from the bottom up and have equally many corners.
pub fn loft(rings: [List<Vector>], color: Color) -> Solid {
  inside = middle(rings.map(ring => middle(ring)))
  var faces: List<Face> = [face(rings[0], inside, color)]
  for level in 1..rings.size {
    (low, high) = (rings[level - 1], rings[level])
    for i in 0..low.size {
      next = (i + 1) % low.size
      faces.push(face([low[i], low[next], high[next], high[i]], inside, color))
    }
  }

  faces.push(face(rings[rings.size - 1], inside, color))
  Solid { faces }
}

// A face that looks away from `inside`. Its corners are always wound the same way about its normal.
pub fn face(corners: [Vector], inside: Vector, color: Color) -> Face {
  var area = Vector {}
  for i, corner in corners { area += corner.cross(corners[(i + 1) % corners.size]) }
  if area.dot(middle(corners) - inside) >= 0.0 {
    Face { corners, normal: area.unit(), color }
  } else {
    Face { corners: corners.reversed(), normal: area.unit() * -1.0, color }
  }
}

pub fn draw_with_shadows(brush: Brush, solids: [Solid]) {
  draw_shadows(brush, solids)
  for solid in solids { solid.draw(brush) }
}

// The faces that are turned toward the viewer, which together hide all that the solids do.
pub fn silhouette(brush: Brush, solids: [Solid]) -> List<List<Vector>> {
  solids.flat_map(
    solid => solid.faces.filter(it => brush.camera.sees(it.normal)).map(it => it.corners)
  )
}

pub fn Solid.draw(self, brush: Brush) {
  for face in @faces {
    if not brush.camera.sees(face.normal) { continue }
    color = brush.palette.lit(face.color, face.normal)
    brush.fill(face.corners, color)

    // The stroke covers the hairline that smoothing leaves between two faces.
    brush.stroke_path(color, 0.012)
  }
}

// The shadows are filled as one shape, so that they're no darker where they overlap.
fn draw_shadows(brush: Brush, solids: [Solid]) {
  sun = brush.palette.toward_sun
  brush.pen.begin_path()
  for solid in solids {
    for face in solid.faces {
      if face.normal.dot(sun) <= 0.0 { continue }
      brush.trace(face.corners.map(corner => corner - sun * (corner.z / sun.z)))
    }
  }

  brush.fill_path(brush.palette.shade * 0.35, opacity: 0.24)
}
