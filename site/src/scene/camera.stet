// The view from inland. It has no perspective, so a stride looks the same in every row.
import ./space { Bounds, Pixel, Vector, mix }

pub data Camera {
  width: F64,
  height: F64,
  origin: Pixel,
  scale: F64,  // Pixels to a grid step.
  depth: F64,  // How much a step to the south moves a thing down the screen.
  rise: F64,   // How much a step upward moves it up the screen.
}

// Fits the open ground into the canvas, below the pixels along its top that the page's header lies
// over. `overhead` goes from 0, for the usual view, to 1.
pub fn Camera.fitting(
  ground: Bounds,
  width: F64,
  height: F64,
  header_height: F64,
  overhead: F64,
) -> Camera {
  // A tall screen has room for a steeper view, in which the statues hide less.
  is_tall = height > width
  depth = mix(if is_tall { 0.9 } else { 0.7 }, 1.0, overhead)
  rise = mix(0.88, 0.24, overhead)

  // The ring's rocks stand a step beyond the ground, and need room for their own width too.
  beside = if is_tall { 1.45 } else { 2.4 }
  above = mix(3.0, 1.2, overhead)
  below = if is_tall { 2.4 } else { 1.35 }

  room = max(height - header_height, 1.0)
  tallness = above + (ground.south - ground.north) * depth + below
  scale = min(width / (ground.east - ground.west + 2.0 * beside), room / tallness)
  top = header_height + (room - tallness * scale) * 0.6
  origin = Pixel {
    x: width / 2.0 - ground.center_x() * scale,
    y: top + (above - ground.north * depth) * scale,
  }

  Camera { width, height, origin, scale, depth, rise }
}

pub fn Camera.is_tall(self) -> Bool { @height > @width }

pub fn Camera.project(self, place: Vector) -> Pixel {
  @origin + Pixel { x: place.x, y: place.y * @depth - place.z * @rise } * @scale
}

// The place on the ground that a pixel shows.
pub fn Camera.ground_at(self, pixel: Pixel) -> Vector {
  offset = (pixel - @origin) / @scale
  Vector { x: offset.x, y: offset.y / @depth }
}

// Whether a surface that faces this way is turned toward the viewer.
pub fn Camera.sees(self, normal: Vector) -> Bool { normal.y * @rise + normal.z * @depth > 0.0 }
