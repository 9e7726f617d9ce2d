// Draws shapes that are given in the scene's coordinates. Widths and radii are in grid steps.
import browser
import math { tau }
import ./camera { Camera }
import ./color { Color, Palette, white }
import ./space { Vector }

pub data Brush { pen: CanvasRenderingContext2D, camera: Camera, palette: Palette }

// Adds a line through some places to the pen's path.
pub fn Brush.trace(self, places: [Vector]) {
  for i, place in places {
    pixel = @camera.project(place)
    if i == 0 { @pen.move_to(pixel.x, pixel.y) } else { @pen.line_to(pixel.x, pixel.y) }
  }
}

pub fn Brush.fill_path(self, color: Color, opacity: F64 = 1.0) {
  @pen.fill_style = color.css(opacity: opacity)
  @pen.fill()
}

pub fn Brush.stroke_path(self, color: Color, width: F64, opacity: F64 = 1.0) {
  @pen.stroke_style = color.css(opacity: opacity)
  @pen.line_width = width * @camera.scale
  @pen.stroke()
}

pub fn Brush.fill(self, corners: [Vector], color: Color, opacity: F64 = 1.0) {
  @pen.begin_path()
  @trace(corners)
  @fill_path(color, opacity: opacity)
}

pub fn Brush.line(self, places: [Vector], color: Color, width: F64, opacity: F64 = 1.0) {
  @pen.begin_path()
  @trace(places)
  @stroke_path(color, width, opacity: opacity)
}

pub fn Brush.outline(self, corners: [Vector], color: Color, width: F64, opacity: F64 = 1.0) {
  @pen.begin_path()
  @trace(corners)
  @pen.close_path()
  @stroke_path(color, width, opacity: opacity)
}

// A circle that lies flat on the ground.
pub fn Brush.disc(self, center: Vector, radius: F64, color: Color, opacity: F64 = 1.0) {
  pixel = @camera.project(center)
  across = radius * @camera.scale
  @pen.begin_path()
  @pen.ellipse(pixel.x, pixel.y, across, across * @camera.depth, 0, 0, tau)
  @fill_path(color, opacity: opacity)
}

// A circle that faces the viewer.
pub fn Brush.ball(self, center: Vector, radius: F64, color: Color, opacity: F64 = 1.0) {
  pixel = @camera.project(center)
  @pen.begin_path()
  @pen.arc(pixel.x, pixel.y, radius * @camera.scale, 0, tau)
  @fill_path(color, opacity: opacity)
}

// Any lines that `draw` makes are dashed.
pub fn Brush.dashed(self, length: F64, draw: fn()) {
  @pen.set_line_dash([length * @camera.scale])
  draw()
  @pen.set_line_dash(List<F64>())
}

// Whatever `draw` makes shows only inside some shapes, which must all be wound the same way.
pub fn Brush.within(self, shapes: [List<Vector>], draw: fn()) {
  @pen.save()
  @pen.begin_path()
  for corners in shapes { @trace(corners) }
  @pen.clip()
  draw()
  @pen.restore()
}

// `halo` is the width of a white line that goes round the letters, under their edges.
pub fn Brush.label(self, text: Str, center: Vector, size: F64, color: Color, halo: F64? = none) {
  pixel = @camera.project(center)
  @pen.font = "bold {(size * @camera.scale).to_fixed(1)}px system-ui, sans-serif"
  @pen.text_align = :center
  @pen.text_baseline = :middle
  if halo is some(width) {
    @pen.stroke_style = white.css()
    @pen.line_width = width * @camera.scale
    @pen.stroke_text(text, pixel.x, pixel.y)
  }

  @pen.fill_style = color.css()
  @pen.fill_text(text, pixel.x, pixel.y)
}
