// What the editor draws in place of the ropes' marks, and which piece a press lands on.
import browser
import math { tau }
import ../rules/board { Ground }
import ../rules/grid { Point }
import ../rules/layout { Kind, Layout, Piece }
import ../rules/statue { Statue }
import ./brush { Brush }
import ./camera { Camera }
import ./carver { Carver }
import ./color { Color, hex, ink }
import ./figure { Figure }
import ./space { Pixel, Vector, around, base_of, middle, nearest_point, place_of }
import ./stance { Stance }

// A piece as it would stand if it were put down.
pub data Ghost { kind: Kind, base: Statue, fits: Bool }

pub data Sketch { cursor: Point?, chosen: Statue?, ghost: Ghost? }

const gold = hex(0xffd34d)

// A dot shows each point that something can be put on.
pub fn draw_points(brush: Brush, ground: Ground) {
  for point in ground {
    brush.disc(place_of(point), 0.055, brush.palette.earth * 0.68)
  }
}

pub fn Sketch.draw(self, brush: Brush) {
  if @chosen is some(base) { highlight(brush, base_of(base), gold) }
  if @ghost is some(ghost) and ghost.base != @chosen { ghost.draw(brush) }
  if @cursor is some(point) {
    center = place_of(point)
    highlight(brush, List.filled_by(24, i => center + around(F64(i) * tau / 24.0, 0.34)), gold)
  }
}

fn highlight(brush: Brush, corners: [Vector], color: Color) {
  brush.outline(corners, ink, 0.13, opacity: 0.7)
  brush.outline(corners, color, 0.07)
}

fn Ghost.draw(self, brush: Brush) {
  color = if @fits { hex(0x8ff0a4) } else { hex(0xff5c47) }
  brush.fill(base_of(@base), color, opacity: 0.45)
  highlight(brush, base_of(@base), color)
  if @kind == :platform { return }

  brush.pen.global_alpha = 0.45
  for block in Figure(@base.width, false).blocks(Stance(@base), brush) { block.draw(brush) }
  brush.pen.global_alpha = 1.0
}

// The statue whose figure is nearest the viewer at a pixel, or else the piece on the ground there.
pub fn piece_under(pixel: Pixel, camera: Camera, layout: Layout) -> Piece? {
  figures = layout.pieces().filter(piece => {
    piece.kind == :statue and is_on_figure(pixel, camera, layout.base(piece))
  })

  figures.max_by(piece => middle(base_of(layout.base(piece))).y)
    else layout.piece_at(nearest_point(camera.ground_at(pixel)))
}

// A figure is taken to be a pillar, as wide as its shoulders and as tall as its crown.
fn is_on_figure(pixel: Pixel, camera: Camera, statue: Statue) -> Bool {
  (foot, size) = (middle(base_of(statue)), Carver(statue.width).size)
  low = camera.project(foot + Vector { x: -0.3 * size.x })
  high = camera.project(foot + Vector { x: 0.3 * size.x, y: -0.2 * size.y, z: 1.6 * size.z })
  low.x <= pixel.x <= high.x and high.y <= pixel.y <= low.y
}
