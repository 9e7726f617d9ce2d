// What the editor draws in place of the ropes' marks.
import math { tau }
import ../rules/board { Ground }
import ../rules/grid { Point }
import ./brush { Brush }
import ./color { hex, ink }
import ./space { around, place_of }

pub data Sketch { cursor: Point? }

const gold = hex(0xffd34d)

// A dot shows each point that something can be put on.
pub fn draw_points(brush: Brush, ground: Ground) {
  for point in ground {
    brush.disc(place_of(point), 0.055, brush.palette.earth * 0.68)
  }
}

pub fn Sketch.draw(self, brush: Brush) {
  center = place_of(@cursor else return)
  rim = List.filled_by(24, i => center + around(F64(i) * tau / 24.0, 0.36))
  brush.outline(rim, ink, 0.13, opacity: 0.7)
  brush.outline(rim, gold, 0.07)
}
