// The land round the field: its beach, its grass and its palms.
import browser
import math { pi }
import random
import ./brush { Brush }
import ./color { Color, hex, white }
import ./space { Bounds, Pixel, Vector, around }

// How far south the top of the beach is. The coast curves back on both sides of the field.
fn coast_y(field: Bounds, x: F64) -> F64 {
  beyond = max((x - field.center_x()).abs() - (field.east - field.west) / 2.0 + 0.7, 0.0)
  curve = 3.4 * beyond * beyond / (beyond * beyond + 11.0)
  field.north - 1.6 + curve + 0.08 * (x * 1.3).sin() + 0.04 * (x * 2.9 + 1.0).sin()
}

// Fills from a line that runs some way out from the top of the beach, down to `south`.
fn fill_land(brush: Brush, field: Bounds, out: F64, south: F64, color: Color, opacity: F64 = 1.0) {
  reach = brush.camera.width / brush.camera.scale / 2.0 + 1.0
  coast = List.filled_by(101, i => {
    x = field.center_x() + reach * (F64(i) / 50.0 - 1.0)
    Vector { x, y: coast_y(field, x) - out * (1.0 + 0.12 * (x * 1.9 + out * 5.0).sin()) }
  })

  inland = [Vector { x: coast[100].x, y: south }, Vector { x: coast[0].x, y: south }]
  brush.fill(coast + inland, color, opacity: opacity)
}

pub fn draw_beach(brush: Brush, field: Bounds, seconds: F64) {
  palette = brush.palette
  south = field.north + 2.2  // The grass covers all that's beyond this.
  surf = (seconds * 0.8).sin()
  fill_land(brush, field, 0.95 - 0.1 * surf, south, white, opacity: 0.18)
  fill_land(brush, field, 0.6 + 0.06 * surf, south, white, opacity: 0.8)
  fill_land(brush, field, 0.44 + 0.04 * surf, south, palette.sand)
}

pub fn draw_grass(brush: Brush, field: Bounds) {
  var rng = random.new(11)
  grass = brush.palette.grass
  fill_land(
    brush,
    field,
    0.0,
    brush.camera.ground_at(Pixel { x: 0.0, y: brush.camera.height }).y,
    grass,
  )
  var tufts = List<Vector>()
  for i in 0..260 {
    x = field.center_x() + (rng.float() - 0.5) * 26.0
    place = Vector { x, y: coast_y(field, x) + 0.4 + rng.float() * 15.0 }
    if i % 8 == 0 {
      brush.disc(place + Vector { y: 1.2 }, 0.6 + 0.8 * rng.float(), grass * 0.9, opacity: 0.4)
    } else if i % 8 == 1 {
      brush.ball(place, 0.035, brush.palette.haze)
    } else {
      tufts.push(place)
    }
  }

  brush.pen.begin_path()
  for tuft in tufts {
    for lean in [-0.07, 0.0, 0.07] {
      brush.trace([
        tuft + Vector { x: lean * 0.4 },
        tuft + Vector { x: lean, z: 0.14 - lean.abs() * 0.5 },
      ])
    }
  }

  brush.stroke_path(grass * 0.76, 0.022)
}

// The palms stand off to the sides and lean away, so that they hide nothing in the field.
pub fn draw_palms(brush: Brush, field: Bounds) {
  for (out, south, height) in [
    (-1.5, 0.7, 1.9), (2.0, 1.5, 2.1), (-2.5, 2.2, 1.5), (3.6, 2.9, 1.5), (-4.4, 3.4, 2.0),
  ] {
    x = if out < 0.0 { field.west + out } else { field.east + out }
    bend = out.sign() * 0.35
    draw_palm(
      brush,
      Vector { x, y: max(field.north + south, coast_y(field, x) + 0.3) },
      height,
      bend,
    )
  }
}

fn draw_palm(brush: Brush, foot: Vector, height: F64, bend: F64) {
  palette = brush.palette
  trunk = List.filled_by(7, i => {
    part = F64(i) / 6.0
    foot + Vector { x: bend * part * part, z: height * part }
  })

  brush.disc(foot + Vector { x: bend * 0.4 }, 0.45, palette.shade * 0.35, opacity: 0.16)
  brush.line(trunk, palette.lit(hex(0x96704a), Vector { y: 1.0 }), 0.11)

  // The fronds at the back come first.
  for eighth in [2.0, 1.0, 3.0, 0.0, 4.0, 7.0, 5.0, 6.0] {
    angle = (eighth + 0.3 + bend) * pi / 4.0
    color = palette.lit(hex(0x3f8f45), (around(angle, 1.0) + Vector { z: 1.2 }).unit())
    brush.fill(frond(trunk[6], angle), color)
  }
}

fn frond(crown: Vector, angle: F64) -> List<Vector> {
  var near = List<Vector>(), far = List<Vector>()
  for i in 0..=6 {
    part = F64(i) / 6.0
    spine = crown + around(angle, 0.9 * part) + Vector { z: part * (0.7 - 0.95 * part) }
    edge = around(angle + pi / 2.0, 0.14 * (pi * part).sin())
    near.push(spine + edge)
    far.push(spine - edge)
  }

  near + far.reversed()
}
