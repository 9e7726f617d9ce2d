// The sky and the sea, which lie behind everything else.
import browser
import random
import ./brush { Brush }
import ./color { Color, white }
import ./space { Bounds, Vector }

// The horizon is drawn this many steps north of the field, though the camera has no perspective.
const sea_depth = 3.5

pub fn draw(brush: Brush, field: Bounds, seconds: F64) {
  horizon = Vector { x: field.center_x(), y: field.north - sea_depth }
  horizon_y = brush.camera.project(horizon).y
  palette = brush.palette
  fill_bands(brush, 0.0, horizon_y, palette.sky, palette.haze)
  draw_sun(brush, horizon)
  draw_clouds(brush, horizon, seconds)
  draw_islets(brush, horizon)

  shallows_y = brush.camera.project(Vector { y: field.north + 2.2 }).y
  fill_bands(brush, horizon_y, shallows_y, palette.deep_sea, palette.shallows)
  draw_waves(brush, horizon, seconds)
}

// Fills a strip of the canvas with bands of flat color, which go from `first` down to `last`.
fn fill_bands(brush: Brush, top: F64, bottom: F64, first: Color, last: Color) {
  depth = (bottom - top) / 24.0
  for band in 0..24 {
    brush.pen.fill_style = first.toward(last, F64(band) / 23.0).css()
    brush.pen.fill_rect(0, top + F64(band) * depth, brush.camera.width, depth + 1.0)
  }
}

fn draw_sun(brush: Brush, horizon: Vector) {
  sun = brush.palette.toward_sun
  center = horizon + Vector { x: sun.x * 3.2, z: (sun.z - 0.56) * 3.6 }
  for (radius, opacity) in [(1.1, 0.1), (0.7, 0.16), (0.4, 1.0)] {
    brush.ball(center, radius, brush.palette.sunlight, opacity: opacity)
  }
}

fn draw_clouds(brush: Brush, horizon: Vector, seconds: F64) {
  var rng = random.new(7)
  color = brush.palette.haze.toward(white, 0.6)
  for cloud in 0..9 {
    drift = (F64(cloud) * 4.4 + seconds * (0.03 + 0.04 * rng.float())).floor_mod(40.0) - 20.0
    center = horizon + Vector { x: drift, z: 0.4 + 2.6 * rng.float().powi(3) }
    length = 0.5 + 0.7 * rng.float()
    brush.pen.begin_path()
    brush.trace([center + Vector { x: -length }, center + Vector { x: length }])
    brush.trace([
      center + Vector { x: -length * 0.5, z: 0.13 },
      center + Vector { x: length * 0.2, z: 0.13 },
    ])

    // A cloud fades out toward the sides, where the header's words are.
    off_center = (drift * brush.camera.scale / brush.camera.width * 2.0).abs()
    brush.stroke_path(color, 0.17, opacity: (1.4 - 2.2 * off_center).clamp(0.0, 0.6))
  }
}

fn draw_islets(brush: Brush, horizon: Vector) {
  color = brush.palette.deep_sea.toward(brush.palette.haze, 0.3)
  skyline = [(-1.0, 0.0), (-0.55, 0.16), (-0.25, 0.4), (0.1, 0.36), (0.4, 0.14), (1.1, 0.0)]
  for (x, size) in [(-4.6, 1.1), (-3.1, 0.4), (5.4, 0.65)] {
    brush.fill(
      skyline.map(((across, z)) => horizon + Vector { x: x + across * size, z: z * size }),
      color,
    )
  }
}

fn draw_waves(brush: Brush, horizon: Vector, seconds: F64) {
  var rng = random.new(3)
  for _ in 0..44 {
    nearness = rng.float()
    phase = seconds * 0.7 + rng.float() * 7.0
    center = horizon + Vector {
      x: (rng.float() - 0.5) * 26.0 + 0.12 * phase.cos(),
      y: 0.1 + nearness * nearness * 4.5,
    }

    half = Vector { x: 0.08 + 0.24 * nearness }
    brush.line(
      [center - half, center + half],
      white,
      0.018 + 0.02 * nearness,
      opacity: 0.22 + 0.22 * phase.sin(),
    )
  }
}
