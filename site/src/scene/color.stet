// The scene's colors, and how the time of day lights them.
import ../rules/grid { Side }
import ../rules/shore { Daylight }
import ./space { Vector }

// Each part runs from 0 to 255.
pub data Color { red: F64, green: F64, blue: F64 }
pub Color is vector

pub fn hex(code: Int) -> Color {
  Color { red: F64(code >> 16), green: F64((code >> 8) & 255), blue: F64(code & 255) }
}

pub const white = hex(0xffffff)
pub const ink = hex(0x241d1a)

// style.css gives the two pull buttons these colors too.
pub fn of_rope(side: Side) -> Color {
  if side == :left { hex(0xd2401c) } else { hex(0x1766c2) }
}

pub fn Color.toward(self, other: Color, part: F64) -> Color { self + (other - self) * part }

pub fn Color.css(self, opacity: F64 = 1.0) -> Text {
  "rgb({@red.round()} {@green.round()} {@blue.round()} / {opacity})"
}

pub data Palette {
  sky: Color,
  haze: Color,
  deep_sea: Color,
  shallows: Color,
  sand: Color,
  grass: Color,
  earth: Color,
  sunlight: Color,
  shade: Color,
  toward_sun: Vector,
}

pub fn palette(daylight: Daylight) -> Palette {
  match daylight {
    :morning => Palette {
      sky: hex(0x6fb3dd),
      haze: hex(0xfdeccd),
      deep_sea: hex(0x2f86b0),
      shallows: hex(0x62d0cb),
      sand: hex(0xf3e2b6),
      grass: hex(0x86b04f),
      earth: hex(0xe2c590),
      sunlight: hex(0xfffaea),
      shade: hex(0x7c84a3),
      toward_sun: Vector { x: 0.55, y: 0.55, z: 0.9 }.unit(),
    }
    :afternoon => Palette {
      sky: hex(0x3f93d4),
      haze: hex(0xcfeaf2),
      deep_sea: hex(0x1667a3),
      shallows: hex(0x35bdc4),
      sand: hex(0xf5dfa8),
      grass: hex(0xa3ad48),
      earth: hex(0xe6bf82),
      sunlight: hex(0xfff5dc),
      shade: hex(0x83809b),
      toward_sun: Vector { x: -0.48, y: 0.55, z: 1.0 }.unit(),
    }
    :dusk => Palette {
      sky: hex(0x4b4586),
      haze: hex(0xffad70),
      deep_sea: hex(0x54508c),
      shallows: hex(0x4f95ab),
      sand: hex(0xe2b694),
      grass: hex(0x657a4c),
      earth: hex(0xd4a680),
      sunlight: hex(0xffe6c6),
      shade: hex(0x8577a8),
      toward_sun: Vector { x: -0.8, y: 0.55, z: 0.72 }.unit(),
    }
  }
}

// How a color looks on a surface that faces some way.
pub fn Palette.lit(self, color: Color, normal: Vector) -> Color {
  light = @shade.toward(@sunlight, (0.25 + 0.85 * normal.dot(@toward_sun)).clamp(0.0, 1.0)) / 255.0
  Color {
    red: color.red * light.red,
    green: color.green * light.green,
    blue: color.blue * light.blue,
  }
}
