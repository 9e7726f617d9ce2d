// The two hauling teams, and the ropes that they share among the statues.
import ../rules/grid { Side }
import ./brush { Brush }
import ./color { hex, ink, of_rope }
import ./figure
import ./space { Bounds, Vector }
import ./stance { Stance }

const team_size = 4

// `effort` runs from 0 to 1. A team that's cheering has dropped its rope.
pub data Team { side: Side, field: Bounds, effort: F64, is_cheering: Bool, seconds: F64 }

// The direction, west or east, in which the team backs away from the field.
fn Team.away(self) -> F64 {
  if @side == :left { -1.0 } else { 1.0 }
}

// A team stands at its corner of the field, or below it if the screen is narrow.
fn Team.feet(self, brush: Brush, member: Int) -> Vector {
  edge = if @side == :left { @field.west } else { @field.east }
  (out, south) = if brush.camera.is_tall() { (-1.1, 2.3) } else { (0.45, 0.85) }
  behind = F64(member) * 0.42 + 0.14 * @effort
  Vector { x: edge + @away() * (out + behind), y: @field.south + south + 0.14 * behind }
}

fn Team.hands(self, brush: Brush, member: Int) -> Vector {
  @feet(brush, member) + Vector { x: @away() * (0.1 * @effort - 0.16), z: 0.42 - 0.06 * @effort }
}

// The rope forks at a knot in front of the team, and a strand runs from there to each statue's
// neck.
fn Team.draw_rope(self, brush: Brush, stances: [Stance]) {
  knot = @hands(brush, 0) + Vector { x: -0.3 * @away(), y: -0.1, z: 0.06 }
  color = of_rope(@side)
  for stance in stances {
    neck = figure.rope_hold(stance, knot)
    slack = 0.05 * (neck - knot).length() * (1.0 - @effort)
    strand = List.filled_by(17, i => {
      part = F64(i) / 16.0
      knot.toward(neck, part) - Vector { z: slack * 4.0 * part * (1.0 - part) }
    })

    brush.line(strand, color, 0.018 + 0.022 * @effort, opacity: 0.5 + 0.5 * @effort)
  }

  tail = @feet(brush, team_size - 1) + Vector { x: 0.25 * @away() }
  brush.line([knot, @hands(brush, 0), @hands(brush, team_size - 1), tail], color, 0.045)
  brush.ball(knot, 0.05, color)
}

pub fn Team.draw(self, brush: Brush, stances: [Stance]) {
  if not @is_cheering { @draw_rope(brush, stances) }
  for member in 0..team_size { @draw_person(brush, member) }
}

fn Team.draw_person(self, brush: Brush, member: Int) {
  beat = @seconds + F64(member) * 1.7 + @away()
  hop = if @is_cheering { 0.16 * (beat * 5.0).sin().abs() } else { 0.0 }
  lean = if @is_cheering {
    0.0
  } else {
    @away() * (0.05 + 0.012 * (beat * 2.0).sin() + 0.22 * @effort)
  }

  feet = @feet(brush, member) + Vector { z: hop }
  hips = feet + Vector { x: lean * 0.5, z: 0.27 - 0.04 * @effort }
  shoulders = feet + Vector { x: lean, z: 0.5 - 0.08 * @effort }
  head = shoulders + Vector { x: lean * 0.25, z: 0.14 }
  skin = brush.palette.lit(hex(0xb57a4e).toward(hex(0x7d4b2c), F64(member * 3 % 4) / 3.0), Vector {
    y: 0.6,
    z: 0.8,
  })

  brush.disc(@feet(brush, member), 0.17, ink, opacity: 0.18)
  brush.line([feet + Vector { x: -0.09 }, hips, feet + Vector { x: 0.09 }], skin, 0.06)
  brush.line([hips, shoulders], of_rope(@side), 0.15)
  if @is_cheering {
    brush.line(
      [
        shoulders + Vector { x: -0.18, z: 0.24 },
        shoulders,
        shoulders + Vector { x: 0.18, z: 0.24 },
      ],
      skin,
      0.05,
    )
  } else {
    brush.line([shoulders, @hands(brush, member)], skin, 0.05)
  }

  brush.ball(head + Vector { x: 0.015 * @away(), z: 0.025 }, 0.088, ink)
  brush.ball(head, 0.075, skin)
}
