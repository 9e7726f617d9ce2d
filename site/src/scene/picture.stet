// Paints one frame in three layers: the sea, the land, and then all that takes part in the game.
import math { tau }
import ../rules/game { Game, filling }
import ../rules/grid { Side }
import ../rules/statue { Statue }
import ./brush { Brush }
import ./color { white }
import ./field { Field, draw_platform }
import ./figure { Figure, pegs }
import ./headland
import ./motion { Motion }
import ./preview
import ./seascape
import ./sketch { Sketch, draw_points }
import ./solid { Solid, draw_with_shadows, silhouette }
import ./space { Vector, around, base_of }
import ./stance { Stance }
import ./teams { Team }

// All that changes from one frame to the next. `focus` is the rope that the player is considering.
// Only the editor has a `sketch`.
pub data Frame { game: Game, motion: Motion?, focus: Side?, seconds: F64, sketch: Sketch? = none }

fn Frame.shows_marks(self) -> Bool { @motion is none and @sketch is none and not @game.is_won() }

// A statue as it's shown. `resting` is where it stands, unless it's on the move.
data Actor { stance: Stance, resting: Statue? }

fn Frame.actors(self) -> List<Actor> {
  motion =
    @motion else return @game.board.statues.map(it => Actor { stance: Stance(it), resting: it })
  motion.board.statues.map(statue => Actor {
    stance: motion.stance(statue),
    resting: if motion.board.outcome(statue, motion.side) == :turns { none } else { statue },
  })
}

fn Frame.team(self, side: Side, field: Field) -> Team {
  effort = match @motion {
    some(motion) if motion.side == side and not motion.is_backward => motion.effort()
    else => 0.0
  }

  is_cheering = @game.is_won() and @motion is none
  Team { side, field: field.bounds, effort, is_cheering, seconds: @seconds }
}

pub fn paint_sea(brush: Brush, field: Field, seconds: F64) {
  seascape.draw(brush, field.bounds, seconds)
  headland.draw_beach(brush, field.bounds, seconds)
}

// The rocks round the edge are too low to hide a statue, so they can be painted with the land.
pub fn paint_land(brush: Brush, field: Field) {
  headland.draw_grass(brush, field.bounds)
  field.draw_ground(brush)
  draw_with_shadows(brush, field.edge_rocks.map(rock => rock.solid))
  headland.draw_palms(brush, field.bounds)
}

pub fn paint_play(brush: Brush, field: Field, frame: Frame) {
  actors = frame.actors()
  resting = actors.filter_map(actor => actor.resting)
  if frame.sketch is not none { draw_points(brush, frame.game.board.ground) }
  for platform in frame.game.platforms {
    draw_platform(brush, platform, filling(platform, resting))
  }

  draw_marks_on_ground(brush, frame)
  draw_stones(brush, field, frame, actors)
  for side in Side.all {
    frame.team(side, field).draw(brush, actors.map(actor => actor.stance))
  }

  draw_marks_in_air(brush, frame)
  if frame.sketch is some(marks) { marks.draw(brush) }
}

fn draw_marks_on_ground(brush: Brush, frame: Frame) {
  if frame.motion is some(motion) {
    for statue in motion.board.statues {
      preview.draw_swing(brush, statue, motion.side, opacity: 0.7 * motion.effort())
    }
  } else if frame.shows_marks() {
    preview.draw_landings(brush, frame.game.board, frame.focus)
  }
}

fn draw_marks_in_air(brush: Brush, frame: Frame) {
  if frame.motion is some(motion) {
    if motion.is_backward { return }
    draw_dust(brush, motion)
    preview.draw_obstacles(brush, motion.board, motion.side)
  } else if frame.shows_marks() {
    for side in Side.all { preview.draw_obstacles(brush, frame.game.board, side) }
  }
}

// Something that stands on the ground, and hides what's north of it.
data Prop { y: F64, solids: List<Solid> }

fn draw_stones(brush: Brush, field: Field, frame: Frame, actors: [Actor]) {
  rocks = field.inner_rocks.map(rock => Prop { y: rock.place.y, solids: [rock.solid] })
  statues = actors.map(actor => {
    is_home = frame.game.platforms.any(platform => actor.resting == platform)
    figure = Figure(actor.stance.width, is_home)
    Prop { y: actor.stance.center().y, solids: figure.blocks(actor.stance, brush) }
  })

  draw_with_shadows(
    brush,
    (rocks + statues).sorted_by(prop => prop.y).flat_map(prop => prop.solids),
  )

  // The marks and the pegs are drawn again on the statues, so that they show through.
  brush.within(statues.flat_map(prop => silhouette(brush, prop.solids)), () => {
    if frame.shows_marks() { preview.draw_hidden_marks(brush, frame.game.board) }

    for actor in actors { draw_hidden_pegs(brush, actor.stance) }
  })
}

fn draw_hidden_pegs(brush: Brush, stance: Stance) {
  for peg in pegs(stance.width).map(it => stance.solid(it)) {
    for corners in silhouette(brush, [peg]) { brush.outline(corners, white, 0.05, opacity: 0.7) }
    peg.draw(brush)
  }
}

// Dust rises round the corners that come down.
fn draw_dust(brush: Brush, motion: Motion) {
  age = motion.settling() else return
  for statue in motion.board.statues {
    if motion.board.outcome(statue, motion.side) != :turns { continue }
    for i, corner in base_of(statue.pivoted(motion.side)) {
      if i == Int(motion.side) { continue }
      for puff in 0..5 {
        center = corner + around(F64(puff) * tau / 5.0, 0.1 + 0.26 * age) + Vector { z: 0.12 * age }
        brush.ball(
          center,
          0.07 + 0.09 * age,
          brush.palette.earth.toward(white, 0.6),
          opacity: 0.7 * (1.0 - age),
        )
      }
    }
  }
}
