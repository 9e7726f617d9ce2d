// Paints one frame, from the back to the front.
import browser
import ../rules/game { Game, filling }
import ./brush { Brush }
import ./field { Field, draw_platform }
import ./figure { Figure }
import ./solid { Solid, draw_shadows }
import ./stance { Stance }

// Something that stands on the ground, and hides what's north of it.
data Prop { y: F64, solids: List<Solid> }

pub fn paint(brush: Brush, field: Field, game: Game) {
  brush.pen.line_join = :round
  brush.pen.line_cap = :round
  brush.pen.fill_style = brush.palette.grass.css()
  brush.pen.fill_rect(0, 0, brush.camera.width, brush.camera.height)
  field.draw_ground(brush)
  for platform in game.platforms {
    draw_platform(brush, platform, filling(platform, game.board.statues))
  }

  var props = field.rocks.map(rock => Prop { y: rock.place.y, solids: [rock.solid] })
  for statue in game.board.statues {
    stance = Stance(statue)
    figure = Figure(statue.width, game.platforms.any(platform => platform == statue))
    props.push(Prop { y: stance.center().y, solids: figure.blocks(stance, brush) })
  }

  props.sort_by(prop => prop.y)
  solids = props.flat_map(prop => prop.solids)
  draw_shadows(brush, solids)
  for solid in solids { solid.draw(brush) }
}
