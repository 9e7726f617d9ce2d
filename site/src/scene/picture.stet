// Paints one frame, from the back to the front.
import browser
import ../rules/game { Game, filling }
import ./brush { Brush }
import ./color { hex }
import ./field { Field, draw_platform }
import ./solid { draw_shadows }
import ./space { base_of }

pub fn paint(brush: Brush, field: Field, game: Game) {
  brush.pen.line_join = :round
  brush.pen.line_cap = :round
  brush.pen.fill_style = brush.palette.grass.css()
  brush.pen.fill_rect(0, 0, brush.camera.width, brush.camera.height)
  field.draw_ground(brush)
  for platform in game.platforms {
    draw_platform(brush, platform, filling(platform, game.board.statues))
  }

  draw_shadows(brush, field.rocks.map(rock => rock.solid))
  for statue in game.board.statues { brush.fill(base_of(statue), hex(0x9c9184)) }
  for rock in field.rocks.sorted_by(rock => rock.place.y) { rock.solid.draw(brush) }
}
