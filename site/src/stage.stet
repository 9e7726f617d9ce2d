// The canvas, and the loop that paints it.
import browser
import ./deck
import ./play
import ./rules/grid { Side }
import ./scene/brush { Brush }
import ./scene/camera { Camera }
import ./scene/color
import ./scene/field { Field }
import ./scene/picture { Frame }
import ./scene/preview
import ./scene/space { Pixel, Vector, eased }
import ./words

live field = Field(play.shore.game.board.ground)

pub var is_overhead = false

// How far the view has swung toward overhead, from 0 to 1.
var overhead = 0.0

// The place on the ground that the pointer is over.
var pointer: Vector? = none

live pointed_rope: Side? = if @pointer is some(place) { rope_at(place) } else { none }
live focus = first_of([deck.hovered_rope, @pointed_rope, play.advised_rope])

fn first_of(ropes: [Side?]) -> Side? { ropes.filter_map(rope => rope).first() }

pub fn switch_view() { @is_overhead = not @is_overhead }

fn swing_view(seconds: F64) {
  step = if play.wants_stillness() { 1.0 } else { seconds / 0.45 }
  @overhead = (@overhead + (if @is_overhead { step } else { -step })).clamp(0.0, 1.0)
}

fn camera_for(width: F64, height: F64) -> Camera {
  Camera.fitting(@field.bounds, width, height, eased(@overhead))
}

fn ground_under(event: PointerEvent) -> Vector {
  camera_for(event.width, event.height).ground_at(Pixel { x: event.x, y: event.y })
}

// The marks aren't shown while the statues move, so they can't be pressed then either.
fn rope_at(place: Vector) -> Side? {
  if play.reel.is_playing() or play.game.is_won() { return none }
  preview.rope_at(play.game.board, place)
}

// Gives the canvas a pixel for each of the screen's, and returns its size in CSS pixels.
fn fit_to_screen(canvas: HTMLCanvasElement, pen: CanvasRenderingContext2D) -> (F64, F64) {
  (width, height) = (F64(canvas.client_width), F64(canvas.client_height))
  density = min(window.device_pixel_ratio, 2.0)
  (columns, rows) = ((width * density).to_int_clamped(), (height * density).to_int_clamped())
  if canvas.width != columns { canvas.width = columns }
  if canvas.height != rows { canvas.height = rows }
  pen.set_transform(density, 0, 0, density, 0, 0)
  (width, height)
}

fn keep_painting(canvas: HTMLCanvasElement) {
  pen = canvas.get_context("2d") else return
  var last_frame = await Window.next_frame()
  loop {
    (width, height) = fit_to_screen(canvas, pen)
    brush = Brush {
      pen,
      camera: camera_for(width, height),
      palette: color.palette(play.shore.daylight),
    }

    seconds = if play.wants_stillness() { 0.0 } else { last_frame / 1000.0 }
    frame = Frame { game: play.game, motion: play.reel.current(), focus: @focus, seconds }
    picture.paint(brush, @field, frame)

    now = await Window.next_frame()
    swing_view((now - last_frame) / 1000.0)
    last_frame = now
  }
}

// Pressing a mark is a shortcut for a rope's button, which the keyboard can reach.
pub view Stage() {
  <div
    role="presentation"
    class="picture"
    class.is-over-mark={@pointed_rope is not none}
    on.pointermove={@pointer = ground_under(event)}
    on.pointerleave={@pointer = none}
    on.click={if rope_at(ground_under(event)) is some(side) { play.pull(side) }}
  >
    <canvas
      role="img"
      aria-label={words.picture(play.game)}
      on.mount={await keep_painting(element)}
    ></canvas>
  </div>
}
