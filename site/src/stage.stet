// The canvas, and the loop that paints it.
import browser
import page
import ./animation
import ./deck
import ./draft
import ./hand
import ./play
import ./rules/game { Game }
import ./rules/grid { Side }
import ./rules/ring { Ring }
import ./rules/shore { Daylight }
import ./scene/camera { Camera }
import ./scene/color
import ./scene/easel { Easel }
import ./scene/field { Field }
import ./scene/picture { Frame }
import ./scene/preview
import ./scene/space { Pixel, Vector, eased }
import ./words

// The shore that's in the picture, as it starts.
data Subject { ring: Ring, start: Game, daylight: Daylight }

live subject = match draft.design {
  some(it) if draft.is_open => Subject {
    ring: it.layout.ring,
    start: it.layout.game(),
    daylight: it.daylight,
  }
  else => Subject { ring: play.place.ring(), start: play.shore.game, daylight: play.shore.daylight }
}

live field = Field(@subject.ring, @subject.start.board.ground)

pub var is_overhead = false

// How far the view has swung toward overhead, from 0 to 1.
var overhead = 0.0

// The place on the ground that the pointer is over.
var pointer: Vector? = none

live pointed_rope: Side? = if @pointer is some(place) { rope_at(place) } else { none }
live focus = first_of([deck.hovered_rope, @pointed_rope, play.advised_rope])

fn first_of(ropes: [Side?]) -> Side? { ropes.filter_map(rope => rope).first() }

pub fn switch_view() { @is_overhead = not @is_overhead }

fn swing_view(seconds: F64) {
  step = if animation.wants_stillness() { 1.0 } else { seconds / 0.45 }
  @overhead = (@overhead + (if @is_overhead { step } else { -step })).clamp(0.0, 1.0)
}

pub fn camera_for(width: F64, height: F64) -> Camera {
  header = page.rect(".stage > header") else panic("the picture always has a header")
  Camera.fitting(@field.bounds, width, height, header.height, eased(@overhead))
}

pub fn ground_under(event: PointerEvent) -> Vector {
  camera_for(event.width, event.height).ground_at(Pixel { x: event.x, y: event.y })
}

// The marks aren't shown while the statues move, so they can't be pressed then either.
fn rope_at(place: Vector) -> Side? {
  if animation.reel.is_playing() or play.game.is_won() { return none }
  preview.rope_at(play.game.board, place)
}

// When only the sea is moving, a frame is painted at most this often, to spare the battery.
const idle_frame_ms = 40.0

fn is_idle() -> Bool {
  not animation.reel.is_playing() and @overhead == (if @is_overhead { 1.0 } else { 0.0 })
}

fn keep_painting(canvas: HTMLCanvasElement) {
  var easel = Easel.on(canvas) else return
  var last_frame = 0.0
  loop {
    now = await Window.next_frame()
    if is_idle() and now - last_frame < idle_frame_ms { continue }
    swing_view((now - last_frame) / 1000.0)
    last_frame = now

    camera = camera_for(F64(canvas.client_width), F64(canvas.client_height))
    seconds = if animation.wants_stillness() { 0.0 } else { now / 1000.0 }
    frame = if draft.is_open {
      Frame { game: @subject.start, motion: none, focus: none, seconds, sketch: hand.sketch }
    } else {
      Frame { game: play.game, motion: animation.reel.current(), focus: @focus, seconds }
    }

    easel.paint(@field, camera, color.palette(@subject.daylight), frame)
  }
}

// Pressing a mark is a shortcut for a rope's button, which the keyboard can reach.
pub view Stage() {
  <div
    role="presentation"
    class="picture"
    class.is-over-mark={@pointed_rope is not none}
    on.pointermove={@pointer = ground_under(event)}
    on.pointerleave={@pointer = none}
    on.click={if rope_at(ground_under(event)) is some(side) { play.pull(side) }}
  >
    <Picture description={words.picture(play.game)}/>
  </div>
}

pub view Picture(description: Str) {
  <canvas role="img" aria-label={description} on.mount={await keep_painting(element)}></canvas>
}
