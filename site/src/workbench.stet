// The editor's picture, and the pointer's and the keyboard's ways of working on it.
import widgets/shortcuts { Command, Listener }
import ./draft
import ./hand
import ./rules/layout { Layout }
import ./scene/space { nearest_point }
import ./stage { Picture }
import ./words

pub type Action = west | east | north | south | undo | redo | switch_view

pub const commands: List<Command<Action>> = [
  Command { id: :west, label: "Cursor west", keys: "left" },
  Command { id: :east, label: "Cursor east", keys: "right" },
  Command { id: :north, label: "Cursor to the sea", keys: "up" },
  Command { id: :south, label: "Cursor inland", keys: "down" },
  Command { id: :undo, label: "Undo", keys: "z" },
  Command { id: :redo, label: "Redo", keys: "y" },
  Command { id: :switch_view, label: "View from above", keys: "v" },
]

var listener = Listener()

pub fn press_key(event: KeyEvent) {
  match @listener.press(event, commands) else return {
    :west => step(0, -1)
    :east => step(0, 1)
    :north => step(-1, 0)
    :south => step(1, 0)
    :undo => hand.undo()
    :redo => hand.redo()
    :switch_view => stage.switch_view()
  }
}

// The focus follows the cursor, so that Enter then presses there.
fn step(rows: Int, across: Int) {
  hand.step(rows, across)
  Window.focus("workbench")
}

// A press counts when it's let go, so a finger can slide to the right point first.
pub view Workbench(layout: Layout) {
  var is_pressed = false

  fn follow(event: PointerEvent) { hand.point_at(nearest_point(stage.ground_under(event))) }

  fn press_down(event: PointerEvent) {
    if event.button != 0 { return }
    @is_pressed = true
    follow(event)
  }

  fn let_go(event: PointerEvent) {
    if not replace(edit @is_pressed, false) { return }
    follow(event)
    hand.press()
  }

  <div
    id="workbench"
    class="picture workbench"
    role="application"
    aria-label="The shore. The arrow keys move a cursor, and Enter presses there."
    tabindex="0"
    autofocus
    on.pointerdown={press_down(event)}
    on.pointermove={follow(event)}
    on.pointerup={let_go(event)}
    on.pointercancel={@is_pressed = false}
    on.pointerleave={if not event.touch { hand.point_at(none) }}
    on.keydown.enter={if not event.repeat { hand.press() }}
    on.keydown.space.prevent={if not event.repeat { hand.press() }}
  >
    <Picture description={words.layout(layout)}/>
    <p class="whereabouts" role="status">
      if hand.cursor is some(point) { {words.spot(point, layout)} }
    </p>
  </div>
}
