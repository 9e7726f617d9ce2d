// The editor's picture, and the pointer's and the keyboard's ways of working on it.
import widgets/shortcuts { Command, Listener }
import ./hand { Tool }
import ./rules/grid { Point, Side }
import ./rules/layout { Layout }
import ./scene/sketch { piece_under }
import ./scene/space { Pixel, Vector, nearest_point, place_of }
import ./stage { Picture }
import ./words

pub type Action =
  | step(rows: Int, across: Int)
  | take_up(Tool)
  | next_piece
  | put_down
  | turn(Side)
  | remove
  | undo
  | redo
  | switch_view

pub const commands: List<Command<Action>> = [
  Command { id: :step(0, -1), label: "Cursor west", keys: "left" },
  Command { id: :step(0, 1), label: "Cursor east", keys: "right" },
  Command { id: :step(-1, 0), label: "Cursor to the sea", keys: "up" },
  Command { id: :step(1, 0), label: "Cursor inland", keys: "down" },
  Command { id: :take_up(:pick), label: "Move pieces", keys: "m" },
  Command { id: :take_up(:rocks), label: "Add or take rocks", keys: "r" },
  Command { id: :take_up(:new_statue(1)), label: "Add a Child", keys: "1" },
  Command { id: :take_up(:new_statue(2)), label: "Add a Watcher", keys: "2" },
  Command { id: :take_up(:new_statue(3)), label: "Add an Elder", keys: "3" },
  Command { id: :next_piece, label: "Pick up the next piece", keys: "p" },
  Command { id: :put_down, label: "Leave it where it is", keys: "escape" },
  Command { id: :turn(:left), label: "Turn left", keys: "q" },
  Command { id: :turn(:right), label: "Turn right", keys: "e" },
  Command { id: :remove, label: "Remove the statue", keys: "x" },
  Command { id: :undo, label: "Undo", keys: "z" },
  Command { id: :redo, label: "Redo", keys: "y" },
  Command { id: :switch_view, label: "View from above", keys: "v" },
]

var listener = Listener()

pub fn press_key(event: KeyEvent) {
  action = @listener.press(event, commands) else return
  match action {
    :step(rows, across) => hand.step(rows, across)
    :take_up(tool) => hand.take_up(tool)
    :next_piece => hand.pick_up_next()
    :put_down => hand.put_down()
    :turn(side) => hand.turn(side)
    :remove => hand.remove()
    :undo => hand.undo()
    :redo => hand.redo()
    :switch_view => stage.switch_view()
  }

  // The focus follows the cursor, so that Enter then presses there.
  if action is :step(_, _) | :take_up(_) | :next_piece {
    hand.step(0, 0)
    Window.focus("workbench")
  }
}

// Where the pointer picked up a piece, and where that piece's left corner was.
data Grip { place: Vector, corner: Point }

// A press counts when it's let go, so a finger can slide to the right point first.
pub view Workbench(layout: Layout) {
  var pressing: Int? = none  // The pointer that's down. A second finger is ignored.
  var grip: Grip? = none
  var is_dragging = false

  // A piece that's dragged keeps its place under the pointer, so a press alone never moves it.
  fn follow(event: PointerEvent) {
    if @pressing is some(id) and id != event.id { return }
    place = stage.ground_under(event)
    hand.point_at(nearest_point(match @grip {
      some(held) if @is_dragging => place_of(held.corner) + place - held.place
      else => place
    }))
  }

  fn press_down(event: PointerEvent) {
    if event.button != 0 or @pressing is not none { return }
    @pressing = event.id
    place = stage.ground_under(event)

    // Pressing again on the same spot, as a double click does, takes hold of the piece afresh.
    is_again = hand.tool == :carry
      and @grip is some(held)
      and (held.place - place).length() < 0.25
      and hand.chosen_base?.left == held.corner
    camera = stage.camera_for(event.width, event.height)
    under = piece_under(Pixel { x: event.x, y: event.y }, camera, layout)
    @grip = none
    if (hand.tool == :pick or (is_again and under == hand.chosen)) and under is some(piece) {
      hand.pick_up(piece)
      (@grip, @is_dragging) = (Grip { place, corner: layout.base(piece).left }, true)
    }

    follow(event)
  }

  fn let_go(event: PointerEvent) {
    if @pressing != event.id { return }
    follow(event)
    (@pressing, @is_dragging) = (none, false)
    if @grip is some(held) and hand.cursor == held.corner { return }
    hand.press()

    // Even after a refusal, the next press is free to pick up something else.
    hand.put_down()
  }

  <div
    id="workbench"
    class="picture workbench"
    role="application"
    aria-label="The shore. The arrow keys move a cursor, and Enter presses there."
    tabindex="0"
    autofocus
    on.pointerdown={press_down(event)}
    on.pointermove={follow(event)}
    on.pointerup={let_go(event)}
    on.pointercancel={(@pressing, @is_dragging) = (none, false)}
    on.pointerleave={if not event.touch { hand.point_at(hand.chosen_base?.left) }}
    on.keydown.enter={if not event.repeat { hand.press() }}
    on.keydown.space.prevent={if not event.repeat { hand.press() }}
  >
    <Picture description={words.layout(layout)}/>
    <p class="whereabouts" role="status">
      if hand.cursor is some(point) { {words.spot(point, layout)} }
    </p>
  </div>
}
