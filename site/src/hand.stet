// What a press on the editor's picture would do, and where. The pointer and the keys move one
// cursor.
import ./draft
import ./rules/grid { Point }
import ./rules/layout { Change }
import ./scene/sketch { Sketch }
import ./words

pub var cursor: Point? = none

// Why the last change was refused, if that was the last thing that happened.
pub var refusal: Text? = none

pub live sketch = Sketch { cursor: @cursor }
pub live message = @refusal else "Press a grid point to add a rock there, or to take one away."

pub fn point_at(point: Point?) { @cursor = point }

// The keys keep the cursor inside the ring, and first bring it to the middle.
pub fn step(rows: Int, across: Int) {
  ring = (draft.layout else return).ring
  @cursor = if @cursor is some(from) { ring.step(from, rows, across) } else { ring.middle() }
}

pub fn reset() { @refusal = none }

fn attempt(change: Change) -> ignorable Bool {
  draft.change(change) catch reason {
    @refusal = words.refusal(reason)
    return false
  }

  @refusal = none
  true
}

pub fn press() { attempt(:switch_rock(@cursor else return)) }

pub fn undo() {
  reset()
  draft.undo()
}

pub fn redo() {
  reset()
  draft.redo()
}
