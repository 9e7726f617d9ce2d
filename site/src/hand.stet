// What a press on the editor's picture would do, and where. The pointer and the keys move one
// cursor.
import worker
import ./draft
import ./rules/grid { Point, Side }
import ./rules/layout { Change, Kind, Layout, Piece, Refusal, most_statues }
import ./rules/placing
import ./rules/puzzle { Par }
import ./rules/statue { Statue, Width }
import ./scene/sketch { Ghost, Sketch }
import ./words

// A press picks up a piece, or puts down the chosen one, or adds or takes a rock, or adds a statue.
pub type Tool = pick | carry | rocks | new_statue(Width)

pub var tool = Tool.pick
pub var cursor: Point? = none

// The piece that was last picked up, which another tab may have removed since.
var choice: Piece? = none

pub live chosen: Piece? = match (@choice, draft.layout) {
  (some(piece), some(layout)) if piece.pair < layout.pairs.size => piece
  else => none
}

pub live chosen_base: Statue? = @chosen.map(piece => draft.layout?.base(piece)) else none

// What came of the last thing that was tried. It's said only of the layout that it left.
data Report { text: Text, is_refusal: Bool, layout: Layout? }

var last_report: Report? = none
live report: Report? = if @last_report?.layout == draft.layout { @last_report } else { none }

fn say(text: Str, is_refusal: Bool = true) {
  @last_report = Report { text, is_refusal, layout: draft.layout }
}

pub live is_refused = @report?.is_refusal else false

pub live message = if ask_for_par.running {
  "Looking for places for the platforms…"
} else {
  @report?.text else advice()
}

fn advice() -> Text {
  match (@tool, @chosen, @chosen_base) {
    (:rocks, _, _) => "Press a grid point to add a rock there, or to take one away."
    (:new_statue(width), _, _) => words.how_to_place(:statue, width)
    (:carry, some(piece), some(base)) => words.how_to_place(piece.kind, base.width)
    else => "Drag a statue or a platform to move it, or press it and then where it should go."
  }
}

// What a press at the cursor would change.
live intent: Change? = match (@tool, @cursor, @chosen) {
  (:rocks, some(point), _) => :switch_rock(point)
  (:new_statue(width), some(point), _) => :add(width, point)
  (:carry, some(point), some(piece)) => :move(piece, point)
  else => none
}

pub live sketch = Sketch { cursor: @cursor, chosen: @chosen_base, ghost: ghost() }

fn ghost() -> Ghost? {
  (layout, change) = (try draft.layout, try @intent)
  (kind, base) = match change {
    :add(width, left) => (Kind.statue, layout.newcomer(width, left))
    :move(piece, left) => (piece.kind, Statue { ..layout.base(piece), left })
    else => return none
  }

  _ = layout.changed(change) catch _ { return Ghost { kind, base, fits: false } }
  Ghost { kind, base, fits: true }
}

pub fn point_at(point: Point?) { @cursor = point }

// The keys keep the cursor inside the ring, and first bring it to the middle.
pub fn step(rows: Int, across: Int) {
  ring = (draft.layout else return).ring
  @cursor = if @cursor is some(from) { ring.step(from, rows, across) } else { ring.middle() }
}

pub fn take_up(wanted: Tool) {
  (@tool, @choice, @last_report) = (wanted, none, none)

  // There's no point in choosing a place for a fourth.
  if wanted is :new_statue(_) and draft.layout?.pairs.size == most_statues {
    @tool = :pick
    say(words.refusal(:too_many))
  }
}

pub fn pick_up(piece: Piece) {
  (@tool, @choice, @last_report) = (:carry, piece, none)
  @cursor = @chosen_base?.left
}

pub fn pick_up_next() {
  pieces = (draft.layout else return).pieces()
  at = @chosen.map(piece => pieces.find(piece)) else none
  pick_up(pieces[if at is some(present) { (present + 1) % pieces.size } else { 0 }])
}

// The piece stays chosen, so that it can be turned or removed.
pub fn put_down() {
  if @tool == :carry { @tool = :pick }
}

fn attempt(change: Change) -> ignorable Bool {
  ask_for_par.stop()
  draft.change(change) catch reason {
    say(words.refusal(reason))
    return false
  }

  @last_report = none
  true
}

pub fn press() {
  (layout, point) = (draft.layout else return, @cursor else return)
  change = @intent else {
    if layout.piece_at(point) is some(piece) { pick_up(piece) } else { take_up(:pick) }
    return
  }

  if not attempt(change) { return }
  if change is :add(_, _) {
    (@tool, @choice) = (:pick, Piece { kind: :statue, pair: layout.pairs.size })
  }

  put_down()
}

pub fn turn(side: Side) {
  piece = @chosen else return
  if piece.kind == :statue and attempt(:turn(piece.pair, side)) { put_down() }
}

// A statue and its platform go together, whichever is chosen.
pub fn remove() {
  if attempt(:remove((@chosen else return).pair)) { take_up(:pick) }
}

pub fn undo() { go_through_history(() => draft.undo()) }
pub fn redo() { go_through_history(() => draft.redo()) }

// Once a statue has come or gone, the choice might name a different one.
fn go_through_history(go: fn()) {
  ask_for_par.stop()
  count = draft.layout?.pairs.size
  go()
  @last_report = none
  put_down()
  if draft.layout?.pairs.size != count { @choice = none }
}

// Editing goes on meanwhile, so the answer is dropped unless the layout is still the same.
pub action ask_for_par(par: Par) {
  queue if running

  subject = draft.layout else return
  answer = await worker.run(() => placing.next(subject, par)) else placing.next(subject, par)
  if not draft.is_open or draft.layout != subject { return }
  put_down()
  match answer {
    :moved(after) => {
      draft.go_on_to(after)
      say(
        "The platforms now give par {par}. Ask again to look for another placing.",
        is_refusal: false,
      )
    }
    :no_other => say("There's no other placing of the platforms with par {par}.")
    :no_placing => say("No placing of the platforms gives par {par}.")
  }
}
