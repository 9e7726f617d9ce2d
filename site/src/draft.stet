// The one shore that's being made: its changes, and what the search says of it.
import storage
import worker
import extra/undo { History }
import ./address
import ./play
import ./rules/design { Design, Name }
import ./rules/layout { Change, Layout }
import ./rules/link
import ./rules/place { Made }
import ./rules/puzzle { Verdict }

// It's kept as a link's code, so one that's damaged can't be read, and counts as no draft.
live saved = storage.slot("draft", "", shows_notice: false, on.outside_change: @history.clear())
pub live design = link.read(@saved.value)
pub live layout = @design?.layout
pub live is_unsaved = @saved.has_failed

pub var history = History<Layout>.new(max_steps: Size.max_items())

var is_wanted = address.asks_for_editor and @design is not none
pub live is_open = @is_wanted and @design is not none

pub fn open() { @is_wanted = true }
pub fn close() { @is_wanted = false }

// Puts a copy of the present shore's start in the place of any draft.
pub fn begin() {
  @history.clear()
  save(Design {
    name: if play.place is :made(made) { made.name } else { "" },
    daylight: play.shore.daylight,
    layout: Layout.copy_of(play.place.ring(), play.shore.game),
  })
}

fn save(changed: Design) { @saved.set(link.write(changed)) }

pub fn rename(name: Name) { save(Design { ..@design else return, name }) }

pub fn change(wanted: Change) { go_on_to((@layout else return).changed(wanted)) }

pub fn go_on_to(after: Layout) {
  before = @design else return
  if after == before.layout { return }
  @history.record(before.layout)
  save(Design { ..before, layout: after })
}

pub fn undo() {
  var changed = copy @design else return
  if @history.undo(edit changed.layout) { save(changed) }
}

pub fn redo() {
  var changed = copy @design else return
  if @history.redo(edit changed.layout) { save(changed) }
}

// The last answer that came, which the layout may have changed since.
var judged: (Layout, Verdict)? = none

// It's none while the search goes on.
pub live verdict: Verdict? = match @judged {
  some((subject, answer)) if subject == @layout => answer
  else => none
}

task find_par {
  run while @is_open
  restart on @layout

  subject = @layout else return
  answer = await worker.run(() => puzzle.judge(subject)) else puzzle.judge(subject)
  @judged = (subject, answer)
}

// The draft as a shore to play or share, once it's known to have a par.
pub live made: Made? = match (@design, @verdict) {
  (some(it), some(:playable(found))) => Made { name: it.name, daylight: it.daylight, puzzle: found }
  else => none
}

pub fn try_out() {
  play.choose(:made(@made else return))
  close()
}
