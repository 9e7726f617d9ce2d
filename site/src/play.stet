// The game in progress, and what the player can do to it.
import ./address
import ./animation
import ./bests
import ./kept
import ./library
import ./rules/board { Board }
import ./rules/game { filling }
import ./rules/grid { Side }
import ./rules/place { Place }
import ./rules/search { Hint }
import ./rules/session { Session }
import ./shared_position

pub var place: Place = match address.destination {
  :position(it) => it.place
  :shore(named) => named
  :bad_link | :unknown => :numbered(bests.progress.next_shore())
}

pub live shore = @place.shore()
pub var session = if address.destination is :position(it) { it.session } else { kept_session() }
pub live game = @session.game
pub live filled_count = @game.platforms.count(it => filling(it, @game.board.statues) == :filled)

// The game is always one of the shore that's named, whose par and best it's judged by.
tested claim @game.start == @shore.game.start and @game.platforms == @shore.game.platforms

// Redo relies on this.
tested claim not (shared_position.is_showing and @session.can_redo())

// What has just happened, where the game alone doesn't show it. It lasts until the next thing does.
pub type News = bad_link | hint(Hint) | pulled(from: Board, side: Side)

pub var news: News? = if address.destination is :bad_link { :bad_link } else { none }
pub live hint: Hint? = if @news is some(:hint(given)) { given } else { none }
pub live advised_rope: Side? = if @hint is some(:pull(side, _)) { side } else { none }

fn kept_session() -> Session { kept.session(@place, @shore.game) }

pub fn go_to(take destination: Place) {
  @place = destination
  @session = kept_session()
  shared_position.leave()
  animation.stop()
  @news = none
  list_if_made()
}

// Gives the game that's kept for a shore. If that's already showing, it's left as it is, with its
// Redo, though a made shore may have come under another name.
pub fn choose(take destination: Place) {
  is_same_shore = destination.id() == @place.id()
  @place = destination
  if is_same_shore and kept_session().game == @game { list_if_made() } else { go_to(@place) }
}

fn list_if_made() {
  if @place is :made(made) { library.note_opened(made) }
}

task arrive {
  list_if_made()
  shared_position.arrive()
}

// To stay on a shore that's removed would bring its game back at the next pull.
pub fn remove_made_shore(id: Str) {
  library.remove(id)
  if @place.id() == id { go_to(:numbered(bests.progress.next_shore())) }
}

// The browser's Back can wake a page just as it was left, though its game is over or has moved on.
// A shared position stays as its link has it, whatever is kept.
task catch_up_on_return {
  run while not shared_position.is_showing

  loop {
    await Window.wait_for(["pageshow"])
    if kept.pulls(@place) != @game.pulls { go_to(@place) }
  }
}

// Any change to the game makes it the player's own, and so is any win that the change leads to.
fn keep_change() {
  current = @game
  shared_position.leave()
  kept.save(@place, current)
  if current.is_won() { bests.record_win(@place, current) }
}

pub fn pull(side: Side) {
  if @game.is_won() or shared_position.must_warn_first() { return }
  before = @game
  @session.pull(side)
  if @game.pulls != before.pulls { keep_change() }
  @news = :pulled(before.board, side)
  animation.show_pull(before, side)
}

pub fn undo() {
  before = @game
  if shared_position.must_warn_first() or not @session.undo() { return }
  keep_change()
  @news = if @hint is some(:undo(pulls)) and pulls > 1 { :hint(:undo(pulls - 1)) } else { none }
  animation.show_change(before, @game)
}

// This alone needn't warn first. A shared position opens with nothing to redo, and the Undo that
// would give it something has already made the game the player's own.
pub fn redo() {
  before = @game
  if not @session.redo() { return }
  keep_change()
  @news = none
  animation.show_change(before, @game)
}

pub fn start_over() {
  if shared_position.must_warn_first() or not @session.start_over() { return }
  keep_change()
  animation.stop()
  @news = none
}

pub fn ask_for_hint() {
  current = @game
  if current.is_won() { return }
  @news = :hint(search.hint(current, @shore.par))
}
