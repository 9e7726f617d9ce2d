// A friend's position, from when its link opens the page until the player changes the game or
// leaves the shore. Only looking at it mustn't cost the player a game of their own.
import storage
import ./address
import ./kept
import ./rules/game { Game }
import ./rules/grid { Side }
import ./rules/position_link { SharedPosition }

var showing: SharedPosition? = if address.destination is :position(it) { it } else { none }
pub live is_showing = @showing is not none

// Playing on would replace a different game that's kept on the same shore.
pub var is_warning = false
live other_tabs = storage.watch(kept.key_prefix, on.outside_change: look_for_own_game())

// There are none unless the player has an unfinished game on the position's shore.
fn own_pulls(shared: SharedPosition) -> List<Side> {
  fresh = Game(shared.session.game.start, shared.session.game.platforms)
  kept.session(shared.place, fresh).game.pulls
}

fn look_for_own_game() {
  shared = @showing else return
  own = own_pulls(shared)
  @is_warning = not own.is_empty() and own != shared.session.game.pulls
}

// The position is kept as the player's game, unless they have one.
pub fn arrive() {
  shared = @showing else return
  if own_pulls(shared).is_empty() { kept.save(shared.place, shared.session.game) }
  look_for_own_game()
}

// This tab may not yet have heard of a game that another has kept. A change that would replace it
// then only brings up the warning.
pub fn must_warn_first() -> Bool {
  if @is_warning { return false }
  look_for_own_game()
  @is_warning
}

pub fn leave() { (@showing, @is_warning) = (none, false) }
