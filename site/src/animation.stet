// Plays each pull out in the picture, and sounds its landing.
import ./rules/game { Game, Platform, are_all_filled }
import ./rules/grid { Side }
import ./scene/motion { Motion, Reel }
import ./sound

pub var reel = Reel()

// Those of the game that's on the reel. A landing that fills them is celebrated.
var platforms = List<Platform>()

pub fn wants_stillness() -> Bool { Window.matches_media("(prefers-reduced-motion: reduce)") }

// The picture jumps to the game as it stands.
pub fn stop() { @reel = Reel() }

pub fn show_pull(from: Game, side: Side, is_backward: Bool = false) {
  @platforms = from.platforms
  pull = Motion { board: from.board, side, is_backward }
  if wants_stillness() { sound_landing(pull) } else { @reel.add(pull) }
}

// A change of one pull is played, forward or backward. Any other is shown at once.
pub fn show_change(before: Game, after: Game) {
  if after.pulls.last() is some(side) and after.pulls == before.pulls + [side] {
    show_pull(before, side)
  } else if before.pulls.last() is some(side) and before.pulls == after.pulls + [side] {
    show_pull(after, side, is_backward: true)
  } else {
    stop()
  }
}

fn sound_landing(motion: Motion) {
  if motion.is_backward { return }
  sound.land(motion.board, motion.side)
  if are_all_filled(@platforms, motion.board.pulled(motion.side).statues) { sound.celebrate() }
}

task play_reel {
  run while @reel.is_playing()

  var last_frame = await Window.next_frame()
  loop {
    now = await Window.next_frame()
    if @reel.advance((now - last_frame) / 1000.0) is some(landed) { sound_landing(landed) }
    last_frame = now
  }
}
