// The game in progress, and what the player can do to it.
import ./rules/grid { Side }
import ./rules/tour
import ./scene/motion { Motion, Reel }

pub var shore = tour.shore(1)
pub var game = @shore.game
pub var reel = Reel()

pub fn wants_stillness() -> Bool { Window.matches_media("(prefers-reduced-motion: reduce)") }

fn show(take motion: Motion) {
  if not wants_stillness() { @reel.add(motion) }
}

task play_reel {
  run while @reel.is_playing()

  var last_frame = await Window.next_frame()
  loop {
    now = await Window.next_frame()
    @reel.advance((now - last_frame) / 1000.0)
    last_frame = now
  }
}

pub fn pull(side: Side) {
  if @game.is_won() { return }
  show(Motion { board: @game.board, side })
  @game.pull(side)
}
