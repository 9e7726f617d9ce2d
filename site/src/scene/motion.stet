// Plays pulls out over time. The game never waits for this, so the picture may run a little behind.
import math { pi }
import ../rules/board { Board }
import ../rules/grid { Side }
import ../rules/statue { Statue }
import ./space { eased }
import ./stance { Stance }

const seconds_a_pull = 0.62

// The statues land at this point in a motion, and the rest is for the dust to settle.
const landing = 0.72

// One pull from `board`. A motion that's backward takes that pull back.
pub data Motion { board: Board, side: Side, is_backward: Bool = false, progress: F64 = 0.0 }

// How far the statues are through their swing, from 0 to 1.
fn Motion.swing(self) -> F64 {
  part = min(@progress / landing, 1.0)
  if @is_backward { 1.0 - part } else { part }
}

// How hard the team is pulling, from 0 to 1.
pub fn Motion.effort(self) -> F64 { (pi * @swing()).sin() }

// How far the dust has settled, from 0 to 1, or none before the statues land.
pub fn Motion.settling(self) -> F64? {
  if @progress < landing { none } else { (@progress - landing) / (1.0 - landing) }
}

// A statue that's stopped only tips a little, and drops back. Even the widest lifts its far corner
// about as high as the narrowest does.
pub fn Motion.stance(self, statue: Statue) -> Stance {
  reach = @effort() / F64(statue.width + 1)
  if @board.outcome(statue, @side) == :turns {
    Stance(statue, side: @side, turn: eased(@swing()), lean: 0.42 * reach)
  } else if @is_backward {
    Stance(statue)
  } else {
    Stance(statue, side: @side, turn: 0.35 * reach, lean: 0.12 * reach)
  }
}

// The motions that are still to be shown, the current one first.
pub type Reel { motions: List<Motion> = [] }

pub fn Reel.new() -> Reel { Reel {} }
pub fn Reel.current(self) -> Motion? { @motions.first() }
pub fn Reel.is_playing(self) -> Bool { not @motions.is_empty() }
pub fn Reel.add(edit self, take motion: Motion) { @motions.push(motion) }

// The more pulls are waiting, the faster they go, so that the picture soon catches up. Returns the
// current motion if its statues have just landed.
pub fn Reel.advance(edit self, seconds: F64) -> ignorable Motion? {
  before = try @current()
  hurry = F64(2 * @motions.size - 1)
  progress = before.progress + hurry * seconds / seconds_a_pull
  if progress < 1.0 { @motions[0].progress = progress } else { _ = @motions.remove(0) }
  if before.progress < landing <= progress { before } else { none }
}
