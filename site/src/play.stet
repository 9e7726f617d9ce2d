// The game in progress, and what the player can do to it.
import ./rules/grid { Side }
import ./rules/tour

pub var shore = tour.shore(1)
pub var game = @shore.game

pub fn pull(side: Side) { @game.pull(side) }
