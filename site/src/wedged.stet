// Notices when the game in progress can't be won any more.
import worker
import ./play
import ./rules/dead_end { DeadEnd }

// The last one that was found, which the player may have left since.
var last_dead_end: DeadEnd? = none

pub live is_wedged =
  play.game.is_wedged() or (@last_dead_end is some(found) and found.traps(play.game))

// The search can take longer than a frame, so it's left to a worker, unless none can be loaded.
task look_for_dead_end {
  run while not @is_wedged and not play.game.is_won()
  restart on play.game

  current = play.game
  verdict = await worker.run(() => DeadEnd.of(current)) else DeadEnd.of(current)
  if verdict is some(found) { @last_dead_end = found }
}
