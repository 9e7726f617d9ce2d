// What's remembered of a made shore that has been opened.
import json { Json }
import ./game { Game }
import ./link
import ./place { Made }
import ./puzzle { Par }

// `code` is that of its latest link, and `turn` is higher for a shore that was opened later. The
// par is here so that the list needs no search. It's never used in play.
pub type Listing {
  pub readonly code: Text,
  pub readonly par: Par,
  pub readonly turn: Int,
  pub readonly best: Int? = none,
}

pub Listing is Json { is_saved = true }

// `earlier` has whatever was remembered of the same layout before.
pub fn Listing.new(made: Made, turn: Int, earlier: [Listing]) -> Listing {
  // Opening a shore again, under any name, neither loses its best nor makes one up.
  claim every before in earlier {
    if before.best is some(best) { result.best is some(kept) and kept <= best }
  }

  claim result.best is none or any before in earlier { before.best == result.best }

  best = earlier.filter_map(before => before.best).min()
  Listing { code: link.write(made.design()), par: made.puzzle.par, turn, best }
}

pub fn Listing.record_win(edit self, game: Game) {
  proved require game.is_won()
  claim @best == min(game.pulls.size, old @best else game.pulls.size)

  @best = min(game.pulls.size, @best else game.pulls.size)
}
