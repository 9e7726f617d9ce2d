import ./game { Game, is_fewest, is_same_puzzle, route_wins }

pub type Daylight = morning | afternoon | dusk

// One puzzle. `game` is its start, and `par` is the fewest pulls that win it.
pub data Shore { name: Text, advice: Text, daylight: Daylight, par: Int, game: Game }

// Some route wins in par, and no shorter one does.
pub spec fn Shore.has_true_par(self) -> Bool { is_fewest(@game.start, @game.platforms, @par) }

// "It can't be done in fewer" is never said of a win that another player could beat.
pub proof fn par_cannot_be_beaten(shore: Shore, game: Game) {
  require shore.has_true_par()
  require is_same_puzzle(game, shore.game)
  claim if game.is_won() { game.pulls.size >= shore.par }
}
