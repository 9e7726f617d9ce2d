// The game on one shore, with the games that Undo and Redo can bring back.
import extra/undo { History }
import ./game { Game, is_same_puzzle }
import ./grid { Side }

pub type Session { pub readonly game: Game, history: History<Game> }

pub fn Session.new(take game: Game) -> Session {
  claim identical(result.game, game)

  // A hint may say to undo any number of pulls, so no step can be forgotten.
  Session { game, history: History<Game>.new(max_steps: Size.max_items()) }
}

// Makes some pulls again, so that Undo can take them back one at a time. It's none unless every one
// of them is counted.
pub fn Session.replayed(fresh: Game, pulls: [Side]) -> Session? {
  require fresh.pulls.is_empty()
  claim if result is some(it) { is_same_puzzle(it.game, fresh) and it.game.pulls == pulls }

  // Any game's pulls bring it back as it stood.
  claim every left: Game {
    if is_same_puzzle(left, fresh) and left.pulls == pulls {
      result is some(it) and identical(it.game, left)
    }
  }

  var session = Session(fresh)
  for at, side in pulls {
    invariant every left: Game {
      if is_same_puzzle(left, fresh) and left.pulls == pulls { session.game.pulls == pulls[..at] }
    }

    session.pull(side)
  }

  if session.game.pulls == pulls { session } else { none }
}

// These pulls come from storage, so if they aren't those of an unfinished game, none is made.
pub fn Session.resumed(fresh: Game, pulls: [Side]) -> Session {
  require fresh.pulls.is_empty()
  claim is_same_puzzle(result.game, fresh)

  // Nobody comes back to a part of their game, or to a win.
  claim identical(result.game, fresh) or (result.game.pulls == pulls and not result.game.is_won())

  // Any game that was left unfinished comes back as it stood.
  claim every left: Game {
    if is_same_puzzle(left, fresh) and left.pulls == pulls and not left.is_won() {
      identical(result.game, left)
    }
  }

  match Session.replayed(fresh, pulls) {
    some(session) if not session.game.is_won() => session
    else => Session(fresh)
  }
}

pub fn Session.can_undo(self) -> Bool { @history.can_undo() }
pub fn Session.can_redo(self) -> Bool { @history.can_redo() }

pub fn Session.pull(edit self, side: Side) {
  spec board = old @game.board
  spec is_counted = not old @game.is_won() and board.pulled(side).statues != board.statues
  claim is_same_puzzle(@game, old @game)
  claim if is_counted { @game.pulls == old @game.pulls + [side] } else { identical(self, old self) }

  before = @game
  if @game.pull(side) { @history.record(before) }
}

// A claim can't say what a History holds, so these two are only tested.
pub fn Session.undo(edit self) -> ignorable Bool {
  tested claim is_same_puzzle(@game, old @game)

  // A hint counts on each Undo to take back one pull.
  tested claim if (old @game.pulls).last() is some(side) {
    result and @game.pulls + [side] == old @game.pulls
  }

  @history.undo(edit @game)
}

pub fn Session.redo(edit self) -> ignorable Bool {
  tested claim is_same_puzzle(@game, old @game)

  @history.redo(edit @game)
}

// Starting over is a step like any other, so it can be undone.
pub fn Session.start_over(edit self) -> ignorable Bool {
  claim is_same_puzzle(@game, old @game)
  claim @game.pulls == [] and identical(@game.board, @game.start)
  claim result == not (old @game.pulls).is_empty()

  if @game.pulls.is_empty() { return false }
  fresh = Game(@game.start, @game.platforms)
  @history.record(replace(edit @game, fresh))
  true
}
