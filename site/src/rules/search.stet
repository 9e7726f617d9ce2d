// Looks ahead for routes, to give hints and to notice dead ends.
import ./board { Board }
import ./game {
  Game, Platform, are_all_filled, can_win_within, is_fewest, is_same_puzzle, route_wins,
}
import ./grid { Side }
import ./statue { Statue }

part proofs/search

// A position, with one of the shortest routes to it.
pub data Visit { board: Board, route: List<Side> }

// Every position within `max_pulls` of the board, the nearest first. It gives up once it has found
// more than `max_positions`.
pub fn explore(
  board: Board,
  max_pulls: Size,
  max_positions: Size = Size.max_items(),
) -> List<Visit> {
  claim are_in_order(result, board, max_pulls) and has_no_repeats(result)
  claim every route: List<Side> {
    if result.size <= max_positions and route.size <= max_pulls {
      is_reached(result, board.played(route), route.size)
    }
  }

  // Among so few positions, none can be `max_pulls` away, so there are no more to find.
  claim if result.size <= min(max_positions, max_pulls) { has_no_way_out(result) }

  var visits: List<Visit> = [Visit { board, route: [] }]
  var seen = Set<List<Statue>>.of([board.statues])
  var next = 0
  while next < visits.size <= max_positions and visits[next].route.size < max_pulls {
    for at, side in Side.all {
      invariant are_in_order(visits, board, max_pulls) and is_searched_up_to(next, visits, seen)
      invariant has_no_repeats(visits) and every visit in visits { seen.has(visit.board.statues) }
      invariant every i, visit in visits { visit.route.size <= i }
      invariant every done in Side.all[..at] { is_followed(visits, visits[next], done) }

      after = visits[next].board.pulled(side)
      if seen.has(after.statues) { continue }
      seen.add(after.statues)
      visits.push(Visit { board: after, route: visits[next].route + [side] })
    }

    next += 1
  }

  prove every route: List<Side> {
    if visits.size <= max_positions and route.size <= max_pulls {
      is_reached(visits, board.played(route), route.size)
    }
  } by {
    no_route_is_missed(board, visits, route)
  }

  visits
}

// The visits begin with the board itself, each one's route leads to it, and the nearest come first.
spec fn are_in_order(visits: [Visit], board: Board, max_pulls: Int) -> Bool {
  is_reached(visits, board, 0)
    and (every visit in visits {
      identical(visit.board, board.played(visit.route)) and visit.route.size <= max_pulls
    })
    and (every j in 0..visits.size {
      every i in 0..j { visits[i].route.size <= visits[j].route.size }
    })
}

spec fn has_no_repeats(visits: [Visit]) -> Bool {
  visits.all_distinct(visit => visit.board.statues)
}

// Both ropes lead from each visit to one of the visits.
pub spec fn has_no_way_out(visits: [Visit]) -> Bool {
  every visit in visits {
    is_followed(visits, visit, :left) and is_followed(visits, visit, :right)
  }
}

// The position is among the visits, by a route of no more than `pulls`.
spec fn is_reached(visits: [Visit], position: Board, pulls: Int) -> Bool {
  any visit in visits {
    identical(visit.board, position) and visit.route.size <= pulls
  }
}

// Returns none if no route of up to `max_pulls` fills the platforms.
pub fn shortest_route(board: Board, platforms: [Platform], max_pulls: Size) -> List<Side>? {
  claim (result is none) == not can_win_within(board, platforms, max_pulls)
  claim if result is some(route) {
    route_wins(board, route, platforms) and not can_win_within(board, platforms, route.size - 1)
  }

  visits = explore(board, max_pulls)
  visits.first_where(visit => are_all_filled(platforms, visit.board.statues))?.route
}

pub type Hint = pull(side: Side, pulls_left: Int) | undo(pulls: Int)

// A player who is this close to the end is led on to it, even if they've lost the chance of par.
const home_stretch = 6

// A game that was cut back to its first `kept` pulls could still be won in par.
spec fn is_on_course(game: Game, kept: Int, par: Int) -> Bool {
  0 <= kept <= game.pulls.size
    and can_win_within(game.start.played(game.pulls[..kept]), game.platforms, par - kept)
}

// What to do next in a game that isn't won, and that can be won from its start in `par` pulls.
pub fn hint(game: Game, par: Int) -> Hint {
  proved require not game.is_won()

  // It names a rope just when the game can still be won in par, or is in the home stretch.
  claim (result is :pull(_, _))
    == can_win_within(game.board, game.platforms, max(par - game.pulls.size, home_stretch))

  // The number that it gives is the fewest pulls left, and the rope that it names leaves one fewer.
  claim if result is :pull(side, pulls_left) {
    is_fewest(game.board, game.platforms, pulls_left)
      and is_fewest(game.board.played([side]), game.platforms, pulls_left - 1)
  }

  // Otherwise it says to undo just enough for par to be possible again.
  claim if result is :undo(count) and is_fewest(game.start, game.platforms, par) {
    count >= 1
      and is_on_course(game, game.pulls.size - count, par)
      and every fewer in 0..count { not is_on_course(game, game.pulls.size - fewer, par) }
  }

  reach = max(par - game.pulls.size, home_stretch)
  if shortest_route(game.board, game.platforms, reach) is some(route) {
    proof first_pull_leaves_one_fewer(game.board, route, game.platforms)
    return :pull(route[0], route.size)
  }

  for kept in reverse 1..min(game.pulls.size, par) {
    invariant every more in kept..=game.pulls.size {
      more == 0 or not is_on_course(game, more, par)
    }

    var board = game.start
    for at, side in game.pulls[..kept] {
      invariant identical(board, game.start.played(game.pulls[..at]))

      board = board.pulled(side)
    }

    if shortest_route(board, game.platforms, par - kept) is not none {
      return :undo(game.pulls.size - kept)
    }
  }

  :undo(game.pulls.size)
}

// Following the hints wins: the rope that one names is counted, and then either the game is won or
// the next hint names a rope too, with one pull fewer to go.
pub proof fn a_hinted_pull_leads_home(
  game: Game,
  next: Game,
  par: Int,
  side: Side,
  pulls_left: Int,
) {
  require not game.is_won() and hint(game, par) == :pull(side, pulls_left)
  require is_same_puzzle(game, next) and next.pulls == game.pulls + [side]
  claim next.board.statues != game.board.statues
  claim next.is_won() == (pulls_left == 1)
  claim if not next.is_won() and hint(next, par) returns advice {
    advice is :pull(_, left) and left == pulls_left - 1
  }

  routes_join(game.start, game.pulls, [side])
  prove next.is_won() == route_wins(next.board, [], next.platforms)
}

// After the pulls that a hint says to undo, the next hint leads home in par.
pub proof fn a_hinted_undo_leads_to_par(game: Game, back: Game, par: Int, count: Int) {
  require is_fewest(game.start, game.platforms, par)
  require not game.is_won() and hint(game, par) == :undo(count)
  require is_same_puzzle(game, back) and back.pulls.is_prefix_of(game.pulls)
  require back.pulls.size == game.pulls.size - count
  claim not back.is_won()
  claim if hint(back, par) returns advice {
    advice is :pull(_, left) and back.pulls.size + left == par
  }

  prove back.pulls == game.pulls[..back.pulls.size]

  // No way on from there beats par, since it would beat it from the start too.
  prove every rest: List<Side> {
    if route_wins(back.board, rest, back.platforms) { back.pulls.size + rest.size >= par }
  } by {
    routes_join(back.start, back.pulls, rest)
  }
}
