// Looks ahead for routes, to give hints.
import ./board { Board }
import ./game { Game, Platform, are_all_filled, can_win_within, route_wins }
import ./grid { Side }
import ./statue { Statue }

part proofs/search

// A position, with one of the shortest routes to it.
pub data Visit { board: Board, route: List<Side> }

// Every position within `max_pulls` of the board, the nearest first.
pub fn explore(board: Board, max_pulls: Size) -> List<Visit> {
  claim are_in_order(result, board, max_pulls)
  claim every route: List<Side> {
    if route.size <= max_pulls { is_reached(result, board.played(route), route.size) }
  }

  var visits: List<Visit> = [Visit { board, route: [] }]
  var seen = Set<List<Statue>>.of([board.statues])
  var next = 0
  while next < visits.size and visits[next].route.size < max_pulls {
    invariant are_in_order(visits, board, max_pulls) and is_searched_up_to(next, visits, seen)

    for at, side in Side.all {
      invariant are_in_order(visits, board, max_pulls) and is_searched_up_to(next, visits, seen)
      invariant next < visits.size and visits[next].route.size < max_pulls
      invariant every done in Side.all[..at] { is_followed(visits, visits[next], done) }

      after = visits[next].board.pulled(side)
      if seen.has(after.statues) { continue }
      seen.add(after.statues)
      visits.push(Visit { board: after, route: visits[next].route + [side] })
    }

    next += 1
  }

  prove every route: List<Side> {
    if route.size <= max_pulls { is_reached(visits, board.played(route), route.size) }
  } by {
    no_route_is_missed(board, visits, route)
  }

  visits
}

// The visits begin with the board itself, each one's route leads to it, and the nearest come first.
spec fn are_in_order(visits: [Visit], board: Board, max_pulls: Int) -> Bool {
  is_reached(visits, board, 0)
    and (every visit in visits {
      identical(visit.board, board.played(visit.route)) and visit.route.size <= max_pulls
    })
    and (every j in 0..visits.size {
      every i in 0..j { visits[i].route.size <= visits[j].route.size }
    })
}

// The position is among the visits, by a route of no more than `pulls`.
spec fn is_reached(visits: [Visit], position: Board, pulls: Int) -> Bool {
  any visit in visits {
    identical(visit.board, position) and visit.route.size <= pulls
  }
}

// Returns none if no route of up to `max_pulls` fills the platforms.
pub fn shortest_route(board: Board, platforms: [Platform], max_pulls: Size) -> List<Side>? {
  claim (result is none) == not can_win_within(board, platforms, max_pulls)
  claim if result is some(route) {
    route_wins(board, route, platforms) and not can_win_within(board, platforms, route.size - 1)
  }

  visits = explore(board, max_pulls)
  visits.first_where(visit => are_all_filled(platforms, visit.board.statues))?.route
}

pub type Hint = pull(side: Side, pulls_left: Int) | undo(pulls: Int)

// A player who is this close to the end is led on to it, even if they've lost the chance of par.
const home_stretch = 6

// What to do next in a game that isn't won, and that can be won from its start in `par` pulls.
pub fn hint(game: Game, par: Int) -> Hint {
  reach = max(par - game.pulls.size, home_stretch)
  if shortest_route(game.board, game.platforms, reach) is some(route) {
    return :pull(route[0], route.size)
  }

  for kept in reverse 1..min(game.pulls.size, par) {
    var board = game.start
    for side in game.pulls[..kept] { board = board.pulled(side) }
    if shortest_route(board, game.platforms, par - kept) is not none {
      return :undo(game.pulls.size - kept)
    }
  }

  :undo(game.pulls.size)
}
