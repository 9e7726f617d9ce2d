// Looks ahead for routes, to give hints.
import ./board { Board }
import ./game { Game, Platform, are_all_filled }
import ./grid { Side }
import ./statue { Statue }

// A position, with one of the shortest routes to it.
pub data Visit { board: Board, route: List<Side> }

// Every position within `max_pulls` of the board, the nearest first.
pub fn explore(board: Board, max_pulls: Int) -> List<Visit> {
  claim every visit in result { identical(visit.board, board.played(visit.route)) }

  var visits: List<Visit> = [Visit { board, route: [] }]
  var seen = Set<List<Statue>>.of([board.statues])
  var next = 0
  while next < visits.size and visits[next].route.size < max_pulls {
    invariant every visit in visits { identical(visit.board, board.played(visit.route)) }

    for side in Side.all {
      invariant next < visits.size
      invariant every visit in visits { identical(visit.board, board.played(visit.route)) }

      after = visits[next].board.pulled(side)
      if seen.has(after.statues) { continue }
      seen.add(after.statues)
      visits.push(Visit { board: after, route: visits[next].route + [side] })
    }

    next += 1
  }

  visits
}

// Returns none if no route of up to `max_pulls` fills the platforms.
pub fn shortest_route(board: Board, platforms: [Platform], max_pulls: Int) -> List<Side>? {
  visits = explore(board, max_pulls)
  visits.first_where(visit => are_all_filled(platforms, visit.board.statues))?.route
}

pub type Hint = pull(side: Side, pulls_left: Int) | undo(pulls: Int)

// A player who is this close to the end is led on to it, even if they've lost the chance of par.
const home_stretch = 6

// What to do next in a game that isn't won, and that can be won from its start in `par` pulls.
pub fn hint(game: Game, par: Int) -> Hint {
  reach = max(par - game.pulls.size, home_stretch)
  if shortest_route(game.board, game.platforms, reach) is some(route) {
    return :pull(route[0], route.size)
  }

  for kept in reverse 1..min(game.pulls.size, par) {
    var board = game.start
    for side in game.pulls[..kept] { board = board.pulled(side) }
    if shortest_route(board, game.platforms, par - kept) is not none {
      return :undo(game.pulls.size - kept)
    }
  }

  :undo(game.pulls.size)
}
