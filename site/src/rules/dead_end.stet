// Notices games that are lost, though their statues may still move.
import ./board { Board, Ground }
import ./game { Game, Platform, are_all_filled, is_hopeless, route_wins }
import ./grid { Side }
import ./search { Visit, has_no_way_out }
import ./statue { Statue }

// Where each statue stands, in the board's order, which tells twins apart.
type Position = List<Statue>

pub type DeadEnd { ground: Ground, platforms: List<Platform>, positions: List<Position> }
  // No route, however long, wins from any of its positions.
  claim every board: Board {
    if identical(board.ground, @ground) and @positions.has(board.statues) {
      is_hopeless(board, @platforms)
    }
  }

// Pulls can lead to no more than `count` positions, counting this one.
spec fn is_confined(board: Board, count: Int) -> Bool {
  any positions: List<Position> {
    positions.size <= count
      and every route: List<Side> { positions.has(board.played(route).statues) }
  }
}

// A hopeless game that can reach more than `max_positions` goes unnoticed.
pub fn DeadEnd.of(game: Game, max_positions: Size = 2000) -> DeadEnd? {
  claim if is_hopeless(game.board, game.platforms) and is_confined(game.board, max_positions) {
    result is some(found) and found.traps(game)
  }

  claim if result is not none { is_hopeless(game.board, game.platforms) }

  visits = search.explore(game.board, max_positions, max_positions: max_positions)
  proof no_shorter_list_has_them(visits)
  if visits.size > max_positions { return none }
  positions = visits.map(visit => visit.board.statues)
  if positions.any(statues => are_all_filled(game.platforms, statues)) { return none }

  proof no_visit_can_win(visits, game.platforms)
  DeadEnd { ground: game.board.ground, platforms: game.platforms, positions }
}

// Whether a game stands in one of these positions, in which case it needs no search of its own.
pub fn DeadEnd.traps(self, game: Game) -> Bool {
  // Nobody is told to give up on a game that could still be won, whatever they've done since.
  claim if result and identical(game.board.ground, @ground) {
    is_hopeless(game.board, game.platforms)
  }

  @positions.has(game.board.statues)
    and game.platforms == @platforms
    and game.board.ground == @ground
}

// No position is visited twice, so the search gives up only if there really are too many.
proof fn no_shorter_list_has_them(visits: [Visit]) {
  require visits.all_distinct(visit => visit.board.statues)
  claim every positions: List<Position> {
    if (every visit in visits { positions.has(visit.board.statues) }) {
      visits.size <= positions.size
    }
  } by {
    pigeonhole(visits, visit => visit.board.statues, positions)
  }
}

// A route can't leave the visits, so it can't win unless one of them does.
proof fn no_visit_can_win(visits: [Visit], platforms: [Platform]) {
  require has_no_way_out(visits)
  require every visit in visits { not are_all_filled(platforms, visit.board.statues) }
  claim every visit in visits { is_hopeless(visit.board, platforms) } by {
    prove every route: List<Side> { not route_wins(visit.board, route, platforms) } by {
      routes_stay_inside(visits, visit.board, route)
    }
  }
}

proof fn routes_stay_inside(visits: [Visit], board: Board, route: [Side]) {
  require has_no_way_out(visits) and any visit in visits { identical(visit.board, board) }
  claim any visit in visits { identical(visit.board, board.played(route)) }

  if route.size > 0 { routes_stay_inside(visits, board, route[..route.size - 1]) }
}
