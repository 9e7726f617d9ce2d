// Why each placing that's found has the par that it's given, and why none is missed.
part of placing

// Each ending has its true par, and no two are the same placing.
spec fn are_sound(found: [Ending], board: Board) -> Bool {
  (every ending in found {
    is_fewest(board, ending.platforms, ending.par)
      and match_in_width(ending.platforms, board.statues)
  })
    and (every j in 0..found.size {
      every i in 0..j { not is_same_placing(found[i].platforms, found[j].platforms) }
    })
}

spec fn are_complete(found: [Ending], board: Board, max_pulls: Int) -> Bool {
  every platforms: List<Platform> {
    if has_a_platform_each(board, platforms) and can_win_within(board, platforms, max_pulls) {
      any ending in found { is_same_placing(ending.platforms, platforms) }
    }
  }
}

// If the visit's statues all face inland, the places where they stand are among the endings.
spec fn is_noted(visit: Visit, found: [Ending]) -> Bool {
  if (every statue in visit.board.statues { statue.facing == inland }) {
    any ending in found {
      is_same_placing(ending.platforms, platforms_under(visit.board))
    }
  }
}

proof fn widths_stay(board: Board, route: [Side]) {
  claim every i, statue in board.statues { board.played(route).statues[i].width == statue.width }

  if route.size > 0 { widths_stay(board, route[..route.size - 1]) }
}

// There are as many platforms as statues, so a position that fills them is just that placing.
proof fn a_win_was_noted(visits: [Visit], found: [Ending], position: Board, platforms: [Platform]) {
  require every visit in visits { is_noted(visit, found) }
  claim if has_a_platform_each(position, platforms)
      and are_all_filled(platforms, position.statues)
      and (any visit in visits { identical(visit.board, position) }) {
    any ending in found { is_same_placing(ending.platforms, platforms) }
  }

  if has_a_platform_each(position, platforms) and are_all_filled(platforms, position.statues) {
    pigeonhole(platforms, platform => Statue { ..platform }, position.statues)
    prove every statue in position.statues {
      any platform in platforms { platform == statue }
    }
  }
}

// The same routes fill the same placing, so it has the same par, in whatever order it's listed.
proof fn a_par_is_found(board: Board, found: [Ending], platforms: List<Platform>, par: Int) {
  require are_sound(found, board) and are_complete(found, board, par)
  claim if has_a_platform_each(board, platforms) and is_fewest(board, platforms, par) {
    any ending in found {
      ending.par == par and is_same_placing(ending.platforms, platforms)
    }
  }
}
