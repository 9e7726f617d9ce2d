// Why the search misses no route, and why a hint's pull is a best one.
part of search

// Where a pull leads from this visit is among the visits too.
spec fn is_followed(visits: [Visit], visit: Visit, side: Side) -> Bool {
  visit.board.pulled(side) returns _
    and is_reached(visits, visit.board.pulled(side), visit.route.size + 1)
}

// Both ropes have been tried from each visit before `next`, and from none that's farther off than
// that one. Only a position that has been visited counts as seen.
spec fn is_searched_up_to(next: Int, visits: [Visit], seen: Set<List<Statue>>) -> Bool {
  0 <= next <= visits.size
    and (every i in 0..next {
      is_followed(visits, visits[i], :left) and is_followed(visits, visits[i], :right)
    })
    and (next == visits.size
      or every visit in visits { visit.route.size <= visits[next].route.size + 1 })
    and (every statues in seen {
      any visit in visits { visit.board.statues == statues }
    })
}

proof fn no_route_is_missed(board: Board, visits: [Visit], route: [Side]) {
  require is_reached(visits, board, 0)
  require every visit in visits {
    if visit.route.size < route.size {
      is_followed(visits, visit, :left) and is_followed(visits, visit, :right)
    }
  }

  claim is_reached(visits, board.played(route), route.size)

  if route.size > 0 { no_route_is_missed(board, visits, route[..route.size - 1]) }
}

proof fn routes_join(board: Board, first: [Side], rest: [Side]) {
  claim identical(board.played(first + rest), board.played(first).played(rest))

  if rest.size > 0 { routes_join(board, first, rest[..rest.size - 1]) }
}

proof fn first_pull_leaves_one_fewer(board: Board, route: List<Side>, platforms: [Platform]) {
  require route.size > 0 and route_wins(board, route, platforms)
  require not can_win_within(board, platforms, route.size - 1)
  claim is_fewest(board.played([route[0]]), platforms, route.size - 1)

  // The rest of the route wins from there.
  routes_join(board, [route[0]], route[1..])
  prove route_wins(board.played([route[0]]), route[1..], platforms)

  // Anything shorter would have made a shorter route from the board too.
  prove every rest: List<Side> {
    if rest.size <= route.size - 2 { not route_wins(board.played([route[0]]), rest, platforms) }
  } by {
    routes_join(board, [route[0]], rest)
  }
}
