// Why the search misses no route.
part of search

// Where a pull leads from this visit is among the visits too.
spec fn is_followed(visits: [Visit], visit: Visit, side: Side) -> Bool {
  visit.board.pulled(side) returns _
    and is_reached(visits, visit.board.pulled(side), visit.route.size + 1)
}

// Both ropes have been tried from each visit before `next`, and from none that's farther off than
// that one. Only a position that has been visited counts as seen.
spec fn is_searched_up_to(next: Int, visits: [Visit], seen: Set<List<Statue>>) -> Bool {
  0 <= next <= visits.size
    and (every i in 0..next {
      is_followed(visits, visits[i], :left) and is_followed(visits, visits[i], :right)
    })
    and (next == visits.size
      or every visit in visits { visit.route.size <= visits[next].route.size + 1 })
    and (every statues in seen {
      any visit in visits { visit.board.statues == statues }
    })
}

proof fn no_route_is_missed(board: Board, visits: [Visit], route: [Side]) {
  require is_reached(visits, board, 0)
  require every visit in visits {
    if visit.route.size < route.size {
      is_followed(visits, visit, :left) and is_followed(visits, visit, :right)
    }
  }

  claim is_reached(visits, board.played(route), route.size)

  if route.size > 0 { no_route_is_missed(board, visits, route[..route.size - 1]) }
}
