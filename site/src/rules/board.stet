// Several statues among the rocks, and what one pull does to them all.
import ./grid { Point, Side }
import ./statue { Statue }

// The grid points that are open ground. Every other point has a rock on it, so rocks close in the
// shore on all sides.
pub type Ground = Frozen<Set<Point>>

pub type Outcome = turns | meets_rock | meets_statue

pub type Board { pub readonly ground: Ground, pub readonly statues: List<Statue> }
  // No statue ever stands on a rock, or touches another.
  claim every statue in @statues { is_on_open_ground(statue, @ground) }
  claim every i, statue in @statues {
    every j, other in @statues { i == j or are_apart(statue, other) }
  }

spec fn is_on_open_ground(statue: Statue, ground: Ground) -> Bool {
  every point: Point {
    if statue.covers(point) { ground.has(point) }
  }
}

pub spec fn are_apart(a: Statue, b: Statue) -> Bool {
  every point: Point { not (a.covers(point) and b.covers(point)) }
}

spec fn would_meet_rock(statue: Statue, side: Side, ground: Ground) -> Bool {
  any point: Point { statue.sweeps(side, point) and not ground.has(point) }
}

spec fn would_collide(a: Statue, b: Statue, side: Side) -> Bool {
  any point: Point { a.sweeps(side, point) and b.sweeps(side, point) }
}

spec fn is_stopped(board: Board, statue: Statue, side: Side) -> Bool {
  would_meet_rock(statue, side, board.ground)
    or (any other in board.statues { other != statue and would_collide(statue, other, side) })
}

// Returns none if a statue would stand on a rock or touch another.
pub fn Board.of(ground: Ground, statues: [Statue]) -> Board? {
  claim if result is some(board) { board.statues == statues and identical(board.ground, ground) }
  claim (result is none)
    == ((any statue in statues { not is_on_open_ground(statue, ground) })
      or (any i, statue in statues {
        any other in statues[..i] { not are_apart(statue, other) }
      }))

  for i, statue in statues {
    footprint = statue.footprint()
    if footprint.any(point => not ground.has(point)) { return none }
    if statues[..i].any(other => footprint.any(point => other.covers(point))) { return none }
  }

  Board { ground, statues }
}

// The rocks that lie in a statue's swing.
pub fn Board.rocks_met(self, statue: Statue, side: Side) -> List<Point> {
  claim result.is_empty() == not would_meet_rock(statue, side, @ground)

  statue.swing(side).filter(point => not @ground.has(point))
}

// The points where a statue's swing crosses another's. That counts even if the other is stopped by
// something else, so no outcome ever depends on another.
pub fn Board.crossings(self, statue: Statue, side: Side) -> List<Point> {
  claim result.is_empty()
    == (every other in @statues { other == statue or not would_collide(statue, other, side) })

  statue.swing(side).filter(point => @statues.any(it => it != statue and it.sweeps(side, point)))
}

pub fn Board.outcome(self, statue: Statue, side: Side) -> Outcome {
  claim (result == :turns) == not is_stopped(self, statue, side)
  claim (result == :meets_rock) == would_meet_rock(statue, side, @ground)

  if not @rocks_met(statue, side).is_empty() { return :meets_rock }
  if not @crossings(statue, side).is_empty() { return :meets_statue }
  :turns
}

pub fn Board.pulled(self, side: Side) -> Board {
  claim identical(result.ground, @ground) and result.statues.size == @statues.size

  // A statue that's stopped stays put, and all the rest turn.
  claim every i, statue in @statues {
    result.statues[i]
      == (if is_stopped(self, statue, side) { statue } else { statue.pivoted(side) })
  }

  // Whatever happens, no pivot corner leaves its grid point.
  claim every i, statue in @statues { result.statues[i].corner(side) == statue.corner(side) }

  // Statues whose swings would collide both stay still.
  claim every i, a in @statues {
    every j, b in @statues {
      if i != j and would_collide(a, b, side) { result.statues[i] == a and result.statues[j] == b }
    }
  }

  statues = @statues.map(it => if @outcome(it, side) == :turns { it.pivoted(side) } else { it })
  Board { ground: @ground, statues }
}

// The board after each pull of a route in turn. A pull that would panic is taken to move nothing.
pub spec fn Board.played(self, route: [Side]) -> Board {
  claim identical(result.ground, @ground) and result.statues.size == @statues.size

  side = route.last() else return self
  before = @played(route[..route.size - 1])
  if before.pulled(side) returns _ { before.pulled(side) } else { before }
}

// However the statues are listed, a pull takes each of them to the same place.
pub proof fn order_does_not_matter(board: Board, reordered: Board, side: Side) {
  require identical(board.ground, reordered.ground)
  require is_permutation(board.statues, reordered.statues)
  claim if board.pulled(side) returns after and reordered.pulled(side) returns also_after {
    every i, statue in board.statues {
      every j, same in reordered.statues {
        if statue == same { after.statues[i] == also_after.statues[j] }
      }
    }
  }
}

// Neither rope would move any statue.
pub spec fn is_at_a_standstill(board: Board) -> Bool {
  every statue in board.statues {
    is_stopped(board, statue, :left) and is_stopped(board, statue, :right)
  }
}

pub proof fn standstill_lasts(board: Board, route: [Side]) {
  claim if is_at_a_standstill(board) { identical(board.played(route), board) }

  if route.size > 0 { standstill_lasts(board, route[..route.size - 1]) }
}

// Rocks stop the statue on both ropes.
pub spec fn is_held(statue: Statue, ground: Ground) -> Bool {
  would_meet_rock(statue, :left, ground) and would_meet_rock(statue, :right, ground)
}

// Such a statue never moves again, whatever the others do.
pub proof fn held_statues_stay(board: Board, route: [Side]) {
  claim every i, statue in board.statues {
    if is_held(statue, board.ground) { board.played(route).statues[i] == statue }
  }

  if route.size > 0 { held_statues_stay(board, route[..route.size - 1]) }
}
