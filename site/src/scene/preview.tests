import ../rules/atlas
import ../rules/grid { Point }
import ../rules/search
import ../rules/tour

test "a place on a landing mark names its rope, and any other names none" {
  // The Watcher's corners are at (4.5, row 1) and (3.5, row 3), and its toe is at (5.5, row 3).
  board = tour.shore(1).game.board
  expect rope_at(board, Vector { x: 5.5, y: 1.4 }) == Side.left
  expect rope_at(board, Vector { x: 4.5, y: 3.2 }) == Side.right
  expect rope_at(board, Vector { x: 4.5, y: 2.0 }) is none
  expect rope_at(board, Vector { x: 8.0, y: 2.0 }) is none
}

// The two small triangles of the grid that lie east and south of a point.
fn cells_at(point: Point) -> List<[Point; 3]> {
  Point { q, r } = point
  (east, south_east) = (Point { q: q + 1, r }, Point { q, r: r + 1 })
  [[point, east, south_east], [east, south_east, Point { q: q + 1, r: r + 1 }]]
}

// The ropes that would land one of the statues over a cell, which the rules' grid can tell us.
fn ropes_over(cell: [Point], is_shown: fn(Statue, Side) -> Bool, board: Board) -> List<Side> {
  Side.all.filter(side => {
    board.statues.any(statue => {
      is_shown(statue, side) and cell.all(point => statue.pivoted(side).covers(point))
    })
  })
}

fn check_presses(board: Board) {
  for point in board.ground {
    for cell in cells_at(point) {
      lettered = ropes_over(cell, (statue, side) => board.outcome(statue, side) == :turns, board)
      shown = if lettered.is_empty() { ropes_over(cell, (_, _) => true, board) } else { lettered }
      corners = cell.map(corner => place_of(corner))
      for corner in corners {
        rope = rope_at(board, middle(corners).toward(corner, 0.9))
        expect if rope is some(side) { shown.has(side) } else { shown.is_empty() }
      }
    }
  }

  // Even where two lettered marks overlap, each letter pulls its own rope.
  for statue in board.statues {
    for side in Side.all {
      if board.outcome(statue, side) != :turns { continue }
      expect rope_at(board, middle(base_of(statue.pivoted(side)))) == side
    }
  }
}

test "a press anywhere on the ground pulls the rope that's shown there, and a letter comes first" {
  set_time_limit(120s)
  number = each(1..=2 * tour.count)
  for visit in search.explore(atlas.shore(number).game.board, 6) { check_presses(visit.board) }
}
