import ../rules/tour

test "a place on a landing mark names its rope, and any other names none" {
  // The Watcher's corners are at (4.5, row 1) and (3.5, row 3), and its toe is at (5.5, row 3).
  board = tour.shore(1).game.board
  expect rope_at(board, Vector { x: 5.5, y: 1.4 }) == Side.left
  expect rope_at(board, Vector { x: 4.5, y: 3.2 }) == Side.right
  expect rope_at(board, Vector { x: 4.5, y: 2.0 }) is none
  expect rope_at(board, Vector { x: 8.0, y: 2.0 }) is none
}
