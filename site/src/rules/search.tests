import ./map

// Its one best route is left, right, left, right, left, left, left.
fn two_rocks() -> Game {
  picture = """
      . . . . . . .
     . . . . . . . .
    . . b . . . a . .
     . . . . . . . .
    . . o . . 2 . 1 .
     . . . . o . . .
      . . . . . . .
    """
  map.read(picture, [:south_west, :north]) else panic("the map wasn't read")
}

fn after(pulls: [Side]) -> Game {
  var game = two_rocks()
  for side in pulls { game.pull(side) }
  game
}

// Tries every sequence of pulls, and remembers nothing.
fn some_pulls_win(game: Game, pulls: Int) -> Bool {
  game.is_won()
    or (pulls > 0 and Side.all.any(side => {
      var next = game
      next.pull(side) and some_pulls_win(next, pulls - 1)
    }))
}

type FewPulls = List<Side> where it.size <= 12

test "the route that's found wins, and none is shorter" (pulls: FewPulls) {
  var game = after(pulls)
  route = shortest_route(game.board, game.platforms, 7) else {
    expect not some_pulls_win(game, 7)
    return
  }

  expect route.is_empty() or not some_pulls_win(game, route.size - 1)
  for side in route { expect game.pull(side) }
  expect game.is_won()
}

test "a hint gives the next pull of a best route, or says how far back that was lost" {
  expect hint(after([]), 7) == :pull(:left, 7)
  expect hint(after([:left]), 7) == :pull(:right, 6)
  expect hint(after([:right]), 7) == :undo(1)
  expect hint(after([:left, :right, :right, :right]), 7) == :undo(2)
}

test "following the hints wins from anywhere" (pulls: FewPulls) {
  var game = after(pulls)
  if game.is_won() { return }
  if hint(game, 7) is :undo(count) {
    game = after(game.pulls[..game.pulls.size - count])
    expect hint(game, 7) is :pull(_, left) and game.pulls.size + left == 7
  }

  for _ in 0..7 {
    if not game.is_won() and hint(game, 7) is :pull(side, _) { expect game.pull(side) }
  }

  expect game.is_won()
}
