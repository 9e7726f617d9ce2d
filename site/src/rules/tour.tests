import ./grid { Side, inland }
import ./routes
import ./search

expect plans.size == count

test "every shore is won in par, and in no fewer pulls" {
  for number in 1..=count {
    start = shore(number).game
    expect search.shortest_route(start.board, start.platforms, par(number) - 1) is none
    game = routes.played(start, routes.best(number))
    expect game.is_won() and game.pulls.size == par(number)
    expect game.board.statues.all(statue => statue.facing == inland)
  }
}

test "no shore is wedged by its very first pull" (number: Number, side: Side) {
  var game = shore(number).game
  game.pull(side)
  expect not game.is_wedged()
}
