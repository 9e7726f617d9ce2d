import random
import ./atlas
import ./routes { played, tried }
import ./shore { Shore }
import ./tour

// Tries every sequence of pulls, and remembers nothing.
fn some_pulls_win(game: Game, pulls: Int) -> Bool {
  game.is_won()
    or (pulls > 0 and Side.all.any(side => {
      var next = game
      next.pull(side) and some_pulls_win(next, pulls - 1)
    }))
}

fn check_route(take game: Game) {
  route = shortest_route(game.board, game.platforms, 7) else {
    expect not some_pulls_win(game, 7)
    return
  }

  expect route.is_empty() or not some_pulls_win(game, route.size - 1)
  for side in route { expect not game.is_wedged() and game.pull(side) }
  expect game.is_won()
}

fn check_hints(shore: Shore, pulls: [Side]) {
  var game = tried(shore.game, pulls)
  if game.is_won() { return }
  if hint(game, shore.par) is :undo(count) {
    game = tried(shore.game, game.pulls[..game.pulls.size - count])
    expect hint(game, shore.par) is :pull(_, left) and game.pulls.size + left == shore.par
  }

  :pull(_, promised) = hint(game, shore.par) else panic("a second hint says to undo")
  for left in reverse 1..=promised {
    expect hint(game, shore.par) is :pull(side, count) and count == left and game.pull(side)
  }

  expect game.is_won()
}

// Its one best route is left, right, left, right, left, left, left.
fn two_stones() -> Shore { tour.shore(5) }

type FewPulls = List<Side> where it.size <= 12

test "the route that's found wins, and none is shorter" (pulls: FewPulls) {
  check_route(tried(two_stones().game, pulls))
}

test "following the hints wins from anywhere" (pulls: FewPulls) { check_hints(two_stones(), pulls) }

// The tour has twins and threes, and so the loop covers it all, with the first uncharted shores.
test "routes and hints are right on every kind of shore, before par and past it" {
  set_time_limit(120s)
  var rng = random.new(1)
  for number in 1..=2 * tour.count {
    shore = atlas.shore(number)
    for count in 0..=shore.par + 3 {
      pulls = List.filled_by(count, _ => Side.all[rng.below(2)])
      check_route(tried(shore.game, pulls))
      check_hints(shore, pulls)
    }
  }
}

test "trying every sequence of pulls gives the same par" {
  set_time_limit(120s)
  for number in 1..=atlas.count {
    if number > tour.count and number % 25 != 0 { continue }
    Shore { game, par, .. } = atlas.shore(number)
    expect some_pulls_win(game, par) and not some_pulls_win(game, par - 1)
  }
}

test "a hint gives the next pull of a best route, or says how far back that was lost" {
  expect hint(two_stones().game, 7) == :pull(:left, 7)
  expect hint(played(two_stones().game, "L"), 7) == :pull(:right, 6)
  expect hint(played(two_stones().game, "R"), 7) == :undo(1)
  expect hint(played(two_stones().game, "LRRR"), 7) == :undo(2)
}

test "a player who has lost par is led on from six pulls out, but not from seven" {
  (near, far) = (played(two_stones().game, "RL"), played(two_stones().game, "RR"))
  expect some_pulls_win(near, 6) and hint(near, 7) is :pull(_, 6)
  expect some_pulls_win(far, 7) and hint(far, 7) == :undo(2)
}
