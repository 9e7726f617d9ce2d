import ./grid { Facing, Point }
import ./map

fn game_of(picture: Str, facings: [Facing]) -> Game {
  map.read(picture, facings) else panic("the map wasn't read")
}

test "a platform is filled only by a statue of its width, in its place, that faces inland" {
  platform: Platform = Statue { left: Point { q: 2, r: 0 }, facing: :south, width: 2 }
  expect filling(platform, [platform]) == :filled
  expect filling(platform, []) == :empty

  // These two stand on the very same triangle.
  expect filling(platform, [Statue { left: Point { q: 0, r: 0 }, facing: :north_east, width: 2 }])
    == :wrong_way
  expect filling(platform, [Statue { left: Point { q: 0, r: 2 }, facing: :north_west, width: 2 }])
    == :wrong_way

  expect filling(platform, [Statue { ..platform, width: 1 }]) == :empty
  expect filling(platform, [Statue { ..platform, facing: :south_west }]) == :empty
  expect filling(platform, [Statue { ..platform, left: Point { q: 3, r: 0 } }]) == :empty
}

test "a game is won when its platforms are filled, and then takes no more pulls" {
  yard = """
    . . . . .
     . . . . .
    . 1 . a .
     . . . . .
    """
  var game = game_of(yard, [:north_east])
  for side in [Side.left, :right, :right, :right] { expect not game.is_won() and game.pull(side) }
  expect game.is_won() and not game.is_wedged()
  expect not game.pull(:left) and game.pulls == [:left, :right, :right, :right]
}

test "a pull that moves nobody isn't counted" {
  var game = game_of(". . . a\n o . .\n. 1 . .", [:north])
  expect not game.pull(:left) and game.pulls == [] and not game.is_wedged()
  expect game.pull(:right) and game.pulls == [:right]
}

test "a statue that rocks hold on both sides wedges the game, unless it's on its platform" {
  stranded = """
    . . . . . a . a
     o . o . . . .
    . 1 . . . 1 . .
    """
  expect game_of(stranded, [:north, :north]).is_wedged()

  nook = """
    . . 1 . . . . . a
     . . a . . . . .
    . o . o . . . . .
     . . . . . 1 . .
    """
  var parked = game_of(nook, [:south_east, :north])
  parked.pull(:right)
  statue = parked.board.statues[0]
  expect filling(parked.platforms[1], [statue]) == :filled
  expect Side.all.all(side => parked.board.outcome(statue, side) == :meets_rock)
  expect not parked.is_wedged()
}

test "two statues that stop each other on both ropes wedge the game" {
  too_close = """
    . . . 1 . . a . a
     . . . . . . . .
    . . . . 1 . . . .
     . . . . . . . .
    """
  expect game_of(too_close, [:south, :south_west]).is_wedged()
  expect not game_of(too_close, [:south, :north_east]).is_wedged()
}
