test "a map gives the ground, the statues and the platforms" {
  map = """
    . . a o
     . . .
    1 . . .
    """
  game = read(map, [:north]) else panic("the map wasn't read")
  expect game.board.statues == [Statue { left: Point { q: -1, r: 2 }, facing: :north, width: 1 }]
  expect game.platforms == [Statue { left: Point { q: 2, r: 0 }, facing: :south, width: 1 }]
  expect game.board.ground.size == 10 and not game.board.ground.has(Point { q: 3, r: 0 })
}

test "a map that can't be played is refused" {
  expect read(". . a\n . . .\n1 . .", [:north]) is not none
  expect read(". . a\n . . .\n1 . .", []) is none        // The statue has no facing.
  expect read(". . a\n . . .\n1 o .", [:north]) is none  // It stands on a rock.
  expect read(". o a\n . . .\n1 . .", [:north]) is none  // So does the platform.
  expect read(". . b\n . . .\n1 . .", [:north]) is none  // The platform is too wide.
  expect read(". . a\n. . .\n1 . .", [:north]) is none   // A row is off the grid.
  expect read(". . a\n . . ?\n1 . .", [:north]) is none
}
