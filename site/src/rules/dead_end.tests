import ./atlas
import ./grid { Point }
import ./routes { played }

test "a dead end is found if its positions just fit the limit, counting the present one" {
  (number, letters, positions) =
    each((2, "LL", 2), (6, "RLRR", 6), (8, "LRL", 104), (13, "RLL", 1090))
  game = played(atlas.shore(number).game, letters)
  expect DeadEnd.of(game, max_positions: positions) is not none
  expect DeadEnd.of(game, max_positions: positions - 1) is none
}

// These have 1,959 positions and 2,036.
test "the search gives up at its limit" {
  expect DeadEnd.of(played(atlas.shore(352).game, "RR")) is not none
  expect DeadEnd.of(played(atlas.shore(344).game, "LRLR")) is none
}

test "a game that's won, or that's 44 pulls from a win, is no dead end" {
  expect DeadEnd.of(played(atlas.shore(2).game, "RLRRR")) is none
  expect DeadEnd.of(played(atlas.shore(8).game, "LRRLR")) is none
}

test "a dead end doesn't trap the same statues among other rocks, or with other platforms" {
  lost = played(atlas.shore(2).game, "LL")
  found = DeadEnd.of(lost) else panic("the dead end wasn't found")
  expect found.traps(lost)
  expect not found.traps(Game(lost.board, atlas.shore(1).game.platforms))

  var open = Set<Point>()
  for point in lost.board.ground {
    for next in point.neighbors() { open.add(next) }
  }

  roomier = Board.of(Frozen.of(open), lost.board.statues) else panic("the statues don't fit")
  expect not found.traps(Game(roomier, lost.platforms))
}
