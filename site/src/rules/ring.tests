// The rocks were counted in the maps, and atlas.tests has the one of shore 77.
test "a ring holds its shore's open ground and its inner rocks, and nothing else" {
  for i, rocks in [0, 0, 1, 1, 2, 2, 4, 4, 3, 4, 5, 4, 4] {
    number = if i < 12 { i + 1 } else { 77 }
    (inside, ground) = (Ring.round(number).points(), atlas.shore(number).game.board.ground)
    expect ground.all(point => inside.has(point)) and inside.size == ground.size + rocks
    expect inside == inside.sorted_by(point => (point.r, point.q))
  }
}

test "the arrow keys reach every point, and no other, and going up undoes going down" {
  ring = Ring.round(each(1..=13))
  var reached: List<Point> = [ring.middle()], next = 0
  while next < reached.size {
    for (rows, across) in [(0, -1), (0, 1), (-1, 0), (1, 0)] {
      point = ring.step(reached[next], rows, across)
      if not reached.has(point) { reached.push(point) }
    }

    next += 1
  }

  expect Set.of(reached) == Set.of(ring.points())
  expect ring.step(ring.step(ring.middle(), 1, 0), -1, 0) == ring.middle()
}
