// The rocks were counted in the maps, and atlas.tests has the one of shore 77.
test "a ring holds its shore's open ground and its inner rocks, and nothing else" {
  for i, rocks in [0, 0, 1, 1, 2, 2, 4, 4, 3, 4, 5, 4, 4] {
    number = if i < 12 { i + 1 } else { 77 }
    (inside, ground) = (Ring.round(number).points(), atlas.shore(number).game.board.ground)
    expect ground.all(point => inside.has(point)) and inside.size == ground.size + rocks
    expect inside == inside.sorted_by(point => (point.r, point.q))
  }
}
