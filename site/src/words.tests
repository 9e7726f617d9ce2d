import ./rules/map
import ./rules/tour

fn start(number: tour.Number) -> Board { tour.shore(number).game.board }

test "a pull is reported only when it stops someone" {
  expect stops(start(1), :left) is none
  expect stops(start(5), :right) == "The Child met a rock, and stayed put."
  expect stops(start(8), :left) == "A Child met a rock, and stayed put."
  expect stops(start(8), :right) == "Two statues met rocks, and stayed put."
  expect stops(start(11), :right) == "Two statues would have collided, and stayed still."
  expect stops(start(4), :left)
    == "Two statues would have collided, and stayed still. That pull isn't counted."
  expect stops(start(12), :left)
    == "The Elder met a rock, and stayed put. The Watcher would have crossed another's swing, and stayed still."
}

test "a statue that's on a platform the wrong way round is pointed out" {
  askew = map.read("1 a . .\n . . .", [:north_east]) else panic("the map wasn't read")
  expect wrong_way(askew) == "The Child is on a platform, but isn't facing inland."
  expect wrong_way(tour.shore(1).game) is none
}
