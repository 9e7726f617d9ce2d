import ./grid { Facing }
import ./statue { Width }

// Open ground for eight steps each way, but for the given rocks.
fn ground_with(rocks: [Point]) -> Ground {
  var open = Set<Point>()
  for q in -8..=8 {
    for r in -8..=8 {
      if not rocks.has(Point { q, r }) { open.add(Point { q, r }) }
    }
  }

  Frozen.of(open)
}

fn at(q: Int, r: Int, facing: Facing, width: Width) -> Statue {
  Statue { left: Point { q, r }, facing, width }
}

fn board_of(statues: [Statue], rocks: [Point] = []) -> Board {
  Board.of(ground_with(rocks), statues) else panic("the statues don't fit")
}

test "one pull turns every statue" {
  board = board_of([at(-4, 0, :north, 1), at(2, 0, :south, 2)])
  expect board.pulled(:left).statues == [at(-4, 0, :north_west, 1), at(2, 0, :south_east, 2)]
  expect board.pulled(:right).statues == [at(-3, -1, :north_east, 1), at(0, 2, :south_west, 2)]
}

test "a statue that meets a rock stays put while the rest turn" {
  (small, wide) = (at(-4, 0, :north, 1), at(2, 0, :north, 2))
  board = board_of([small, wide], rocks: [Point { q: -4, r: -1 }])
  expect board.outcome(small, :left) == :meets_rock
  expect board.rocks_met(small, :left) == [Point { q: -4, r: -1 }]
  expect board.pulled(:left).statues == [small, at(2, 0, :north_west, 2)]
  expect board.outcome(small, :right) == :turns
}

test "a rock stops a wide base even where no corner would land" {
  elder = at(0, 0, :north, 3)
  expect board_of([elder], rocks: [Point { q: 1, r: -2 }]).pulled(:left).statues == [elder]
}

test "statues whose swings would collide both stay still, in either order" {
  (a, b, far) = (at(0, 0, :north, 1), at(0, -2, :south, 1), at(4, 4, :north, 1))
  board = board_of([a, b, far])
  expect board.crossings(a, :left) == [Point { q: 0, r: -1 }]
  expect board.outcome(a, :left) == :meets_statue and board.outcome(b, :left) == :meets_statue
  expect board.pulled(:left).statues == [a, b, at(4, 4, :north_west, 1)]
  expect board_of([far, b, a]).pulled(:left).statues == [at(4, 4, :north_west, 1), b, a]
  expect board.outcome(a, :right) == :turns and board.outcome(b, :right) == :turns
}

test "a swing that a rock stops still stops a statue that would cross it" {
  (a, b) = (at(0, 0, :north, 2), at(0, -3, :south, 1))
  board = board_of([a, b], rocks: [Point { q: 1, r: -2 }])
  expect board.outcome(a, :left) == :meets_rock and board.outcome(b, :left) == :meets_statue
}

test "statues can't be set on a rock, or touching" {
  expect Board.of(ground_with([Point { q: 1, r: 0 }]), [at(0, 0, :north, 2)]) is none
  expect Board.of(ground_with([]), [at(0, 0, :north, 2), at(2, 0, :north, 1)]) is none
  expect Board.of(ground_with([]), [at(0, 0, :north, 2), at(3, 0, :north, 1)]) is not none
}
