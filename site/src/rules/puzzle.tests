import ./layout { Pair, Piece }
import ./routes { played }
import ./samples { at, copy_of, cove, three_children }
import ./tour

fn par_of(layout: Layout) -> Int? {
  if judge(layout) is :playable(puzzle) { Int(puzzle.par) } else { none }
}

test "a copy has its shore's par" {
  number: tour.Number = each(1..=tour.count)
  expect par_of(copy_of(number)) == tour.par(number)
}

test "a rock more or less changes the par" {
  cleared = copy_of(3).changed(:switch_rock(at(5, 5)))
  expect par_of(cleared) == 16 and played(cleared.game(), "LLLRRRRLLLLRLLLR").is_won()
  expect par_of(cove()) == 7 and played(cove().game(), "RLLLRRR").is_won()
  expect par_of(cove().changed(:switch_rock(at(4, 2)))) == 10
}

test "three Children on the largest field have a par of 16, in whatever order they're listed" {
  set_time_limit(120s)
  layout = three_children(order: each([0, 1, 2], [2, 0, 1]))
  expect par_of(layout) == 16 and played(layout.game(), "LLLRLRRRLLLRRRRR").is_won()
}

test "a layout that takes 17 pulls has no par, and nor has one that's already won" {
  far = copy_of(1).changed(:move(Piece { kind: :platform, pair: 0 }, at(5, 11)))
  expect judge(far) is :no_route
  expect search.shortest_route(far.board(), far.platforms(), 17)?.size == 17

  home = copy_of(1).pairs.map(pair => Pair { ..pair, statue: pair.platform() })
  expect judge(Layout.of(far.ring, [], home)) is :already_won
}
