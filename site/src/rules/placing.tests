import random
import ./grid { Point }
import ./layout { Piece }
import ./routes
import ./samples { any_layout, at, copy_of, three_children }

fn moved(layout: Layout, par: Par) -> Layout {
  :moved(result) = next(layout, par) else panic("the platforms weren't moved")
  result
}

fn homes(layout: Layout) -> Set<Point> { Set.of(layout.pairs.map(pair => pair.home)) }

test "the twins have no placing of par 6, one of par 7, and two of par 8" {
  twins = copy_of(7)
  expect next(twins, 6) is :no_placing

  seven = moved(twins, 7)
  expect homes(seven) == Set.of([at(3, 15), at(4, 6)]) and next(seven, 7) is :no_other
  expect routes.played(seven.game(), "LRRLLLL").is_won()

  first = moved(seven, 8)
  second = moved(first, 8)
  eights = [Set.of([at(3, 9), at(3, 17)]), Set.of([at(2, 14), at(4, 6)])]
  expect eights.has(homes(first)) and eights.has(homes(second)) and homes(first) != homes(second)
  expect moved(second, 8) == first
}

// Every way to put down the platforms of a layout that has two.
fn every_placing(layout: Layout) -> List<Layout> {
  var all = List<Layout>()
  for first in layout.ring.points() {
    for second in layout.ring.points() {
      pairs = [Pair { ..layout.pairs[0], home: first }, Pair { ..layout.pairs[1], home: second }]
      all.push(Layout.of(layout.ring, layout.rocks, pairs) catch _ { continue })
    }
  }

  all
}

fn placings_by_asking(layout: Layout, par: Par) -> List<Layout> {
  var seen = List<Layout>()
  loop {
    :moved(after) = next(seen.last() else layout, par) else break
    if seen.any(it => is_same_placing(it.platforms(), after.platforms())) { break }
    seen.push(after)
  }

  if seen.is_empty() and next(layout, par) is :no_other { [layout] } else { seen }
}

test "asking again and again finds just the placings that trying them all does" {
  set_time_limit(120s)
  layout = copy_of(each(1, 7, 9))
  (all, visits) = (every_placing(layout), search.explore(layout.board(), 16))
  pars = all.map(it => {
    visits.first_where(visit => it.platforms().all(p => visit.board.statues.has(p)))?.route.size
  })

  if layout == copy_of(1) {
    expect all.size == 1079 and pars.count(it => (it else 0) > 0) == 35
  }

  for par in 1..=16 {
    asked = placings_by_asking(layout, par)
    for i, placing in all {
      expect asked.any(it => is_same_placing(it.platforms(), placing.platforms()))
        == (pars[i] == par)
    }
  }
}

test "a placing has just the par that was asked for, and nothing else has moved" (seed: u8) {
  var rng = random.new(seed)
  (layout, par) = (any_layout(edit rng), 1 + rng.below(10))
  :moved(after) = next(layout, par) else return
  expect puzzle.judge(after) is :playable(found) and found.par == par
  expect after.ground() == layout.ground() and after.statues() == layout.statues()
}

test "three Children can be given the highest par" {
  set_time_limit(120s)
  expect puzzle.judge(moved(three_children(), 16)) is :playable(found) and found.par == 16
}
