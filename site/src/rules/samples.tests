// Layouts for tests to start from: some whose pars are known, and others that are drawn at random.
import random { Rng }
import ./atlas
import ./grid { Facing, Point, Side }
import ./layout { Change, Kind, Layout, Pair, Piece }
import ./ring { Ring }
import ./statue { Statue }

pub fn at(row: Int, column: Int) -> Point { Point { q: (column - row) / 2, r: row - 1 } }

pub fn copy_of(number: atlas.Number) -> Layout {
  Layout.copy_of(Ring.round(number), atlas.shore(number).game)
}

// Shore 1, with a rock that makes its par 7.
pub fn cove() -> Layout { copy_of(1).changed(:switch_rock(at(2, 12))) }

// Its par is 16, and nearly 50,000 positions lie within that many pulls.
pub fn three_children(order: [Size] = [0, 1, 2]) -> Layout {
  pairs = [
    Pair { statue: Statue { left: at(7, 17), facing: :north, width: 1 }, home: at(9, 21) },
    Pair { statue: Statue { left: at(6, 8), facing: :north, width: 1 }, home: at(7, 3) },
    Pair { statue: Statue { left: at(8, 16), facing: :south, width: 1 }, home: at(4, 14) },
  ]

  Layout.of(Ring.round(12), [], order.map(i => pairs[i]))
}

// Some of its points are on the ring, or beyond it.
pub fn any_change(layout: Layout, edit rng: Rng) -> Change {
  point = layout.ring.points()[rng.below(layout.ring.points().size)].neighbors()[rng.below(6)]
  pair = rng.below(layout.pairs.size)
  match rng.below(8) {
    0 | 1 => :switch_rock(point)
    2 => :add(1 + rng.below(3), point)
    3 => :remove(pair)
    4 => :turn(pair, Side.all[rng.below(2)])
    else => :move(Piece { kind: Kind.all[rng.below(2)], pair }, point)
  }
}

// One of the thirteen rings' shores, after some changes.
pub fn any_layout(edit rng: Rng) -> Layout {
  var layout = copy_of(1 + rng.below(13))
  for _ in 0..rng.below(20) {
    layout = layout.changed(any_change(layout, edit rng)) catch _ { continue }
  }

  layout
}
