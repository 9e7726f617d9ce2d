import random
import ./atlas
import ./samples { any_change, any_layout, at, copy_of }

const child = Piece { kind: :statue, pair: 0 }
const child_platform = Piece { kind: :platform, pair: 0 }

test "a copy has its shore's ground, statues and platforms" {
  number = each(1..=20)
  (copied, game) = (copy_of(number).game(), atlas.shore(number).game)
  expect copied.start == game.start and Set.of(copied.platforms) == Set.of(game.platforms)
}

test "a change that would put something on a rock, or two statues together, is refused" {
  first = copy_of(1)
  expect first.changed(:switch_rock(at(2, 10))) fails :on_rock(:statue, 2)
  expect first.changed(:switch_rock(at(3, 7))) fails :on_rock(:platform, 1)
  expect first.changed(:move(child, at(2, 8))) fails :touching(:statue, 1, 2)
  expect first.changed(:move(child_platform, at(4, 18))) fails :touching(:platform, 1, 2)
  expect first.changed(:move(child_platform, at(2, 2))) fails :on_rock(:platform, 1)
  expect first.changed(:move(child, Point { q: 1000, r: -1000 })) fails :on_rock(:statue, 1)
  expect first.changed(:turn(0, :right)) fails :on_rock(:statue, 1)
  expect first.changed(:switch_rock(at(1, 1))) fails :outside_ring
}

test "a platform may lie under a statue" {
  expect copy_of(1).changed(:move(child, at(2, 6))).base(child).left == at(2, 6)
}

test "there are two statues or three, and each comes and goes with its platform" {
  expect copy_of(1).changed(:remove(0)) fails :too_few
  expect copy_of(12).changed(:add(1, at(2, 8))) fails :too_many

  three = copy_of(1).changed(:add(1, at(5, 9)))
  expect three.platforms().map(it => Int(it.width)) == [1, 2, 1]
  expect three.statues()[2] == Statue { left: at(5, 9), facing: :south, width: 1 }
  expect three.platforms()[2]
    .footprint()
    .all(point => not three.statues().any(it => it.covers(point)))
  expect three.changed(:remove(2)) == copy_of(1)
  expect three.changed(:remove(1)).platforms().map(it => Int(it.width)) == [1, 1]
}

test "a new statue that has no room to face inland faces another way" {
  expect copy_of(1).changed(:add(1, at(4, 2))).statues()[2].facing == :north_east
}

test "a new platform lies under its statue if it must, and with no room the statue is refused" {
  pairs = copy_of(1).pairs
  spare = Statue { left: at(5, 9), facing: :south, width: 1 }
  for (pair, is_allowed) in [(pairs[0], true), (Pair { ..pairs[0], home: spare.left }, false)] {
    // The Watcher stands on its platform, and rocks fill all that the others don't need.
    watcher = Pair { statue: pairs[1].platform(), home: pairs[1].home }
    bases = [pair.statue, pair.platform(), watcher.statue, spare]
    rocks = Ring.round(1).points().filter(point => not bases.any(it => it.covers(point)))
    crowded = Layout.of(Ring.round(1), rocks, [pair, watcher])
    if is_allowed {
      expect crowded.changed(:add(1, spare.left)).pairs[2].home == spare.left
    } else {
      expect crowded.changed(:add(1, spare.left)) fails :no_room_for_platform(1)
    }
  }
}

test "a rock against the ring can be taken away again" {
  expect copy_of(1).changed(:switch_rock(at(4, 2))).changed(:switch_rock(at(4, 2))) == copy_of(1)
}

// The model works on lists of bases, and asks the game's own board whether they can stand.
test "a change does just what it says, and is refused just when the board would refuse it" (
  seed: u16,
) {
  var rng = random.new(seed)
  layout = any_layout(edit rng)
  change = any_change(layout, edit rng)
  var open = copy layout.ground().value, statues = layout.statues()
  var platforms = layout.platforms().map(it => Statue { ..it })
  match change {
    :switch_rock(point) => if open.has(point) {
      _ = open.swap_remove(point)
    } else {
      open.add(point)
    }
    :add(width, left) => {
      // Those nearest to inland come first, and of two as near, the one to the east.
      choices = Facing.all.reversed()
        .sorted_by(facing => (Int(facing) - Int(inland)).abs())
        .map(facing => Statue { left, facing, width })
      fitting = choices.first_where(it => Board.of(layout.ground(), statues + [it]) is not none)
      statues.push(fitting else choices[0])
    }
    :remove(pair) => _ = (statues.remove(pair), platforms.remove(pair))
    :move(piece, left) => {
      edit bases = if piece.kind == :statue { statues } else { platforms }
      bases[piece.pair].left = left
    }
    :turn(pair, side) => statues[pair].facing = statues[pair].facing.turned(side)
  }

  ground = Frozen.of(open)
  fits = 2 <= statues.size <= 3
    and ground.all(point => layout.ring.has(point))
    and Board.of(ground, statues) is not none
    and Board.of(ground, platforms) is not none
  after = layout.changed(change) catch refusal {
    expect not fits or refusal is :no_room_for_platform(_)
    return
  }

  expect fits and after.ground() == ground and after.statues() == statues
  expect after.platforms()[..platforms.size].map(it => Statue { ..it }) == platforms
}

// If this fails, the bests and games that people have saved no longer belong to their shores.
expect samples.cove().id() == "cb266cb3225426c3c7eeb3e3df092d7a"

test "two layouts have one id just when they have the same ground, statues and platforms" (
  seed: u16,
) {
  var rng = random.new(seed)
  layout = any_layout(edit rng)
  changed = layout.changed(any_change(layout, edit rng)) catch _ { return }
  var rocks = copy changed.rocks, pairs = copy changed.pairs
  rng.shuffle(edit rocks)
  rng.shuffle(edit pairs)
  expect (Layout.of(layout.ring, rocks, pairs).id() == layout.id()) == (changed == layout)
}

test "twins that swap platforms keep their id, and so does a ring whose rocks become inner ones" {
  twins = copy_of(7)
  swapped = [0, 1].map(i => Pair { ..twins.pairs[i], home: twins.pairs[1 - i].home })
  expect Layout.of(twins.ring, twins.rocks, swapped).id() == twins.id()

  wider = Ring.round(3)
  filled = wider.points().filter(point => not twins.ground().has(point))
  expect Layout.of(wider, filled, twins.pairs).id() == twins.id()
}
