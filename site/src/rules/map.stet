// Reads a game from a picture of its shore, with the sea at the top.
//
// Each character but a space is a grid point, and every other row is set half a step across.
// - `.` is open ground, and `o` is a rock. All that's outside the picture is rock too.
// - `1`, `2` or `3` is the left corner of a statue of that width.
// - `a`, `b` or `c` is where a statue of width 1, 2 or 3 has its left corner once it's on its
//   platform. It then faces down the picture, so that corner is the platform's top right one.
import ./board { Board }
import ./game { Game, Platform }
import ./grid { Facing, Point, inland }
import ./statue { Statue }

// `facings` has one for each statue, in reading order. Returns none if the map isn't playable.
pub fn read(map: Str, facings: [Facing]) -> Game? {
  claim if result is some(game) { game.pulls == [] }

  var open = Set<Point>(), statues = List<Statue>(), platforms = List<Platform>()
  for row, line in map.lines() {
    for column, mark in line.bytes {
      if mark is ' ' | 'o' { continue }
      if (column + row) % 2 != 0 { return none }
      left = Point { q: (column - row) / 2, r: row }
      open.add(left)
      match mark {
        '.' => {}
        '1'..='3' => statues.push(Statue {
          left,
          facing: try facings.get(statues.size),
          width: Int(mark - '0'),
        })
        'a'..='c' => platforms.push(Statue { left, facing: inland, width: Int(mark - 'a') + 1 })
        else => return none
      }
    }
  }

  ground = Frozen.of(open)
  if Board.of(ground, platforms) is none or widths(platforms) != widths(statues) { return none }
  Game(try Board.of(ground, statues), platforms)
}

fn widths(statues: [Statue]) -> List<Int> { statues.map(statue => Int(statue.width)).sorted() }
