import codec
import sha256
import ./ring { Ring }

test "the first shores are the tour's" {
  expect shore(12).name == "The Whole Family" and shore(13).name == "Heron Sound"
}

// Nothing but this shows that the search for each shore comes to an end, so it tries them all.
test "every uncharted shore can be won in par, and in no fewer pulls" {
  set_time_limit(300s)
  for number in tour.count + 1..=count {
    Shore { game, par, .. } = shore(number)
    expect game.platforms.size == 2 and 8 <= par <= 12

    // They all have one ring, with up to four rocks inside it.
    inside = Ring.round(number).points()
    expect game.board.ground.all(it => inside.has(it)) and inside.size - game.board.ground.size <= 4
    expect search.shortest_route(game.board, game.platforms, par)?.size == par
  }
}

// All that makes a shore the puzzle that it is. `.` is open ground, and each statue or platform is
// given by its width, its facing, and the row and column of its left corner, counting from 0.
fn chart(number: Number) -> Text {
  Shore { name, par, game, .. } = shore(number)
  var rows_drawn = List<List<u8>>()
  for point in game.board.ground {
    while rows_drawn.size <= point.r { rows_drawn.push([]) }
    edit row = rows_drawn[point.r]
    while row.size <= column_of(point) { row.push(' ') }
    row[column_of(point)] = '.'
  }

  var lines = rows_drawn.map(row => row.utf8_lossy())
  lines.insert(0, "{name}, par {par}")
  for statue in game.board.statues { lines.push("statue {placing(statue)}") }
  for platform in game.platforms { lines.push("platform {placing(platform)}") }
  lines.join("\n")
}

fn column_of(point: Point) -> Int { 2 * point.q + point.r }

fn placing(statue: Statue) -> Text {
  "{statue.width} {statue.facing.label} at {statue.left.r}, {column_of(statue.left)}"
}

fn fingerprint(first: Number, last: Number) -> Text {
  var hash = sha256.Sha256()
  for number in first..=last { hash.add("{chart(number)}\n\n") }
  codec.hex(hash.digest()[..8])
}

// Links and saved bests know a shore only by its number. So if one of these two tests fails, the
// change has swapped shores under them. Make new shores under new numbers instead.
test "shore 77 has the rocks, statues and platforms that it has always had" {
  expected = """
    Heron Cove, par 12
      . . . . . . . .
     . . . . . . . . .
    . . . . . . . . . .
     . . . . . . . . .
    . . . . . . . . . .
     .   . .   . . . .
      . .     . . . .
       . . . . . . .
    statue 2 south-west at 4, 12
    statue 1 north-east at 4, 14
    platform 2 south at 2, 6
    platform 1 south at 2, 16
    """
  expect chart(77) == expected
}

test "every number leads to the shore that it has always led to" {
  set_time_limit(300s)
  expect fingerprint(1, 12) == "db84a507eafd87eb"
  expect fingerprint(13, 199) == "f5da62b1a3f34bbc"
  expect fingerprint(200, 399) == "93fcbfceb2eaf7cd"
  expect fingerprint(400, 599) == "71ace550c22f69e2"
  expect fingerprint(600, 799) == "d428378ee0d26fe2"
  expect fingerprint(800, 999) == "f15e0d66670cad0c"
}
