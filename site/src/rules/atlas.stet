// Every shore, by its number. Those past the tour are made up from their numbers, so each is the
// same for everyone. Links and saved bests rely on that, so atlas.tests pins them all: even a
// change to the order of the search, or of the random draws, would swap them.
import random { Rng }
import ./board { Board, Ground }
import ./game { Game, platforms_under }
import ./grid { Facing, Point, inland }
import ./search { Visit }
import ./shore { Daylight, Shore }
import ./statue { Statue, Width }
import ./tour

pub const count = 999

pub type Number = Int where 1 <= it <= count

pub fn shore(number: Number) -> Shore {
  claim result.game.pulls == []

  // The tour's pars are written by hand, and tour.tests checks each of them.
  claim if number > tour.count { result.has_true_par() }

  if tour.Number.of(number) is some(charted) { tour.shore(charted) } else { uncharted(number) }
}

const birds: List<Text> = [
  "Tern", "Petrel", "Noddy", "Frigate", "Plover", "Heron", "Curlew", "Gannet",
]

const coasts: List<Text> = ["Cove", "Point", "Strand", "Bay", "Head", "Landing", "Sound"]
const pairs: List<[Width; 2]> = [[2, 1], [2, 1], [2, 1], [1, 1], [2, 2]]

const rows = 8
const columns = 19
const lowest_uncharted_par = 8
const highest_uncharted_par = 12

// Scatters rocks and statues, and looks for somewhere by the sea that the statues can be walked to.
// The search finds the nearest positions first, so the route to that place gives its par.
fn uncharted(number: Number) -> Shore {
  claim result.has_true_par()

  var rng = random.new(number)
  name = "{birds[number % birds.size]} {coasts[number % coasts.size]}"
  advice = "This shore is uncharted, but there's a way home. Its address will bring a friend to the same one."
  daylight = Daylight.all[number % Daylight.all.size]
  widths = pairs[rng.below(pairs.size)]
  loop {
    ground = scatter_rocks(edit rng)
    board = Board.of(ground, widths.map(width => place_statue(edit rng, width))) else continue
    visits = search.explore(board, highest_uncharted_par)
    end = visits.last_where(visit => is_good_ending(visit, board)) else continue
    platforms = platforms_under(end.board)

    // Twins might fill the same platforms sooner the other way round.
    if search.shortest_route(board, platforms, end.route.size - 1) is not none { continue }
    return Shore { name, advice, daylight, par: end.route.size, game: Game(board, platforms) }
  }
}

fn scatter_rocks(edit rng: Rng) -> Ground {
  rocks = List.filled_by(4, _ => point_in_rows(edit rng, 1, rows - 2))
  var open = Set<Point>()
  for r in 0..rows {
    inset = max(r % 2, max(2 - r, r + 4 - rows))
    for column in inset..columns - inset by 2 {
      point = Point { q: (column - r) / 2, r }
      if not rocks.has(point) { open.add(point) }
    }
  }

  Frozen.of(open)
}

fn point_in_rows(edit rng: Rng, first: Int, last: Int) -> Point {
  r = first + rng.below(last - first + 1)
  Point { q: 2 + rng.below(columns / 2 - 3) - (r + 1) / 2, r }
}

fn place_statue(edit rng: Rng, width: Width) -> Statue {
  Statue { left: point_in_rows(edit rng, 3, rows - 1), facing: Facing.all[rng.below(6)], width }
}

// The platforms have to be some way off, near the sea, and not hidden under a statue at the start.
fn is_good_ending(visit: Visit, start: Board) -> Bool {
  claim if result {
    every statue in visit.board.statues { statue.facing == inland }
  }

  visit.route.size >= lowest_uncharted_par and visit.board.statues.all(statue => {
    is_covered = statue.footprint().any(point => start.statues.any(it => it.covers(point)))
    statue.facing == inland and statue.left.r <= statue.width + 2 and not is_covered
  })
}
