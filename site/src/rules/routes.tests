// Routes for tests to play, which are written with an L or an R for each pull.
import ./game { Game }
import ./grid { Side }
import ./tour

// A separate program, with its own copy of the rules, found these for the tour's shores.
const best_routes: List<Text> = [
  "LRLRR", "RLRRR", "LLRLLL", "RRRLRRR", "LRLRLLL", "RLRLRLLL", "RLRLLRLLL", "LRRLLRRRR",
  "RLRLLRLRRR", "RRLRRLLRRLRRR", "LRLLRLRRLRLLL", "LRLRLRLLLLRLRRR",
]

pub fn best(number: tour.Number) -> Text { best_routes[number - 1] }

pub fn pulls(letters: Str) -> List<Side> {
  letters.bytes.map(letter => if letter == 'L' { Side.left } else { Side.right })
}

// Expects every pull to count.
pub fn played(take game: Game, letters: Str) -> Game {
  for side in pulls(letters) { expect game.pull(side) }
  game
}

// This is for pulls that are drawn at random, so it passes over those that don't count.
pub fn tried(take game: Game, drawn: [Side]) -> Game {
  for side in drawn { game.pull(side) }
  game
}
