// Best routes for the tour's shores. A separate program, with its own copy of the rules, found
// them.
import ./grid { Side }
import ./tour

const best: List<Text> = [
  "LRLRR", "RLRRR", "LLRLLL", "RRRLRRR", "LRLRLLL", "RLRLRLLL", "RLRLLRLLL", "LRRLLRRRR",
  "RLRLLRLRRR", "RRLRRLLRRLRRR", "LRLLRLRRLRLLL", "LRLRLRLLLLRLRRR",
]

pub fn best_route(number: tour.Number) -> List<Side> { pulls(best[number - 1]) }

pub fn pulls(letters: Str) -> List<Side> {
  letters.bytes.map(letter => if letter == 'L' { Side.left } else { Side.right })
}
