// Writes a game in progress as the code in a link, and reads one back. People keep their links, so
// position_link.tests pins the format.
//
// The code has three parts, with dots between them:
// - "s" and a shore's number, or "m" and the code of a made shore's own link
// - an L or an R for each pull
// - a checksum of the text before the second dot
import ./atlas
import ./game { Game, is_same_puzzle }
import ./grid { Side }
import ./link
import ./place { Made, Place }
import ./session { Session }

// The most pulls that a link holds.
pub const longest_game = 200

pub data SharedPosition { place: Place, session: Session }

// Returns none if the game has no pulls, or too many.
pub fn write(place: Place, game: Game) -> Text? {
  claim (result is none) == (game.pulls.is_empty() or game.pulls.size > 200)
  claim if result is some(code) { ends_after_second_dot(code) }

  if not 1 <= game.pulls.size <= longest_game { return none }
  body = "{write_place(place)}.{write_pulls(game.pulls)}"
  "{body}.{link.checksum(body)}"
}

// Returns none if the code is cut short or altered, or isn't that of a game that can be sent.
pub fn read(code: Str) -> SharedPosition? {
  // However a link was made, it can only bring a game that was played from its shore's own start.
  claim if result is some(it) {
    is_same_puzzle(it.session.game, it.place.shore().game)
      and 1 <= it.session.game.pulls.size <= 200
  }

  claim if result is not none {
    code.size > 9 and code[code.size - 9] == '.' and code.bytes[..code.size - 9].has('.')
  }

  (body, some(ending)) = code.cut_last('.') else return none
  if ending != link.checksum(body) { return none }
  (shore, some(letters)) = body.cut_last('.') else return none
  pulls = try read_pulls(letters)
  if not 1 <= pulls.size <= longest_game { return none }
  place = try read_place(shore)
  SharedPosition { place, session: try Session.replayed(place.shore().game, pulls) }
}

// A shared position is exactly the one that was copied: the same shore, statues and pulls.
pub proof fn a_position_reads_back(place: Place, game: Game) {
  require is_same_puzzle(game, place.shore().game)
  claim if write(place, game) returns some(code) and read(code) returns opened {
    opened is some(it) and it.place == place and identical(it.session.game, game)
  }

  a_place_reads_back(place)
}

// Nor does a link that's cut short ever open some other position, even by a checksum's bad luck.
pub proof fn a_cut_link_is_refused(place: Place, game: Game, cut: Str) {
  claim if write(place, game) returns some(code)
      and code.starts_with(cut)
      and cut.size < code.size {
    if read(cut) returns opened { opened is none }
  }
}

proof fn a_place_reads_back(place: Place) {
  claim if write_place(place) returns text and read_place(text) returns opened {
    identical(opened, some(place))
  }

  if place is :made(made) { link.a_link_reads_back(made.design()) }
}

// There are just two dots, and the checksum's eight digits follow the second.
spec fn ends_after_second_dot(code: Str) -> Bool {
  every j in 0..code.size {
    every i in 0..j {
      if code[i] == '.' and code[j] == '.' { j == code.size - 9 }
    }
  }
}

fn write_place(place: Place) -> Text {
  claim not result.has('.')

  match place {
    :numbered(number) => "s{number}"
    :made(made) => "m{link.write(made.design())}"
  }
}

fn read_place(text: Str) -> Place? {
  if text.strip_prefix("m") is some(code) { return :made(try Made.from_link(code)) }
  :numbered(try atlas.Number.of(try text.strip_prefix("s")?.to_int()))
}

fn write_pulls(pulls: [Side]) -> Text {
  claim result.bytes == pulls.map(side => if side == :left { u8('L') } else { u8('R') })

  var letters = ""
  for side in pulls {
    letters.push(if side == :left { 'L' } else { 'R' })
  }

  letters
}

fn read_pulls(letters: Str) -> List<Side>? {
  if not letters.bytes.all(letter => letter is 'L' | 'R') { return none }
  letters.bytes.map(letter => if letter == 'L' { Side.left } else { Side.right })
}
