import ./puzzle
import ./routes { played, tried }
import ./samples { cove }
import ./tour

fn made_cove() -> Place {
  :playable(found) = puzzle.judge(cove()) else panic("its par is 7")
  :made(Made { name: "Cove", daylight: :morning, puzzle: found })
}

fn code_for(place: Place, letters: Str) -> Text? {
  write(place, played(place.shore().game, letters))
}

const twelve_code = "s12.LRLR.e68e5a1d"
const cove_code = "mAQACAQQJDQECBAQWJw5Db3Zl72268367.LLRR.3819872d"

// If this fails, the links that people have sent no longer lead to their positions.
test "a link that this version of the page wrote is read" {
  (place, letters, code) =
    each((Place.numbered(12), "LRLR", twelve_code), (made_cove(), "LLRR", cove_code))
  expect code_for(place, letters) == code and read(code)?.place == place
  expect read(code)?.session.game.pulls == routes.pulls(letters)
}

test "any game comes back from its link, and Undo takes its pulls back one at a time" (
  number: tour.Number?,
  pulls: List<Side>,
) {
  place: Place = if number is some(charted) { :numbered(charted) } else { made_cove() }
  game = tried(place.shore().game, pulls)
  code = write(place, game)
  expect (code is none) == (game.pulls.is_empty() or game.pulls.size > 200)

  var opened = read(code else return) else panic("the link was refused")
  expect opened.place == place and opened.session.game == game and not opened.session.can_redo()
  for count in reverse 0..game.pulls.size {
    expect opened.session.undo() and opened.session.game.pulls == game.pulls[..count]
  }

  expect not opened.session.can_undo()
}

test "a link holds from 1 to 200 pulls, and the last may be the winning one" {
  expect code_for(:numbered(4), "") is none and code_for(:numbered(4), "R".repeat(201)) is none
  for letters in ["R", "R".repeat(200), "RRRLRRR"] {
    expect read(code_for(:numbered(4), letters) else "")?.session.game.pulls.size == letters.size
  }
}

test "a link that's cut anywhere, or has a character more, fewer or different, is refused" {
  code = each(twelve_code, cove_code)
  for at in 0..code.size {
    expect read(code[..at]) is none and read(code[..at] + code[at + 1..]) is none
    for other in ["L", "R", "1", ".", "石"] {
      expect read(code[..at + 1] + other + code[at + 1..]) is none
      expect other[0] == code[at] or read(code[..at] + other + code[at + 1..]) is none
    }
  }
}

fn made_by_hand(body: Str) -> Text { "{body}.{link.checksum(body)}" }

test "a link with a true checksum is refused if it isn't that of a game that can be sent" {
  expect read(made_by_hand("s4.R")) is not none
  bodies: List<Text> = [
    "", "s4", "4.R", "s.R", "s0.R", "s1000.R", "m.R", "mAQAC.R", "s4.R.R",  // No such shore.
    "s4.", "s4.r", "s4.R石", "s4.{"R".repeat(201)}",  // No such pulls.
    "s4.LR", "s4.RRRLRRRL",  // A pull that moves nobody, or that follows the win.
  ]

  for body in bodies { expect read(made_by_hand(body)) is none }
}
