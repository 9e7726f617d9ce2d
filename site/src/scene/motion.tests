import ../rules/tour

fn is_at(stance: Stance, statue: Statue) -> Bool {
  rest = Stance(statue)
  (stance.center() - rest.center()).length() < 1e-9
    and (stance.forward - rest.forward).length() < 1e-9
}

test "a motion runs from the board to where the pull leaves it, or the other way if it's backward" (
  number: tour.Number,
  side: Side,
  is_backward: Bool,
) {
  board = tour.shore(number).game.board
  (first, last) =
    (Motion { board, side, is_backward }, Motion { board, side, is_backward, progress: 1.0 })
  for i, before in board.statues {
    after = board.pulled(side).statues[i]
    expect is_at(first.stance(before), if is_backward { after } else { before })
    expect is_at(last.stance(before), if is_backward { before } else { after })
  }
}

test "a burst of twenty pulls is shown in order within two seconds" {
  board = tour.shore(1).game.board
  var reel = Reel()
  reel.add(Motion { board, side: :left })
  for _ in 1..20 { reel.add(Motion { board, side: :right }) }
  expect reel.current()?.side == Side.left
  var landings = 0
  for _ in 0..120 {
    if reel.advance(1.0 / 60.0) is not none { landings += 1 }
  }

  expect landings == 20 and not reel.is_playing()
}
