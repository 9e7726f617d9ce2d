// What the page says about a game.
import ./rules/board { Board, Outcome }
import ./rules/game { Game, filling }
import ./rules/grid { Side }
import ./rules/search { Hint }
import ./rules/statue { Statue }
import ./scene/figure

// Names a statue, as "the Elder", or as "a Child" where there are two.
fn mention(statue: Statue, board: Board) -> Text {
  is_twin = board.statues.count(other => other.width == statue.width) > 1
  "{if is_twin { "a" } else { "the" }} {figure.name(statue.width)}"
}

fn sentence(words: Str) -> Text { "{words[..1].upper_ascii()}{words[1..]}." }

// Says who a pull stops, and why. It's none if everyone turns.
pub fn stops(board: Board, side: Side) -> Text? {
  reports = [Outcome.meets_rock, :meets_statue].filter_map(outcome => {
    stopped = board.statues.filter(statue => board.outcome(statue, side) == outcome)
    if stopped.is_empty() { none } else { stop_report(stopped, outcome, board) }
  })

  if reports.is_empty() { return none }
  is_wasted = board.pulled(side).statues == board.statues
  reports.join(" ") + (if is_wasted { " That pull isn't counted." } else { "" })
}

fn stop_report(stopped: [Statue], outcome: Outcome, board: Board) -> Text {
  is_one = stopped.size == 1
  who = if is_one {
    mention(stopped[0], board)
  } else if stopped.size == 2 {
    "two statues"
  } else {
    "all three"
  }

  sentence(match (outcome == :meets_rock, is_one) {
    (true, true) => "{who} met a rock, and stayed put"
    (true, false) => "{who} met rocks, and stayed put"
    (false, true) => "{who} would have crossed another's swing, and stayed still"
    (false, false) => "{who} would have collided, and stayed still"
  })
}

pub fn wrong_way(game: Game) -> Text? {
  statue = try game.board.statues.first_where(statue => {
    game.platforms.any(platform => filling(platform, [statue]) == :wrong_way)
  })

  sentence("{mention(statue, game.board)} is on a platform, but isn't facing inland")
}

pub fn hint(hint: Hint) -> Text {
  match hint {
    :pull(side, 1) => "Pull {side.name}, and you're there."
    :pull(side, pulls_left) => "Pull {side.name}. You can finish in {pulls_left} pulls."
    :undo(pulls) => "Undo {pulls.with_noun("pull", "pulls")} to get back on a best route."
  }
}

// The picture in words, for someone who can't see it.
pub fn picture(game: Game) -> Text {
  var lines = game.board.statues.map(statue => {
    sentence("{mention(statue, game.board)} faces {statue.facing.label}, {whereabouts(statue)}")
  })

  for platform in game.platforms {
    is_filled = filling(platform, game.board.statues) == :filled
    state = if is_filled { "is filled" } else { "waits" }
    lines.push("A platform for {mention(platform, game.board)} {state}, {whereabouts(platform)}.")
  }

  lines.join(" ")
}

fn whereabouts(statue: Statue) -> Text {
  "with its left corner at row {statue.left.row()}, column {statue.left.column()}"
}
