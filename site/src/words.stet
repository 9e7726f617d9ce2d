// What the page says about a game.
import ./rules/board { Board, Outcome }
import ./rules/game { Game, filling }
import ./rules/grid { Point, Side }
import ./rules/layout { Kind, Layout, Refusal }
import ./rules/search { Hint }
import ./rules/statue { Statue, Width }
import ./scene/figure

pub const bad_link =
  "That link is cut short, damaged, or not a shore that can be played. Here's another shore."

pub const won = "Every statue is home, and facing inland."
pub const wedged = "Wedged! No pull can mend this, so undo or start over."

// Names a statue, as "the Elder", or as "a Child" where there are two.
fn mention(statue: Statue, board: Board) -> Text {
  is_twin = board.statues.count(other => other.width == statue.width) > 1
  "{if is_twin { "a" } else { "the" }} {figure.name(statue.width)}"
}

fn sentence(words: Str) -> Text { "{words[..1].upper_ascii()}{words[1..]}." }

// Says who a pull stops, and why. It's none if everyone turns.
pub fn stops(board: Board, side: Side) -> Text? {
  reports = [Outcome.meets_rock, :meets_statue].filter_map(outcome => {
    stopped = board.statues.filter(statue => board.outcome(statue, side) == outcome)
    if stopped.is_empty() { none } else { stop_report(stopped, outcome, board) }
  })

  if reports.is_empty() { return none }
  is_wasted = board.pulled(side).statues == board.statues
  reports.join(" ") + (if is_wasted { " That pull isn't counted." } else { "" })
}

fn stop_report(stopped: [Statue], outcome: Outcome, board: Board) -> Text {
  is_one = stopped.size == 1
  who = if is_one {
    mention(stopped[0], board)
  } else if stopped.size == 2 {
    "two statues"
  } else {
    "all three"
  }

  sentence(match (outcome == :meets_rock, is_one) {
    (true, true) => "{who} met a rock, and stayed put"
    (true, false) => "{who} met rocks, and stayed put"
    (false, true) => "{who} would have crossed another's swing, and stayed still"
    (false, false) => "{who} would have collided, and stayed still"
  })
}

pub fn wrong_way(game: Game) -> Text? {
  statue = try game.board.statues.first_where(statue => {
    game.platforms.any(platform => filling(platform, [statue]) == :wrong_way)
  })

  sentence("{mention(statue, game.board)} is on a platform, but isn't facing inland")
}

pub fn hint(hint: Hint) -> Text {
  match hint {
    :pull(side, 1) => "Pull {side.name}, and you're there."
    :pull(side, pulls_left) => "Pull {side.name}. You can finish in {pulls_left} pulls."
    :undo(pulls) => "Undo {pulls.with_noun("pull", "pulls")} to get back on a best route."
  }
}

pub fn shared(has_own_game: Bool) -> Text {
  warning = if has_own_game { " Playing on replaces your own game on this shore." } else { "" }
  "This is a shared position.{warning}"
}

// The picture in words, for someone who can't see it.
pub fn picture(game: Game) -> Text {
  var lines = game.board.statues.map(statue => {
    sentence("{mention(statue, game.board)} faces {statue.facing.label}, {whereabouts(statue)}")
  })

  for platform in game.platforms {
    is_filled = filling(platform, game.board.statues) == :filled
    state = if is_filled { "is filled" } else { "waits" }
    lines.push("A platform for {mention(platform, game.board)} {state}, {whereabouts(platform)}.")
  }

  lines.join(" ")
}

fn whereabouts(statue: Statue) -> Text { "with its left corner at {row_and_column(statue.left)}" }

fn row_and_column(point: Point) -> Text { "row {point.row()}, column {point.column()}" }

// The editor's picture in words, which has the rocks too.
pub fn layout(shown: Layout) -> Text {
  rocks = shown.rocks.map(rock => "A rock is at {row_and_column(rock)}.")
  ([picture(shown.game())] + rocks).join(" ")
}

// Says where the editor's cursor is, and what's there.
pub fn spot(point: Point, shown: Layout) -> Text {
  if not shown.ring.has(point) { return "" }
  statues = shown.statues().filter(it => it.covers(point)).map(it => piece(:statue, it.width))
  platforms = shown.platforms().filter(it => it.covers(point)).map(it => piece(:platform, it.width))
  there = if shown.rocks.has(point) { "a rock" } else { (statues + platforms).join(", on ") }
  sentence(
    if there.is_empty() { row_and_column(point) } else { "{row_and_column(point)}: {there}" }
  )
}

fn piece(kind: Kind, width: Width) -> Text {
  if kind == :statue { "the {figure.name(width)}" } else { "the {figure.name(width)}'s platform" }
}

pub fn how_to_place(kind: Kind, width: Width) -> Text {
  corner = if kind == :statue { "the one with the red peg" } else { "its eastern one" }
  "Press where {piece(kind, width)} should have its left corner, {corner}."
}

// Names a pair's statue, as "Elder", or as "Child 2" where there are twins.
pub fn label(pair: Size, shown: Layout) -> Text {
  widths = shown.statues().map(it => it.width)
  name = figure.name(widths[pair])
  if widths.count(it => it == widths[pair]) == 1 { return name }
  "{name} {widths[..pair + 1].count(it => it == widths[pair])}"
}

pub fn refusal(reason: Refusal) -> Text {
  "That can't be done: " + match reason {
    :too_few => "a shore needs at least two statues."
    :too_many => "a shore has at most three statues."
    :outside_ring => "the ring of rocks stays as it is, so work inside it."
    :on_rock(kind, width) => "{piece(kind, width)} would be on a rock."
    :touching(kind, a, b) if a == b => "two {kind.name}s would share a grid point."
    :touching(kind, a, b) => "{piece(kind, a)} and {piece(kind, b)} would share a grid point."
    :no_room_for_platform(width) => "there would be no room for {piece(:platform, width)}."
  }
}
