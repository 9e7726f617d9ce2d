// Where a game is played: on a numbered shore, or on one that somebody made.
import ./atlas
import ./design { Design, Name }
import ./layout { Layout }
import ./link
import ./puzzle { Puzzle }
import ./ring { Ring }
import ./shore { Daylight, Shore }

pub data Made { name: Name, daylight: Daylight, puzzle: Puzzle }

// A link doesn't hold the par, so this searches for it. It's none if the shore can't be played.
pub fn Made.from_link(code: Str) -> Made? {
  claim if result is some(made) { link.read(code) == made.design() }
  claim if link.read(code) is some(design) and puzzle.judge(design.layout) is :playable(_) {
    result is not none
  }

  Design { name, daylight, layout } = try link.read(code)
  :playable(found) = puzzle.judge(layout) else return none
  Made { name, daylight, puzzle: found }
}

pub fn Made.design(self) -> Design {
  Design { name: @name, daylight: @daylight, layout: @puzzle.layout }
}

pub type Place = numbered(atlas.Number) | made(Made)

pub fn Place.shore(self) -> Shore {
  claim result.game.pulls == []

  // However a made shore came here, it can be won in the par that's shown, and in no fewer pulls.
  claim if self is :made(_) { result.has_true_par() }
  claim if self is :made(made) { identical(result.game, made.puzzle.layout.game()) }

  match self {
    :numbered(number) => atlas.shore(number)
    :made(made) => Shore {
      name: made.design().title(),
      advice: "Somebody made this shore, and there's a way home. Its link will bring a friend to it.",
      daylight: made.daylight,
      par: made.puzzle.par,
      game: made.puzzle.layout.game(),
    }
  }
}

pub fn Place.ring(self) -> Ring {
  match self {
    :numbered(number) => Ring.round(number)
    :made(made) => made.puzzle.layout.ring
  }
}

// What a shore's kept game goes by.
pub fn Place.id(self) -> Text {
  match self {
    :numbered(number) => "{number}"
    :made(made) => made_id(made.puzzle.layout)
  }
}

pub const made_prefix = "made/"

pub fn made_id(layout: Layout) -> Text { "{made_prefix}{layout.id()}" }
