// An attempt at a shore: the board as it stands, the platforms to fill, and the pulls so far.
import ./board { Board }
import ./grid { Side, inland }
import ./statue { Statue }

// A platform is given as the statue that would fill it.
pub type Platform = Statue where it.facing == inland

pub type Filling = empty | wrong_way | filled

pub fn filling(platform: Platform, statues: [Statue]) -> Filling {
  // A platform counts as filled only when position and facing both match.
  claim (result == :filled) == (any statue in statues {
    statue.left == platform.left and statue.width == platform.width and statue.facing == :south
  })

  if statues.has(platform) { return :filled }
  if statues.any(statue => has_same_base(statue, platform)) { :wrong_way } else { :empty }
}

fn has_same_base(a: Statue, b: Statue) -> Bool {
  a.width == b.width and a.footprint().all(point => b.covers(point))
}

pub fn are_all_filled(platforms: [Platform], statues: [Statue]) -> Bool {
  claim result == (every platform in platforms { statues.has(platform) })

  platforms.all(platform => statues.has(platform))
}

pub type Game {
  pub readonly start: Board,
  pub readonly board: Board,
  pub readonly platforms: List<Platform>,
  pub readonly pulls: List<Side> = [],
}
  // The board is the start with the counted pulls played. That goes for any game that Undo, Redo or
  // Start over brings back, since this holds for every Game.
  claim identical(@board, @start.played(@pulls))
  // Nothing changes where a game started, or what it's played for.
  claim every method { identical(@start, old @start) and @platforms == old @platforms }

pub fn Game.new(take board: Board, take platforms: List<Platform>) -> Game {
  claim identical(result.start, board) and result.platforms == platforms and result.pulls == []

  Game { start: board, board, platforms }
}

pub fn Game.is_won(self) -> Bool {
  claim result == (every platform in @platforms { filling(platform, @board.statues) == :filled })

  are_all_filled(@platforms, @board.statues)
}

// A pull that moves no statue isn't counted, and nor is one after the game is won.
pub fn Game.pull(edit self, side: Side) -> ignorable Bool {
  claim result == (not old @is_won() and (old @board).pulled(side).statues != old @board.statues)
  claim if result {
    @board.statues == (old @board).pulled(side).statues and @pulls == old @pulls + [side]
  } else {
    identical(self, old self)
  }

  claim @platforms == old @platforms and identical(@board.ground, old @board.ground)

  if @is_won() { return false }
  board = @board.pulled(side)
  if board.statues == @board.statues { return false }
  @board = board
  @pulls.push(side)
  true
}

// Whether the game can plainly go no further, since neither rope moves anyone, or since rocks hold
// a statue on both sides away from its platform. Other positions can be hopeless too.
pub fn Game.is_wedged(self) -> Bool {
  if @is_won() { return false }
  @board.statues.all(statue => Side.all.all(side => @board.outcome(statue, side) != :turns))
    or @board.statues.any(statue => @is_stranded(statue))
}

fn Game.is_stranded(self, statue: Statue) -> Bool {
  Side.all.all(side => @board.outcome(statue, side) == :meets_rock)
    and not @platforms.any(platform => platform == statue)
}
