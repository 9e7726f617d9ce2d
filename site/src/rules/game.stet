// An attempt at a shore: the board as it stands, the platforms to fill, and the pulls so far.
import ./board { Board, is_at_a_standstill, standstill_lasts, held_statues_stay, is_held }
import ./grid { Side, inland }
import ./statue { Statue }

// A platform is given as the statue that would fill it.
pub type Platform = Statue where it.facing == inland

pub fn platforms_under(board: Board) -> List<Platform> {
  proved require every statue in board.statues { statue.facing == inland }
  claim result == board.statues and result.all_distinct(platform => platform)

  board.statues.filter_map(statue => Platform.of(statue))
}

pub type Filling = empty | wrong_way | filled

pub fn filling(platform: Platform, statues: [Statue]) -> Filling {
  // A platform counts as filled only when position and facing both match.
  claim (result == :filled) == (any statue in statues {
    statue.left == platform.left and statue.width == platform.width and statue.facing == :south
  })

  if statues.has(platform) { return :filled }
  if statues.any(statue => has_same_base(statue, platform)) { :wrong_way } else { :empty }
}

fn has_same_base(a: Statue, b: Statue) -> Bool {
  a.width == b.width and a.footprint().all(point => b.covers(point))
}

pub fn are_all_filled(platforms: [Platform], statues: [Statue]) -> Bool {
  claim result == (every platform in platforms { statues.has(platform) })

  platforms.all(platform => statues.has(platform))
}

pub spec fn route_wins(board: Board, route: [Side], platforms: [Platform]) -> Bool {
  every platform in platforms { board.played(route).statues.has(platform) }
}

pub spec fn can_win_within(board: Board, platforms: [Platform], pulls: Int) -> Bool {
  any route: List<Side> { route.size <= pulls and route_wins(board, route, platforms) }
}

// No route wins, however long it is.
pub spec fn is_hopeless(board: Board, platforms: [Platform]) -> Bool {
  every route: List<Side> { not route_wins(board, route, platforms) }
}

// The board can be won in this many pulls, and in no fewer.
pub spec fn is_fewest(board: Board, platforms: [Platform], pulls: Int) -> Bool {
  can_win_within(board, platforms, pulls) and not can_win_within(board, platforms, pulls - 1)
}

// With a statue to spare, one that's stranded wouldn't wedge the game.
pub spec fn has_a_platform_each(board: Board, platforms: [Platform]) -> Bool {
  platforms.size == board.statues.size and platforms.all_distinct(platform => platform)
}

pub type Game {
  pub readonly start: Board,
  pub readonly board: Board,
  pub readonly platforms: List<Platform>,
  pub readonly pulls: List<Side> = [],
}
  // The board is the start with the counted pulls played. That goes for any game that Undo, Redo or
  // Start over brings back, since this holds for every Game.
  claim identical(@board, @start.played(@pulls))
  // No pull was counted after the game had been won.
  claim every count in 0..@pulls.size { not route_wins(@start, @pulls[..count], @platforms) }
  // Each counted pull moved a statue.
  claim every count in 0..@pulls.size {
    @start.played(@pulls[..count + 1]).statues != @start.played(@pulls[..count]).statues
  }
  claim has_a_platform_each(@start, @platforms)
  // Nothing changes where a game started, or what it's played for.
  claim every method {
    identical(@start, old @start) and @platforms == old @platforms
  }

pub spec fn is_same_puzzle(a: Game, b: Game) -> Bool {
  identical(a.start, b.start) and a.platforms == b.platforms
}

pub fn Game.new(take board: Board, take platforms: List<Platform>) -> Game {
  proved require has_a_platform_each(board, platforms)
  claim identical(result.start, board) and result.platforms == platforms and result.pulls == []

  Game { start: board, board, platforms }
}

pub fn Game.is_won(self) -> Bool {
  claim result == (every platform in @platforms { filling(platform, @board.statues) == :filled })

  are_all_filled(@platforms, @board.statues)
}

// A pull that moves no statue isn't counted, and nor is one after the game is won.
pub fn Game.pull(edit self, side: Side) -> ignorable Bool {
  claim result == (not old @is_won() and (old @board).pulled(side).statues != old @board.statues)
  claim if result {
    @board.statues == (old @board).pulled(side).statues and @pulls == old @pulls + [side]
  } else {
    identical(self, old self)
  }

  claim @platforms == old @platforms and identical(@board.ground, old @board.ground)

  if @is_won() { return false }
  board = @board.pulled(side)
  if board.statues == @board.statues { return false }
  @board = board
  @pulls.push(side)
  true
}

// Whether the game can plainly go no further, since neither rope moves anyone, or since rocks hold
// a statue on both sides away from its platform. Other positions can be hopeless too.
pub fn Game.is_wedged(self) -> Bool {
  // Nobody is told to give up on a game that could still be won, however long the route.
  claim if result { is_hopeless(@board, @platforms) }

  // Nor is anyone left to go on pulling when neither rope moves a statue.
  claim if not @is_won() and is_at_a_standstill(@board) { result }

  proof what_a_win_needs(@board, @platforms)

  if @is_won() { return false }
  @board.statues.all(statue => Side.all.all(side => @board.outcome(statue, side) != :turns))
    or @board.statues.any(statue => @is_stranded(statue))
}

fn Game.is_stranded(self, statue: Statue) -> Bool {
  Side.all.all(side => @board.outcome(statue, side) == :meets_rock)
    and not @platforms.any(platform => platform == statue)
}

// A route can only win if each statue that can never move again is on a platform already.
proof fn what_a_win_needs(board: Board, platforms: [Platform]) {
  require has_a_platform_each(board, platforms)
  claim every route: List<Side> {
    if route_wins(board, route, platforms) {
      (not is_at_a_standstill(board) or are_all_filled(platforms, board.statues))
        and (every statue in board.statues {
          if is_held(statue, board.ground) {
            any platform in platforms { platform == statue }
          }
        })
    }
  } by {
    standstill_lasts(board, route)
    held_statues_stay(board, route)

    // There are as many platforms as statues, so a win needs every statue.
    pigeonhole(platforms, platform => Statue { ..platform }, board.played(route).statues)
  }
}
