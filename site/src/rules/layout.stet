// The rocks, statues and platforms of a shore that's being made, and the changes that it allows.
import codec
import sha256
import ./board { Board, Ground, are_apart }
import ./game { Game, Platform }
import ./grid { Facing, Point, Side, inland }
import ./ring { Inside, Ring }
import ./statue { Statue, Width }

// A statue, and the left corner of the platform that comes and goes with it.
pub data Pair { statue: Statue, home: Point }

pub fn Pair.platform(self) -> Platform {
  Statue { left: @home, facing: inland, width: @statue.width }
}

pub type Kind = statue | platform

pub type Refusal =
  | too_few
  | too_many
  | outside_ring
  | on_rock(Kind, Width)
  | touching(Kind, Width, Width)
  | no_room_for_platform(Width)

pub const fewest_statues = 2
pub const most_statues = 3

pub type Layout {
  pub readonly ring: Ring,
  pub readonly rocks: Inside,
  pub readonly pairs: List<Pair>,
}
  claim is_allowed(@ring, @rocks, @pairs)

pub spec fn is_allowed(ring: Ring, rocks: [Point], pairs: [Pair]) -> Bool {
  2 <= pairs.size <= 3
    and (every rock in rocks { ring.has(rock) })
    and have_room(pairs.map(pair => pair.statue), ring, rocks)
    and have_room(pairs.map(pair => pair.platform()), ring, rocks)
}

// None of them is on a rock, whether the ring's or an inner one, and no two share a grid point.
spec fn have_room(bases: [Statue], ring: Ring, rocks: [Point]) -> Bool {
  (every base in bases {
    every point: Point {
      if base.covers(point) { ring.has(point) and not rocks.has(point) }
    }
  })
    and (every i, base in bases {
      every other in bases[..i] { are_apart(base, other) }
    })
}

pub fn Layout.of(ring: Ring, rocks: Inside, pairs: [Pair]) -> Layout fails Refusal {
  claim succeeds == is_allowed(ring, rocks, pairs)
  claim if succeeds {
    result.ring == ring and result.rocks == rocks and result.pairs == pairs
  }

  if pairs.size < fewest_statues { fail :too_few }
  if pairs.size > most_statues { fail :too_many }
  if not rocks.all(rock => ring.has(rock)) { fail :outside_ring }
  check_room(:statue, pairs.map(pair => pair.statue), ring, rocks)
  check_room(:platform, pairs.map(pair => pair.platform()), ring, rocks)
  Layout { ring, rocks, pairs }
}

fn check_room(kind: Kind, bases: [Statue], ring: Ring, rocks: [Point]) fails Refusal {
  claim succeeds == have_room(bases, ring, rocks)

  for i, base in bases {
    // The corner comes first, since a base at the grid's far edge has no footprint to work out.
    if not ring.has(base.left) { fail :on_rock(kind, base.width) }
    footprint = base.footprint()
    if footprint.any(it => not ring.has(it) or rocks.has(it)) { fail :on_rock(kind, base.width) }
    if bases[..i].first_where(it => footprint.any(point => it.covers(point))) is some(other) {
      fail :touching(kind, other.width, base.width)
    }
  }
}

// The start of a game, which has to be one that's played inside this ring.
pub fn Layout.copy_of(ring: Ring, game: Game) -> Layout {
  var platforms = copy game.platforms, pairs = List<Pair>()
  for statue in game.start.statues {
    at = platforms.find_where(it => it.width == statue.width) else panic("a platform is missing")
    pairs.push(Pair { statue, home: platforms.remove(at).left })
  }

  rocks = ring.points().filter(point => not game.start.ground.has(point))
  Layout.of(ring, rocks, pairs) catch _ { panic("a shore breaks the rules for making one") }
}

pub fn Layout.statues(self) -> List<Statue> { @pairs.map(pair => pair.statue) }
pub fn Layout.platforms(self) -> List<Platform> { @pairs.map(pair => pair.platform()) }

pub fn Layout.ground(self) -> Ground {
  claim every point: Point {
    result.has(point) == (@ring.has(point) and not @rocks.has(point))
  }

  Frozen.of(Set.of(@ring.points().filter(point => not @rocks.has(point))))
}

pub fn Layout.board(self) -> Board {
  claim result.statues == @statues() and identical(result.ground, @ground())

  Board.of(@ground(), @statues()) else panic("a layout's statues have room")
}

pub fn Layout.game(self) -> Game {
  claim identical(result.start, @board()) and result.platforms == @platforms()
  claim result.pulls == []

  Game(@board(), @platforms())
}

// What bests and kept games go by. It's the same for the same open ground, statues and platforms,
// in whatever order they were placed.
pub fn Layout.id(self) -> Text {
  var lines = List<Text>()
  for point in @ground() { lines.push("open {point.q} {point.r}") }
  for Pair { statue, home } in @pairs {
    lines.push("statue {statue.width} {statue.left.q} {statue.left.r} {Int(statue.facing)}")
    lines.push("platform {statue.width} {home.q} {home.r}")
  }

  var hash = sha256.Sha256()
  hash.add(lines.sorted().join("\n"))
  codec.hex(hash.digest()[..16])
}

// The statue or the platform of one of the pairs.
pub data Piece { kind: Kind, pair: Size }

pub fn Layout.base(self, piece: Piece) -> Statue {
  if piece.kind == :statue { @pairs[piece.pair].statue } else { @pairs[piece.pair].platform() }
}

pub fn Layout.pieces(self) -> List<Piece> {
  var pieces = List<Piece>()
  for pair in 0..@pairs.size { pieces += Kind.all.map(kind => Piece { kind, pair }) }
  pieces
}

// Where a statue stands on a platform, this is the statue.
pub fn Layout.piece_at(self, point: Point) -> Piece? {
  @pieces().filter(piece => @base(piece).covers(point)).min_by(piece => Int(piece.kind))
}

// A point is where the left corner goes, and a statue turns on that corner too.
pub type Change =
  | switch_rock(Point)
  | add(Width, Point)
  | remove(pair: Size)
  | move(Piece, Point)
  | turn(pair: Size, Side)

pub fn Layout.changed(self, change: Change) -> Layout fails Refusal {
  claim if succeeds { result.ring == @ring }
  claim if succeeds and change is not :switch_rock(_) { result.rocks == @rocks }
  claim if succeeds and change is :switch_rock(point) {
    result.pairs == @pairs and every other: Point {
      result.rocks.has(other) == (@rocks.has(other) != (other == point))
    }
  }

  var rocks = @rocks, pairs = @pairs
  match change {
    :switch_rock(point) => {
      if not @ring.has(point) { fail :outside_ring }
      rocks = @ring.points().filter(it => @rocks.has(it) != (it == point))
    }
    :add(width, left) => pairs.push(@new_pair(@newcomer(width, left)))
    :remove(pair) => _ = pairs.remove(pair)
    :move(Piece { kind: :statue, pair }, left) => pairs[pair].statue.left = left
    :move(Piece { kind: :platform, pair }, left) => pairs[pair].home = left
    :turn(pair, side) => pairs[pair].statue.facing = @pairs[pair].statue.facing.turned(side)
  }

  Layout.of(@ring, rocks, pairs)
}

// A new statue faces inland, or else as near to that as it has room to.
pub fn Layout.newcomer(self, width: Width, left: Point) -> Statue {
  for facing in [inland, Facing.south_east, :south_west, :north_east, :north_west, :north] {
    statue = Statue { left, facing, width }
    check_room(:statue, @statues() + [statue], @ring, @rocks) catch _ { continue }
    return statue
  }

  Statue { left, facing: inland, width }
}

// The platform goes as near as it can, and where it can be seen if there's such a place.
fn Layout.new_pair(self, statue: Statue) -> Pair fails Refusal {
  if @pairs.size == most_statues { fail :too_many }
  statues = @statues() + [statue]
  check_room(:statue, statues, @ring, @rocks)
  choices = @ring.points().map(home => Pair { statue, home }).filter(pair => {
    _ = Layout.of(@ring, @rocks, (copy @pairs) + [pair]) catch _ { return false }
    true
  })

  choices.min_by(pair => {
    is_hidden = pair.platform().footprint().any(point => statues.any(it => it.covers(point)))
    (q, r) = (pair.home.q - statue.left.q, pair.home.r - statue.left.r)
    (is_hidden, q * q + q * r + r * r)
  }) else fail :no_room_for_platform(statue.width)
}
