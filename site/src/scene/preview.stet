// Marks on the ground that show what each rope would do.
import ../rules/board { Board }
import ../rules/grid { Side }
import ../rules/statue { Statue, Width }
import ./brush { Brush }
import ./camera { Camera }
import ./color { of_rope, white }
import ./space { Vector, base_of, middle, place_of }
import ./stance { Stance, own_corner }

// A mark that a place lies in, and how far that is from its middle.
data Hit { side: Side, is_blocked: Bool, distance: F64 }

// The rope whose mark is at some place on the ground. Where marks overlap, one with a letter wins
// over the bare outline of a blocked landing, and then the nearer middle wins.
pub fn rope_at(board: Board, place: Vector) -> Side? {
  var hits = List<Hit>()
  for statue in board.statues {
    for side in Side.all {
      corners = base_of(statue.pivoted(side))
      if not is_inside(place, corners) { continue }
      is_blocked = board.outcome(statue, side) != :turns
      hits.push(Hit { side, is_blocked, distance: (middle(corners) - place).length() })
    }
  }

  hits.min_by(hit => (hit.is_blocked, hit.distance))?.side
}

fn is_inside(place: Vector, corners: [Vector]) -> Bool {
  [0, 1, 2].all(i => (corners[(i + 1) % 3] - corners[i]).cross(place - corners[i]).z <= 0.0)
}

// Shows where each statue would land. The rope in `focus` shows its whole swing too.
pub fn draw_landings(brush: Brush, board: Board, focus: Side?) {
  for side in Side.all {
    for statue in board.statues {
      if focus == side { draw_swing(brush, statue, side) }
      draw_landing(brush, statue.pivoted(side), side, board.outcome(statue, side) == :turns)
    }
  }
}

// The ground that a base passes over is a third of a disc about its pivot.
pub fn draw_swing(brush: Brush, statue: Statue, side: Side, opacity: F64 = 1.0) {
  trailing = own_corner(statue.width, if side == :left { :right } else { :left })
  arc = List.filled_by(17, i => Stance(statue, side: side, turn: F64(i) / 8.0).place(trailing))
  fan = [place_of(statue.corner(side))] + arc
  brush.fill(fan, of_rope(side), opacity: 0.26 * opacity)
  brush.outline(fan, of_rope(side), 0.035, opacity: opacity)
}

fn mark_corners(landed: Statue) -> List<Vector> {
  center = middle(base_of(landed))
  base_of(landed).map(corner => corner + (center - corner).unit() * 0.1)
}

fn draw_landing(brush: Brush, landed: Statue, side: Side, is_clear: Bool) {
  corners = mark_corners(landed)
  color = of_rope(side)
  if not is_clear {
    brush.dashed(0.09, () => brush.outline(corners, color, 0.025, opacity: 0.6))
    return
  }

  brush.fill(corners, color, opacity: 0.2)
  brush.outline(corners, color, 0.03, opacity: 0.85)

  // A solid tip shows the way that it would face.
  toe = corners[2]
  tip = 0.16 + 0.08 * F64(landed.width)
  brush.fill(
    [toe, toe + (corners[0] - toe).unit() * tip, toe + (corners[1] - toe).unit() * tip],
    color,
  )
  draw_letter(brush, landed, side)
}

// On an upright phone the steps are so short that a letter needs a least size to be read.
const least_letter_pixels = 11.0

fn letter_size(width: Width, camera: Camera) -> F64 {
  size = 0.2 + 0.08 * F64(width)
  if camera.is_tall() { max(size, least_letter_pixels / camera.scale) } else { size }
}

fn draw_letter(brush: Brush, landed: Statue, side: Side, halo: F64? = none) {
  (letter, size) = (if side == :left { "L" } else { "R" }, letter_size(landed.width, brush.camera))
  brush.label(letter, middle(base_of(landed)), size, of_rope(side), halo: halo)
}

// The lettered marks as they show through stone, where a rope's color needs a pale edge to be read.
// The letters come last, so that no other mark's outline cuts through one.
pub fn draw_hidden_marks(brush: Brush, board: Board) {
  marks = Side.all.flat_map(side => {
    board.statues
      .filter(it => board.outcome(it, side) == :turns)
      .map(it => (it.pivoted(side), side))
  })

  for (landed, _) in marks {
    brush.outline(mark_corners(landed), white, 0.07, opacity: 0.6)
  }

  for (landed, side) in marks { brush.outline(mark_corners(landed), of_rope(side), 0.03) }
  for (landed, side) in marks { draw_letter(brush, landed, side, halo: 0.08) }
}

// Puts a cross on the first thing that each stopped statue would meet.
pub fn draw_obstacles(brush: Brush, board: Board, side: Side) {
  for statue in board.statues {
    rocks = board.rocks_met(statue, side)
    met = if rocks.is_empty() { board.crossings(statue, side) } else { rocks }
    toe = place_of(statue.toe())
    nearest =
      met.map(point => place_of(point)).min_by(place => (place - toe).length()) else continue

    // The two ropes' crosses sit side by side, in case one rock stops both.
    draw_cross(brush, nearest + Vector { x: if side == :left { -0.1 } else { 0.1 }, z: 0.2 }, side)
  }
}

fn draw_cross(brush: Brush, center: Vector, side: Side) {
  brush.ball(center, 0.17, white)
  brush.ball(center, 0.14, of_rope(side))
  for slant in [-0.055, 0.055] {
    arm = Vector { x: 0.055, y: slant / brush.camera.depth }
    brush.line([center - arm, center + arm], white, 0.04)
  }
}
