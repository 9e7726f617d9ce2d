import ../rules/grid { Facing, Point }
import ./space { base_of }

fn stands_as(stance: Stance, statue: Statue) -> Bool {
  drawn = own_base(statue.width).map(corner => stance.place(corner))
  [0, 1, 2].all(i => (drawn[i] - base_of(statue)[i]).length() < 1e-9)
}

test "a drawn swing starts and ends just where the rules say" (
  facing: Facing,
  width: Width,
  side: Side,
) {
  statue = Statue { left: Point { q: 3, r: -2 }, facing, width }
  expect stands_as(Stance(statue, side: side), statue)
  expect stands_as(Stance(statue, side: side, turn: 1.0), statue.pivoted(side))
}

test "all through a swing, the pivot stays on its point and no corner sinks" (
  facing: Facing,
  width: Width,
  side: Side,
  moment: u8,
) {
  statue = Statue { left: Point { q: 3, r: -2 }, facing, width }
  stance = Stance(statue, side: side, turn: F64(moment) / 255.0, lean: 0.2)
  expect stance.place(own_corner(width, side)) == place_of(statue.corner(side))
  expect own_base(width).all(corner => stance.place(corner).z >= 0.0)
}
