// These read the canvas back. The places in them are worked out by hand from the shores' maps,
// and each is a row and then a column, counting from 1.
import test_tabs { BoundingBox, BrowserTab, TestColor, css, wait }
import ./geometry {
  camera_on, expect_no_overlap, expect_ring_is_whole, field_of, forty_windows, pixel_at,
}
import ./player { Device, open, press, pull, score }
import ./rules/atlas
import ./rules/board { Board }
import ./rules/routes
import ./rules/tour
import ./scene/space { base_of, middle, place_of }

with test_tabs

data Viewer { tab: BrowserTab, camera: Camera }

// These tests need a larger picture than most, and more frames.
const desktop = Device { width: 1000, height: 700, frame_rate: 10 }
const upright = Device { ..desktop, width: 390, height: 800 }

fn look_at(number: atlas.Number, is_overhead: Bool, device: Device = desktop) -> Viewer {
  tab = open("/?shore={number}", device: device)
  if is_overhead { tab.click("View from above") }
  wait(700ms)
  Viewer { tab, camera: camera_on(tab, field_of(number).bounds, is_overhead) }
}

fn Viewer.color(self, row: F64, column: F64, z: F64 = 0.0) -> TestColor {
  pixel = pixel_at(@camera, row, column, z: z)
  @tab.color_at(css("canvas"), pixel.x, pixel.y)
}

// Which rope's color shows at about the height of a peg or a cross, if either does.
fn Viewer.rope_color(self, row: F64, column: F64, z: F64 = 0.15) -> Side? {
  TestColor { r, g, b, .. } = @color(row, column, z: z)
  if r > 2 * g and r > 3 * b { :left } else if b > 3 * r and b > g { :right } else { none }
}

fn Viewer.click(self, row: F64, column: F64) {
  pixel = pixel_at(@camera, row, column)
  @tab.point_at(css("canvas"), pixel.x, pixel.y)
  @tab.pointer_down()
  @tab.pointer_up()
}

test "the pivot's peg stays on its grid point all through a pull, and the other peg strides" {
  view = look_at(1, true)
  expect view.rope_color(2.0, 10.0) == Side.left and view.rope_color(4.0, 8.0) == Side.right
  view.tab.click("Pull right")
  for _ in 0..8 {
    wait(100ms)
    expect view.rope_color(4.0, 8.0) == Side.right
  }

  expect view.rope_color(4.0, 12.0) == Side.left and view.rope_color(2.0, 10.0) is none
  view.tab.click("Undo")
  wait(1s)
  expect view.rope_color(2.0, 10.0) == Side.left
}

test "rocks, open ground and platforms are drawn where the map has them" {
  view = look_at(5, true)

  // This is beside its cross.
  expect view.color(5.0, 5.0).r < 150 and view.color(6.0, 10.35).r < 150
  expect view.color(1.0, 9.0).r > 170 and view.color(6.0, 6.0).r > 170
  expect view.color(3.3, 2.0).b > 200 and view.color(1.4, 8.0).b < 160
}

test "a platform's curb turns gold once it's filled" {
  view = look_at(1, false)
  expect view.color(5.05, 19.1).r < 120
  pull(view.tab, "LRLRR")
  expect view.color(5.05, 19.1) == TestColor { r: 255, g: 211, b: 77, a: 255 }
}

test "a cross in the rope's color marks the rock that a pull would meet" {
  view = look_at(5, true)
  expect view.rope_color(6.0, 9.6) == Side.left and view.rope_color(5.0, 4.6) is none
}

test "each landing mark has its rope's color, and pointing at a rope shades its swing" {
  view = look_at(1, true)
  expect view.rope_color(2.15, 13.6, z: 0.0) == Side.left
  expect view.rope_color(5.7, 10.0, z: 0.0) == Side.right

  // This is just outside the right landing, where its swing bulges.
  bare = view.color(5.05, 11.3)
  view.tab.hover("Pull right")
  wait(300ms)
  expect view.color(5.05, 11.3).r < bare.r - 20
}

test "a landing that a rock blocks isn't shown as a place to go" {
  view = look_at(5, true)
  expect view.rope_color(6.7, 9.0, z: 0.0) is none
    and view.rope_color(3.15, 5.4, z: 0.0) == Side.right
}

test "the rocks are painted afresh for the next shore, though its field is the same size" {
  view = look_at(4, true)
  expect view.color(5.0, 1.0).r < 150
  view.tab.click("Shores")
  view.tab.click(css(".tile strong", text: "Two Stones"))
  wait(300ms)
  expect view.color(5.0, 1.0).r > 170
}

test "a statue's eyes open only on its platform" {
  view = look_at(1, false)
  pull(view.tab, "R")
  expect view.color(5.0, 10.2, z: 1.76).r < 120
  view.tab.click("Start over")
  pull(view.tab, "LRLRR")
  expect view.color(5.0, 18.2, z: 1.76).r > 220
}

test "pressing a landing mark makes its pull, once, and pressing bare ground does nothing" {
  view = look_at(1, false)
  view.click(2.0, 17.0)
  expect score(view.tab).starts_with("0 pulls,")
  view.click(4.7, 10.0)
  view.click(4.7, 10.0)
  wait(1s)
  expect score(view.tab).starts_with("1 pull,") and view.rope_color(4.0, 12.0) == Side.left
}

test "pressing the tip of a mark pulls its rope, though it's inside the other rope's outline" {
  view = look_at(10, true)
  view.tab.set_reduced_motion(true)
  press(view.tab, "RRL")
  wait(200ms)

  // The Child's mark R lies where a rock stops the Elder from landing to the left.
  expect view.rope_color(6.3, 2.0, z: 0.0) == Side.right
  view.click(6.3, 2.0)
  expect score(view.tab).starts_with("4 pulls,")
}

// No stone has a color so strong.
fn Viewer.shows_rope_at(self, pixel: Pixel, side: Side) -> Bool {
  TestColor { r, g, b, .. } = @tab.color_at(css("canvas"), pixel.x, pixel.y)
  if side == :left { r > 2 * g and r > 3 * b } else { b > 2 * r and 2 * b > 3 * g }
}

// L and R both have an upright stroke, a little to the left of their middle.
fn Viewer.shows_letter(self, center: Pixel, side: Side) -> Bool {
  List.filled_by(12, i => -0.012 * F64(i)).any(x => {
    [-0.06, 0.05].all(y => @shows_rope_at(center + Pixel { x, y } * @camera.scale, side))
  })
}

test "the Elder's R shows through it at the start of shore 12" {
  view = look_at(12, false, device: Device { ..desktop, width: 1280, height: 800 })
  expect view.shows_letter(pixel_at(view.camera, 6.0, 14.0), :right)
}

test "the Child's L shows through it at the start of shore 77, on a phone" {
  view = look_at(77, false, device: upright)
  expect view.shows_letter(pixel_at(view.camera, 4.67, 16.0), :left)
}

test "both statues show both pegs at the start of shore 1" {
  view = look_at(1, false)
  expect view.rope_color(2.0, 2.0) == Side.left and view.rope_color(3.0, 1.0) == Side.right
  expect view.rope_color(2.0, 10.0) == Side.left and view.rope_color(4.0, 8.0) == Side.right
}

// A rock, a cross or another mark may lie over some of an edge, but not over a third of it.
fn Viewer.shows_edge(self, from: Vector, to: Vector, side: Side) -> Bool {
  [0, 1, 2].all(third => {
    List
      .filled_by(8, i => from.toward(to, (F64(8 * third + i) + 0.5) / 24.0))
      .any(place => @shows_rope_at(@camera.project(place), side))
  })
}

// A rope may pass over a peg, so its top is read in three places.
fn Viewer.shows_peg(self, foot: Vector, side: Side) -> Bool {
  [(-0.05, -0.03), (0.05, -0.03), (0.0, 0.05)].any(((x, y)) => {
    @shows_rope_at(@camera.project(foot + Vector { x, y, z: 0.17 }), side)
  })
}

fn Viewer.expect_marks_and_pegs(self, board: Board) {
  // A cross may stand on a peg where two swings meet.
  crossed = Side.all.flat_map(side => board.statues.flat_map(it => board.crossings(it, side)))
  for statue in board.statues {
    for side in Side.all {
      expect crossed.has(statue.corner(side)) or @shows_peg(place_of(statue.corner(side)), side)
      if board.outcome(statue, side) != :turns { continue }

      landing = base_of(statue.pivoted(side))
      expect @shows_letter(@camera.project(middle(landing)), side)
      corners = landing.map(corner => corner + (middle(landing) - corner).unit() * 0.1)
      for i in 0..3 { expect @shows_edge(corners[i], corners[(i + 1) % 3], side) }
    }
  }
}

// Between them, these have every size of statue, twins, threes, and each time of day.
test "all along a route, each letter, outline and peg can be seen, whoever stands in front of it" {
  set_time_limit(120s)
  number: tour.Number = each(1, 7, 8, 10, 12)
  view = look_at(number, each(false, true), device: Device { ..desktop, pixel_ratio: 2.0 })
  view.tab.set_reduced_motion(true)
  var position = tour.shore(number).game.board
  for side in routes.pulls(routes.best(number)) {
    view.expect_marks_and_pegs(position)
    view.tab.press(side.name)
    position = position.pulled(side)
    wait(100ms)
  }
}

fn expect_field_is_clear(tab: BrowserTab, bounds: space.Bounds, is_from_above: Bool) {
  canvas = tab.bounding_box(css("canvas"))
  camera = camera_on(tab, bounds, is_from_above)
  expect camera.scale >= 11.0

  first = camera.project(Vector { x: bounds.west, y: bounds.north })
  last = camera.project(Vector { x: bounds.east, y: bounds.south })
  ground = BoundingBox {
    x: canvas.x + first.x,
    y: canvas.y + first.y,
    width: last.x - first.x,
    height: last.y - first.y,
  }

  boxes = [ground] + tab.bounding_boxes(css("h1, .score, button, .deck [role=status]"))
  expect_no_overlap(boxes)
  expect not tab.overflows_horizontally(css("html"))

  // This fails if something unseen would take a press on the row nearest the sea.
  tab.point_at(css("canvas"), (first.x + last.x) / 2.0, first.y)
}

// Shore 12 has the largest field, and shore 3 has the longest name.
test "in any window, the field is large enough to read, and nothing covers it or a control" {
  set_time_limit(300s)
  (number, is_from_above) = each((3, false), (12, false), (12, true))
  bounds = field_of(number).bounds
  tab = open("/?shore={number}", device: Device { has_touch: each(false, true) })
  if is_from_above { tab.press("v") }
  for (width, height) in forty_windows() {
    tab.resize(width, height)
    expect_field_is_clear(tab, bounds, is_from_above)
  }
}

// The rows of the canvas that have some of a letter in them, from the top of it to its foot.
fn Viewer.letter_height(self, center: Pixel, side: Side) -> F64 {
  halves = List.filled_by(21, i => F64(i - 10) / 2.0)
  inked = halves.filter(y => {
    [-3.0, -2.5, -2.0, -1.5, -1.0].any(x => @shows_rope_at(center + Pixel { x, y }, side))
  })

  F64(inked.size) / 2.0
}

// A capital is some seven tenths as tall as its type is set, so 11 pixels make one of 7.5 or more.
test "on an upright phone, the ring's rocks are whole, and the Child's letters are 11 pixels" {
  set_time_limit(120s)
  (number, side, row, column) = each((12, Side.right, 5.33, 24.0), (77, :left, 4.67, 16.0))
  view = look_at(number, each(false, true), device: Device { ..upright, pixel_ratio: 2.0 })
  expect_ring_is_whole(field_of(number), view.camera, upright.width)

  // The westmost rocks are on the canvas, with bare earth beyond them.
  expect view.color(3.0, -1.0).r < 160 and view.color(3.0, -1.58).r > 190
  expect view.letter_height(pixel_at(view.camera, row, column), side) >= 7.5
}
