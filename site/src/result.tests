import test_tabs { BoundingBox, BrowserTab, css }
import ./geometry { camera_on, expect_no_overlap, field_of }
import ./player { open, press, pull, score }
import ./scene/space { Vector, base_of, bounds_of }

with test_tabs

// A box round each platform, its curb, and the tallest statue that could stand on it.
fn ending(tab: BrowserTab, number: atlas.Number, is_overhead: Bool) -> List<BoundingBox> {
  (game, canvas) = (atlas.shore(number).game, tab.bounding_box(css("canvas")))
  camera = camera_on(tab, field_of(number).bounds, is_overhead)
  game.platforms.map(platform => {
    base = bounds_of(base_of(platform))
    first = camera.project(Vector { x: base.west - 0.13, y: base.north - 0.13, z: 3.0 })
    last = camera.project(Vector { x: base.east + 0.13, y: base.south + 0.13 })
    BoundingBox {
      x: canvas.x + first.x,
      y: canvas.y + first.y,
      width: last.x - first.x,
      height: last.y - first.y,
    }
  })
}

test "on a small phone, the result leaves the ending in sight, and each button can be pressed" {
  set_time_limit(120s)
  (width, height) = each((568, 320), (320, 568))
  tab = open("/?shore=1")
  tab.resize(width, height)
  pull(tab, "RLLLRRR")
  card = tab.bounding_box(css(".result"))
  expect not ending(tab, 1, false).any(box => box.overlaps(card))

  tab.click("Undo")
  expect score(tab).starts_with("6 pulls,")
  pull(tab, "R")
  tab.click("Try for par")
  expect score(tab).starts_with("0 pulls,")
  tab.click("Undo")
  tab.click("Next shore")
  expect tab.texts(css("h1")) == ["2. About Face"]
}

test "the result offers the next shore, except after the last of the twelve and the last of all" {
  set_time_limit(120s)
  tab = open("/")
  for (number, letters, heading, button) in [
    (12, "LRLRLRLLLLRLRRR", "The last of the twelve", "See all shores"),
    (998, "LRLRLRLRLLLL", "Their eyes open", "Next shore"),
    (999, "RRLLLLRLRRRR", "Their eyes open", "See all shores"),
  ] {
    tab.visit("/?shore={number}")
    pull(tab, letters)
    expect tab.texts(css(".result h2")) == [heading]
      and tab.texts(css(".result button")) == [button]
  }

  tab.click("Shores")
  expect tab.is_visible("3 of 36 stars")
  expect tab.texts(css(".uncharted button")) == ["998 best 12", "999 best 12"]
}

fn expect_result_is_in_reach(tab: BrowserTab, width: Int, height: Int) {
  boxes = tab.bounding_boxes(css(".result h2, .result p, .result button, .deck button"))
  expect_no_overlap(boxes)
  for box in boxes {
    expect box.x >= 0.0 and box.x + box.width <= F64(width)

    // A shorter window scrolls, as it does during play.
    if height >= (if width < 540 { 480 } else { 320 }) {
      expect box.y >= 0.0 and box.y + box.height <= F64(height)
    }
  }

  // These fail if something else would take the press.
  tab.hover(css(".result .primary"))
  tab.hover("Undo")
}

// Shore 2's platforms lie far inland, and a win over par on shore 12 has the longest words.
test "in any window and either view, the result covers no statue, platform or control" {
  set_time_limit(300s)
  (number, letters) = each((2, "RLRRR"), (12, "RLLLRLRLRLRRRRRLLRRRR"))
  is_overhead = each(false, true)
  tab = open("/?shore={number}")
  tab.set_reduced_motion(true)
  if is_overhead { tab.press("v") }
  press(tab, letters)
  for width in [320, 390, 539, 540, 568, 620, 900, 1099, 1100, 1920] {
    for height in [256, 320, 480, 800] {
      tab.resize(width, height)
      card = tab.bounding_box(css(".result"))
      expect not ending(tab, number, is_overhead).any(box => box.overlaps(card))
      expect_result_is_in_reach(tab, width, height)
    }
  }
}
