import test_tabs { BoundingBox, BrowserTab, css }
import ./player { open, pull, score }
import ./scene/camera { Camera }
import ./scene/field { Field }
import ./scene/space { Vector, base_of, bounds_of }

with test_tabs

// A box round each platform, its curb, and the tallest statue that could stand on it.
fn ending(tab: BrowserTab, number: atlas.Number, is_overhead: Bool) -> List<BoundingBox> {
  (game, canvas) = (atlas.shore(number).game, tab.bounding_box(css("canvas")))
  ground = Field(game.board.ground).bounds
  camera = Camera.fitting(ground, canvas.width, canvas.height, if is_overhead { 1.0 } else { 0.0 })
  game.platforms.map(platform => {
    base = bounds_of(base_of(platform))
    first = camera.project(Vector { x: base.west - 0.13, y: base.north - 0.13, z: 3.0 })
    last = camera.project(Vector { x: base.east + 0.13, y: base.south + 0.13 })
    BoundingBox {
      x: canvas.x + first.x,
      y: canvas.y + first.y,
      width: last.x - first.x,
      height: last.y - first.y,
    }
  })
}

test "on a small phone, the result leaves the ending in sight, and each button can be pressed" {
  set_time_limit(120s)
  (width, height) = each((568, 320), (320, 568))
  tab = open("/?shore=1")
  tab.resize(width, height)
  pull(tab, "RLLLRRR")
  card = tab.bounding_box(css(".result"))
  expect not ending(tab, 1, false).any(box => box.overlaps(card))

  tab.click("Undo")
  expect score(tab).starts_with("6 pulls,")
  pull(tab, "R")
  tab.click("Try for par")
  expect score(tab).starts_with("0 pulls,")
  tab.click("Undo")
  tab.click("Next shore")
  expect tab.texts(css("h1")) == ["2. About Face"]
}
