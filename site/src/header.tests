// The header lies on the picture, so these see that it's clear of all that's played with.
import test_tabs { BrowserTab, css, open_blank_tab, wait }
import ./player { camera_on, field_of, link_to, score }
import ./rules/atlas
import ./rules/routes
import ./rules/samples { copy_of }
import ./scene/space { Vector }

with test_tabs

fn open_on_device(address: Str, has_touch: Bool = true) -> BrowserTab {
  tab = open_blank_tab()
  if has_touch { tab.add_touch_screen() }
  tab.set_frame_rate(4)
  tab.set_reduced_motion(true)
  tab.visit(address)
  tab
}

// The header ends above the ring's rocks, and above the tallest statue on the row nearest the sea.
fn expect_header_is_clear(tab: BrowserTab, number: atlas.Number, is_overhead: Bool) {
  (field, canvas) = (field_of(number), tab.bounding_box(css("canvas")))
  camera = camera_on(tab, field.bounds, is_overhead)
  corners = field.edge_rocks.flat_map(rock => rock.solid.faces).flat_map(face => face.corners)
  highest = (corners + [Vector { y: field.bounds.north, z: 3.0 }]).map(it => camera.project(it).y)
  top = canvas.y + (highest.min() else panic("there's always a ring"))
  for box in tab.bounding_boxes(css(".stage > header *")) { expect box.y + box.height <= top }

  // The ring is really painted there, since only stone is so gray.
  wait(250ms)
  for rock in field.edge_rocks.sorted_by(rock => rock.place.y)[..2] {
    pixel = camera.project(rock.place + Vector { z: 0.1 })
    color = tab.color_at(css("canvas"), pixel.x, pixel.y)
    expect color.r < 170 and (color.r - color.b).abs() < 40
  }
}

fn expect_buttons_suit_a_finger(tab: BrowserTab, width: Int) {
  for box in tab.bounding_boxes(css("nav button")) {
    expect box.width >= 44.0 and box.height >= 44.0 and box.x + box.width <= F64(width)
  }
}

test "on a narrow phone, the header is clear of the field, and each of its buttons can be tapped" {
  set_time_limit(120s)
  (number, address) =
    each((77, "/?shore=77"), (12, link_to(copy_of(12), name: "The Long Way Round by the Bays")))
  tab = open_on_device(address)
  for side in routes.pulls("LLRRLLRRRR") { tab.press(side.name) }
  expect number != 77 or score(tab).starts_with("10 pulls,")
  for (width, height) in [(320, 480), (320, 568), (360, 560), (360, 640)] {
    tab.resize(width, height)
    for is_overhead in [false, true] {
      expect_header_is_clear(tab, number, is_overhead)
      tab.tap("View from above")
      wait(250ms)
    }

    expect_buttons_suit_a_finger(tab, width)
    for button in ["Turn sound off", "Turn sound on", "How to play", "Close", "Shores", "Close"] {
      tab.tap(button)
    }
  }
}
