// The header lies on the picture, so these see that it's clear of all that's played with.
import test_tabs { BrowserTab, css, wait }
import ./geometry { camera_on, expect_no_overlap, field_of, forty_windows }
import ./maker { make }
import ./player { Device, link_to, open, press, score }
import ./rules/atlas
import ./rules/design { Name }
import ./rules/samples { copy_of }
import ./scene/space { Vector }

with test_tabs

const touch_screen = Device { has_touch: true, wants_stillness: true }

// The header ends above the ring's rocks, and above the tallest statue on the row nearest the sea.
fn expect_header_is_clear(tab: BrowserTab, number: atlas.Number, is_overhead: Bool) {
  (field, canvas) = (field_of(number), tab.bounding_box(css("canvas")))
  camera = camera_on(tab, field.bounds, is_overhead)
  corners = field.edge_rocks.flat_map(rock => rock.solid.faces).flat_map(face => face.corners)
  highest = (corners + [Vector { y: field.bounds.north, z: 3.0 }]).map(it => camera.project(it).y)
  top = canvas.y + (highest.min() else panic("there's always a ring"))
  for box in tab.bounding_boxes(css(".stage > header *")) { expect box.y + box.height <= top }

  // The ring is really painted there, since only stone is so gray.
  wait(250ms)
  for rock in field.edge_rocks.sorted_by(rock => rock.place.y)[..2] {
    pixel = camera.project(rock.place + Vector { z: 0.1 })
    color = tab.color_at(css("canvas"), pixel.x, pixel.y)
    expect color.r < 170 and (color.r - color.b).abs() < 40
  }
}

fn expect_buttons_suit_a_finger(tab: BrowserTab, width: Int) {
  for box in tab.bounding_boxes(css("nav button")) {
    expect box.width >= 44.0 and box.height >= 44.0 and box.x + box.width <= F64(width)
  }
}

test "on a narrow phone, the header is clear of the field, and each of its buttons can be tapped" {
  set_time_limit(120s)
  (number, address) =
    each((77, "/?shore=77"), (12, link_to(copy_of(12), name: "The Long Way Round by the Bays")))
  tab = open(address, device: touch_screen)
  press(tab, "LLRRLLRRRR")
  expect number != 77 or score(tab).starts_with("10 pulls,")
  for (width, height) in [(320, 480), (320, 568), (360, 560), (360, 640)] {
    tab.resize(width, height)
    for is_overhead in [false, true] {
      expect_header_is_clear(tab, number, is_overhead)
      tab.tap("View from above")
      wait(250ms)
    }

    expect_buttons_suit_a_finger(tab, width)

    // A dialog's Close may come up where Shores was, and the page would drop a double tap there.
    for button in ["Turn sound off", "Turn sound on", "How to play", "Close", "Shores", "Close"] {
      tab.tap(button)
      wait(600ms)
    }
  }
}

fn expect_header_is_clear_in_any_window(tab: BrowserTab, number: atlas.Number, is_overhead: Bool) {
  if is_overhead { tab.press("v") }
  for (width, height) in forty_windows() {
    tab.resize(width, height)
    expect_header_is_clear(tab, number, is_overhead)
    expect_buttons_suit_a_finger(tab, width)
    expect camera_on(tab, field_of(number).bounds, is_overhead).scale >= 11.0
    expect_no_overlap(tab.bounding_boxes(css(".stage h1, .score, nav button")))
    expect not tab.overflows_horizontally(css("html, .stage h1"))
  }
}

// Shore 971 has the longest heading, and the count here has four digits.
test "on any touch screen, a numbered shore's header is clear of the field, whatever the count" {
  set_time_limit(300s)
  (number, pulls, is_overhead) = each((971, 0, false), (971, 0, true), (4, 1000, true))
  tab = open("/?shore={number}", device: touch_screen)
  tab.store(:local, "game/{number}", "\{\"pulls\":[{List.filled(pulls, `"right"`).join(",")}]}")
  tab.reload()
  expect score(tab).starts_with(pulls.with_noun("pull", "pulls"))
  expect_header_is_clear_in_any_window(tab, number, is_overhead)
}

// These are the widest that's set large, words that take a line each, and the widest of all.
test "on any touch screen, a made shore's header is clear of the field, whatever its name" {
  set_time_limit(300s)
  name: Name = each("W".repeat(10), "WWWWWWW WWWWWWWWWWWWWW WWWWWWW", "‱".repeat(30))
  expect_header_is_clear_in_any_window(
    open(link_to(copy_of(12), name: name), device: touch_screen),
    12,
    true,
  )
}

test "on any touch screen, the editor's header is clear of the field" {
  set_time_limit(300s)
  maker = make(open("/?shore=12", device: touch_screen), 12)
  maker.switch_rock(3, 3)
  expect maker.par().starts_with("No route")
  expect_header_is_clear_in_any_window(maker.tab, 12, true)
}

test "the picture stays still under a finger, whatever the editor says of the par" {
  set_time_limit(120s)
  maker = make(open("/?shore=12", device: touch_screen), 12)
  maker.switch_rock(3, 3)
  for (width, height) in [(320, 568), (360, 640), (390, 800), (540, 320), (568, 320), (900, 640)] {
    maker.tab.resize(width, height)
    expect maker.par().starts_with("No route")
    camera = camera_on(maker.tab, field_of(12).bounds, false)
    maker.tab.press("z")
    expect score(maker.tab).starts_with("Finding")
    expect camera_on(maker.tab, field_of(12).bounds, false) == camera
    expect maker.par() == "Par 15" and camera_on(maker.tab, field_of(12).bounds, false) == camera
    maker.tab.press("y")
  }
}
