// Sending a position and opening Shores at 390 by 800, by touch alone.
import test_tabs { BrowserTab, css, role, wait }
import ./geometry { camera_on, expect_no_overlap, expect_ring_is_whole, field_of }
import ./maker { Maker }
import ./player { Device, link_to, message, open, phone, picture, score }
import ./rules/routes
import ./rules/samples { cove }

with test_tabs

fn tap_ropes(tab: BrowserTab, letters: Str) {
  for side in routes.pulls(letters) { tab.tap("Pull {side.name}") }
  wait(500ms * letters.size + 1s)
}

// Both the shores that these play have shore 1's ring.
fn expect_nothing_is_cut_off(tab: BrowserTab) {
  boxes = tab.bounding_boxes(css(".stage button, .deck button"))
  expect_no_overlap(boxes)
  for box in boxes {
    expect box.x >= 0.0 and box.x + box.width <= 390.0
    expect box.y >= 0.0 and box.y + box.height <= 800.0
  }

  field = field_of(1)
  expect_ring_is_whole(field, camera_on(tab, field.bounds, false), phone.width)
}

// Opens the link that a button copies on another phone, which has nothing saved.
fn send(tab: BrowserTab, button: Str, browser: Str) -> BrowserTab {
  expect_nothing_is_cut_off(tab)
  tab.tap(button)
  (_, some(query)) = (tab.copied() else "").cut('?') else panic("no link was copied")
  friend = open("/?{query}", device: phone, browser: browser)
  wait(1s)
  expect_nothing_is_cut_off(friend)
  friend
}

test "a position on a numbered shore is sent and won" {
  set_time_limit(120s)
  tab = open("/?shore=1", device: phone)
  tap_ropes(tab, "LRL")
  friend = send(tab, "Copy position", "friend")
  expect picture(friend) == picture(tab) and message(friend) == "This is a shared position."
  friend.tap("Hint")
  expect message(friend) == "Pull right. You can finish in 2 pulls."
  tap_ropes(friend, "RR")
  expect_nothing_is_cut_off(friend)
  friend.tap("Shores")
  expect friend.texts(css(".tile small"))[0] == "best 5, par 5"
}

test "a shore is made, and a position on it is sent" {
  set_time_limit(120s)
  tab = open("/?shore=1", device: phone)
  maker = Maker { tab, number: 1 }
  for button in ["Shores", "Make a shore", "Rocks"] { tab.tap(button) }
  rock = maker.pixel(2, 12)
  tab.finger_down(css("canvas"), rock.x, rock.y)
  tab.finger_up()
  expect maker.par() == "Par 7"
  tab.type("Name", "Cove")
  tab.tap("Play")
  tap_ropes(tab, "LLRR")

  friend = send(tab, "Copy position", "friend")
  expect score(friend).starts_with("4 pulls, par 7 ") and message(friend).starts_with("Wedged!")
  third = send(friend, "Copy link", "third")
  expect third.texts(css("h1")) == ["Cove"] and score(third).starts_with("0 pulls, par 7 ")
}

// Bests make the tiles taller, a draft adds a button, and a made shore lengthens the list.
test "Shores opens with the ways to other shores in sight, and the present one's tile too" {
  set_time_limit(120s)
  is_veteran = each(false, true)
  device = Device { ..phone, has_touch: each(false, true) }
  tab = open(if is_veteran { link_to(cove()) } else { "/" }, device: device)
  if is_veteran {
    bests = List.filled_by(12, i => "[{i + 1},100]").join(",")
    tab.store(:local, "progress", "\{\"fewest_pulls\":[{bests}]}")
    for button in ["Shores", "Make a shore"] { tab.click(button) }
  }

  for number in [1, 9, 12] {
    tab.visit("/?shore={number}")
    tab.click("Shores")
    wait(500ms)
    frame = tab.bounding_box(role(:dialog))
    expect frame.y >= 0.0 and frame.y + frame.height <= 800.0
    targets: List<Text> = [
      css(".shores header"),
      css("ol [aria-current]"),
      "Sail to an uncharted shore",
      "Make a shore",
    ]

    // They're one below another, inside the dialog.
    var top = frame.y
    for target in targets {
      box = tab.bounding_box(target)
      expect top <= box.y and box.y + box.height <= frame.y + frame.height
      top = box.y + box.height
    }
  }
}
