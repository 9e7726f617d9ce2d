import test_tabs { css, wait }
import ./player { message, open, picture, press, pull, score }

with test_tabs

test "the page opens on the first shore, and a pull pivots both statues" {
  tab = open("/")
  expect tab.texts(css("h1")) == ["1. First Steps"] and score(tab) == "0 pulls, par 5 · 0 of 2 home"
  expect tab.is_disabled("Undo") and tab.is_disabled("Redo") and tab.is_disabled("Start over")
  pull(tab, "R")
  expect score(tab) == "1 pull, par 5 · 0 of 2 home"
  expect picture(tab)
    == [
      "The Child faces south, with its left corner at row 3, column 3.",
      "The Watcher faces south, with its left corner at row 4, column 12.",
      "A platform for the Child waits, with its left corner at row 3, column 7.",
      "A platform for the Watcher waits, with its left corner at row 4, column 20.",
    ].join(" ")
}

test "README.md's example runs as it's shown" {
  set_time_limit(120s)
  tab = open("/?shore=1")
  press(tab, "LRLRR")
  wait(3s)
  expect tab.texts(css(".result p")) == ["Home in 5 pulls. It can't be done in fewer."]
  tab.visit("/?p=s4.RR.02a85150")
  expect tab.texts(css("h1")) == ["4. Elbow Room"] and score(tab).starts_with("2 pulls,")
  press(tab, "h")
  expect message(tab) == "Pull right. You can finish in 5 pulls."
}

test "undo and redo step through the pulls, and a new pull ends what could be redone" {
  tab = open("/")
  pull(tab, "L")
  after_one = picture(tab)
  pull(tab, "R")
  after_two = picture(tab)
  tab.click("Undo")
  expect picture(tab) == after_one and score(tab).starts_with("1 pull,")
  tab.click("Redo")
  expect picture(tab) == after_two and score(tab).starts_with("2 pulls,")
  tab.click("Undo")
  pull(tab, "L")
  expect tab.is_disabled("Redo")
}

test "starting over by mistake can be undone" {
  tab = open("/")
  start = picture(tab)
  pull(tab, "LRL")
  before = picture(tab)
  tab.press("s")
  tab.press("s")
  expect picture(tab) == start and score(tab).starts_with("0 pulls,")
  tab.press("z")
  expect picture(tab) == before and score(tab).starts_with("3 pulls,")
}

test "keys that come faster than the statues move all count, and none after the win" {
  tab = open("/")
  press(tab, "LLzRzyLRRLh")

  expect score(tab) == "5 pulls, par 5 · 2 of 2 home"
  expect message(tab) == "Every statue is home, and facing inland."
  expect tab.is_disabled("Pull left") and tab.is_disabled("Hint")
}

test "a hint points out the next pull, and goes once that's made" {
  tab = open("/")
  tab.click("Hint")
  expect message(tab) == "Pull left. You can finish in 5 pulls."
  expect tab.texts(css(".is-advised")) == ["Pull left"]
  pull(tab, "LRLR")
  expect tab.count(css(".is-advised")) == 0
  tab.press("h")
  expect message(tab) == "Pull right, and you're there."
}

test "a hint counts down the pulls to undo" {
  tab = open("/")
  pull(tab, "LRRR")
  tab.click("Hint")
  expect message(tab) == "Undo 2 pulls to get back on a best route."
  expect tab.texts(css(".is-advised")) == ["Undo"]
  tab.click("Undo")
  expect message(tab) == "Undo 1 pull to get back on a best route."
  tab.click("Undo")
  tab.click("Hint")
  expect message(tab) == "Pull left. You can finish in 3 pulls."
}

test "a statue on its platform isn't home unless it faces inland" {
  tab = open("/?shore=3")
  pull(tab, "LLLR")
  expect message(tab).ends_with("is on a platform, but isn't facing inland.")
  expect score(tab) == "4 pulls, par 6 · 0 of 2 home"
}

test "one statue at home doesn't win, and it walks off again unless it's held" {
  tab = open("/")
  pull(tab, "LLRLRR")
  expect score(tab) == "6 pulls, par 5 · 1 of 2 home" and tab.count(css(".result")) == 0

  // The rocks hold the Watcher against a left pull, but not against a right one.
  pull(tab, "L")
  expect picture(tab).contains("Watcher is filled") and picture(tab).contains("Child waits")
  pull(tab, "R")
  expect picture(tab).contains("Watcher waits") and picture(tab).contains("Child is filled")
  expect score(tab) == "8 pulls, par 5 · 1 of 2 home"
}

test "a pull that meets a rock says so, until it's undone" {
  tab = open("/?shore=5")
  pull(tab, "R")
  expect message(tab) == "The Child met a rock, and stayed put."
  expect score(tab).starts_with("1 pull,")
  tab.click("Undo")
  expect message(tab).starts_with("Every stumble")
}

test "a wedged game says so, and a hint shows the way back" {
  tab = open("/?shore=3")
  pull(tab, "LLLRR")
  expect message(tab).starts_with("Wedged!")
  tab.click("Hint")
  expect message(tab) == "Undo 3 pulls to get back on a best route."
}

test "an arrow that's held down pulls once" {
  tab = open("/")
  tab.key_down("left")
  tab.key_repeat("left")
  tab.key_up("left")
  expect score(tab).starts_with("1 pull,")
}

test "the help lists the keys, which do nothing until it's closed" {
  tab = open("/")
  tab.click("How to play")
  expect tab.count(css(".keys dt")) == 9
  tab.press("left")
  tab.press("escape")
  tab.press("right")
  expect score(tab).starts_with("1 pull,")
}

test "sound that's turned off stays off after a reload" {
  tab = open("/")
  tab.click("Turn sound off")
  tab.reload()
  expect tab.is_visible("Turn sound on")
  tab.press("m")
  expect tab.is_visible("Turn sound off")
}

test "the controls fit a phone, whichever way it's held" {
  tab = open("/?shore=3")
  for (width, height) in [(340, 600), (568, 320), (640, 340), (800, 380)] {
    tab.resize(width, height)
    expect not tab.overflows_horizontally(css("html"))
    hint = tab.bounding_box("Hint")
    expect hint.y + hint.height <= F64(height) and not hint.overlaps(tab.bounding_box("Pull right"))
    expect tab.bounding_box(css("canvas")).height > 0.6 * F64(height)
  }
}

test "random clicking breaks nothing" {
  set_time_limit(120s)
  open("/?shore=8").run_random_steps(60)
}
