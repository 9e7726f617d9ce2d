import test_tabs { BoundingBox, BrowserTab, becomes_true, css, role, wait }
import ./geometry { expect_no_overlap }
import ./maker { Maker, make }
import ./player { link_to, listed, open, picture, press, pull, score }
import ./rules/samples { at, copy_of, cove }
import ./words

with test_tabs

test "a rock that's taken away changes the par, and Undo brings it back, even after playing" {
  set_time_limit(120s)
  tab = open("/?shore=3")
  maker = make(tab, 3)
  expect maker.par() == "Par 6" and tab.is_disabled("Undo")
  maker.switch_rock(5, 5)
  expect maker.par() == "Par 16"
  tab.click("Play")
  pull(tab, "LLLRRRRLLLLRLLLR")
  expect score(tab) == "16 pulls, par 16 · 2 of 2 home"

  tab.click("Back to the draft")
  tab.click("Undo")
  expect maker.par() == "Par 6"
  tab.click("Redo")
  expect maker.par() == "Par 16" and tab.is_disabled("Redo")
  tab.click("Undo")
  expect maker.par() == "Par 6"
  tab.click("Play")
  pull(tab, "LLRLLL")
  expect listed(tab) == ["Unnamed shore best 6, par 6", "Unnamed shore best 16, par 16"]
  tab.click("See all shores")
  expect tab.texts(css(".tile small"))[2] == "par 6" and tab.is_visible("0 of 36 stars")
}

test "a rock under a statue, on a platform or on the ring is refused, and changes nothing" {
  tab = open("/")
  maker = make(tab, 1)
  for (row, column, reason) in [
    (2, 10, "the Watcher would be on a rock."),
    (3, 7, "the Child's platform would be on a rock."),
    (1, 1, "the ring of rocks stays as it is, so work inside it."),
  ] {
    maker.switch_rock(row, column)
    expect maker.message() == "That can't be done: {reason}"
    expect picture(tab) == words.layout(copy_of(1)) and tab.is_disabled("Undo")
  }
}

test "the editor copies the shore's start, and neither it nor its keys touch the game" {
  set_time_limit(120s)
  tab = open("/")
  pull(tab, "LR")
  (before, kept) = (picture(tab), tab.stored(:local, "game/1"))
  maker = make(tab, 1)
  expect picture(tab) == words.layout(copy_of(1))
  maker.switch_rock(2, 12)
  press(tab, "LRszzh")
  tab.click("Close editor")
  expect picture(tab) == before and tab.stored(:local, "game/1") == kept
  expect tab.address() == "/?shore=1" and tab.stored_keys(:local) == ["draft", "game/1"]
}

test "no answer is shown for an older layout, and the draft can't be played until its own comes" {
  tab = open("/")
  maker = make(tab, 1)
  expect maker.par() == "Par 5"
  maker.switch_rock(2, 12)
  always(
    () => {
      shown = tab.texts(css(".score strong"))[0]
      own = if picture(tab).contains("A rock") { "Par 7" } else { "Par 5" }
      shown == own or (shown == "Finding the par…" and tab.is_disabled("Play"))
    },
    () => {
      press(tab, "zyzy")
      wait(1s)
      press(tab, "zyz")
      wait(1s)
    },
  )

  expect maker.par() == "Par 5"
}

test "a name is kept as it's typed, up to thirty characters, and Undo leaves it alone" {
  set_time_limit(120s)
  tab = open("/")
  maker = make(tab, 1)
  maker.switch_rock(2, 12)
  for (typed, kept) in [("🗿".repeat(31), "🗿".repeat(30)), (" zy  <b>v ", " zy  <b>v ")] {
    tab.type("Name", typed)
    expect tab.value("Name") == kept
  }

  tab.click("Undo")
  expect tab.value("Name") == " zy  <b>v " and maker.par() == "Par 5"
  tab.type("Name", "")
  tab.paste("Name", "ab".repeat(20))
  expect tab.value("Name") == "ab".repeat(15)
}

test "the draft is kept through a reload, Shores offers to resume it, and another asks first" {
  set_time_limit(120s)
  tab = open("/")
  tab.click("Shores")
  expect not tab.is_visible("Resume the draft")
  tab.click("Close")
  maker = make(tab, 1)
  maker.switch_rock(2, 12)
  tab.type("Name", "Cove")
  tab.reload()
  expect picture(tab) == words.layout(cove()) and tab.value("Name") == "Cove"

  tab.visit("/?shore=3")
  _ = make(tab, 3)
  tab.click("Cancel")
  tab.click("Resume the draft")
  expect picture(tab) == words.layout(cove()) and tab.count(role(:dialog)) == 0
  maker.switch_rock(4, 2)
  _ = make(tab, 3)
  tab.click("Replace the draft")
  expect picture(tab) == words.layout(copy_of(3)) and tab.value("Name") == ""
  expect tab.is_disabled("Undo")
}

test "a draft's best stays with its layout, through a new name and a rock that comes and goes" {
  set_time_limit(300s)
  tab = open("/")
  maker = make(tab, 1)
  maker.switch_rock(2, 12)
  expect maker.par() == "Par 7"
  tab.click("Play")
  pull(tab, "LLRLLLRRLR")
  tab.click("Back to the draft")
  tab.type("Name", "Cove")
  tab.click("Play")
  expect listed(tab) == ["Cove best 10, par 7"] and score(tab).starts_with("0 pulls,")

  for (par, list) in [
    ("Par 10", ["Cove par 10", "Cove best 10, par 7"]),
    ("Par 7", ["Cove best 10, par 7", "Cove par 10"]),
  ] {
    tab.click("Back to the draft")
    maker.switch_rock(4, 2)
    expect maker.par() == par
    tab.click("Play")
    expect listed(tab) == list.map(line => "{line}")
  }
}

test "the question about a draft with the longest name fits a phone" {
  tab = open(link_to(cove(), name: "W".repeat(30)))
  tab.resize(320, 568)
  for _ in 0..2 { _ = make(tab, 1) }
  expect tab.is_visible("Replace the draft") and not tab.overflows_horizontally(css("dialog"))
}

test "a copy of a made shore keeps its name, and a rock against its ring can be taken away" {
  tab = open(link_to(cove().changed(:switch_rock(at(4, 2))), name: "Rocky"))
  expect not tab.is_visible("Back to the draft")
  maker = make(tab, 1)
  expect maker.par() == "Par 10" and tab.value("Name") == "Rocky"
  maker.switch_rock(4, 2)
  expect maker.par() == "Par 7"
}

test "two tabs share the one draft, and Undo in one never takes back the other's work" {
  set_time_limit(120s)
  first = make(open("/"), 1)
  first.switch_rock(2, 12)
  second = Maker { tab: open(first.tab.address()), number: 1 }
  second.switch_rock(4, 2)
  expect first.par() == "Par 10" and first.tab.is_disabled("Undo")
}

test "a shore can be made and played though storage is full, or its draft is damaged" {
  set_time_limit(120s)
  tab = open("/")
  tab.store(:local, "draft", each("[", `"AQACARwJ"`))
  tab.set_storage_full(each(false, true))
  tab.visit("/?shore=1&draft")
  expect tab.address() == "/?shore=1"
  maker = make(tab, 1)
  maker.switch_rock(2, 12)
  maker.switch_rock(4, 2)
  expect maker.par() == "Par 10"
  tab.click("Play")
  tab.click("Back to the draft")
  tab.click("Undo")
  expect maker.par() == "Par 7"
}

fn ask_for(tab: BrowserTab, par: Int) {
  tab.type("Par to ask for", "Par {par}")
  tab.click("Place the platforms")
  expect becomes_true(5s, () => not tab.has_text(css(".message"), "Looking"))
}

fn has_platforms_at(tab: BrowserTab, places: [(Int, Int)]) -> Bool {
  places.all(((row, column)) => {
    picture(tab).contains("waits, with its left corner at row {row}, column {column}.")
  })
}

test "asking for a par moves the platforms, to another placing each time, or says that it can't" {
  set_time_limit(120s)
  tab = open("/?shore=7")
  maker = make(tab, 7)
  ask_for(tab, 6)
  expect maker.message() == "No placing of the platforms gives par 6."
  expect picture(tab) == words.layout(copy_of(7)) and tab.is_disabled("Undo")

  ask_for(tab, 7)
  expect has_platforms_at(tab, [(3, 15), (4, 6)]) and maker.par() == "Par 7"
  ask_for(tab, 7)
  expect maker.message() == "There's no other placing of the platforms with par 7."
  tab.click("Play")
  pull(tab, "LRRLLLL")
  expect score(tab) == "7 pulls, par 7 · 2 of 2 home"
  tab.click("Back to the draft")

  ask_for(tab, 8)
  (before, was_by_the_sea) = (picture(tab), has_platforms_at(tab, [(3, 9), (3, 17)]))
  expect was_by_the_sea or has_platforms_at(tab, [(2, 14), (4, 6)])
  ask_for(tab, 8)
  expect has_platforms_at(tab, if was_by_the_sea { [(2, 14), (4, 6)] } else { [(3, 9), (3, 17)] })
  expect maker.par() == "Par 8"
  tab.click("Undo")
  expect picture(tab) == before
}

test "a change that's made while a par is being looked for is kept, and calls that off" {
  tab = open("/")
  maker = make(tab, 1)
  maker.switch_rock(2, 12)
  tab.click("Place the platforms")
  expect maker.message().starts_with("Looking")
  tab.click("Undo")
  wait(2s)
  expect picture(tab) == words.layout(copy_of(1)) and tab.is_enabled("Redo")
}

test "in any window, the editor's controls are clear of each other and of the field" {
  set_time_limit(120s)
  tab = open("/?shore=12")
  maker = make(tab, 12)
  for (width, height) in [
    (320, 568), (390, 800), (568, 320), (768, 1024), (900, 600), (1280, 800),
  ] {
    tab.resize(width, height)
    (canvas, first, last) =
      (tab.bounding_box(css("canvas")), maker.pixel(0, -1), maker.pixel(11, 27))
    field = BoundingBox {
      x: first.x,
      y: canvas.y + first.y,
      width: last.x - first.x,
      height: last.y - first.y,
    }

    boxes = [field] + tab.bounding_boxes(css("input, select, button, .score, .message"))
    expect_no_overlap(boxes)
    expect not tab.overflows_horizontally(css("html, .panel"))
    if height >= 800 { expect boxes.all(box => box.y + box.height <= F64(height)) }
  }
}

test "random clicking breaks nothing in the editor" {
  set_time_limit(120s)
  make(open("/?shore=8"), 8).tab.run_random_steps(80)
}
