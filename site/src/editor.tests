import test_tabs { css, role, wait }
import ./maker { Maker, make }
import ./player { link_to, listed, open, picture, pull, score }
import ./rules/samples { at, copy_of, cove }
import ./words

with test_tabs

test "a rock that's taken away changes the par, and Undo brings it back, even after playing" {
  set_time_limit(120s)
  tab = open("/?shore=3")
  maker = make(tab, 3)
  expect maker.par() == "Par 6" and tab.is_disabled("Undo")
  maker.switch_rock(5, 5)
  expect maker.par() == "Par 16"
  tab.click("Play")
  pull(tab, "LLLRRRRLLLLRLLLR")
  expect score(tab) == "16 pulls, par 16 · 2 of 2 home"

  tab.click("Back to the draft")
  tab.click("Undo")
  expect maker.par() == "Par 6"
  tab.click("Redo")
  expect maker.par() == "Par 16" and tab.is_disabled("Redo")
  tab.click("Undo")
  expect maker.par() == "Par 6"
  tab.click("Play")
  pull(tab, "LLRLLL")
  expect listed(tab) == ["Unnamed shore best 6, par 6", "Unnamed shore best 16, par 16"]
  tab.click("See all shores")
  expect tab.texts(css(".tile small"))[2] == "par 6" and tab.is_visible("0 of 36 stars")
}

test "a rock under a statue, on a platform or on the ring is refused, and changes nothing" {
  tab = open("/")
  maker = make(tab, 1)
  for (row, column, reason) in [
    (2, 10, "the Watcher would be on a rock."),
    (3, 7, "the Child's platform would be on a rock."),
    (1, 1, "the ring of rocks stays as it is, so work inside it."),
  ] {
    maker.switch_rock(row, column)
    expect maker.message() == "That can't be done: {reason}"
    expect picture(tab) == words.layout(copy_of(1)) and tab.is_disabled("Undo")
  }
}

test "the editor copies the shore's start, and neither it nor its keys touch the game" {
  set_time_limit(120s)
  tab = open("/")
  pull(tab, "LR")
  (before, kept) = (picture(tab), tab.stored(:local, "game/1"))
  maker = make(tab, 1)
  expect picture(tab) == words.layout(copy_of(1))
  maker.switch_rock(2, 12)
  for key in ["left", "right", "s", "z", "z", "h"] { tab.press(key) }
  tab.click("Close editor")
  expect picture(tab) == before and tab.stored(:local, "game/1") == kept
  expect tab.address() == "/?shore=1" and tab.stored_keys(:local) == ["draft", "game/1"]
}

test "no answer is shown for an older layout, and the draft can't be played until its own comes" {
  tab = open("/")
  maker = make(tab, 1)
  expect maker.par() == "Par 5"
  maker.switch_rock(2, 12)
  always(
    () => {
      shown = tab.texts(css(".score strong"))[0]
      own = if picture(tab).contains("A rock") { "Par 7" } else { "Par 5" }
      shown == own or (shown == "Finding the par…" and tab.is_disabled("Play"))
    },
    () => {
      for key in ["z", "y", "z", "y"] { tab.press(key) }
      wait(1s)
      for key in ["z", "y", "z"] { tab.press(key) }
      wait(1s)
    },
  )

  expect maker.par() == "Par 5"
}

test "a name is kept as it's typed, up to thirty characters, and Undo leaves it alone" {
  set_time_limit(120s)
  tab = open("/")
  maker = make(tab, 1)
  maker.switch_rock(2, 12)
  for (typed, kept) in [("🗿".repeat(31), "🗿".repeat(30)), (" zy  <b>v ", " zy  <b>v ")] {
    tab.type("Name", typed)
    expect tab.value("Name") == kept
  }

  tab.click("Undo")
  expect tab.value("Name") == " zy  <b>v " and maker.par() == "Par 5"
  tab.type("Name", "")
  tab.paste("Name", "ab".repeat(20))
  expect tab.value("Name") == "ab".repeat(15)
}

test "the draft is kept through a reload, Shores offers to resume it, and another asks first" {
  set_time_limit(120s)
  tab = open("/")
  tab.click("Shores")
  expect not tab.is_visible("Resume the draft")
  tab.click("Close")
  maker = make(tab, 1)
  maker.switch_rock(2, 12)
  tab.type("Name", "Cove")
  tab.reload()
  expect picture(tab) == words.layout(cove()) and tab.value("Name") == "Cove"

  tab.visit("/?shore=3")
  _ = make(tab, 3)
  tab.click("Cancel")
  tab.click("Resume the draft")
  expect picture(tab) == words.layout(cove()) and tab.count(role(:dialog)) == 0
  maker.switch_rock(4, 2)
  _ = make(tab, 3)
  tab.click("Replace the draft")
  expect picture(tab) == words.layout(copy_of(3)) and tab.value("Name") == ""
  expect tab.is_disabled("Undo")
}

test "a copy of a made shore keeps its name, and a rock against its ring can be taken away" {
  tab = open(link_to(cove().changed(:switch_rock(at(4, 2))), name: "Rocky"))
  expect not tab.is_visible("Back to the draft")
  maker = make(tab, 1)
  expect maker.par() == "Par 10" and tab.value("Name") == "Rocky"
  maker.switch_rock(4, 2)
  expect maker.par() == "Par 7"
}

test "two tabs share the one draft, and Undo in one never takes back the other's work" {
  set_time_limit(120s)
  first = make(open("/"), 1)
  first.switch_rock(2, 12)
  second = Maker { tab: open(first.tab.address()), number: 1 }
  second.switch_rock(4, 2)
  expect first.par() == "Par 10" and first.tab.is_disabled("Undo")
}

test "a shore can be made and played though storage is full, or its draft is damaged" {
  set_time_limit(120s)
  tab = open("/")
  tab.store(:local, "draft", each("[", `"AQACARwJ"`))
  tab.set_storage_full(each(false, true))
  tab.visit("/?shore=1&draft")
  expect tab.address() == "/?shore=1"
  maker = make(tab, 1)
  maker.switch_rock(2, 12)
  maker.switch_rock(4, 2)
  expect maker.par() == "Par 10"
  tab.click("Play")
  tab.click("Back to the draft")
  tab.click("Undo")
  expect maker.par() == "Par 7"
}
