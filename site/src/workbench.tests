import test_tabs { BrowserTab, css, wait }
import ./maker { Maker, make }
import ./player { link_to, listed, open, phone, picture, press, pull, score }
import ./rules/layout { Piece }
import ./rules/routes
import ./rules/samples { at, copy_of, three_children }

with test_tabs

const child = Piece { kind: :statue, pair: 0 }
const watcher = Piece { kind: :statue, pair: 1 }

test "statues can't touch, and there are two or three, but one may stand over a platform" {
  set_time_limit(120s)
  tab = open("/")
  maker = make(tab, 1)
  maker.place("Child", 2, 8)
  expect maker.message()
    == "That can't be done: the Child and the Watcher would share a grid point."
  tab.click("Remove")
  expect maker.message() == "That can't be done: a shore needs at least two statues."
  tab.click("Turn right")
  expect maker.message() == "That can't be done: the Child would be on a rock."
  expect picture(tab) == words.layout(copy_of(1)) and tab.is_disabled("Undo")
  maker.place("Child", 2, 6)
  expect picture(tab) == words.layout(copy_of(1).changed(:move(child, at(2, 6))))

  tab.visit("/?shore=12")
  _ = make(tab, 12)
  tab.click("Replace the draft")
  tab.click("Add Child")
  expect maker.message() == "That can't be done: a shore has at most three statues."
  expect picture(tab) == words.layout(copy_of(12))
}

test "a shore that takes 17 pulls, or is already won, can't be played" {
  set_time_limit(120s)
  tab = open("/")
  maker = make(tab, 1)
  maker.place("Child's platform", 5, 11)
  expect maker.par() == "No route of up to 16 pulls wins." and tab.is_disabled("Play")
  tab.reload()
  expect maker.par() == "No route of up to 16 pulls wins." and tab.is_disabled("Play")
  maker.place("Child's platform", 3, 7)
  expect maker.par() == "Par 5" and tab.is_enabled("Play")

  tab.click("Watcher")
  maker.turn("right", 1)
  maker.place("Watcher", 4, 20)
  maker.place("Child", 3, 7)
  maker.turn("right", 1)
  expect maker.par() == "It's already won." and tab.is_disabled("Play")
}

// Each place is a row, a column, and how many right turns the new Child then needs.
fn make_three_children(tab: BrowserTab, places: [(Int, Int, Int)]) -> Maker {
  tab.visit("/?shore=12")
  maker = make(tab, 12)
  if tab.is_visible("Replace the draft") { tab.click("Replace the draft") }
  for (row, column) in [(5, 19), (8, 20), (8, 22), (9, 11)] { maker.switch_rock(row, column) }
  for i, name in ["Elder", "Watcher", "Child 1"] {
    tab.click(name)
    tab.click("Remove")
    (row, column, turns) = places[i]
    maker.place("Add Child", row, column)
    maker.turn("right", turns)
  }

  maker
}

test "three Children get their par in time, and have one best in whatever order they're placed" {
  set_time_limit(300s)
  tab = open("/")
  maker = make_three_children(tab, [(6, 8, 3), (8, 16, 0), (7, 17, 2)])
  for i, (row, column) in [(7, 3), (4, 14), (9, 21)] {
    maker.place("Child {i + 1}'s platform", row, column)
  }

  expect maker.par() == "Par 16" and picture(tab) == words.layout(three_children(order: [1, 2, 0]))
  tab.click("Play")
  pull(tab, "LLLRLRRRLLLRRRRR")
  expect score(tab) == "16 pulls, par 16 · 3 of 3 home"

  tab.visit(link_to(three_children()))
  expect listed(tab) == ["Unnamed shore best 16, par 16"]
}

test "a statue is dragged by its head, and a platform from under one, each as one change" {
  set_time_limit(120s)
  tab = open("/")
  maker = make(tab, 1)
  maker.point_at(3, 10, z: 1.8)
  tab.pointer_down()
  for column in [12, 14] { maker.point_at(3, column, z: 1.8) }
  tab.pointer_up()
  moved = copy_of(1).changed(:move(watcher, at(2, 14)))
  expect picture(tab) == words.layout(moved)

  // A double click moves nothing, and nor does a drag out to sea.
  maker.press(3, 7)
  maker.press(3, 7)
  expect picture(tab) == words.layout(moved) and maker.message().contains("Child's platform")
  maker.press(2, 14)
  maker.place("Child's platform", 5, 11)
  expect picture(tab).contains("Child waits, with its left corner at row 5, column 11")
  maker.point_at(5, 11)
  tab.pointer_down()
  maker.point_at(-3, 11)
  tab.pointer_up()
  expect maker.message() == "That can't be done: the Child's platform would be on a rock."
  for _ in 0..3 { tab.click("Undo") }
  expect picture(tab) == words.layout(copy_of(1)) and tab.is_disabled("Undo")
}

test "a statue that's removed, or whose coming is undone, is no longer the chosen one" {
  tab = open("/")
  maker = make(tab, 1)
  maker.place("Add Child", 5, 9)
  expect tab.texts(css(".pair [aria-pressed=true]")) == ["Child 2"]
  tab.click("Undo")
  expect tab.is_disabled("Remove") and picture(tab) == words.layout(copy_of(1))
  tab.click("Redo")
  tab.click("Child 1's platform")
  tab.click("Remove")
  expect tab.is_disabled("Remove") and picture(tab).contains("Child faces south, with")
}

test "on a phone, a shore is changed, played and put back by touch alone" {
  set_time_limit(120s)
  tab = open("/?shore=3", device: phone)
  maker = Maker { tab, number: 3 }
  for button in ["Shores", "Make a shore", "Rocks"] { tab.tap(button) }
  (near, rock) = (maker.pixel(6, 8), maker.pixel(5, 5))
  tab.finger_down(css("canvas"), near.x, near.y)
  tab.finger_move(css("canvas"), rock.x, rock.y)
  tab.finger_up()
  expect maker.par() == "Par 16"
  for (letters, button) in [("LLLRRRRLLLLRLLLR", "Undo"), ("LLRLLL", "Shores")] {
    expect maker.par() == "Par {letters.size}"
    tab.tap("Play")
    for side in routes.pulls(letters) { tab.tap("Pull {side.name}") }
    expect score(tab).ends_with("2 of 2 home")
    tab.tap("Back to the draft")
    tab.tap(button)
  }

  expect tab.texts(css(".made small")) == ["best 6, par 6", "best 16, par 16"]
}

fn tab_to(tab: BrowserTab, button: Str) {
  for _ in 0..40 {
    if tab.is_focused(button) { break }
    tab.press("tab")
  }

  expect tab.is_focused(button)
  tab.press("enter")
}

fn keys(tab: BrowserTab, names: Str) {
  for name in names.split(' ') { tab.press(name) }
}

test "a shore is changed, played and put back by keyboard alone" {
  set_time_limit(300s)
  tab = open("/?shore=3")
  tab.resize(1280, 800)
  maker = Maker { tab, number: 3 }
  for button in ["Shores", "Make a shore", "Rocks"] { tab_to(tab, button) }
  keys(tab, "left left left down")
  expect tab.texts(css(".whereabouts")) == ["Row 5, column 5: a rock."]
  tab.press("enter")
  for letters in ["LLLRRRRLLLLRLLLR", "LLRLLL"] {
    expect maker.par() == "Par {letters.size}"
    tab_to(tab, "Play")
    press(tab, letters)
    expect score(tab).ends_with("2 of 2 home")
    tab_to(tab, "Back to the draft")
    tab.press("z")
  }

  tab_to(tab, "Shores")
  expect tab.texts(css(".made small")) == ["best 6, par 6", "best 16, par 16"]
}

test "the keys add, turn, carry and remove statues, and the help lists them" {
  set_time_limit(120s)
  tab = open("/")
  _ = make(tab, 1)

  // The Child is carried past the Watcher, where it can't be put down.
  keys(tab, "p right right right enter right right right right enter")
  var expected = copy_of(1).changed(:move(child, at(2, 16)))
  expect picture(tab) == words.layout(expected)
  keys(tab, "1 down down down left left left enter q")
  expected = expected.changed(:add(1, at(5, 9))).changed(:turn(2, :left))
  expect picture(tab) == words.layout(expected)
  keys(tab, "p p up escape x")
  expect picture(tab) == words.layout(expected.changed(:remove(0)))
  tab.click("How to play")
  expect tab.count(css(".keys dt")) == commands.size
}

test "a piece's ghost is green where it fits, and red where it doesn't" {
  tab = open("/")
  tab.resize(1000, 700)
  maker = make(tab, 1)
  tab.click("Child's platform")
  for (row, column, fits) in [(5, 11, true), (4, 16, false)] {
    maker.point_at(row, column)
    wait(500ms)
    edge = maker.pixel(row, column - 1)
    color = tab.color_at(css("canvas"), edge.x, edge.y)
    expect (color.g > color.r + 50) == fits and (color.r > color.g + 50) == not fits
  }
}
