import test_tabs { css, wait }
import ./player { choose, message, open, picture, pull, score }

with test_tabs

test "a game is still there after a reload" {
  tab = open("/?shore=12")
  pull(tab, "LR")
  before = picture(tab)
  tab.reload()
  expect score(tab).starts_with("2 pulls,") and picture(tab) == before
}

test "each shore keeps its own game, which can be hinted, undone, redone and won" {
  set_time_limit(120s)
  tab = open("/?shore=12")
  start = picture(tab)
  pull(tab, "LRLRLRL")
  left_at = picture(tab)
  choose(tab, 3)
  pull(tab, "LR")
  tab.reload()
  expect score(tab).starts_with("2 pulls, par 6 ")

  choose(tab, 12)
  expect score(tab).starts_with("7 pulls,") and picture(tab) == left_at
  tab.click("Hint")
  expect message(tab) == "Pull left. You can finish in 8 pulls."
  for _ in 0..7 { tab.click("Undo") }
  expect picture(tab) == start and tab.is_disabled("Undo")
  for _ in 0..7 { tab.click("Redo") }
  expect picture(tab) == left_at and tab.is_disabled("Redo")

  pull(tab, "LLLRLRRR")
  expect score(tab) == "15 pulls, par 15 · 3 of 3 home"
  tab.reload()
  expect score(tab).starts_with("0 pulls,") and picture(tab) == start
  tab.click("Shores")
  expect tab.texts(css(".tile small"))[11] == "best 15, par 15"
}

test "a win that's undone is kept as an unfinished game, until it's started over" {
  tab = open("/?shore=1")
  pull(tab, "LRLRR")
  tab.click("Undo")
  tab.reload()
  expect score(tab).starts_with("4 pulls,") and tab.count(css(".result")) == 0
  tab.click("Shores")
  expect tab.texts(css(".tile small"))[0] == "best 5, par 5"
  tab.click("Close")
  tab.click("Start over")
  tab.reload()
  expect score(tab).starts_with("0 pulls,")
}

test "tabs on different shores keep a game each" {
  set_time_limit(120s)
  (first, second) = (open("/?shore=3"), open("/?shore=12"))
  pull(first, "LR")
  pull(second, "LRL")
  first.reload()
  second.reload()
  expect score(first).starts_with("2 pulls,") and score(second).starts_with("3 pulls,")
}

test "choosing the present shore fetches another tab's game, and leaves one that's showing alone" {
  set_time_limit(120s)
  (first, second) = (open("/?shore=12"), open("/?shore=12"))
  pull(second, "LRLRLRL")
  choose(first, 12)
  expect score(first).starts_with("7 pulls,")
  pull(first, "L")
  first.click("Undo")
  choose(first, 12)
  expect score(first).starts_with("7 pulls,")
  first.click("Redo")
  first.click("Hint")
  expect score(first).starts_with("8 pulls,")
  expect message(first) == "Pull left. You can finish in 7 pulls."
}

test "a game that this version of the page saved is read" {
  tab = open("/?shore=12")
  tab.store(:local, "game/12", `{"pulls":["left","right"]}`)
  tab.reload()
  expect score(tab).starts_with("2 pulls,")
}

// On shore 4 a first left pull moves nobody, and right, right, right, left, right, right, right
// wins.
test "a kept game that makes no sense opens at the start, and changes no best or other game" {
  set_time_limit(120s)
  (win, bests) =
    (`"right","right","right","left","right","right","right"`, `{"fewest_pulls":[[4,9]]}`)
  tab = open("/?shore=3")
  tab.store(:local, "progress", bests)
  pull(tab, "LR")
  lists: List<Text> = [`"right","up"`, `"right",7`, `"left","right"`, win, win + `,"left"`]
  for text in lists.map(list => `{"pulls":[` + list + "]}") + ["", "null", `{"pulls":["right"`] {
    tab.store(:local, "game/4", text)
    tab.visit("/?shore=4")
    expect score(tab) == "0 pulls, par 7 · 0 of 2 home" and tab.is_disabled("Undo")
    expect tab.stored(:local, "progress") == bests
  }

  pull(tab, "R")
  tab.reload()
  expect score(tab).starts_with("1 pull,")
  choose(tab, 3)
  expect score(tab).starts_with("2 pulls,")
}

test "while storage is full, play goes on, and a change of shore loses nothing" {
  set_time_limit(120s)
  tab = open("/?shore=1")
  pull(tab, "L")
  tab.set_storage_full(true)
  pull(tab, "RL")
  choose(tab, 3)
  choose(tab, 1)
  expect score(tab).starts_with("3 pulls,")
  pull(tab, "RR")
  expect tab.is_visible("Next shore")
  choose(tab, 1)
  expect score(tab).starts_with("0 pulls,")
}

test "a game that couldn't be saved leaves no older one to come back, and is saved once it can be" {
  set_time_limit(120s)
  (tab, onlooker) = (open("/?shore=1"), open("/?shore=1"))
  pull(tab, "L")
  tab.set_storage_full(true)
  pull(tab, "R")
  onlooker.reload()
  expect score(onlooker).starts_with("0 pulls,")
  tab.set_storage_full(false)
  pull(tab, "L")
  onlooker.reload()
  expect score(onlooker).starts_with("3 pulls,")
}

test "a game that couldn't be saved gives way to one that another tab saves later" {
  set_time_limit(120s)
  first = open("/?shore=12")
  first.set_storage_full(true)
  pull(first, "LRLR")
  first.set_storage_full(false)
  choose(first, 12)
  expect score(first).starts_with("4 pulls,")

  second = open("/?shore=12")
  expect score(second).starts_with("0 pulls,")
  pull(second, "L")
  expect score(first).starts_with("4 pulls,")
  choose(first, 12)
  expect score(first).starts_with("1 pull,")
}

test "going Back finds the game as a later page left it" {
  tab = open("/?shore=12")
  pull(tab, "L")
  tab.visit("/?shore=3")
  choose(tab, 12)
  pull(tab, "R")
  tab.back()
  expect score(tab).starts_with("2 pulls, par 15 ")
}
