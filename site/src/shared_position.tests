// Playing from a shared position, which these reach by its link.
import test_tabs { css, wait }
import ./player { choose, link_to_position, message, open, picture, press, pull, score }

with test_tabs

const notice = "This is a shared position."
const warning = "{notice} Playing on replaces your own game on this shore."

test "a shared position is there after a reload, until it's played on from" {
  address = link_to_position(1, "LRL")
  tab = open(address)
  for _ in 0..2 {
    expect score(tab) == "3 pulls, par 5 · 0 of 2 home" and message(tab) == notice
    expect tab.address() == address
    tab.reload()
  }

  pull(tab, "R")
  expect tab.address() == "/?shore=1" and not message(tab).contains(notice)
  tab.reload()
  expect score(tab).starts_with("4 pulls,") and not message(tab).contains(notice)
}

test "a shared position is kept like any game, and starting over goes to the shore's own start" {
  set_time_limit(120s)
  start = picture(open("/?shore=12", browser: "other"))
  tab = open(link_to_position(12, "LRLR"))
  choose(tab, 3)
  expect tab.address() == "/?shore=3" and not message(tab).contains(notice)
  choose(tab, 12)
  expect score(tab).starts_with("4 pulls,")

  tab.visit(link_to_position(12, "LRLR"))
  tab.click("Start over")
  expect picture(tab) == start and score(tab).starts_with("0 pulls,")
  tab.reload()
  expect score(tab).starts_with("0 pulls,")
}

test "a game of the player's own is only replaced once they change the shared one" {
  set_time_limit(120s)
  (key, pulls_after) = each(("right", 4), ("z", 2), ("s", 0))
  (tab, onlooker) = (open("/?shore=4"), open("/?shore=4"))
  pull(tab, "R")
  tab.visit(link_to_position(4, "RRR"))
  wait(1s)
  expect score(tab).starts_with("3 pulls,") and message(tab) == warning
  press(tab, "yh")
  onlooker.reload()
  expect score(onlooker).starts_with("1 pull,")

  tab.press(key)
  onlooker.reload()
  expect score(onlooker).starts_with("{pulls_after} pulls,") and score(tab) == score(onlooker)
}

test "a pull that moves nobody leaves a position shared, and the player's own game kept" {
  set_time_limit(120s)
  tab = open("/?shore=77")
  pull(tab, "L")
  tab.visit(link_to_position(77, "LL"))
  pull(tab, "L")
  expect message(tab).ends_with("That pull isn't counted. {warning}")
  tab.visit("/?shore=77")
  expect score(tab).starts_with("1 pull,")
}

test "a won position opens at its result, but a best takes a move of the player's own" {
  set_time_limit(120s)
  tab = open(link_to_position(1, "LRLRR"))
  expect tab.texts(css(".result p")) == ["Home in 5 pulls. It can't be done in fewer.", notice]
  expect tab.stored(:local, "progress") is none
  tab.click("Undo")
  tab.click("Redo")
  wait(2s)
  expect tab.texts(css(".result p")) == ["Home in 5 pulls. It can't be done in fewer."]
  tab.click("Shores")
  expect tab.texts(css(".tile small"))[0] == "best 5, par 5"
}

test "a position's link that's cut short or can't be read says so, and leads to a shore not yet won" {
  set_time_limit(120s)
  whole = link_to_position(12, "LRLR")
  tab = open("/")
  pull(tab, "LRLRR")
  for address in [whole[..10], whole[..12], "/?p=", "/?p", "/?p=%E7%", "/?shore=5&p=LR"] {
    tab.visit(address)
    expect tab.address() == "/?shore=2" and message(tab).starts_with("That link is cut")
    expect score(tab).starts_with("0 pulls,") and tab.stored(:local, "game/12") is none
  }
}

test "a shared position opens while storage is full" {
  tab = open("/")
  tab.set_storage_full(true)
  tab.visit(link_to_position(12, "LRLR"))
  expect score(tab).starts_with("4 pulls, par 15 ") and message(tab) == notice
}

test "a shared position is still there after a reload in the editor" {
  tab = open(link_to_position(12, "LRLR"))
  tab.click("Shores")
  tab.click("Make a shore")
  tab.reload()
  tab.click("Close editor")
  expect score(tab).starts_with("4 pulls, par 15 ") and message(tab) == notice
}

test "going Back to a shared position warns of the game that's been played since" {
  set_time_limit(120s)
  tab = open("/?p=s4.RRR.30f78626")
  expect message(tab) == notice
  tab.visit("/?shore=4")
  pull(tab, "RRRRRRR")
  tab.back()
  expect score(tab).starts_with("3 pulls,") and message(tab) == warning
  tab.visit("/?shore=4")
  expect score(tab).starts_with("10 pulls,")
}

test "the warning comes and goes with the game that another tab keeps" {
  set_time_limit(120s)
  (first, second) = (open("/?p=s4.RRR.30f78626"), open("/?shore=4"))
  pull(second, "RRRRRRR")
  expect score(first).starts_with("3 pulls,") and message(first) == warning
  second.click("Start over")
  expect score(first).starts_with("3 pulls,") and message(first) == notice
  expect first.stored(:local, "game/4") is none
}

test "a hint leaves the warning in sight" {
  set_time_limit(120s)
  tab = open("/?shore=4")
  pull(tab, "RRRRRRRRRR")
  tab.visit("/?p=s4.RR.02a85150")
  tab.click("Hint")
  expect message(tab) == "Pull right. You can finish in 5 pulls. {warning}"
  for width in [1280, 390] {
    tab.resize(width, 800)
    (words, tools) = (tab.bounding_box(css(".deck [role=status]")), tab.bounding_box(css(".tools")))
    expect words.y + words.height <= tools.y and tools.y + tools.height <= 800.0
    expect not tab.overflows_horizontally(css("html, .deck [role=status]"))
  }
}

test "a hint takes the place of a shared position's notice, unless that's a warning" {
  set_time_limit(120s)
  (address, hint) = ("/?p=s8.LRL.736a3fea", "Undo 1 pull to get back on a best route.")
  tab = open(address)
  wait(1s)
  expect message(tab) == "Wedged! No pull can mend this, so undo or start over. {notice}"
  tab.press("h")
  expect message(tab) == hint

  tab.visit("/?shore=8")
  tab.click("Start over")
  pull(tab, "L")
  tab.visit(address)
  tab.press("h")
  expect message(tab) == "{hint} {warning}"
}

test "choosing a shared position's shore goes back to the player's own game" {
  set_time_limit(120s)
  tab = open("/?shore=4")
  start = picture(tab)
  pull(tab, "RRRRRRRRRR")
  tab.visit("/?p=s4.RR.02a85150")
  tab.click("Hint")
  choose(tab, 4)
  expect score(tab).starts_with("10 pulls,") and tab.address() == "/?shore=4"
  expect not tab.has_text(css("main"), "shared")
  for _ in 0..10 { tab.click("Undo") }
  expect picture(tab) == start and tab.is_disabled("Undo")
}

// A tab may be frozen when another saves, or hear of it a moment after the player's next press.
test "no change replaces a game that the page hasn't heard of, until the warning has shown" {
  set_time_limit(120s)
  own = `{"pulls":["right"]}`
  tab = open("/")
  for (key, pulls_after) in [("left", 4), ("right", 4), ("z", 2), ("s", 0)] {
    tab.visit(link_to_position(4, "RRR"))
    expect message(tab) == notice
    tab.store(:local, "game/4", own, is_heard: false)
    tab.press(key)
    expect tab.stored(:local, "game/4") == own
    expect score(tab).starts_with("3 pulls,") and message(tab) == warning
    tab.press(key)
    expect score(tab).starts_with("{pulls_after} pulls,") and tab.stored(:local, "game/4") != own
    tab.press("s")
  }
}

test "the warning is in sight in any window, even one that has to scroll" {
  set_time_limit(120s)
  (width, height) = each((320, 256), (320, 480), (568, 256))
  tab = open("/?shore=1")
  tab.resize(width, height)
  pull(tab, "R")
  for letters in ["LRL", "LRLRR"] {
    tab.visit(link_to_position(1, letters))
    wait(1s)
    box = tab.bounding_box(css(".deck p:not(.sr-only)", showing: warning))
    expect box.y >= 0.0 and (box.y + box.height).floor() <= F64(height)
  }
}
