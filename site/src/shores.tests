import random
import test_tabs { BrowserTab, css, open_blank_tab, role, wait }
import ./player { message, open, picture, press, pull, score }
import ./rules/routes
import ./words

with test_tabs

test "the whole tour can be played from end to end, for every star" {
  set_time_limit(120s)
  tab = open("/")
  for number in 1..=tour.count {
    expect tab.texts(css("h1")) == ["{number}. {tour.shore(number).name}"]
    press(tab, routes.best(number))
    wait(6s)
    expect tab.texts(css(".result p"))
      == ["Home in {tour.par(number)} pulls. It can't be done in fewer."]
    tab.press("enter")
  }

  expect tab.is_visible("36 of 36 stars")
}

test "the result waits for the last statue to land, and goes if the win is undone" {
  tab = open("/")
  pull(tab, "LRLR")
  tab.click("Pull right")
  expect not tab.is_visible("Next shore")
  wait(1s)
  expect tab.is_visible("Next shore") and not tab.is_visible("Try for par")
  tab.click("Undo")
  expect not tab.is_visible("Next shore") and score(tab) == "4 pulls, par 5 · 0 of 2 home"
}

test "someone who asks for less motion isn't kept waiting" {
  tab = open("/")
  tab.set_reduced_motion(true)
  press(tab, routes.best(1))
  expect tab.is_visible("Next shore")
}

test "a longer win earns fewer stars, and the best is kept through a reload" {
  set_time_limit(120s)
  tab = open("/?shore=1")
  pull(tab, "LRRRRRRRLRR")
  expect tab.texts(css(".result p")) == ["Home in 11 pulls. It can be done in 5."]
  expect tab.attribute(css(".result .stars"), "aria-label") == "2 of 3 stars"
  expect tab.count(css(".result .is-earned")) == 2
  tab.click("Try for par")
  pull(tab, "LRLRR")
  tab.click("Start over")
  pull(tab, "LRRRRRRRLRR")
  tab.reload()
  tab.click("Shores")
  expect tab.texts(css(".tile small"))[..2] == ["best 5, par 5", "par 5"]
  expect tab.is_visible("3 of 36 stars")
}

test "bests that an earlier version of the page saved are still read" {
  tab = open("/")
  tab.store(:local, "progress", `{"fewest_pulls":[[1,5],[2,11],[77,12]]}`)
  tab.visit("/")
  expect tab.texts(css("h1")) == ["3. The Stumbling Stone"]
  tab.click("Shores")
  expect tab.texts(css(".tile small"))[..3] == ["best 5, par 5", "best 11, par 5", "par 6"]
  expect tab.is_visible("5 of 36 stars")
}

test "a later visit goes on from the first shore that isn't won" {
  pull(open("/"), "LRLRR")
  expect open("/").texts(css("h1")) == ["2. About Face"]
}

test "a reload while trying for par stays on the shore that the page opened on" {
  tab = open("/")
  pull(tab, "LRRRRRRRLRR")
  tab.click("Try for par")
  tab.reload()
  expect tab.texts(css("h1")) == ["1. First Steps"]
}

// The friend has won nothing, so only the address can lead them to a later shore.
fn expect_address_leads_back(tab: BrowserTab, heading: Str) {
  expect tab.texts(css("h1")) == [heading]
  friend = open(tab.address(), browser: "friend")
  expect friend.texts(css("h1")) == [heading]
  friend.close()
}

test "however a shore was reached, its address leads to it, whatever has been won" {
  set_time_limit(120s)
  address = each("/", "/?shore=3", "/?shore=0", "/?shore=1000", "/?shore=two", "/?from=mail")
  tab = open_blank_tab()
  tab.set_frame_rate(4)
  tab.store(:local, "progress", `{"fewest_pulls":[[1,5],[2,5]]}`)
  tab.visit(address)
  expect_address_leads_back(tab, "3. The Stumbling Stone")

  press(tab, routes.best(3))
  wait(4s)
  expect_address_leads_back(tab, "3. The Stumbling Stone")
  tab.click("Next shore")
  expect_address_leads_back(tab, "4. Elbow Room")
  tab.click("Shores")
  tab.click(css(".tile strong", text: "Twins"))
  expect_address_leads_back(tab, "7. Twins")
}

test "wins in two tabs that are open at once are both kept" {
  (first, second) = (open("/?shore=1"), open("/?shore=2"))
  for i in 0..5 {
    press(first, routes.best(1)[i..i + 1])
    press(second, routes.best(2)[i..i + 1])
  }

  first.click("Shores")
  expect first.is_visible("6 of 36 stars")
}

test "choosing a new shore starts it afresh, even in the middle of a pull" {
  tab = open("/")
  tab.click("Pull left")
  tab.click("Shores")
  tab.press("right")
  expect score(tab).starts_with("1 pull,")
  tab.click(css(".tile strong", text: "Elbow Room"))
  expect tab.address().ends_with("?shore=4") and tab.is_disabled("Undo")
  pull(tab, "L")
  expect message(tab)
    == "Two statues would have collided, and stayed still. That pull isn't counted."
  expect score(tab) == "0 pulls, par 7 · 0 of 2 home" and tab.is_disabled("Undo")
}

test "choosing the shore that's being played loses no pulls" {
  tab = open("/")
  pull(tab, "LR")
  tab.click("Shores")
  tab.click(css(".tile strong", text: "First Steps"))
  expect tab.count(role(:dialog)) == 0 and score(tab).starts_with("2 pulls,")
}

test "an address or a save that makes no sense leads to the first shore" {
  for address in ["/?shore=0", "/?shore=1000", "/?shore=two"] {
    tab = open(address)
    tab.store(:local, "progress", "[")
    tab.visit(address)
    expect tab.texts(css("h1")) == ["1. First Steps"]
    tab.close()
  }
}

test "an uncharted shore can be won by its hints, and its address leads a friend to the same one" {
  set_time_limit(120s)
  tab = open("/")
  tab.click("Shores")
  tab.click("Sail to an uncharted shore")
  expect message(tab).starts_with("This shore is uncharted")
  friend = open(tab.address(), browser: "friend")
  expect picture(friend) == picture(tab) and friend.texts(css("h1")) == tab.texts(css("h1"))
  friend.close()

  for _ in 0..12 {
    if tab.is_disabled("Hint") { break }
    tab.click("Hint")
    tab.click(css(".is-advised"))
  }

  wait(6s)
  expect tab.attribute(css(".result .stars"), "aria-label") == "3 of 3 stars"
}

// The page runs as JavaScript, and the tests that pin the shores run as native code.
test "an address leads to the shore that's pinned for its number" {
  set_time_limit(120s)
  tab = open("/?shore=77")
  expect tab.texts(css("h1")) == ["77. Heron Cove"]
    and score(tab) == "0 pulls, par 12 · 0 of 2 home"
  expect picture(tab)
    == [
      "The Watcher faces south-west, with its left corner at row 5, column 13.",
      "The Child faces north-east, with its left corner at row 5, column 15.",
      "A platform for the Watcher waits, with its left corner at row 3, column 7.",
      "A platform for the Child waits, with its left corner at row 3, column 17.",
    ].join(" ")

  for number in [13, 256, 500, 731, 999] {
    tab.visit("/?shore={number}")
    expect picture(tab) == words.picture(atlas.shore(number).game)
  }
}

fn uncharted_wins(tab: BrowserTab) -> List<Text> { tab.texts(css(".uncharted button")) }

test "Shores lists wins on uncharted shores, and choosing one goes there" {
  set_time_limit(120s)
  tab = open("/?shore=77")
  pull(tab, "LLRRRLLRRRRRLLL")
  tab.visit("/?shore=13")
  pull(tab, "RLRLRRLLRRRR")
  tab.click("Shores")
  expect uncharted_wins(tab) == ["13 best 12", "77 best 15"] and tab.is_visible("0 of 36 stars")

  tab.click("77 best 15")
  expect tab.texts(css("h1")) == ["77. Heron Cove"] and tab.count(role(:dialog)) == 0
  pull(tab, "LLRRLLRRRRRL")
  tab.click("Shores")
  expect uncharted_wins(tab) == ["13 best 12", "77 best 12"]
}

test "whichever shores have been won, Shores shows each best once, in order of number" {
  set_time_limit(120s)
  var rng = random.new(1), won = List.filled_by(atlas.count, i => i + 1)
  rng.shuffle(edit won)
  won.truncate(each(0, 1, 150, atlas.count))

  // Each best is different, and is long enough to earn one star.
  bests = won.map(number => "[{number},{number + 30}]").join(",")
  tab = open("/")
  tab.store(:local, "progress", "\{\"fewest_pulls\":[{bests}]}")
  tab.click("Shores")

  won.sort()
  (charted, beyond) = (won.filter(it => it <= 12), won.filter(it => it > 12))
  expect tab.texts(css(".tile small", showing: "best"))
    == charted.map(it => "best {it + 30}, par {tour.par(it)}")
  expect uncharted_wins(tab) == beyond.map(it => "{it} best {it + 30}")
  expect tab.is_visible(css(".uncharted")) == not beyond.is_empty()
  expect tab.is_visible("{charted.size} of 36 stars")
  tab.resize(320, 568)
  expect not tab.overflows_horizontally(role(:dialog))
}

test "wins on the twelve, or on a shore that doesn't exist, make no list of uncharted ones" {
  tab = open("/")
  tab.store(:local, "progress", `{"fewest_pulls":[[12,15],[1000,9],[-4,9]]}`)
  tab.click("Shores")
  expect tab.is_visible("3 of 36 stars") and tab.count(css(".uncharted")) == 0
}
