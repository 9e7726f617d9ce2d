import test_tabs { BrowserTab, css, role }
import ./player { link_to, listed, open, pull, score }
import ./rules/layout { Layout }
import ./rules/samples { at, copy_of, cove, three_children }

with test_tabs

fn remove_listed(tab: BrowserTab, name: Str, answer: Str) {
  tab.click("Shores")
  tab.click("Remove {name}")
  tab.click(answer)
  tab.click("Close")
}

test "each layout is listed once, the latest first, with its latest name and its own best" {
  set_time_limit(120s)
  tab = open(link_to(cove(), name: "First"))
  pull(tab, "LLRLLLRRLR")
  expect tab.attribute(css(".result .stars"), "aria-label") == "2 of 3 stars"
  tab.visit(link_to(cove(), name: "Cove"))
  expect listed(tab) == ["Cove best 10, par 7"]
  tab.visit(link_to(cove().changed(:switch_rock(at(4, 2))), name: "Rocky"))
  expect listed(tab) == ["Rocky par 10", "Cove best 10, par 7"]

  tab.click("Shores")
  tab.click(css(".tile strong", text: "Cove"))
  expect tab.address() == link_to(cove(), name: "Cove") and tab.count(role(:dialog)) == 0
  pull(tab, "RLLLRRR")
  tab.click("Start over")
  pull(tab, "LLRLLLRRLR")
  expect listed(tab) == ["Cove best 7, par 7", "Rocky par 10"]
  expect tab.stored(:local, "progress") is none
}

test "removing a shore asks first, and takes its best and its game, and no other's" {
  set_time_limit(120s)
  (address, is_present) = (link_to(cove(), name: "Cove"), each(false, true))
  tab = open(link_to(copy_of(3), name: "Other"))
  pull(tab, "L")
  tab.visit(address)
  pull(tab, "RLLLRRR")
  tab.click("Undo")
  if not is_present { player.choose(tab, 2) }
  remove_listed(tab, "Cove", "Cancel")
  expect listed(tab) == ["Cove best 7, par 7", "Other par 6"]
  remove_listed(tab, "Cove", "Remove")
  expect tab.address() == (if is_present { "/?shore=1" } else { "/?shore=2" })
  tab.reload()
  expect listed(tab) == ["Other par 6"]

  tab.visit(address)
  expect score(tab).starts_with("0 pulls,") and listed(tab) == ["Cove par 7", "Other par 6"]
  tab.visit(link_to(copy_of(3)))
  expect score(tab).starts_with("1 pull,")
}

test "tabs on different made shores keep each other's listings, games and bests" {
  set_time_limit(120s)
  (first, second) = (open(link_to(cove(), name: "A")), open(link_to(copy_of(3), name: "B")))
  first.click("Shores")
  pull(second, "LLRLLL")
  expect first.texts(css(".made .tile")) == ["B best 6, par 6", "A par 7"]
  first.click("Close")
  second.click("Undo")
  pull(first, "RLLLRRR")
  second.reload()
  expect score(second).starts_with("5 pulls,")
  expect listed(second) == ["B best 6, par 6", "A best 7, par 7"]
}

test "choosing the present made shore fetches its kept game, and a new name doesn't cost Redo" {
  set_time_limit(120s)
  (first, second) = (open(link_to(cove(), name: "Cove")), open(link_to(cove(), name: "Cove")))
  pull(second, "RLL")
  first.click("Shores")
  first.click(css(".tile strong", text: "Cove"))
  expect score(first).starts_with("3 pulls,")

  first.click("Undo")
  second.visit(link_to(cove(), name: "Bay"))
  first.click("Shores")
  first.click(css(".tile strong", text: "Bay"))
  expect score(first).starts_with("2 pulls,") and first.is_enabled("Redo")
  expect first.texts(css("h1")) == ["Bay"]
}

test "choosing the present layout with its statues in another order keeps the game, but not Redo" {
  set_time_limit(120s)
  tab = open(link_to(cove(), name: "Cove"))
  pull(tab, "RLL")
  tab.click("Undo")
  _ = open(link_to(Layout.of(cove().ring, cove().rocks, cove().pairs.reversed()), name: "Bay"))
  tab.click("Shores")
  tab.click(css(".tile strong", text: "Bay"))
  expect score(tab).starts_with("2 pulls,") and tab.is_disabled("Redo")
}

test "while storage is full, the list, its bests and its games last as long as the page" {
  set_time_limit(120s)
  tab = open("/")
  tab.set_storage_full(true)
  tab.visit(link_to(cove(), name: "Cove"))
  pull(tab, "RLLLRRR")
  tab.click("Undo")
  player.choose(tab, 2)
  expect listed(tab) == ["Cove best 7, par 7"]
  tab.click("Shores")
  tab.click(css(".tile strong", text: "Cove"))
  expect score(tab).starts_with("6 pulls,")
  remove_listed(tab, "Cove", "Remove")
  expect listed(tab) == []
}

fn stored_listing(layout: Layout, name: Str, fields: Str) -> Text {
  "\{\"code\":\"{link.write(Design { name, daylight: :dusk, layout })}\",{fields}}"
}

test "a damaged listing is left out, spoils no other, and never gives a par to play by" {
  set_time_limit(120s)
  key = made_id(cove())
  tab = open(link_to(copy_of(3), name: "Other"))
  for text in [
    "",
    "null",
    `{"code":"AQ","par":7,"turn":5}`,
    stored_listing(copy_of(2), "Mislaid", `"par":5,"turn":5`),
    stored_listing(cove(), "Cove", `"par":7,"turn":5,"best":-1`),
    stored_listing(cove(), "Cove", `"par":17,"turn":5`),
  ] {
    tab.store(:local, key, text)
    expect listed(tab) == ["Other par 6"]
  }

  tab.store(:local, key, stored_listing(cove(), "Cove", `"par":3,"turn":9223372036854775807`))
  tab.click("Shores")
  tab.click(css(".tile strong", text: "Cove"))
  expect score(tab).starts_with("0 pulls, par 7 ") and listed(tab) == ["Cove par 7", "Other par 6"]
}

test "a hundred made shores are all listed, in order, and fit a phone" {
  set_time_limit(120s)
  tab = open("/")
  var names = List<Text>()
  for point in three_children().ring.points() {
    layout = three_children().changed(:switch_rock(point)) catch _ { three_children() }
    name = "{"W".repeat(27)}{names.size}"
    if tab.stored(:local, made_id(layout)) is not none or names.size == 100 { continue }
    tab.store(
      :local,
      made_id(layout),
      stored_listing(layout, name, "\"par\":16,\"turn\":{names.size}"),
    )
    names.push(name)
  }

  tab.resize(320, 568)
  tab.click("Shores")
  expect names.size == 100 and tab.texts(css(".made strong")) == names.reversed()
  expect not tab.overflows_horizontally(role(:dialog))
}
