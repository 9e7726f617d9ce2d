// Playing a made shore, which these reach by its link.
import test_tabs { css, wait }
import ./geometry { expect_no_overlap }
import ./player { link_to, message, open, picture, pull, score }
import ./rules/layout { Layout, Pair, Piece }
import ./rules/placing
import ./rules/samples { at, copy_of, cove }
import ./words

with test_tabs

const odd_name = "Ana & <b>Bo</b> #1? 石 100%"

test "a link opens its shore in a browser with nothing saved, and it plays like any other" {
  set_time_limit(120s)
  address = link_to(cove(), name: odd_name)
  tab = open(address)
  expect tab.texts(css("h1")) == [odd_name] and score(tab) == "0 pulls, par 7 · 0 of 2 home"
  expect tab.address() == address and picture(tab) == words.picture(cove().game())
  pull(tab, "LLRR")
  expect message(tab).starts_with("Wedged!")
  tab.click("Start over")
  pull(tab, "RLL")
  tab.reload()
  tab.click("Hint")
  expect score(tab).starts_with("3 pulls,")
    and message(tab) == "Pull left. You can finish in 4 pulls."
  pull(tab, "LRRR")
  expect tab.attribute(css(".result .stars"), "aria-label") == "3 of 3 stars"
  expect tab.texts(css(".result button")) == ["See all shores"]
  tab.click("See all shores")
  expect tab.is_visible("0 of 36 stars")
}

test "a link that's cut short, can't be read or has no par says so, and leads to a shore not yet won" {
  set_time_limit(120s)
  (whole, first) = (link_to(cove(), name: odd_name), copy_of(1))
  far = first.changed(:move(Piece { kind: :platform, pair: 0 }, at(5, 11)))
  won = Layout.of(first.ring, [], first.pairs.map(it => Pair { ..it, statue: it.platform() }))
  tab = open(whole[..whole.size - 1])
  expect tab.texts(css("h1")) == ["1. First Steps"] and message(tab).starts_with("That link is cut")
  pull(tab, "LRLRR")
  expect not message(tab).starts_with("That link")

  for address in [whole[..20], "/?made=", "/?made", "/?made=%E7%", link_to(far), link_to(won)] {
    tab.visit(address)
    expect tab.address() == "/?shore=2" and message(tab).starts_with("That link is cut")
  }
}

test "a kept game goes by the layout, and isn't shared with the numbered shore that it copies" {
  set_time_limit(120s)
  twins = copy_of(7)
  tab = open(link_to(twins, name: "One"))
  pull(tab, "RL")
  tab.visit(link_to(Layout.of(twins.ring, twins.rocks.reversed(), twins.pairs.reversed())))
  expect tab.texts(css("h1")) == ["Unnamed shore"] and score(tab).starts_with("2 pulls,")
  for address in ["/?shore=7", link_to(twins.changed(:switch_rock(at(7, 5))))] {
    tab.visit(address)
    expect tab.address() == address and score(tab).starts_with("0 pulls,")
  }
}

test "a shore can have a par of one pull" {
  :moved(easy) = placing.next(copy_of(1), 1) else panic("a right pull turns both inland")
  tab = open(link_to(easy))
  pull(tab, "R")
  expect tab.texts(css(".result p")) == ["Home in 1 pull. It can't be done in fewer."]
}

test "the longest name is shown whole, clear of the field and the controls" {
  set_time_limit(120s)
  tab = open(link_to(cove(), name: each("W".repeat(30), "W".repeat(10), "石".repeat(30))))
  for width in [320, 390, 539, 540, 620, 900, 1299, 1300] {
    tab.resize(width, 600)
    boxes = tab.bounding_boxes(css("h1, .score, button"))
    expect_no_overlap(boxes)
    expect boxes[0].y + boxes[0].height <= 66.0
    expect not tab.overflows_horizontally(css("html, h1"))
  }
}
