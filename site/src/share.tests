import test_tabs { BrowserTab, css, wait }
import ./maker { make }
import ./player { listed, message, open, picture, pull, score }
import ./rules/samples { cove }
import ./words

with test_tabs

const odd_name = "Ana & <b>Bo</b> #1? 石 100%"

// The path and query of the link that the button copies, which has to begin with the site.
fn copy_link(tab: BrowserTab) -> Text {
  tab.set_clipboard("")
  tab.click("Copy link")
  (site, some(code)) = (tab.copied() else "").cut_text("/?made=") else panic("no link was copied")
  expect site.starts_with("http") and tab.has_text(css(".toasts"), "Link copied.")
  "/?made={code}"
}

test "the editor and the game copy one link, which opens the shore in another browser" {
  set_time_limit(120s)
  tab = open("/")
  maker = make(tab, 1)
  maker.switch_rock(2, 12)
  expect maker.par() == "Par 7"
  tab.type("Name", odd_name)
  address = copy_link(tab)
  tab.click("Play")
  expect tab.address() == address and copy_link(tab) == address

  friend = open(address, browser: "friend")
  expect friend.texts(css("h1")) == [odd_name] and picture(friend) == words.picture(cove().game())
  expect score(friend) == "0 pulls, par 7 · 0 of 2 home"
}

test "a shore with no par has no link to copy" {
  tab = open("/")
  maker = make(tab, 1)
  maker.place("Child's platform", 5, 11)
  expect maker.par() == "No route of up to 16 pulls wins." and tab.is_disabled("Copy link")
}

// The path and query of the position's link that was last copied.
fn copied_position(tab: BrowserTab) -> Text {
  (site, some(code)) = (tab.copied() else "").cut_text("/?p=") else panic("no link was copied")
  expect site.starts_with("http") and tab.has_text(css(".toasts"), "Link copied.")
  "/?p={code}"
}

// Copies the position, and opens it in a browser with nothing saved.
fn send(tab: BrowserTab) -> BrowserTab {
  tab.click("Copy position")
  friend = open(copied_position(tab), browser: "friend")
  expect friend.texts(css("h1")) == tab.texts(css("h1")) and picture(friend) == picture(tab)
  expect score(friend) == score(tab) and message(friend).ends_with("This is a shared position.")
  friend
}

fn stars(tab: BrowserTab) -> Text? { tab.attribute(css(".result .stars"), "aria-label") }

test "a friend gets the position, and its pulls count toward their result" {
  set_time_limit(120s)
  tab = open("/?shore=1")
  expect tab.is_disabled("Copy position")
  pull(tab, "LRL")
  friend = send(tab)
  expect friend.texts(css("h1")) == ["1. First Steps"] and score(friend).starts_with("3 pulls,")
  expect picture(friend).starts_with(
    "The Child faces north-east, with its left corner at row 2, column 4. "
      + "The Watcher faces north-east, with its left corner at row 2, column 14."
  )

  friend.click("Hint")
  expect message(friend) == "Pull right. You can finish in 2 pulls."
  pull(friend, "RR")
  expect score(friend) == "5 pulls, par 5 · 2 of 2 home" and stars(friend) == "3 of 3 stars"
  friend.click("Shores")
  expect friend.texts(css(".tile small"))[0] == "best 5, par 5"
}

test "a pull that was undone isn't sent, and the friend can undo each one that was" {
  set_time_limit(120s)
  tab = open("/?shore=12")
  start = picture(tab)
  pull(tab, "LRLRL")
  tab.click("Undo")
  friend = send(tab)
  expect friend.is_disabled("Redo")
  friend.click("Hint")
  expect message(friend) == "Pull left. You can finish in 11 pulls."
  for count in reverse 1..=4 {
    expect score(friend).starts_with("{count} pull")
    friend.click("Undo")
  }

  expect picture(friend) == start and friend.is_disabled("Undo")

  whole = copied_position(tab)
  other = open(whole[..whole.size - 1], browser: "other")
  expect other.texts(css("h1")) == ["1. First Steps"] and score(other).starts_with("0 pulls,")
  expect message(other).starts_with("That link is cut short")
}

test "a pull that moved nothing isn't sent, on an uncharted shore" {
  set_time_limit(120s)
  tab = open("/?shore=77")
  pull(tab, "LLL")
  friend = send(tab)
  expect score(friend).starts_with("2 pulls,")
  pull(friend, "RRLLRRRRRL")
  expect score(friend) == "12 pulls, par 12 · 2 of 2 home" and stars(friend) == "3 of 3 stars"
}

test "a position on a made shore brings the shore with it, whose own link has no pulls" {
  set_time_limit(120s)
  tab = open("/")
  maker = make(tab, 1)
  maker.switch_rock(2, 12)
  expect maker.par() == "Par 7"
  tab.type("Name", "Cove")
  tab.click("Play")
  pull(tab, "LLRR")
  friend = send(tab)
  expect friend.texts(css("h1")) == ["Cove"] and score(friend).starts_with("4 pulls, par 7 ")
  wait(1s)
  expect message(friend)
    == "Wedged! No pull can mend this, so undo or start over. This is a shared position."
  expect listed(friend) == ["Cove par 7"]

  third = open(copy_link(friend), browser: "third")
  expect third.texts(css("h1")) == ["Cove"] and score(third) == "0 pulls, par 7 · 0 of 2 home"
}

test "a game of 200 pulls can be sent, and a longer one can't" {
  set_time_limit(300s)
  tab = open("/?shore=4")
  tab.set_reduced_motion(true)
  for _ in 0..200 { tab.press("right") }
  friend = send(tab)
  expect score(friend).starts_with("200 pulls,")
  pull(friend, "RLRRR")
  expect score(friend) == "205 pulls, par 7 · 2 of 2 home" and stars(friend) == "1 of 3 stars"

  pull(tab, "R")
  before = tab.copied()
  tab.click("Copy position")
  expect tab.texts(css(".toasts")).join("").contains("This game is too long to send.")
  expect tab.copied() == before and not tab.has_text(css(".toasts"), "Link copied.")
}

test "C copies the position, but not at 0 pulls or with Ctrl, and the button takes Enter" {
  set_time_limit(120s)
  tab = open("/?shore=12")
  tab.set_clipboard("mine")
  tab.press("c")
  pull(tab, "LRLR")
  tab.press("ctrl+c")
  expect tab.copied() == "mine" and not tab.has_text(css(".toasts"), "Link copied.")
  tab.press("c")
  expect copied_position(tab) == "/?p=s12.LRLR.e68e5a1d"
  tab.press("z")
  tab.press_in("Copy position", "enter")
  expect copied_position(tab).starts_with("/?p=s12.LRL.")
}
