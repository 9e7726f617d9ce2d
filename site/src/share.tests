import test_tabs { BrowserTab, css, wait }
import ./maker { make }
import ./player { open, picture, score }
import ./rules/samples { cove }
import ./words

with test_tabs

const odd_name = "Ana & <b>Bo</b> #1? 石 100%"

// The path and query of the link that the button copies, which has to begin with the site.
fn copy_link(tab: BrowserTab) -> Text {
  tab.set_clipboard("")
  tab.click("Copy link")
  (site, some(code)) = (tab.copied() else "").cut_text("/?made=") else panic("no link was copied")
  expect site.starts_with("http") and tab.has_text(css(".toasts"), "Link copied.")
  "/?made={code}"
}

test "the editor and the game copy one link, which opens the shore in another browser" {
  set_time_limit(120s)
  tab = open("/")
  maker = make(tab, 1)
  maker.switch_rock(2, 12)
  expect maker.par() == "Par 7"
  tab.type("Name", odd_name)
  address = copy_link(tab)
  tab.click("Play")
  expect tab.address() == address and copy_link(tab) == address

  friend = open(address, browser: "friend")
  expect friend.texts(css("h1")) == [odd_name] and picture(friend) == words.picture(cove().game())
  expect score(friend) == "0 pulls, par 7 · 0 of 2 home"
}

test "a shore with no par has no link to copy" {
  tab = open("/")
  maker = make(tab, 1)
  maker.place("Child's platform", 5, 11)
  expect maker.par() == "No route of up to 16 pulls wins." and tab.is_disabled("Copy link")
}
