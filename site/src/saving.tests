import test_tabs { BrowserTab, css, role }
import ./player { listed, open, pull, score }

with test_tabs

const cove_address = "/?made=AQACAQQJDQECBAQWJw5Db3Zl72268367"

fn notices(tab: BrowserTab) -> Int {
  tab.count(role(:alert), showing: "Your changes couldn't be saved on this device.")
}

test "a game that can't be saved brings one notice, and play goes on" {
  set_time_limit(120s)
  is_full = each(true, false)
  tab = open("/?shore=12")
  pull(tab, "LRLR")
  tab.set_storage_full(is_full)
  pull(tab, "LR")
  expect score(tab).starts_with("6 pulls,") and notices(tab) == (if is_full { 1 } else { 0 })
}

test "a notice that's been dismissed comes back for a made shore's best" {
  set_time_limit(120s)
  tab = open(cove_address)
  tab.set_storage_full(true)
  pull(tab, "R")
  expect notices(tab) == 1
  tab.click("Dismiss")
  pull(tab, "LLLRR")
  expect notices(tab) == 0
  pull(tab, "R")
  expect score(tab).starts_with("7 pulls,") and notices(tab) == 1
  expect tab.attribute(css(".result .stars"), "aria-label") == "3 of 3 stars"
  expect listed(tab) == ["Cove best 7, par 7"]
  tab.reload()
  expect listed(tab) == ["Cove par 7"]
}
