import test_tabs { BrowserTab, css, role }
import ./player { cove_address, listed, open, press, pull, score }

with test_tabs

fn notices(tab: BrowserTab) -> Int {
  tab.count(role(:alert), showing: "Your changes couldn't be saved on this device.")
}

test "a game that can't be saved brings one notice, and play goes on" {
  set_time_limit(120s)
  is_full = each(true, false)
  tab = open("/?shore=12")
  pull(tab, "LRLR")
  tab.set_storage_full(is_full)
  pull(tab, "LR")
  expect score(tab).starts_with("6 pulls,") and notices(tab) == (if is_full { 1 } else { 0 })
}

test "a notice that's been dismissed comes back for a made shore's best" {
  set_time_limit(120s)
  tab = open(cove_address)
  tab.set_storage_full(true)
  pull(tab, "R")
  expect notices(tab) == 1
  tab.click("Dismiss")
  pull(tab, "LLLRR")
  expect notices(tab) == 0
  pull(tab, "R")
  expect score(tab).starts_with("7 pulls,") and notices(tab) == 1
  expect tab.attribute(css(".result .stars"), "aria-label") == "3 of 3 stars"
  expect listed(tab) == ["Cove best 7, par 7"]
  tab.reload()
  expect listed(tab) == ["Cove par 7"]
}

test "a made shore's best that couldn't be saved outlasts another tab's listing, and is saved later" {
  set_time_limit(120s)
  first = open(cove_address)
  first.set_storage_full(true)
  pull(first, "RLLLRRR")
  first.set_storage_full(false)
  second = open(cove_address)
  expect listed(second) == ["Cove par 7"]
  expect listed(first) == ["Cove best 7, par 7"] and notices(first) == 1

  first.click("Shores")
  first.click(css(".tile strong", text: "Cove"))
  expect score(first).starts_with("0 pulls,") and notices(first) == 0
  expect listed(second) == ["Cove best 7, par 7"]
}

type Notice = unseen | showing | dismissed

// Each way of saving something, with the keys that come before the storage fills, and after.
table Save    | address: Str | before: Str    | after: Str | is_best: Bool {
  pull        | "/?shore=1"  | ""             | "L"        | false
  undo        | "/?shore=1"  | "LR"           | "z"        | false
  redo        | cove_address | "RLz"          | "y"        | false
  sound       | "/?shore=1"  | ""             | "m"        | false
  best        | "/?shore=1"  | "LRLR"         | "R"        | true
  better_best | "/?shore=1"  | "RLLLRRRsLRLR" | "R"        | true
  made_best   | cove_address | "RLLLRR"       | "R"        | true
}

test "whatever can't be saved, one notice says so, and once dismissed it returns just for a best" {
  set_time_limit(300s)
  (save, notice) = (Save.all[each(0..Save.all.size)], each(Notice.unseen, :showing, :dismissed))
  tab = open(save.address)
  press(tab, save.before)
  tab.set_storage_full(true)
  if notice != :unseen { press(tab, "m") }
  if notice == :dismissed { tab.click("Dismiss") }
  expect notices(tab) == (if notice == :showing { 1 } else { 0 })
  press(tab, save.after)
  expect notices(tab) == (if notice == :dismissed and not save.is_best { 0 } else { 1 })
}

test "a link whose position or shore can't be kept says so as it opens" {
  tab = open("/")
  tab.set_storage_full(true)
  tab.visit(each("/?p=s4.RRR.30f78626", cove_address))
  expect notices(tab) == 1
}

test "a win that's no new best doesn't bring the notice back, and saving all of it takes it away" {
  set_time_limit(120s)
  (address, win) = each(("/?shore=1", "LRLRR"), (cove_address, "RLLLRRR"))
  tab = open(address)
  tab.set_storage_full(true)
  press(tab, win)
  if each(false, true) {
    tab.click("Dismiss")
    press(tab, "zy")
    expect notices(tab) == 0
    return
  }

  // The game is saved first, and the best only at the next win.
  tab.set_storage_full(false)
  press(tab, "z")
  expect notices(tab) == 1
  press(tab, "y")
  expect notices(tab) == 0
}

test "in any window, the notice is in sight and covers nothing, and the keys work once it's gone" {
  set_time_limit(120s)
  (width, height) = each((320, 256), (320, 480), (568, 320), (1280, 800))
  tab = open("/?shore=12")
  tab.resize(width, height)
  tab.set_storage_full(true)
  press(tab, "L")
  notice = tab.bounding_box(role(:alert))
  expect notice.y >= 0.0 and (notice.y + notice.height).floor() <= F64(height)
  expect not tab.bounding_boxes(css(".stage, .deck")).any(box => box.overlaps(notice))
  tab.click("Dismiss")
  press(tab, "R")
  expect score(tab).starts_with("2 pulls,") and notices(tab) == 0
}
