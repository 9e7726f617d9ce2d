import test_tabs { wait }
import ./player { message, open, pull }

with test_tabs

const wedged = "Wedged! No pull can mend this, so undo or start over."

test "a lost game says so though its statues still move, and after a reload too, until an Undo" {
  (number, letters) = each((2, "LL"), (6, "RLRR"), (8, "LRL"), (13, "RLL"))
  tab = open("/?shore={number}")
  pull(tab, letters)
  expect message(tab) == wedged
  tab.reload()
  wait(1s)
  expect message(tab) == wedged
  tab.click("Undo")
  expect message(tab) != wedged
  wait(2s)
  expect message(tab) != wedged
}

test "a game that needs 44 more pulls isn't wedged" {
  tab = open("/?shore=8")
  pull(tab, "LRRLR")
  expect message(tab) != wedged
}
