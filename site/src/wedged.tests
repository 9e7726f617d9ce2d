import test_tabs { wait }
import ./player { choose, message, open, press, pull }

with test_tabs

const wedged = "Wedged! No pull can mend this, so undo or start over."

test "a lost game says so though its statues still move, and after a reload too, until an Undo" {
  (number, letters) = each((2, "LL"), (6, "RLRR"), (8, "LRL"), (13, "RLL"))
  tab = open("/?shore={number}")
  pull(tab, letters)
  expect message(tab) == wedged
  tab.reload()
  wait(1s)
  expect message(tab) == wedged
  tab.click("Undo")
  expect message(tab) != wedged
  wait(2s)
  expect message(tab) != wedged
}

test "a game that needs 44 more pulls isn't wedged" {
  tab = open("/?shore=8")
  pull(tab, "LRRLR")
  expect message(tab) != wedged
}

test "the message stays through further pulls, and a hint takes its place" {
  tab = open("/?shore=2")
  pull(tab, "LL")
  always(() => message(tab) == wedged, () => pull(tab, "RLRL"))
  tab.click("Hint")
  expect message(tab).starts_with("Undo ")
}

test "a dead end that's left before it has been noticed is never reported" {
  tab = open("/?shore=2")
  always(
    () => message(tab) != wedged,
    () => {
      press(tab, "LLzLs")
      wait(2s)
    },
  )
}

test "a dead end on one shore says nothing of the same pulls on another" {
  tab = open("/?shore=2")
  pull(tab, "LL")
  expect message(tab) == wedged
  choose(tab, 3)
  always(() => message(tab) != wedged, () => pull(tab, "LLR"))
}
