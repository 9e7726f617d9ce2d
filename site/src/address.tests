import test_tabs { css }
import ./maker { make }
import ./player { cove_address, cove_query, message, open, pull, score }
import ./rules/tour

with test_tabs

test "a position wins over a made shore, and that over a number, and the address keeps the winner" {
  (address, heading, pulls, kept) = each(
    ("/?shore=3&{cove_query}", "Cove", 0, cove_address),
    ("/?shore=3&{cove_query}&p=s4.RR.02a85150", "4. Elbow Room", 2, "/?p=s4.RR.02a85150"),
  )

  tab = open(address)
  expect tab.texts(css("h1")) == [heading] and score(tab).starts_with("{pulls} pulls,")
  expect tab.address() == kept and (message(tab) == "This is a shared position.") == (pulls > 0)
}

test "an address that asks for the editor opens only its shore, if there's no draft" {
  tab = open("/?shore=3&draft")
  expect tab.texts(css("h1")) == ["3. The Stumbling Stone"] and tab.address() == "/?shore=3"
}

test "a bad link isn't made up for by the rest of the address, and says so until something happens" {
  refusal =
    "That link is cut short, damaged, or not a shore that can be played. Here's another shore."
  tab = open(each("/?{cove_query}&p=LR", "/?shore=3&made=AQ"))
  expect tab.address() == "/?shore=1" and message(tab) == refusal
  for idle in ["z", "y", "s"] {
    tab.press(idle)
    expect message(tab) == refusal
  }

  tab.press("h")
  expect message(tab) == "Pull left. You can finish in 5 pulls."
}

test "a number that can't be read isn't called a bad link" {
  tab = open("/?shore=two")
  expect tab.address() == "/?shore=1" and message(tab) == tour.shore(1).advice
}

test "the address says that the editor is open, but a link that's copied there doesn't" {
  set_time_limit(120s)
  tab = open(cove_address)
  pull(tab, "RL")
  maker = make(tab, 1)
  expect tab.address() == "{cove_address}&draft"
  tab.reload()
  expect maker.par() == "Par 7"
  tab.click("Copy link")
  expect (tab.copied() else "").ends_with(cove_address)
  tab.click("Close editor")
  expect tab.address() == cove_address and score(tab).starts_with("2 pulls,")
}
