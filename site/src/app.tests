import test_tabs { css, open_tab }

with test_tabs

test "the page opens on the first shore, and counts pulls" {
  tab = open_tab("/")
  expect tab.texts(css("h1")) == ["First Steps"]
  expect tab.texts(css(".score > *")) == ["0 pulls", "par 5"]
  tab.click("Pull left")
  expect tab.texts(css(".score > *")) == ["1 pull", "par 5"]
}
