import test_tabs { css, open_tab }

with test_tabs

test "the whole sample can be mended from the keyboard" {
  tab = open_tab("/")

  // There are eleven notes, but mending one twin clears the other.
  for _ in 0..10 {
    tab.press("ctrl+.")
    tab.press("ctrl+enter")
  }

  expect tab.is_visible("Nothing left to mend")
  expect tab.texts(css(".tally dd")) == ["5", "2", "1", "3 of 3"]
  tab.press("ctrl+.")
  tab.press("ctrl+enter")
  expect tab.is_visible("There’s nothing to accept at the cursor.")
  tab.press("ctrl+k")
  expect tab.value("Address") == "https://example.com/spelt"
}

test "the same keys start and stop reading aloud" {
  tab = open_tab("/")
  tab.press("ctrl+shift+enter")
  expect tab.is_visible("Stop")
  tab.press("ctrl+shift+enter")
  expect tab.is_visible("Listen")
}
