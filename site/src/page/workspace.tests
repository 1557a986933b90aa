import test_tabs { css, open_tab }
import ./helpers { click_line, lines, open_with, write }

with test_tabs

test "the post outlasts a reload, as it was after the last undo" {
  tab = open_with("<p><b>Method</b></p><p>- a<br>- b</p>")
  tab.type("Title", "Dark rye")
  tab.click("Make a heading")
  tab.click("Make a list")
  tab.click("Undo")
  tab.reload()
  expect tab.value("Title") == "Dark rye" and tab.texts(css("#post h2")) == ["Method"]
  expect lines(tab) == ["Method", "- a", "- b"]
}

test "two tabs share the post, and neither can undo the other's work" {
  first = open_with("<p>a</p><p>long last line</p>")
  second = open_tab("/")
  second.press_in(css("#post"), "ctrl+a")
  write(second, "b")
  expect lines(first) == ["b"] and first.is_disabled("Undo")
  click_line(first, "b")
  write(first, "c")
  write(second, "d")
  expect lines(first) == ["bdc"] and lines(second) == ["bdc"]
}

test "a saved post with no blocks still has a line to type on" {
  tab = open_tab("/")
  tab.store(:unsent, "post", `{"title": "", "blocks": []}`)
  tab.reload()
  tab.press_in(css("#post"), "a")
  expect lines(tab) == ["a"]
}

test "typing in the body and then in the title is two steps" {
  tab = open_with("<p>One.</p>")
  write(tab, "abc")
  tab.type("Title", "xyz")
  tab.click("Undo")
  expect tab.value("Title") == "The rye loaf that finally rose" and lines(tab) == ["One.abc"]
}

type Key = letter | backspace

test "whichever keys are pressed in the title and the body by turns, each is its own step" {
  set_time_limit(2m)
  tab = open_with("<p>Mull</p>")
  var states = List<(Text, List<Text>)>()
  for in_title in Key.all {
    for in_body in Key.all {
      for (field, key) in [("#title", in_title), ("#post", in_body)] {
        states.push((tab.value("Title"), lines(tab)))
        tab.focus(css(field))
        tab.press("ctrl+end")
        tab.press(if key == :letter { "x" } else { "backspace" })
      }
    }
  }

  for state in reverse states {
    tab.press("ctrl+z")
    expect (tab.value("Title"), lines(tab)) == state
  }
}
