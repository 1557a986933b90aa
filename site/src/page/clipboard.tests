import test_tabs { css }
import ./helpers { as_it_came, click_line, lines, open_html, open_in, paste_html }

with test_tabs

test "words that are cut and pasted keep their link" {
  tab = paste_html("<p>dark <a href=/rye>rye</a></p>")
  tab.press("ctrl+shift+left")
  tab.press("ctrl+x")
  tab.press("home")
  tab.press("ctrl+v")
  expect lines(tab) == ["ryedark"]
  expect tab.attribute(css("#post [role=link]", text: "rye"), "title") == "/rye"
}

test "a section that's cut and pasted keeps its level, and so do the others" {
  tab = paste_html("<p><b>Dough</b><p>Mix.<p><b>Oven</b><p>Bake.")
  tab.click("Repair all")
  for key in ["ctrl+home", "shift+down", "shift+end", "ctrl+x", "ctrl+v"] { tab.press(key) }
  expect tab.texts(css("#post h2")) == ["Dough", "Oven"]
}

test "words that are cut across two lines are pasted with their spaces" {
  tab = paste_html("<p>a b<p>c d")
  for key in ["ctrl+home", "right", "ctrl+shift+end", "shift+left", "ctrl+x", "ctrl+v"] {
    tab.press(key)
  }

  expect lines(tab) == ["a b", "c d"]
}

test "whichever lines are cut and pasted back, a listener gets the same post" {
  set_time_limit(3m)
  tab = paste_html("<h3>A</h3><h5>B</h5><ol start=3><li>C<ul><li>D</ul></ol><h5>E</h5>")
  heard = tab.texts(css(".transcript li"))
  for first in 0..4 {
    for last in first + 1..5 {
      tab.press("ctrl+home")
      for _ in 0..first { tab.press("down") }
      for _ in first..last { tab.press("shift+down") }
      for key in ["shift+end", "ctrl+x"] { tab.press(key) }
      expect lines(tab).size == 5 - (last - first)
      tab.press("ctrl+v")
      expect tab.texts(css(".transcript li")) == heard
    }
  }
}

test "a listener gets the same post if lines are cut with a break at either end, and pasted back" {
  set_time_limit(3m)
  tab = paste_html("<h3>A</h3><p>B</p><ol reversed><li>C<li>D<li>E</ol><h5>F</h5>")
  heard = tab.texts(css(".transcript li"))
  for first in 0..5 {
    for count in 1..=min(2, 5 - first) {
      for edge in ["home", "end"] {
        tab.press("ctrl+home")
        for _ in 0..first { tab.press("down") }
        tab.press(edge)
        for _ in 0..count * 2 { tab.press("shift+right") }
        tab.press("ctrl+x")
        expect lines(tab).size == 6 - count
        tab.press("ctrl+v")
        expect tab.texts(css(".transcript li")) == heard
      }
    }
  }
}

test "a link that's cut, pasted and readdressed keeps its attributes, and is judged by its words" {
  tab = open_html(
    `<p>Go:</p><p>See <a href=/f style="color:red" aria-label=Ferries lang=en>here</a></p>`
  )
  click_line(tab, "See here")
  for key in ["ctrl+shift+left", "ctrl+x", "ctrl+home", "end", "ctrl+v", "left"] { tab.press(key) }
  tab.click("Link")
  tab.type("Address", "/g")
  tab.click("Save link")
  expect tab.texts(css("#post .flagged")) == ["here"]
  expect as_it_came(tab)
    == `<p>Go:<a href="/g" style="color:red" aria-label="Ferries" lang="en">here</a></p><p>See </p>`
}

test "lines that are pasted in another post take nothing from its HTML" {
  tab = open_html("<p class=a>a</p><p class=a>b</p>")
  for key in ["ctrl+a", "ctrl+c"] { tab.press(key) }
  open_in(tab, "<p class=c>c</p><p class=c>d</p>")
  for key in ["ctrl+end", "enter", "ctrl+v"] { tab.press(key) }
  expect as_it_came(tab) == "<p class=c>c</p><p class=c>d</p>\n<p>a</p>\n<p>b</p>"
}
