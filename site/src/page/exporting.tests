import test_tabs { css }
import ./helpers { lines, open_with }

with test_tabs

test "what's copied and downloaded has the repairs, and the destinations that it came with" {
  tab = open_with("<p><b>Ferries</b></p><p>Times are <a href='/t?a=1&b=2'>here</a>.</p>")
  tab.type("Title", "Mull & Iona")
  tab.click("Repair all")
  tab.click("Export")
  expect tab.is_visible("The margin still has 1 note.")
  body = "<h2>Ferries</h2>\n<p>Times are <a href=\"/t?a=1&amp;b=2\">here</a>.</p>"
  tab.click("Copy code")
  expect tab.copied() == body
  tab.click("Copy formatted text")
  expect tab.copied() == "Ferries\nTimes are here."
  tab.click("Download")
  expect tab.downloads()[0].name == "mull-iona.html"
  expect tab.downloads()[0].text().ends_with("<h1>Mull &amp; Iona</h1>\n{body}\n")
}

test "words that are cut and pasted keep their link" {
  tab = open_with("<p>dark <a href=/rye>rye</a></p>")
  tab.press("ctrl+shift+left")
  tab.press("ctrl+x")
  tab.press("home")
  tab.press("ctrl+v")
  expect lines(tab) == ["ryedark"]
  expect tab.attribute(css("#post [role=link]", text: "rye"), "title") == "/rye"
}

test "a section that's cut and pasted keeps its level, and so do the others" {
  tab = open_with("<p><b>Dough</b><p>Mix.<p><b>Oven</b><p>Bake.")
  tab.click("Repair all")
  for key in ["ctrl+home", "shift+down", "shift+end", "ctrl+x", "ctrl+v"] { tab.press(key) }
  expect tab.texts(css("#post h2")) == ["Dough", "Oven"]
}

test "words that are cut across two lines are pasted with their spaces" {
  tab = open_with("<p>a b<p>c d")
  for key in ["ctrl+home", "right", "ctrl+shift+end", "shift+left", "ctrl+x", "ctrl+v"] {
    tab.press(key)
  }

  expect lines(tab) == ["a b", "c d"]
}

test "whichever lines are cut and pasted back, a listener gets the same post" {
  set_time_limit(3m)
  tab = open_with("<h3>A</h3><h5>B</h5><ol start=3><li>C<ul><li>D</ul></ol><h5>E</h5>")
  heard = tab.texts(css(".transcript li"))
  for first in 0..4 {
    for last in first + 1..5 {
      tab.press("ctrl+home")
      for _ in 0..first { tab.press("down") }
      for _ in first..last { tab.press("shift+down") }
      for key in ["shift+end", "ctrl+x"] { tab.press(key) }
      expect lines(tab).size == 5 - (last - first)
      tab.press("ctrl+v")
      expect tab.texts(css(".transcript li")) == heard
    }
  }
}

test "she gets the same post if the lines are cut with a break at either end" {
  set_time_limit(3m)
  tab = open_with("<h3>A</h3><p>B</p><ol reversed><li>C<li>D<li>E</ol><h5>F</h5>")
  heard = tab.texts(css(".transcript li"))
  for first in 0..5 {
    for count in 1..=min(2, 5 - first) {
      for edge in ["home", "end"] {
        tab.press("ctrl+home")
        for _ in 0..first { tab.press("down") }
        tab.press(edge)
        for _ in 0..count * 2 { tab.press("shift+right") }
        tab.press("ctrl+x")
        expect lines(tab).size == 6 - count
        tab.press("ctrl+v")
        expect tab.texts(css(".transcript li")) == heard
      }
    }
  }
}
