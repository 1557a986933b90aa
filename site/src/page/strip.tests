import test_tabs { BrowserTab, css }
import ./helpers { click_line, paste_html, write }

with test_tabs

fn announced(tab: BrowserTab) -> Text { tab.texts(css(".strip"))[0] }

test "the strip follows the cursor from sentence to sentence" {
  tab = paste_html("<p>It rose. See <a href=/a>here</a>.</p>")
  expect announced(tab) == "See link here."
  tab.press("home")
  expect announced(tab) == "It rose."
  tab.press("end")
  write(tab, "\n")
  expect announced(tab) == "blank"
}

test "the strip shows what a repair changes" {
  tab = paste_html("<p><b>Flour</b></p><p>- rye<br>- spelt</p>")
  click_line(tab, "- rye")
  expect announced(tab) == "dash rye"
  tab.click("Make a list")
  expect announced(tab) == "list with 2 items bullet rye"
  tab.press("down")
  expect announced(tab) == "bullet spelt out of list"
  tab.click("Make a heading")
  expect announced(tab) == "heading level 2 Flour"
}

test "the strip is just under the cursor's line, and covers no words" {
  tab = paste_html("<p>One.</p><p>Two.</p><p>Three.</p>")
  click_line(tab, "Two.")
  strip = tab.bounding_box(css(".strip"))
  boxes = tab.bounding_boxes(css("#post > p"))
  expect boxes[1].y < strip.y < boxes[2].y and not boxes.any(box => box.overlaps(strip))
}

test "in a list the strip goes under the last item, but never out of the window" {
  short = paste_html("<ul><li>rye<li>spelt<li>oats</ul><p>The end.</p>")
  click_line(short, "rye")
  strip = short.bounding_box(css(".strip"))
  expect not short.bounding_boxes(css("#post > *")).any(box => box.overlaps(strip))
  short.close()

  long = paste_html("<ul><li>rye{"<li>spelt".repeat(60)}</ul>")
  click_line(long, "rye")
  expect 0.0 < long.bounding_box(css(".strip")).y < 800.0 - strip.height
}
