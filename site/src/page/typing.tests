import test_tabs { css }
import ./helpers { click_line, exported, lines, open_html, paste_html, transcript, write }

with test_tabs

test "typing, Enter and Backspace edit the post" {
  tab = paste_html("<p>One</p><p>Two</p>")
  click_line(tab, "One")
  write(tab, " a\nb")
  expect lines(tab) == ["One a", "b", "Two"]
  tab.press("backspace")
  tab.press("backspace")
  tab.press("delete")
  write(tab, "-")
  expect lines(tab) == ["One a-Two"]
}

test "a word and an emoji are each deleted whole" {
  tab = paste_html("<p>🍞 rye 👩‍👩‍👧 flour</p>")
  tab.press("ctrl+backspace")
  tab.press("backspace")
  tab.press("backspace")
  write(tab, "x")
  expect lines(tab) == ["🍞 rye x"]
}

test "undo takes back a word at a time, and puts the cursor back" {
  tab = paste_html("<p>A</p>")
  write(tab, " bc de")
  tab.press("ctrl+z")
  expect lines(tab) == ["A bc"]
  tab.press("ctrl+shift+z")
  write(tab, "f")
  expect lines(tab) == ["A bc def"]
}

test "a picture is one letter, which can be typed beside and deleted" {
  tab = paste_html("<p>a<img alt=Loaf src=/loaf.png></p>")
  write(tab, "b")
  expect tab.attribute(css("[data-embed]"), "data-description") == "Loaf"
  tab.press("left")
  tab.press("backspace")
  expect lines(tab) == ["ab"]
}

test "pasting something that isn't text leaves the selected words" {
  tab = paste_html("<p>rye</p>")
  tab.press("ctrl+a")
  tab.paste(css("#post"), "")
  expect lines(tab) == ["rye"]
  tab.paste(css("#post"), "a\nb")
  expect lines(tab) == ["a", "b"]
}

test "a pasted line break is kept at either end" {
  tab = paste_html("<p>socks</p>")
  tab.paste(css("#post"), "\nboots")
  expect lines(tab) == ["socks", "boots"]
  tab.press("ctrl+a")
  write(tab, "One.Three.")
  for _ in "Three.".chars { tab.press("left") }
  tab.paste(css("#post"), "\nTwo.\n")
  expect lines(tab) == ["One.", "Two.", "Three."]
}

test "a line that's pasted at the end of a Roman countdown makes it grow at the top" {
  tab = open_html(`<ol reversed type="I"><li>Mull</li><li>Skye</li></ol>`)
  click_line(tab, "Skye")
  tab.paste(css("#post"), "\nHarris")
  expect transcript(tab) == ["list with 3 items III Mull", "II Skye", "I Harris out of list"]
  expect exported(tab) == """
    <ol start="3" type="I" reversed>
      <li>Mull</li>
      <li>Skye</li>
      <li>Harris</li>
    </ol>
    """
}

test "wherever plain text is pasted, its breaks part the lines, and the cursor ends up after it" {
  set_time_limit(3m)
  tab = paste_html("<p>ab</p>")
  for offset in 0..=2 {
    for text in ["\n", "\nx", "x\n", "\r\nx\r\ny\r\n", "x\ny"] {
      tab.press("home")
      for _ in 0..offset { tab.press("right") }
      tab.paste(css("#post"), text)
      write(tab, "|")
      expect lines(tab).join("\n") == "{"ab"[..offset]}{text.replace("\r", "")}|{"ab"[offset..]}"
      for _ in 0..2 { tab.press("ctrl+z") }
    }
  }
}
