// "Type over it" rewords a link, and never loses it.
import test_tabs { BrowserTab, css }
import ./helpers { exported, lines, open_html, write }

with test_tabs

fn begun() -> BrowserTab {
  tab = open_html(`<p>Click <a href="/rye" rel="sponsored">here</a>.</p>`)
  tab.click("Type over it")
  tab
}

fn has_link(tab: BrowserTab, words: Str, rest: Str = "") -> Bool {
  exported(tab, "As it came")
    == `<p>Click <a href="/rye" rel="sponsored">` + "{words}</a>{rest}.</p>"
}

test "a Backspace doesn't lose a link that's typed over, or cut it short" {
  set_time_limit(3m)
  for (first, backspaces, rest) in [
    ("x", 1, "rye guide"), ("", 1, "rye guide"), ("rye gide", 3, "uide"),
  ] {
    tab = begun()
    write(tab, first)
    for _ in 0..backspaces { tab.press("backspace") }
    write(tab, rest)
    expect has_link(tab, "rye guide")
    tab.close()
  }
}

test "pasting formatted words doesn't lose a link that's typed over" {
  set_time_limit(3m)
  tab = begun()
  tab.paste(css("#post"), "rye guide", html: `<span style="color:red">rye guide</span>`)
  expect has_link(tab, "rye guide")
}

test "what's typed over a link after Undo or Bold is still in the link" {
  set_time_limit(3m)
  for (key, rest, wanted) in [
    ("ctrl+z", "spelt", "spelt"),
    ("ctrl+b", " guide", "rye<strong> guide</strong>"),
  ] {
    tab = begun()
    write(tab, "rye")
    tab.press(key)
    write(tab, rest)
    expect has_link(tab, wanted)
    tab.close()
  }
}

// Chromium drops what's composed over a selection that starts on a label.
test "a picture in a link that's typed over makes way before a composition begins" {
  set_time_limit(3m)
  tab = open_html(`<p>Click <a href="/rye" rel="sponsored"><img alt=link> here</a>.</p>`)
  tab.click("Type over it")
  tab.fire_event(css("#post"), "compositionstart")
  expect lines(tab) == ["Click ."]
  tab.fire_event(css("#post"), "compositionend")
  write(tab, "rye")
  expect has_link(tab, "rye")
}

test "moving the cursor ends typing over a link, even if the cursor comes back" {
  set_time_limit(3m)
  tab = begun()
  write(tab, "rye guide")
  tab.press("left")
  tab.press("right")
  write(tab, " now")
  expect has_link(tab, "rye guide", rest: " now")
}
