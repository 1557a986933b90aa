import test_tabs { BrowserTab, css, open_tab }
import ./helpers { click_line, exported, lines, open_html, paste_html, transcript, write }

with test_tabs

test "the sample's notes say what's wrong, in the order of the post" {
  tab = open_tab("/")
  expect tab.texts(css(".note p")) == [
    "“here” could lead anywhere. Link these words instead:",
    "It’s large and bold, but sounds plain.",
    "4 typed items, but no list is heard.",
    "It’s large and bold, but sounds plain.",
    "It’s bold, but sounds plain.",
    "3 typed items, but no list is heard.",
    "It’s bold, but sounds plain.",
    "It’s set apart, but only for the eye.",
    "It’s large and bold, but sounds plain.",
    "“recipe” also links to example.com/ice-cream. Link these words instead:",
    "“recipe” also links to example.com/spelt. Link these words instead:",
  ]
  expect tab.texts(css("#post .flagged")) == ["here", "recipe", "recipe"]
}

test "a note stays level with its line when lines are added above it" {
  tab = paste_html("<p>Intro.</p><p><b>Method</b></p><p>Mix it.</p>")
  click_line(tab, "Intro.")
  write(tab, "\nA.\nB.")
  expect tab.bounding_box(css(".note")).y == tab.bounding_box(css(".offered", text: "Method")).y
}

test "each repair changes just its own lines, and can be undone" {
  tab = paste_html("<p><b>Method</b></p><p>3. Mix<br>4. Bake</p><p><i>“Wait.”</i></p>")
  expect tab.texts(css(".offered")) == ["Method", "3. Mix", "4. Bake", "“Wait.”"]
  tab.click("Make a list")
  expect lines(tab) == ["Method", "Mix", "Bake", "“Wait.”"]
  expect tab.attribute(css("#post .item", text: "Bake"), "data-number") == "4"
  expect tab.texts(css(".offered")) == ["Method", "“Wait.”"]
  tab.click("Make a heading")
  tab.click("Make a quotation")
  expect tab.texts(css("#post h2, #post blockquote")) == ["Method", "“Wait.”"]
  tab.press("ctrl+z")
  expect tab.texts(css(".offered")) == ["“Wait.”"]
}

test "a list is offered as its second dash is typed, and can be turned down" {
  tab = paste_html("<p>- a</p>")
  expect tab.count(css(".note")) == 0
  write(tab, "\n- b")
  tab.click("Leave it")
  expect lines(tab) == ["- a", "- b"] and tab.count(css(".note")) == 0
}

test "a vague link moves to the proposed words, with its destination" {
  tab = open_tab("/")
  before = lines(tab)
  tab.click("Link “guide to feeding a starter” instead")
  moved = css("#post [role=link]", text: "guide to feeding a starter")
  expect tab.attribute(moved, "title") == "https://example.com/feeding-a-starter"
  expect tab.texts(css("#post .flagged")) == ["recipe", "recipe"]
  tab.click("Link “honey spelt recipe” instead")
  expect tab.count(css("#post .flagged")) == 0 and lines(tab) == before
}

test "a link with nothing better in its sentence can be typed over" {
  tab = paste_html("<p>Click <a href=/rye>here</a>.</p>")
  tab.click("Type over it")
  write(tab, "for rye")
  expect tab.attribute(css("#post [role=link]", text: "for rye"), "title") == "/rye"
  expect tab.count(css(".note")) == 0
}

test "a twin whose sentence adds nothing to it stays flagged, and can be typed over" {
  tab = paste_html(
    "<p>Try <a href=/a>this recipe</a> for plum jam.<p>Or <a href=/b>this recipe</a>."
  )
  expect tab.texts(css(".note p")) == [
    "“this recipe” also links to /b. Link these words instead:",
    "“this recipe” also links to /a. Its sentence has no better words.",
  ]
  expect tab.texts(css(".note button")) == ["recipe for plum jam", "Type over it"]
}

test "the flags on broken and touching links, and a word's reading, are drawn after a reload" {
  set_time_limit(3m)
  tab = open_html(
    "<p>Read the <a href=/2025>annual<br>report</a>.<p>Or the <a href=/2026>annual report</a>."
      + "<p><a href=/rye><img alt='Rye loaf'></a><a href=/rye>here</a>"
      + "<p><q><ruby>東京<rt>とうきょう</rt></ruby></q>"
  )
  tab.reload()
  expect tab.texts(css("#post .flagged")) == ["annual", "report", "annual report", "here"]
  expect tab.count(css(".note")) == 3
  expect tab.attribute(css("#post [data-reading]"), "data-reading") == "とうきょう"
  expect transcript(tab)[3..] == ["link graphic Rye loaf link here", "“東京”"]
}

test "a double click on a proposal doesn't accept the next link's" {
  tab = paste_html(
    `<p>Book the ferry to Mull <a href="/f">here</a>. See the tide table for Oban <a href="/t">here</a>.</p>`
  )
  tab.double_click("Link “Book the ferry to Mull” instead")
  expect tab.attribute(css("#post [role=link]", text: "Book the ferry to Mull"), "title") == "/f"
  expect tab.texts(css("#post [title='/t'].flagged")) == ["here"]
}

// In each post, something else that can be pressed comes to where the first button was.
table Button | post: Str                                       | label: Str {
  proposal   | "<p>Ferries <a href=/f>here</a>. Tides <a href=/t>here</a>." | "Ferries"
  type_over  | "<p>Click <a href=/f>here</a>."                 | "Type over it"
  repair     | "<p>> See <a href=/f>here</a> for ferry times." | "Make a quotation"
  refusal    | "<p>> Ferry times are <a href=/f>here</a>, by the old tide table." | "Leave it"
}

// What's left after a button is pressed and a letter is typed.
fn outcome(button: Button, press: fn(BrowserTab, Str)) -> (Text, List<Text>) {
  tab = open_html(button.post)
  press(tab, css(".note button", text: button.label))
  write(tab, "x")
  found = (exported(tab), tab.texts(css(".note p")))
  tab.close()
  found
}

test "a double click on any note's button does just what one click does" {
  set_time_limit(3m)
  for button in Button.all {
    expect outcome(button, (tab, it) => tab.double_click(it))
      == outcome(button, (tab, it) => tab.click(it))
  }
}
