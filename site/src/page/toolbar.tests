import test_tabs { BrowserTab, css, role }
import ./helpers { click_line, paste_html, write }

with test_tabs

fn choose(tab: BrowserTab, select: Str, option: Str) {
  tab.click(select)
  tab.click(role(:option, option))
}

test "bolding one word offers nothing, and bolding the whole line offers a heading" {
  tab = paste_html("<p>The dough</p><p>Mix it.</p>")
  click_line(tab, "The dough")
  tab.press("ctrl+shift+left")
  tab.click("Bold")
  expect tab.texts(css("#post .strong")) == ["dough"] and tab.count(css(".note")) == 0
  expect tab.attribute("Bold", "aria-pressed") == "true"
  tab.press("shift+home")
  tab.press("ctrl+b")
  choose(tab, "Text size", "Larger")
  expect tab.texts(css(".note p")) == ["It’s large and bold, but sounds plain."]
}

test "a style that's chosen with nothing selected goes on what's typed next" {
  tab = paste_html("<p>a</p>")
  tab.click("Italic")
  write(tab, "bc")
  tab.press("ctrl+i")
  write(tab, "d")
  expect tab.texts(css("#post .em")) == ["bc"]
}

test "a heading level that would skip isn't listed" {
  tab = paste_html("<h2>Dough</h2><p>Flour</p>")
  tab.click("Kind of line")
  expect tab.texts(css("[role=option]", showing: "Heading")) == ["Heading 2", "Heading 3"]
  tab.click(role(:option, "Heading 3"))
  write(tab, "s")
  expect tab.texts(css("#post h3")) == ["Flours"]
}

test "a numbered list counts on round a nested one" {
  tab = paste_html("<p>a</p>")
  choose(tab, "Kind of line", "Numbered list")
  write(tab, "\nb")
  tab.click("More indent")
  write(tab, "\nc")
  tab.click("Less indent")
  expect tab.texts(css(".transcript li"))[1..]
    == ["list with 2 items 1 a", "list with 1 item 1 b out of list", "2 c out of list"]
}

test "a link needs words and a safe address, and can be taken off again" {
  tab = paste_html("<p>Dark rye</p>")
  tab.click("Link")
  expect tab.is_visible("Select the words to link first.")
  click_line(tab, "Dark rye")
  tab.press("ctrl+shift+left")
  tab.click("Link")
  tab.type("Address", "javascript:alert(1)")
  tab.click("Save link")
  expect tab.is_visible("Enter a web or email address.")
  tab.click("Cancel")
  tab.click("Link")
  expect tab.value("Address") == ""
  tab.type("Address", "example.com")
  tab.click("Save link")
  expect tab.attribute(css("#post [role=link]", text: "rye"), "title") == "https://example.com"
  tab.press("end")
  tab.click("Link")
  tab.click("Remove link")
  expect tab.count(css("#post [role=link]")) == 0
}
