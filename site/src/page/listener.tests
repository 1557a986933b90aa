import test_tabs { css, open_tab }
import ./helpers { lines, paste_html, write }

with test_tabs

const mixed = """
  <h3>Dough</h3><h5>Flour</h5><ol start=2><li>rye<ul><li>dark</ul></ol><h3>Oven</h3>
  <p><b>Heat</b></p><ul><li>hot</ul><blockquote><p>Wait.<p>Eat.</blockquote>
  <p><a href=/a>Here</a>, <a href=/b>here</a>, <a href=https://example.com/tins>tins</a>.</p>
  """

test "the tally and the transcript count only what's real" {
  tab = paste_html(mixed)
  expect tab.texts(css(".tally dt")) == ["Headings", "Lists", "Quotations", "Clear links"]
  expect tab.texts(css(".tally dd")) == ["3", "2", "1", "1 of 3"]
  tab.type("Title", "Rye")
  expect tab.texts(css(".transcript li")) == [
    "heading level 1 Rye",
    "heading level 2 Dough",
    "heading level 3 Flour",
    "list with 1 item 2 rye",
    "list with 1 item bullet dark out of list out of list",
    "heading level 2 Oven",
    "Heat",
    "list with 1 item bullet hot out of list",
    "block quote Wait.",
    "Eat. out of block quote",
    "link Here, link here, link tins.",
  ]
}

test "a line of the transcript leads to its place in the post, from the keyboard too" {
  tab = paste_html(mixed)
  tab.press_in(css(".transcript button", text: "Heat"), "enter")
  write(tab, "Re")
  expect lines(tab)[5] == "ReHeat"
}

test "the headings are nested, and lead to their lines" {
  tab = paste_html(mixed)
  tab.click("By heading")
  expect tab.texts(css("[role=treeitem][aria-level='1']")) == ["Dough level 2", "Oven level 2"]
  expect tab.texts(css("[role=treeitem][aria-level='2']")) == ["Flour level 3"]
  tab.click(css("[role=treeitem]", showing: "Flour"))
  write(tab, "My ")
  expect lines(tab)[1] == "My Flour"
}

test "the links are listed with their troubles, and lead to their words" {
  tab = paste_html(mixed)
  tab.click("By link")
  expect tab.texts(css(".links li")) == [
    "Here vague same words, different place /a",
    "here vague same words, different place /b",
    "tins example.com/tins",
  ]
  tab.click(css(".links button", showing: "/b"))
  write(tab, "rye")
  expect tab.texts(css(".links li")) == ["Here vague /a", "rye /b", "tins example.com/tins"]
}

test "each way of listening explains an empty post" {
  tab = open_tab("/")
  tab.type("Title", "")
  tab.press_in(css("#post"), "ctrl+a")
  tab.press("backspace")
  expect tab.has_text(css(".way"), "Silence")
  tab.click("By heading")
  expect tab.has_text(css(".way"), "no headings")
  tab.click("By link")
  expect tab.has_text(css(".way"), "no links")
}
