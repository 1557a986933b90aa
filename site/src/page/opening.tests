import test_tabs { BrowserTab, css, open_tab }
import ../helpers as shared { shore, shore_html }
import ./helpers { click_line, exported, lines, open_html, paste_html, transcript, write }

with test_tabs

test "HTML is opened with its title, and Undo brings the last post back" {
  tab = open_tab("/")
  tab.click("Open")
  tab.type("HTML or plain text", "<h1>Mull</h1><p>Rain.")
  tab.click("Open this post")
  expect tab.value("Title") == "Mull" and lines(tab) == ["Rain."]
  tab.click("Undo")
  expect tab.value("Title") == "The rye loaf that finally rose" and lines(tab).size == 16
}

test "a file with no post in it is refused, and leaves the post as it was" {
  tab = open_tab("/")
  tab.add_file("post.docx", "application/zip", [0xff, 0xfe, 0xfd])
  tab.add_file("empty.html", "text/html", "<p> </p>".bytes)
  tab.add_file("list.txt", "text/plain", "- a\n- b".bytes)
  tab.click("Open")
  tab.type(css("input[type=file]"), "post.docx")
  expect tab.has_text(css("dialog [role=alert]"), "isn’t HTML or plain text")
  tab.type(css("input[type=file]"), "empty.html")
  expect tab.is_visible("There’s no post in that.") and tab.count(css("#post > *")) == 16
  tab.type(css("input[type=file]"), "list.txt")
  expect lines(tab) == ["- a", "- b"]
}

// Opening some HTML and pasting it come to the same.
fn open_or_paste(html: Str) -> BrowserTab {
  if each(true, false) { open_html(html) } else { paste_html(html) }
}

test "letters and a countdown are shown, heard, saved and exported, and a new item follows" {
  tab = open_or_paste(
    `<ol type="a"><li>Bus</li><li>Ferry</li></ol>`
      + shore_html
      + "<ol reversed><li>Mull</li><li>Skye</li><li>Harris</li></ol>"
  )
  click_line(tab, "Ferry")
  write(tab, "\nTaxi")
  tab.reload()
  expect tab.attribute(css("#post .item", text: "Taxi"), "data-number") == "c"
  expect transcript(tab) == [
    "list with 3 items a Bus", "b Ferry", "c Taxi out of list", shore,
    "list with 3 items 3 Mull", "2 Skye", "1 Harris out of list",
  ]
  expect exported(tab) == """
    <ol type="a">
      <li>Bus</li>
      <li>Ferry</li>
      <li>Taxi</li>
    </ol>
    {shore_html}
    <ol start="3" reversed>
      <li>Mull</li>
      <li>Skye</li>
      <li>Harris</li>
    </ol>
    """
}

test "items that start with headings become numbered titles" {
  tab = open_or_paste("<ol><li><h3>Mull</h3><p>It is wet.</p></li><li><h3>Skye</h3></li></ol>")
  expect exported(tab) == "<h2>1. Mull</h2>\n<p>It is wet.</p>\n<h2>2. Skye</h2>"
}

test "the more mark and a formula stay in place, and the mark isn't heard" {
  area = "<p>The area is <math><mi>x</mi></math> square metres.</p>"
  tab = open_or_paste("<p>One.</p><!--more--><p><b>Getting there</b></p>{area}")
  tab.click("Repair all")
  tab.reload()
  expect tab.count(css("#post [data-embed=More]")) == 1
  expect transcript(tab)
    == ["One.", "heading level 2 Getting there", "The area is embedded object x square metres."]
  expect exported(tab) == "<p>One.</p>\n<!--more-->\n<h2>Getting there</h2>\n{area}"
}

test "links that hold only an icon are kept, listed, and flagged if they have no label" {
  follow_me = `<p>Follow me: <a href="/ann" aria-label="Ann’s photos"><i class="icon-a"></i></a> <a href="/feed"><i class="icon-b"></i></a></p>`
  tab = open_or_paste(follow_me)
  tab.reload()
  expect exported(tab) == follow_me
  expect transcript(tab) == ["Follow me: link Ann’s photos link"]
  expect tab.texts(css(".note p"))
    == ["A link with no words could lead anywhere. Reword it where the post came from."]
  expect tab.attribute(css("#post .flagged"), "title") == "/feed"
  tab.click("By link")
  expect tab.texts(css(".links li")) == ["Ann’s photos /ann", "(no words) vague /feed"]
}
