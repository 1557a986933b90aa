import test_tabs { css, open_tab }
import ./helpers { lines }

with test_tabs

test "HTML is opened with its title, and Undo brings the last post back" {
  tab = open_tab("/")
  tab.click("Open")
  tab.type("HTML or plain text", "<h1>Mull</h1><p>Rain.")
  tab.click("Open this post")
  expect tab.value("Title") == "Mull" and lines(tab) == ["Rain."]
  tab.click("Undo")
  expect tab.value("Title") == "The rye loaf that finally rose" and lines(tab).size == 16
}

test "a file with no post in it is refused, and leaves the post as it was" {
  tab = open_tab("/")
  tab.add_file("post.docx", "application/zip", [0xff, 0xfe, 0xfd])
  tab.add_file("empty.html", "text/html", "<p> </p>".bytes)
  tab.add_file("list.txt", "text/plain", "- a\n- b".bytes)
  tab.click("Open")
  tab.type(css("input[type=file]"), "post.docx")
  expect tab.has_text(css("dialog [role=alert]"), "isn’t HTML or plain text")
  tab.type(css("input[type=file]"), "empty.html")
  expect tab.is_visible("There’s no post in that.") and tab.count(css("#post > *")) == 16
  tab.type(css("input[type=file]"), "list.txt")
  expect lines(tab) == ["- a", "- b"]
}
