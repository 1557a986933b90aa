import test_tabs { BrowserTab, css, open_tab }
import ../helpers as shared { shore_html }
import ./helpers {
  as_it_came, click_line, exported, open_html, open_in, paste_html, transcript, write,
}

with test_tabs

test "what's copied and downloaded has the repairs, and the destinations that it came with" {
  tab = paste_html("<p><b>Ferries</b></p><p>Times are <a href='/t?a=1&b=2'>here</a>.</p>")
  tab.type("Title", "Mull & Iona")
  tab.click("Repair all")
  tab.click("Export")
  expect tab.is_visible("The margin still has 1 note.")
  body = "<h2>Ferries</h2>\n<p>Times are <a href=\"/t?a=1&amp;b=2\">here</a>.</p>"
  tab.click("Copy code")
  expect tab.copied() == body
  tab.click("Copy formatted text")
  expect tab.copied() == "Ferries\nTimes are here."
  tab.click("Download")
  expect tab.downloads()[0].name == "mull-iona.html"
  expect tab.downloads()[0].text().ends_with("<h1>Mull &amp; Iona</h1>\n{body}\n")
}

fn choices(tab: BrowserTab) -> List<Text> {
  tab.click("Export")
  found = tab.texts(css("[role=radiogroup] label"))
  tab.click("Done")
  found
}

const welcome = `<p class=lead>We were told <span lang=gd>fàilte</span>.</p><!-- ad --><div class=box><p style="text-align:center"><b>Getting there</b></p><p>It’s <abbr title="about">c.</abbr> an hour.</p></div><script src=a.js></script>`

test "a post comes back as it came, with only its repair, and that outlasts a reload" {
  tab = open_html(welcome)
  tab.click("Export")
  expect tab.is_checked("As it came") and tab.is_visible("No piece was written anew.")
  tab.click("Copy code")
  expect tab.copied() == welcome and tab.count(css(".rewritten li")) == 0
  tab.click("Done")
  tab.click("Repair all")
  tab.reload()
  mended = welcome.replace(
    `<p style="text-align:center"><b>Getting there</b></p>`,
    `<h2 style="text-align:center">Getting there</h2>`,
  )
  tab.click("Export")
  expect tab.texts(css(".rewritten li")) == ["Getting there"]
  tab.click("Download")
  expect tab.downloads()[0].text() == mended
  expect tab.count(css("script[src$='a.js'], .box")) == 0
  tab.click("Done")
  expect as_it_came(tab) == mended
  expect exported(tab)
    == "<p>We were told fàilte.</p>\n<h2>Getting there</h2>\n<p>It’s c. an hour.</p>"
}

test "a file's line endings come back as they came" {
  source = "\r\n<p>a\r\nb</p>\r\n\t\r\n"
  tab = open_tab("/")
  tab.add_file("post.html", "text/html", source.bytes)
  tab.click("Open")
  tab.type(css("input[type=file]"), "post.html")
  expect as_it_came(tab) == source
}

test "a link that's moved keeps its attributes, and Undo gives back what was opened" {
  source = `<p>Book the ferry to Mull <a href="/f" rel="sponsored nofollow" target="_blank">here</a>. Say <span lang="fr">merci</span>. [gallery ids="1,2"]</p>`
  tab = open_html(source)
  tab.click("Link “Book the ferry to Mull” instead")
  expect as_it_came(tab)
    == `<p><a href="/f" rel="sponsored nofollow" target="_blank">Book the ferry to Mull</a> here. Say <span lang="fr">merci</span>. [gallery ids="1,2"]</p>`
  tab.click("Undo")
  expect as_it_came(tab) == source
}

test "a caption is announced, edited in its figure, and deleted with it" {
  picture = `<figure class="wide"><img src="a.jpg" alt="A bay">`
  rest = "<p><b>Where to eat</b></p>{shore_html}"
  tab = open_html("{picture}<figcaption><b>The bay</b></figcaption></figure>{rest}")
  expect transcript(tab)[1] == "caption The bay"
    and tab.texts(css("#post .offered")) == ["Where to eat"]
  click_line(tab, "The bay")
  write(tab, " at dusk")
  expect as_it_came(tab)
    == "{picture}<figcaption><strong>The bay at dusk</strong></figcaption></figure>{rest}"
  click_line(tab, "The bay at dusk")
  for key in ["ctrl+shift+home", "backspace"] { tab.press(key) }
  expect as_it_came(tab) == rest
}

test "plain text has only Clean, and Undo brings back the HTML that was open" {
  tab = open_html(welcome)
  open_in(tab, "Hello there.")
  expect choices(tab) == ["Clean"]
  tab.click("Undo")
  expect choices(tab) == ["As it came", "Clean"] and as_it_came(tab) == welcome
}

test "a post that was saved earlier has only Clean" {
  tab = open_tab("/")
  tab.store(
    :unsent,
    "post",
    `{"title":"","edition":2,"blocks":[{"kind":"paragraph","runs":[{"text":"a","link":"/a"}]}]}`,
  )
  tab.reload()
  expect choices(tab) == ["Clean"] and exported(tab) == `<p><a href="/a">a</a></p>`
}
