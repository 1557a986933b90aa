import test_tabs { BrowserTab, css, open_tab }
import ../helpers as shared { shore, shore_html }
import ./helpers { as_it_came, exported, open_html, open_in, transcript, write }

with test_tabs

fn save(tab: BrowserTab, description: Str) {
  tab.type("Description", description)
  tab.click("Save")
}

fn both_exports(tab: BrowserTab) -> List<Text> { [as_it_came(tab), exported(tab)] }

test "a picture with an empty alt is described from its note, in one step of Undo" {
  set_time_limit(3m)
  source = shore_html
    + `<figure class="wide"><img class=x src="up/a.jpg" alt="" width=300><figcaption>The bay</figcaption></figure>`
  tab = open_html(source)
  expect tab.texts(css(".note p")) == ["a.jpg has no description."]
  expect tab.texts(css(".to-do p")) == ["1 picture"]
  tab.click("Describe it")
  expect tab.texts(css("dialog dd")) == ["a.jpg", "The bay"] and tab.value("Description") == ""
  save(tab, "   ")
  expect tab.is_visible("Say what the picture shows, or call it decoration.")
  expect tab.count(css("img, [src*='a.jpg'], [style*='a.jpg']")) == 0
  save(tab, "  Boats at   low tide ")
  expect tab.count(css(".note")) == 0 and tab.is_visible("Nothing left to mend")
  expect transcript(tab)[1] == "graphic Boats at low tide"
  expect as_it_came(tab) == source.replace(`alt=""`, `alt="Boats at low tide"`)
  tab.click("Undo")
  expect tab.count(css(".note")) == 1 and as_it_came(tab) == source
}

test "an empty description and a file name get notes, which Repair all leaves" {
  set_time_limit(3m)
  alts = ["IMG_2041", "dsc00412", "harbour-2.JPG", "Harbour", "IMG_2041 from the pier", "Route 66"]
  seven = "<p><img src=a.png></p>" + alts.map(alt => "<p><img src=b.png alt='{alt}'></p>").join("")
  notes: List<Text> = [
    "a.png has no description.",
    "“IMG_2041” is only a file name.",
    "“dsc00412” is only a file name.",
    "“harbour-2.JPG” is only a file name.",
  ]
  tab = open_html(seven)
  expect tab.texts(css(".note p")) == notes
  open_in(tab, "{seven}{shore_html}<p><b>Method</b></p>{shore_html}")
  expect tab.texts(css(".to-do p")) == ["1 repair 4 pictures"]
  tab.click("Repair all")
  expect tab.texts(css("#post h2")) == ["Method"] and tab.texts(css(".note p")) == notes
  tab.click("Export")
  expect tab.is_visible("The margin still has 4 notes.")
}

test "a description's signs are escaped in both exports, and the rest of its line stays" {
  set_time_limit(3m)
  source = `<p>It’s <abbr title="about">c.</abbr> a mile. <img src=map.png></p>`
  tab = open_html(source)
  tab.click("Describe it")
  save(tab, `The "old" pier & <b>inn</b>`)
  tab.reload()
  picture = `<img alt="The &quot;old&quot; pier &amp; &lt;b&gt;inn&lt;/b&gt;" src=map.png>`
  expect both_exports(tab)
    == [source.replace("<img src=map.png>", picture), "<p>It’s c. a mile. {picture}</p>"]
}

test "decoration outlasts a reload, but reopening an export asks again" {
  set_time_limit(3m)
  tab = open_html(shore_html + `<p><img src="swirl.png" alt="swirl.png"></p>` + shore_html)
  tab.click("It's decoration")
  tab.reload()
  expect tab.attribute(css("[data-embed]"), "data-embed") == "Decoration"
  expect tab.count(css(".note")) == 0 and transcript(tab) == [shore, shore]
  for html in both_exports(tab) {
    expect html.replace("\n", "") == shore_html + `<p><img src="swirl.png" alt=""></p>` + shore_html
    open_in(tab, html)
    expect tab.texts(css(".note p")) == ["swirl.png has no description."]
  }
}

test "a link that's only a picture is mended by describing it" {
  set_time_limit(3m)
  source = shore_html
    + `<div class="separator"><a href="big.jpg" imageanchor="1"><img border="0" src="s.jpg" /></a></div>`
  tab = open_html(source)
  expect tab.count(css(".note")) == 1 and tab.texts(css(".note button")) == ["Describe it"]
  tab.click("Describe it")
  save(tab, "Tobermory at dusk")
  expect tab.count(css(".note")) == 0 and transcript(tab)[1] == "link graphic Tobermory at dusk"
  expect as_it_came(tab) == source.replace("<img", `<img alt="Tobermory at dusk"`)
}

test "a link whose picture is decoration stays flagged, and can still be described" {
  set_time_limit(3m)
  tab = open_html(
    "<p>Ferry times <a href=/f><img src=f.png></a></p><p><a href=/g><img alt role=none></a>"
  )
  buttons: List<Text> = ["Ferry times", "Describe it", "Describe it"]
  expect tab.texts(css(".note button")) == buttons
  tab.click(css("[aria-label='Link to /f'] button", text: "Describe it"))
  tab.click("It's decoration")
  expect tab.count(css(".note")) == 2 and tab.texts(css(".note button")) == buttons
}

test "describing a link's picture that was decoration mends the link" {
  set_time_limit(3m)
  tab = open_html(shore_html + `<p><a href="big.jpg"><img src="a.jpg" alt="IMG_1"></a></p>`)
  tab.click("It's decoration")
  expect tab.count(css(".note")) == 1 and tab.texts(css(".note.flag button")) == ["Describe it"]
  tab.click("Describe it")
  save(tab, "Boats")
  expect tab.count(css(".note")) == 0 and transcript(tab)[1] == "link graphic Boats"
}

test "the keyboard goes from one picture's note to the next, and selects it" {
  set_time_limit(3m)
  tab = open_html("<p>a<img src=a.png><img alt=Bay><img src=c.png></p>")
  for name in ["a.png", "c.png"] {
    tab.press("ctrl+.")
    tab.click("Describe picture")
    expect tab.texts(css("dialog dd")) == [name]
    tab.press("escape")
  }
}

test "a double click on a picture's note acts once, wherever the dialog comes up" {
  set_time_limit(3m)
  tab = open_html("<p><img src=a.png></p>".repeat(7))
  tab.double_click(css(".notes:nth-child(1 of .notes) button", text: "It's decoration"))
  for width in [1280, 390] {
    tab.resize(width, 800)
    for nth in 1..=6 {
      tab.double_click(css(".notes:nth-child({nth} of .notes) button", text: "Describe it"))
      expect tab.is_focused("Description") and tab.count(css("dialog .danger")) == 0
      tab.press("escape")
    }
  }

  expect tab.count(css(".note")) == 6
}

test "decoration that's described from the toolbar is heard, and loses its role" {
  set_time_limit(3m)
  tab = open_html(shore_html + `<p><img src="rule.png" alt="" role="presentation"></p>`)
  expect tab.count(css(".note")) == 0 and transcript(tab) == [shore]
  tab.click("Describe picture")
  expect tab.is_visible("Select a picture first.")
  tab.click(css("[data-embed]"))
  tab.click("Describe picture")
  save(tab, "A row of shells")
  expect transcript(tab) == [shore, "graphic A row of shells"]
  picture = `<p><img src="rule.png" alt="A row of shells"></p>`
  expect both_exports(tab) == [shore_html + picture, "{shore_html}\n{picture}"]
}

test "a click on either of two pictures that touch chooses that one" {
  set_time_limit(3m)
  tab = open_html("<p>a<img src=a.png alt=Mull><img src=b.png alt=Iona>b</p>")
  for description in ["Mull", "Iona"] {
    label = css("[data-description={description}]")
    box = tab.bounding_box(label)
    for x in [3.0, box.width / 2.0, box.width - 3.0] {
      tab.point_at(label, x, box.height / 2.0)
      tab.pointer_down()
      tab.pointer_up()
      expect tab.attribute(css("#post .selected"), "data-description") == description
      tab.click("Describe picture")
      expect tab.value("Description") == description
      tab.click("Cancel")
    }
  }

  tab.press("end")
  expect tab.count(css("#post .selected")) == 0
}

test "the picture dialog offers decoration, and typing then goes on after the picture" {
  set_time_limit(3m)
  tab = open_html("<p><img src=a.png alt=Mull>b</p>")
  tab.press("shift+right")
  tab.click("Describe picture")
  tab.click("It's decoration")
  write(tab, "a")
  expect exported(tab) == `<p><img src=a.png alt="">ab</p>` and transcript(tab) == ["ab"]
}

test "canceling the picture dialog, or saving the description that it had, makes no step to undo" {
  set_time_limit(3m)
  tab = open_html("<p><img src=a.png alt=Mull></p>")
  tab.reload()
  tab.click("Describe picture")
  tab.type("Description", "Iona")
  tab.press("escape")
  tab.click("Describe picture")
  expect tab.value("Description") == "Mull"
  tab.press("enter")
  expect tab.count(css("dialog[open]")) == 0 and tab.is_disabled("Undo")
}

test "a description never goes on the picture that another tab has put in its place" {
  set_time_limit(3m)
  tab = open_html("<p><img src=a.png alt=Mull><img src=b.png alt=Iona></p>")
  tab.click("Describe picture")
  other = open_tab("/")
  other.press_in(css("#post"), "ctrl+home")
  other.press("delete")
  save(tab, "Mull at dusk")
  expect tab.is_visible("Another tab has changed the post, so that wasn’t saved.")
  expect transcript(tab) == ["graphic Iona"]
}
