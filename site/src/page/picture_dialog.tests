import test_tabs { BrowserTab, css, open_tab }
import ./helpers { exported, open_html, shore, transcript, write }

with test_tabs

const prose = "<p>{shore}</p>"

fn save(tab: BrowserTab, description: Str) {
  tab.type("Description", description)
  tab.click("Save")
}

fn both_exports(tab: BrowserTab) -> List<Text> {
  [exported(tab, choice: "As it came"), exported(tab)]
}

test "decoration that's described from the toolbar is heard, and loses its role" {
  tab = open_html(prose + `<p><img src="rule.png" alt="" role="presentation"></p>`)
  expect tab.count(css(".note")) == 0 and transcript(tab) == [shore]
  tab.click("Describe picture")
  expect tab.is_visible("Select a picture first.")
  tab.click(css("[data-embed]"))
  tab.click("Describe picture")
  save(tab, "A row of shells")
  expect transcript(tab) == [shore, "graphic A row of shells"]
  picture = `<p><img src="rule.png" alt="A row of shells"></p>`
  expect both_exports(tab) == [prose + picture, "{prose}\n{picture}"]
}

test "a click on either of two pictures that touch chooses that one" {
  set_time_limit(3m)
  tab = open_html("<p>a<img src=a.png alt=Mull><img src=b.png alt=Iona>b</p>")
  for description in ["Mull", "Iona"] {
    label = css("[data-description={description}]")
    box = tab.bounding_box(label)
    for x in [3.0, box.width / 2.0, box.width - 3.0] {
      tab.point_at(label, x, box.height / 2.0)
      tab.pointer_down()
      tab.pointer_up()
      expect tab.attribute(css("#post .selected"), "data-description") == description
      tab.click("Describe picture")
      expect tab.value("Description") == description
      tab.click("Cancel")
    }
  }

  tab.press("end")
  expect tab.count(css("#post .selected")) == 0
}

test "the dialog offers decoration, and typing then goes on after the picture" {
  tab = open_html("<p><img src=a.png alt=Mull>b</p>")
  tab.press("shift+right")
  tab.click("Describe picture")
  tab.click("It's decoration")
  write(tab, "a")
  expect exported(tab) == `<p><img src=a.png alt="">ab</p>` and transcript(tab) == ["ab"]
}

test "canceling, or saving what it had, makes no step to undo" {
  tab = open_html("<p><img src=a.png alt=Mull></p>")
  tab.reload()
  tab.click("Describe picture")
  tab.type("Description", "Iona")
  tab.press("escape")
  tab.click("Describe picture")
  expect tab.value("Description") == "Mull"
  tab.press("enter")
  expect tab.count(css("dialog[open]")) == 0 and tab.is_disabled("Undo")
}

test "a description never goes on the picture that another tab has put in its place" {
  tab = open_html("<p><img src=a.png alt=Mull><img src=b.png alt=Iona></p>")
  tab.click("Describe picture")
  other = open_tab("/")
  other.press_in(css("#post"), "ctrl+home")
  other.press("delete")
  save(tab, "Mull at dusk")
  expect tab.is_visible("Another tab has changed the post, so that wasn’t saved.")
  expect transcript(tab) == ["graphic Iona"]
}
