import test_tabs { BrowserTab, css, open_tab }

pub fn lines(tab: BrowserTab) -> List<Text> { tab.texts(css("#post > *")) }

// Puts the cursor at the end of the line with this text.
pub fn click_line(tab: BrowserTab, text: Str) {
  tab.click(css("#post > *", text: text))
  tab.press("end")
}

pub fn write(tab: BrowserTab, keys: Str) {
  for key in keys.chars {
    tab.press(match key {
      ' ' => "space"
      '\n' => "enter"
      else => "{key}"
    })
  }
}

// Opens the page, and then some HTML by the Open button.
pub fn open_html(html: Str) -> BrowserTab {
  tab = open_tab("/")
  open_in(tab, html)
  tab
}

pub fn open_in(tab: BrowserTab, text: Str) {
  tab.click("Open")
  tab.type("HTML or plain text", text)
  tab.click("Open this post")
}

pub fn exported(tab: BrowserTab, choice: Str = "Clean") -> Text {
  tab.click("Export")
  tab.click(choice)
  tab.click("Copy code")
  tab.click("Done")
  tab.copied() else ""
}

pub fn as_it_came(tab: BrowserTab) -> Text { exported(tab, choice: "As it came") }

// What's heard after the title.
pub fn transcript(tab: BrowserTab) -> List<Text> {
  tab.texts(css(".transcript li")).filter(line => not line.starts_with("heading level 1"))
}

// Opens the page, and pastes over the whole of the sample.
pub fn paste_html(html: Str) -> BrowserTab {
  tab = open_tab("/")
  tab.press_in(css("#post"), "ctrl+a")
  tab.paste(css("#post"), "", html: html)
  tab
}
