import test_tabs { BrowserTab, css, open_tab }

pub const shore = "We walked along the shore for an hour."

pub fn lines(tab: BrowserTab) -> List<Text> { tab.texts(css("#post > *")) }

// Puts the cursor at the end of the line with this text.
pub fn click_line(tab: BrowserTab, text: Str) {
  tab.click(css("#post > *", text: text))
  tab.press("end")
}

pub fn write(tab: BrowserTab, keys: Str) {
  for key in keys.chars {
    tab.press(match key {
      ' ' => "space"
      '\n' => "enter"
      else => "{key}"
    })
  }
}

// Opens the page, and pastes over the whole of the sample.
pub fn open_with(html: Str) -> BrowserTab {
  tab = open_tab("/")
  tab.press_in(css("#post"), "ctrl+a")
  tab.paste(css("#post"), "", html: html)
  tab
}
