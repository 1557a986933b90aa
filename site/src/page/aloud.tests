import test_tabs { css, open_tab, wait }
import ./helpers { paste_html, write }

data FakeSpeaker { has_voice: Bool }

FakeSpeaker is Speaker {
  fn say(self, _script: Str) -> Speaker.say {
    if @has_voice { :said } else { :silent }
  }

  fn hush(self) {}
}

test "the voice is given each sentence with its cues, once"
    with test_tabs, Speaker = FakeSpeaker { has_voice: true } {
  tab = paste_html("<blockquote>Wait. Then eat.</blockquote><p>- See <a href=/a>here</a>.</p>")
  tab.type("Title", "Rye")
  tab.click("Listen")
  wait(1s)
  expect Speaker.say.calls.map(call => call.args.script) == [
    "heading level 1, Rye",
    "block quote, Wait.",
    "Then eat. out of block quote",
    "dash, See, link, here.",
  ]
  expect tab.is_visible("Listen")
}

test "with no voice, what would be read aloud is shown, until it's stopped or the post is edited"
    with test_tabs, Speaker = FakeSpeaker { has_voice: false } {
  tab = paste_html("<p>One.</p><p>Two.</p><p>Three.</p>")
  tab.type("Title", "")
  tab.click("Listen")
  expect tab.texts(css(".transcript .current")) == ["One."]
  wait(700ms)
  expect tab.texts(css(".transcript .current")) == ["Two."]
  tab.click("Stop")
  expect tab.texts(css(".transcript .current")) == ["Three."]
  tab.click("Listen")
  tab.press_in(css("#post"), "ctrl+a")
  write(tab, "x")
  expect tab.is_visible("Listen")
  wait(3s)
}

test "a real browser with no voices says so, and doesn't hang" with test_tabs {
  tab = open_tab("/")
  tab.click("Listen")
  wait(4s)
  expect tab.is_visible("This browser has no voice, so the reading is shown in silence.")
}

test "decoration has its own label, and is in neither the strip, the transcript nor the voice"
    with test_tabs, Speaker = FakeSpeaker { has_voice: true } {
  tab = paste_html(`<p>One.</p><p><img src="rule.png" alt="" role="presentation"></p>`)
  tab.type("Title", "")
  expect tab.attribute(css("[data-embed]"), "data-embed") == "Decoration"
  expect tab.texts(css(".strip")) == ["blank"] and tab.texts(css(".transcript li")) == ["One."]
  tab.click("Listen")
  wait(1s)
  expect Speaker.say.calls.map(call => call.args.script) == ["One."]
}
