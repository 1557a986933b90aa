import test_tabs { css, open_tab }
import ./helpers { click_line, exported, lines, paste_html, transcript, write }

with test_tabs

test "the post outlasts a reload, as it was after the last undo" {
  tab = paste_html("<p><b>Method</b></p><p>- a<br>- b</p>")
  tab.type("Title", "Dark rye")
  tab.click("Make a heading")
  tab.click("Make a list")
  tab.click("Undo")
  tab.reload()
  expect tab.value("Title") == "Dark rye" and tab.texts(css("#post h2")) == ["Method"]
  expect lines(tab) == ["Method", "- a", "- b"]
}

// The fourth edition saved this, just after it was opened.
const fourth_edition = `{"title":"","blocks":[{"kind":"paragraph","counting":{"numerals":"digits","is_reversed":false},"runs":[`
  + `{"text":"“","style":{},"lang":"","is_from_q":true},{"text":"Go","style":{},"lang":""},`
  + `{"text":"”","style":{},"lang":"","is_from_q":true},{"text":" to ","style":{},"lang":""},`
  + `{"text":"東","style":{},"lang":"","ruby":{"reading":"とうきょう","is_first":true}},`
  + `{"text":"京","style":{},"lang":"","ruby":{"reading":"とうきょう","is_first":false}},{"text":" ","style":{},"lang":""},`
  + `{"text":"by rail","style":{},"link":"/a","lang":"","link_attributes":[{"name":"rel","value":"me"}]},`
  + `{"text":"or ","style":{},"link":"/a","lang":"","link_attributes":[{"name":"rel","value":"me"}],"link_number":1},`
  + `{"text":"bateau","style":{},"link":"/a","lang":"fr","link_attributes":[{"name":"rel","value":"me"}],"link_number":1}],`
  + `"indent":0,"follows_break":false,"is_left_alone":false,"anchors":[],"is_caption":false,"origin":{"line":0,"is_pasted":false}}],"edition":4,`
  + `"source":"<p title=\"t\"><q>Go</q> to <ruby>東京<rt>とうきょう</rt></ruby> <a href=\"/a\" rel=\"me\">by rail</a><a href=\"/a\" rel=\"me\">or <span lang=\"fr\">bateau</span></a></p>"}`

test "a post that the fourth edition saved opens as it was, and is saved in the same bytes" {
  set_time_limit(3m)
  rest = ` to <ruby>東京<rt>とうきょう</rt></ruby> <a href="/a" rel="me">by rail</a><a href="/a" rel="me">or <span lang="fr">bateau</span></a>`
  tab = open_tab("/")
  tab.store(:unsent, "post", fourth_edition)
  tab.reload()
  expect transcript(tab) == ["“Go” to 東京 link by rail link or bateau"]
  expect exported(tab, "As it came") == `<p title="t"><q>Go</q>` + "{rest}</p>"
  tab.press_in(css("#post"), "ctrl+end")
  write(tab, "!")
  expect exported(tab, "As it came") == "<p>“Go”{rest}!</p>"
  tab.click("Undo")
  expect tab.stored(:unsent, "post") == fourth_edition
}

test "two tabs share the post, and neither can undo the other's work" {
  first = paste_html("<p>a</p><p>long last line</p>")
  second = open_tab("/")
  second.press_in(css("#post"), "ctrl+a")
  write(second, "b")
  expect lines(first) == ["b"] and first.is_disabled("Undo")
  click_line(first, "b")
  write(first, "c")
  write(second, "d")
  expect lines(first) == ["bdc"] and lines(second) == ["bdc"]
}

test "a saved post with no blocks still has a line to type on" {
  tab = open_tab("/")
  tab.store(:unsent, "post", `{"title": "", "blocks": []}`)
  tab.reload()
  tab.press_in(css("#post"), "a")
  expect lines(tab) == ["a"]
}

test "typing in the body and then in the title is two steps" {
  tab = paste_html("<p>One.</p>")
  write(tab, "abc")
  tab.type("Title", "xyz")
  tab.click("Undo")
  expect tab.value("Title") == "The rye loaf that finally rose" and lines(tab) == ["One.abc"]
}

type Key = letter | backspace

test "whichever keys are pressed in the title and the body by turns, each is its own step" {
  set_time_limit(2m)
  tab = paste_html("<p>Mull</p>")
  var states = List<(Text, List<Text>)>()
  for in_title in Key.all {
    for in_body in Key.all {
      for (field, key) in [("#title", in_title), ("#post", in_body)] {
        states.push((tab.value("Title"), lines(tab)))
        tab.focus(css(field))
        tab.press("ctrl+end")
        tab.press(if key == :letter { "x" } else { "backspace" })
      }
    }
  }

  for state in reverse states {
    tab.press("ctrl+z")
    expect (tab.value("Title"), lines(tab)) == state
  }
}
