import ../editing/formatting
import ../editing/helpers as editing { press }
import ../editing/mending
import ../editing/selection { caret }
import ../helpers as shared { shore_html }
import ../rules/post { plainly_numbered }
import ./helpers { changed, opened, repaired, text_of, tight, typed }

fn block(opener: Str, inner: Str) -> Text {
  "<!-- wp:{opener} -->{inner}<!-- /wp:{opener.cut(' ').0} -->"
}

fn paragraph(words: Str) -> Text { block("paragraph", "<p>{words}</p>") }

test "the level in a heading's pair of comments is put right, and no other setting changes" {
  expect with_level(`<!-- wp:heading {"a":{"level":1,"b":",}"},"level":5,"c":1} -->`, 3)
    == `<!-- wp:heading {"a":{"level":1,"b":",}"},"level":3,"c":1} -->`
  expect with_level(`<!-- wp:heading {"level":5} -->`, 2) == "<!-- wp:heading -->"
  expect with_level(`<!-- wp:heading {"c":1} -->`, 3) == `<!-- wp:heading {"c":1,"level":3} -->`
  expect with_level(`<!-- wp:my/title {"level":4} -->`, 2) == `<!-- wp:my/title {"level":2} -->`
  for opener in ["<!--wp:html-->", `<!--wp:heading {"level": 3}-->`] {
    expect with_level(opener, 3) == opener
  }
}

test "a piece of a new kind changes its pair, a merged one loses it, and a new one gets its own" {
  (first, last) = (block("paragraph", shore_html), "<!-- wp:latest-posts /-->")
  var draft =
    opened(first + ["<b>Method</b>", "1. Mix", "2. Bake"].map(it => paragraph(it)).join("") + last)
  mending.repair_all(edit draft, 0)
  rest = block("heading", "<h2>Method</h2>")
    + block(`list {"ordered":true}`, "<ol><li>Mix</li><li>Bake</li></ol>")
    + last
  expect tight(text_of(draft)) == first + rest
  press(edit draft, "\nThen we ate.")
  expect tight(text_of(draft)) == first + paragraph("Then we ate.") + rest
}

test "a changed piece of the same kind keeps its pair, or its lack of one" {
  opener = `paragraph {"dropCap":true}`
  expect typed(block(opener, "\n<p>a|</p>\n"), "x") == block(opener, "\n<p>ax</p>\n")
  expect typed(paragraph("a") + "<p>b|</p>", "x") == paragraph("a") + "<p>bx</p>"
  expect tight(repaired(block(opener, "<p><b>Method</b><br>Mix it.<br>- a<br>- b</p>")))
    == block("heading", "<h2>Method</h2>")
      + block(opener, "<p>Mix it.</p>")
      + block("list", "<ul><li>a</li><li>b</li></ul>")
}

test "a list that gets numbers, or a paragraph that's quoted, is of a new kind" {
  list = block("list", "<ul>{block("list-item", "<li>a|</li>")}</ul>")
  expect tight(changed(list, it => formatting.set_kind(edit it, plainly_numbered(1))))
    == block(`list {"ordered":true}`, "<ol><li>a</li></ol>")
  expect tight(repaired(paragraph("&gt; Wait.")))
    == block("quote", "<blockquote><p>Wait.</p></blockquote>")
}

test "a deleted piece or figure loses its pair, and a group keeps its own" {
  expect typed(block("group", "<div>{paragraph("|a|")}</div>"), "⌫")
    == block("group", "<div></div>")
  picture = block("image", "<figure>|<img>|</figure>")
  expect typed(picture + paragraph("a"), "⌫") == paragraph("a")
  expect typed(block("gallery", "<figure>{picture}</figure>") + paragraph("a"), "⌫")
    == paragraph("a")
  expect typed(block("html", "<script></script><p>|a|</p>"), "⌫")
    == block("html", "<script></script>")
}

test "a new piece goes outside its neighbor's pair" {
  picture = block("image", "<figure><img></figure>")
  expect tight(typed(picture.replace("<img>", "<img>|"), "\nx")) == picture + paragraph("x")
  expect tight(changed(picture, it => {
    press(edit it, "\n")
    it.select(caret(0, 0))
    press(edit it, "x")
  })) == paragraph("x") + picture
}

test "levels are closed up with no edit, and the title follows the typing" {
  top = "<h1 class=t>Mull</h1><h2 class=a>Getting there</h2>{shore_html}"
  var draft = opened(top + block(`heading {"level":5}`, `<h5 class="b">By bus</h5>`) + shore_html)
  expect text_of(draft)
    == top + block(`heading {"level":3}`, `<h3 class="b">By bus</h3>`) + shore_html
  draft.title = "Skye"
  expect text_of(draft).starts_with(`<h1 class="t">Skye</h1><h2 class=a>`)
  expect text_of(opened(block(`heading {"level":4}`, "<div><h4>a</h4></div>")))
    == block("heading", "<div><h2>a</h2></div>")
}
