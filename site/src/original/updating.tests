import json
import ../editing/draft { Draft }
import ../formats/saved { SavedPost }
import ../rules/counting { Counting }
import ../rules/links
import ./helpers { Part, source_of, text_of }

test "a countdown that the first edition saved opens as one" {
  items =
    [3, 2, 1, 1, 2].map(number => `{"kind":{"numbered":` + "{number}" + `},"runs":[{"text":"x"}]}`)
  opened = json.decode<SavedPost>(`{"title":"","blocks":[` + items.join(",") + "]}").opened()
  (down, up) = (Counting { is_reversed: true }, Counting {})
  expect opened.blocks.map(it => it.kind) == [
    :numbered(3, down),
    :numbered(2, down),
    :numbered(1, down),
    :numbered(1, up),
    :numbered(2, up),
  ]
}

test "a link that the first edition left open is closed" {
  run = `{"text":"\ufffc","embed":{"kind":"listing","description":"","source":"<pre><a href=/x>code</pre>"}}`
  saved = `{"title":"","blocks":[{"kind":"paragraph","runs":[` + run + "]}]}"
  expect json.decode<SavedPost>(saved).opened().blocks[0].letters[0].embed?.source
    == "<pre><a href=/x>code</a></pre>"
}

test "a picture that the second edition saved is decoration if its tag says so" {
  runs = ["<img alt role=none>", "<img alt>"].map(
    tag => `{"text":"\ufffc","embed":{"kind":"picture","description":"","source":"` + tag + `"}}`
  )
  saved = `{"title":"","edition":2,"blocks":[{"kind":"paragraph","runs":[` + runs.join(",") + "]}]}"
  expect json.decode<SavedPost>(saved).opened().blocks[0].letters.map(it => it.is_decoration())
    == [true, false]
}

// The third edition saved this, after its picture was described and "!" was typed at its end. The
// fields that had their defaults are left out.
const third_edition = `{"title":"Mull","edition":3,"blocks":[`
  + `{"kind":"paragraph","origin":{"line":1},"runs":[{"text":"One "},{"text":"\ufffc","embed":{"kind":"picture","description":"Bay","source":"<img alt=\"Bay\" src=a.png>","is_retagged":true}},{"text":" Two "},{"text":"heretoo","link":"/a"}]},`
  + `{"kind":"paragraph","origin":{"line":2},"runs":[{"text":"Go 東とう"}]},`
  + `{"kind":"paragraph","origin":{"line":3},"runs":[{"text":"End.!"}]}],`
  + `"source":"<h1><q>Mull</q></h1>One <img src=a.png>\n\nTwo <a href=/a>here</a><a href=/a>too</a>\n<p><q>Go</q> <ruby>東<rt>とう</rt></ruby></p><p>End.</p>"}`

test "a post that the third edition saved gets its paragraphs, links and marks, and keeps its changes" {
  opened = json.decode<SavedPost>(third_edition).opened()
  expect opened.title == "“Mull”"
  expect opened.blocks.map(it => it.text()) == ["One \u{fffc}", "Two heretoo", "“Go” 東", "End.!"]
  expect links.all_in(opened.blocks).map(it => it.text) == ["here", "too"]
  expect text_of(Draft.of(opened))
    == (opened.source else "").replace("<img", `<img alt="Bay"`).replace("End.", "End.!")
}

fn is_as_if_opened_now(source: Str) -> Bool {
  var blocks =
    Original.from_source(Source.of(source).before_fourth_edition()).lines.map(it => it.block)
  for line, edit block in blocks { block.origin = Origin { line } }
  (afresh, opened) = (to_fourth_edition(Post { blocks, source }), origins.open_post(source))
  afresh.blocks.map(it => it.letters) == opened.blocks.map(it => it.letters)
    and text_of(Draft.of(afresh)) == text_of(Draft.of(opened))
}

test "when an old post is read afresh, a line of <q> marks doesn't take after the line beside it" {
  expect is_as_if_opened_now("<figure><img><figcaption>a</figcaption></figure><q>")
}

test "any unchanged post that the third edition saved is exported as if it were opened now" (
  parts: List<Part>,
) {
  set_time_limit(3m)
  expect is_as_if_opened_now("<p>Top.</p>{source_of(parts)}")
}
