// Links that a browser finds with one name and different destinations are flagged.
import html
import ../editing/formatting
import ../editing/helpers as editing { press }
import ../editing/inserting
import ../editing/mending
import ../editing/selection { caret }
import ../formats/parsing
import ../formats/writing
import ../rules/findings
import ../rules/links
import ./helpers { changed, opened, text_of, typed }

fn flagged(source: Str) -> List<Text> {
  links.check(opened(source).blocks).filter(it => it.is_flagged()).map(it => it.link.text)
}

test "a link with a line break in it is one link" {
  broken = `<p>Read the <a href="/2025">annual<br>report</a> today.</p>`
  expect flagged(broken + `<p>Or the <a href="/2026">annual report</a> instead.</p>`)
    == ["annual report", "annual report"]
  for first in [broken, broken.replace("<br>report", " <b>report</b>")] {
    expect flagged(first + `<p><a href="/2026">report</a></p>`) == []
  }
}

test "a link with a line break is moved, typed in and given another address as one" {
  var draft = opened("<p>Rye. <a href=/f>Click<br>here</a> for the ferry timetable.</p>")
  mending.accept(edit draft, :flag(findings.flags_in(draft.blocks, links.check(draft.blocks))[0]))
  expect text_of(draft) == `<p>Rye. Click<br>here for the <a href="/f">ferry timetable</a>.</p>`

  draft = opened(each("<p><a href=/a>dark|<br>rye</a>", "<p><a href=/a>dark<br>|rye</a>"))
  press(edit draft, "x")
  draft.select(formatting.words_to_link(draft) else panic("the cursor is in a link"))
  formatting.set_link(edit draft, "/b")
  expect links.all_in(draft.blocks).map(it => (it.text.size, it.destination)) == [(9, "/b")]
}

test "a link round several paragraphs is a twin by all its words, or by one paragraph's" {
  card = "<a href=/a><h2>Rye</h2><p>loaf</p></a>"
  expect flagged("{card}<p><a href=/b>Rye loaf</a>") == ["Rye", "Rye loaf"]
  expect flagged("{card}<p><a href=/b>loaf</a>") == ["loaf", "loaf"]
}

test "two links that touch are two, even with one destination" {
  rye = `<p><a href="/rye"><img src="rye.jpg" alt="Rye loaf"></a><a href="/rye">Recipe</a></p>`
  expect flagged(rye + rye.replace("rye", "spelt").replace("Rye", "Spelt")) == ["Recipe", "Recipe"]
  expect flagged(rye.replace("Recipe", "here")) == ["here"]
}

test "typing between two links that touch is in neither, and only the link dialog makes them one" {
  pair = "<p>|<a href=/a>rye</a><a href=/a>loaf</a>|</p>"
  expect typed(pair.replace("|", "").replace("rye", "rye|"), " ")
    == `<p><a href="/a">rye</a> <a href="/a">loaf</a></p>`
  expect changed(pair, it => formatting.set_link(edit it, "/a"))
    == `<p><a href="/a">ryeloaf</a></p>`
  expect changed(
    "<p><a href=/a>rye|</a></p>",
    it => inserting.insert_foreign(edit it, parsing.from_pasted("<a href=/a>loaf</a>")),
  ) == `<p><a href="/a">rye</a><a href="/a">loaf</a></p>`
}

test "a picture's description is apart from the word that it touches" {
  pair = `<a href="/a">Annual report <img src=pdf.png alt="PDF"></a> and <a href="/b">Annual report<img src=pdf.png alt="PDF"></a>`
  expect flagged(each("<p>", "<table><td>") + pair) == ["Annual report PDF", "Annual report PDF"]
}

test "an icon's style sheet, or a title that's hidden from a listener, hides no twin" {
  icon = each(
    "<svg><style>.a\{fill:red}</style></svg>",
    "<svg aria-hidden=true><title>PDF</title></svg>",
  )
  expect flagged("<p><a href=/a>annual report{icon}</a> or <a href=/b>annual report</a>")
    == ["annual report", "annual report"]
}

// Each link in some well-formed HTML, as its name and its destination.
fn named_links(source: Str) -> List<(Text, Text)> {
  var found = List<(Text, Text)>(), is_open = false
  for token in html.tokens(source) {
    words: Text = match token {
      :text(text) => text
      :start(tag) if tag.name is "img" | "br" | "p" | "li" => " {tag.get("alt") else ""} "
      else => ""
    }

    if is_open { found[found.size - 1].0.add(words) }
    if token is :end("a") { is_open = false }
    if token is :start(tag) and tag.get("href") is some(destination) {
      found.push(("", destination))
      is_open = true
    }
  }

  found.map(((name, destination)) => (name.words().list().join(" "), destination))
}

table Gap   | source: Str {
  nothing   | ""
  space     | " "
  line      | "<br>"
  paragraph | "<br><br>"
  dash      | "<br>- "
}

table Word | source: Str {
  rye      | "rye"
  bold     | "<b>rye</b>"
  picture  | "<img alt=rye>"
}

table Holder | opening: Str           | closing: Str {
  paragraph  | "<p>"                  | "</p>"
  quotation  | "<blockquote>"         | "</blockquote>"
  item       | "<ul><li>"             | "</li></ul>"
  caption    | "<figure><figcaption>" | "</figcaption></figure>"
  loose      | ""                     | "<hr>"
}

data DrawnLink { before: Gap, first: Word, second: (Gap, Word)?, is_elsewhere: Bool, has_id: Bool }

data Passage { holder: Holder, links: List<DrawnLink> } where links.size <= 3

fn source_of(passages: [Passage]) -> Text {
  var source = ""
  for Passage { holder, links: drawn } in passages {
    source.add("{holder.opening}So")
    for link in drawn {
      id: Text = if link.has_id { " id=a{source.size}" } else { "" }
      source.add("{link.before.source}<a href=/{link.is_elsewhere}{id}>{link.first.source}")
      if link.second is some((gap, word)) { source.add("{gap.source}{word.source}") }
      source.add("</a>")
    }

    source.add(holder.closing)
  }

  source
}

test "Clean has just the links that the page finds, and twins in either export are flagged" (
  passages: List<Passage>,
  typed_in: u8?,
  is_repaired: Bool,
) {
  set_time_limit(3m)
  var draft = opened("<p>Links.</p>{source_of(passages.first_items(3))}")
  if typed_in is some(line) {
    draft.select(caret(Int(line) % draft.blocks.size, 0))
    press(edit draft, "x ")
  }

  if is_repaired { mending.repair_all(edit draft, 0) }
  checked = links.check(draft.blocks)
  clean = named_links(writing.to_html(draft.blocks))
  expect clean == checked.map(it => (it.link.text.words().list().join(" "), it.link.destination))

  for found in [clean, named_links(text_of(draft))] {
    for (name, destination) in found {
      if not found.any(it => it.0 == name and it.1 != destination) { continue }

      // The note on a link that's round several paragraphs is on the first.
      expect checked.any(
        it => it.rival is not none
          and it.link.destination == destination
          and name.starts_with(it.link.text.words().list().join(" "))
      )
    }
  }
}
