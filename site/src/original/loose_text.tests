// Text that's outside every block, as WordPress's classic editor writes it.
import ../editing/mending
import ../formats/parsing
import ../helpers as shared { parsed_post, shore_html }
import ../rules/findings
import ../rules/links
import ./helpers { opened, repaired, text_of }

const classic = """
  We took the ferry from Oban.

  The timetable is <a href="/ferry">here</a>.

  <strong>Where to eat</strong>

  The inn does a good chowder.
  """

// Each paragraph that Open finds, with "/" between its lines.
fn paragraphs(source: Str) -> List<Text> {
  var found = List<Text>()
  for block in parsed_post(source).blocks {
    if block.follows_break and edit found.last() is some(above) {
      above.add("/{block.text()}")
    } else {
      found.push(block.text())
    }
  }

  found
}

test "a classic post keeps its paragraphs beside a centered line or a tweet" {
  last = each(
    `<p style="text-align: center;">The end.</p>`,
    `<div><blockquote class="twitter-tweet"><p>Off today.</p></blockquote></div>`,
  )
  source = "{classic}\n{last}"
  expect paragraphs(source).size == 5 and paragraphs(source)[..4] == paragraphs(classic)
  var draft = opened(source)
  expect findings.offers_in(draft.blocks).map(it => (it.first, it.intent is :heading(_)))
    == [(2, true)]

  mending.accept(edit draft, :flag(findings.flags_in(draft.blocks, links.check(draft.blocks))[0]))
  expect text_of(draft) == source.replace(
    `The timetable is <a href="/ferry">here</a>.`,
    `<p>The <a href="/ferry">timetable</a> is here.</p>`,
  )
  expect paragraphs(text_of(draft)) == paragraphs(source)
}

test "a list that's typed in loose text is repaired, and the paragraphs after it stay as they came" {
  rest = "\n\nWe left.\n" + `<p align="center">The end.</p>`
  expect repaired("Pack these:\n- Tent\n- Stove{rest}")
    == "<p>Pack these:</p>\n<ul>\n  <li>Tent</li>\n  <li>Stove</li>\n</ul>{rest}"
}

test "a newline is still a space in a paragraph, a whole page or a paste" {
  expect paragraphs("{shore_html}<p>It was\n\nlate.</p>")[1..] == ["It was late."]
  page = each("<!DOCTYPE html>", "<!-- saved -->\n<!doctype html>", "<html lang=en>", "<body>")
  expect paragraphs("{page}a\n\nb<p>c") == ["a b", "c"]
  expect parsing.from_pasted("a\n\n<b>b</b>").map(it => it.text()) == ["a b"]
}

test "in a post with hardly any tags, a blank line still parts a quotation's paragraphs" {
  expect paragraphs("a\n\n<blockquote>b\n\nc</blockquote>") == ["a", "b", "c"]
}

test "a stray </div> ends the newlines that are shown in blocks, but not those of loose text" {
  expect paragraphs("<blockquote>a\n\nb</blockquote></div>c\n\nd<blockquote>e\n\nf")
    == ["a", "b", "c", "d", "e f"]
}

test "a byte order mark is a letter only in a post whose newlines are shown" {
  expect paragraphs("\u{feff}<b>a</b>") == ["\u{feff}a"] and paragraphs("\u{feff}<p>a") == ["a"]
}

// What can come between two loose lines, and whether the second starts a paragraph.
table Between     | source: Str    | parts: Bool {
  newline         | "\n"           | false
  windows_newline | "\r\n"         | false
  tag             | "<br>"         | false
  tag_and_newline | "<br /> \n"    | false
  newline_and_tag | "\n<br>\n"     | false
  blank_line      | "\n\n"         | true
  spaced_line     | "\r\n \t\r\n"  | true
  two_tags        | "<br>\n<br>\n" | true
  tag_and_blank   | "<br>\n\n"     | true
}

// Whatever else a post may have. Each is one paragraph.
table Other   | source: Str {
  centered    | "<p style='text-align: center'>x</p>"
  wrapped     | "<div><div><p>x</div></div>"
  stray_end   | "<p>x</p></div>"
  crossed     | "<b><p>x</b></p>"
  heading     | "<h2>x</h3>"
  list        | "<ul><li><li>x</ul>"
  ended_by_hr | "<p><hr>"
}

test "loose text is parted at its newlines whatever else the post has, and mending joins none" (
  rest: List<(Between, Other?)>,
  mended: u8,
) {
  set_time_limit(3m)
  var source = "Ferry <a href=/0>here</a>.", wanted: List<Text> = ["Ferry here."]
  for at, (between, other) in rest {
    if other is some(block) {
      source.add(block.source)
      wanted.push(if block == :ended_by_hr { "\u{fffc}" } else { "x" })
    }

    source.add("{between.source}Ferry <a href=/{at + 1}>here</a>.")
    if between.parts or other is not none {
      wanted.push("Ferry here.")
    } else {
      wanted[wanted.size - 1].add("/Ferry here.")
    }
  }

  expect paragraphs(source) == wanted
  var draft = opened(source)
  flags = findings.flags_in(draft.blocks, links.check(draft.blocks))
  mending.accept(edit draft, :flag(flags[Int(mended) % flags.size]))
  expect paragraphs(text_of(draft)) == wanted
}
