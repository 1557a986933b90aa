// Whatever is opened and done to it, both exports say the same, and the rest comes back as it came.
import ../editing/deleting
import ../editing/describing
import ../editing/draft { Draft }
import ../editing/formatting
import ../editing/helpers as editing { press }
import ../editing/inserting
import ../editing/mending
import ../editing/selection { Point, Selection }
import ../editing/splitting
import ../formats/writing
import ../helpers as shared { parsed_post }
import ../rules/links
import ../rules/outline
import ../rules/post { Block, plainly_numbered }
import ./helpers { Part, source_of, text_of }
import ./origins
import ./pieces { Original }

type Deed =
  | type_word
  | enter
  | line_break
  | backspace
  | repair
  | heading
  | item
  | quote
  | paragraph
  | indent
  | link
  | unlink
  | cut
  | paste
  | retitle
  | describe
  | call_decoration

data Act { deed: Deed, line: u8, offset: u8, more_lines: u8?, is_at_end: Bool }

fn draft_after(source: Str, acts: [Act]) -> Draft {
  var draft = Draft.of(origins.open_post(source)), cut = List<Block>()
  for act in acts {
    line = Int(act.line) % draft.blocks.size
    anchor = Point { block: line, offset: if act.is_at_end { 99 } else { act.offset % 3 } }
    focus = if act.more_lines is some(more) {
      Point { block: line + more % 3, offset: 99 }
    } else {
      anchor
    }

    draft.select(Selection { anchor, focus })
    match act.deed {
      :type_word => press(edit draft, "x")
      :enter => press(edit draft, "\ny")
      :line_break => splitting.split(edit draft, is_line_break: true)
      :backspace => press(edit draft, "⌫")
      :repair => mending.repair_all(edit draft, 0)
      :heading => formatting.set_heading(edit draft, 2 + act.offset % 2)
      :item =>
        formatting.set_kind(edit draft, if act.is_at_end { :bullet } else { plainly_numbered(1) })
      :quote => formatting.set_kind(edit draft, :quote)
      :paragraph => formatting.set_kind(edit draft, :paragraph)
      :indent => formatting.indent(edit draft, 1)
      :link => formatting.set_link(edit draft, "/new")
      :unlink => formatting.set_link(edit draft, none)
      :cut => {
        cut = origins.as_pasted(draft.selected(), true)
        deleting.delete_selection(edit draft)
      }
      :paste => inserting.insert(edit draft, cut)
      :retitle => draft.title = "T".repeat(act.offset % 2)
      :describe | :call_decoration => {
        offset =
          draft.blocks[line].letters.find_where(it => it.embed?.kind == :picture) else continue
        alt = if act.deed == :describe { `<b>"&amp;` } else { "" }
        describing.set_alt(edit draft, Point { block: line, offset }, alt)
      }
    }
  }

  draft
}

// Each word of the body that Open finds, with its destinations and the level that its tag gives it.
fn body_of(html: Str) -> List<Text> {
  parsed_post(html).blocks.flat_map(block => {
    level = if block.kind is :heading(rank) { rank } else { 0 }
    letters = block.letters.filter(it => it.embed?.kind is not some(:more | :bare_link))
    words = letters.split_where(it => it.is_space()).filter(it => not it.is_empty())
    words.map(
      word => "h{level} " + word.map(it => "{it.char}{it.link?.destination else ""}").join("")
    )
  })
}

// These include the links that have no words.
fn destinations(html: Str) -> List<Text> {
  Set.of(links.check(parsed_post(html).blocks).map(it => it.link.destination)).keys().sorted()
}

fn descriptions(blocks: [Block]) -> List<Text> {
  blocks.flat_map(block => block.pictures()).map(it => it.description)
}

test "opening either export gives the same words, destinations, levels and descriptions" (
  parts: List<Part>,
  acts: List<Act>,
) {
  set_time_limit(3m)
  draft = draft_after("{source_of(parts)}<p>End.</p>", acts)
  (own, clean) = (text_of(draft), writing.to_document(draft.post()))
  expect body_of(own) == body_of(clean) and destinations(own) == destinations(clean)
  for html in [own, clean] {
    expect descriptions(parsed_post(html).blocks) == descriptions(draft.blocks)
  }
}

test "describing every picture changes nothing in the export but their tags" (
  parts: List<Part>,
  acts: List<Act>,
) {
  set_time_limit(3m)
  var draft = draft_after(
    "{source_of(parts)}<p>End.</p>",
    acts.filter(it => it.deed is not :describe | :call_decoration),
  )
  var wanted = text_of(draft).replace("<img src=", `<img alt="Bay" src=`)
  for block, line in copy draft.blocks {
    for offset, letter in line.letters {
      if letter.embed is some(embed) and embed.kind == :picture {
        wanted = wanted.replace("alt={embed.description} role=none", `alt="Bay"`)
        describing.set_alt(edit draft, Point { block, offset }, "Bay")
      }
    }
  }

  expect text_of(draft) == wanted
}

test "whatever is done, each script and comment between the pieces comes back" (
  parts: List<Part>,
  acts: List<Act>,
) {
  set_time_limit(3m)
  source = "{source_of(parts)}<p>End.</p>"
  original = Original.of(source)
  var between = "", done = 0
  for piece in original.pieces {
    between.add(source[done..piece.span.from])
    done = piece.span.to
  }

  text = text_of(draft_after(source, acts))
  expect text.count("<!-- note -->") >= between.count("<!-- note -->")
  for rest in between.split_text("<script>")[1..] {
    expect text.contains("<script>{rest.cut('>').0}>")
  }

  expect text.count("<!-- wp:") == text.count("<!-- /wp:")
}

test "with no edit, any HTML whose levels are right comes back character for character" (
  parts: List<Part>,
) {
  source = "{source_of(parts)}<p>End.</p>"
  draft = draft_after(source, [])
  levels = outline.levels(draft.blocks)
  if every at, block in draft.blocks {
    block.kind is not :heading(_) or block.kind == :heading(levels[at])
  } {
    expect text_of(draft) == source
  }
}

// A post of whole elements, so that what should come back can be said without the code's help.
table Whole | source: Str {
  paragraph | "<P id=p@ data-a=b>w@ &amp; <abbr>x</abbr></P >"
  heading   | "<h2 title=t>w@</h2>"
  list      | "<ul>\r\n<li><p>w@</p></li></ul>"
  quotation | "<blockquote cite=/c>w@</blockquote>"
  caption   | "<figcaption id=c@>w@</figcaption>"
}

test "typing in one piece changes no character outside it" (
  wholes: List<(Whole, Bool)>,
  chosen: u8,
) {
  if wholes.is_empty() { return }
  texts = List.filled_by(wholes.size, at => wholes[at].0.source.replace("@", "{at}"))
  wrapped = List.filled_by(wholes.size, at => if wholes[at].1 {
    "<div>\n{texts[at]}<!-- a --></div> "
  } else {
    texts[at]
  })

  at = Int(chosen) % wholes.size
  source = wrapped.join("")
  (before, some(rest)) = source.cut_text(texts[at]) else panic("it's there")
  var draft = draft_after(source, [])
  draft.select(selection.caret(at, 0))
  press(edit draft, "y")
  text = text_of(draft)
  expect text.starts_with(before)
    and text.ends_with(rest)
    and text[before.size..text.size - rest.size].contains("yw{at}")
  press(edit draft, "⌫")
  expect text_of(draft) == source
}
