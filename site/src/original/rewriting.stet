// Writes a changed or new piece as Clean would, but with its class, language, direction and
// alignment. What the elements round it say already isn't said again.
import html { Tag }
import html/appearance { StyleSheet }
import html/css_syntax
import ../formats/context { Context, is_heading_tag }
import ../formats/markup
import ../formats/writing { OwnAttributes }
import ../rules/post { Attribute, Block, Span }
import ./pieces { Original }
import ./placing { ExportLine }

const semicolon = ascii_set(";")

// `around` has the elements that it's written in, from the outermost.
pub fn written(lines: [ExportLine], original: Original, around: [Tag]) -> Text {
  kept = kept_for(lines, original, around)
  blocks = fitted(lines, kept, original, around)
  lang = lang_in(around)
  if blocks is [only] and only.kind is :heading(_) and not only.is_blank() {
    return writing.to_heading(only, lines[0].level, kept[0].line, lang)
  }

  writing.to_piece(blocks, kept, lang)
}

// The lines of one paragraph, with no element of their own.
pub fn written_bare(lines: [ExportLine], original: Original, around: [Tag]) -> Text {
  blocks = fitted(lines, List.filled(lines.size, OwnAttributes {}), original, around)
  writing.to_bare_lines(blocks, lang_in(around))
}

pub fn written_caption(
  lines: [ExportLine],
  chunks: [Span],
  original: Original,
  caption: Tag,
  around: [Tag],
) -> Text {
  own = lines[chunks[0].from..chunks[0].to]
  is_bare = chunks.size == 1 and own[0].block.kind == :paragraph and not own[0].block.is_blank()
  var attributes = kept_of(caption)
  if is_bare {
    attributes = merged(attributes, kept_for(own, original, around.list() + [caption])[0].line)
  }

  inside = around.list() + [tag_with(caption.name, attributes)]
  content = if is_bare {
    written_bare(own, original, inside)
  } else {
    chunks.map(it => written(lines[it.from..it.to], original, inside)).join("")
  }

  "<figcaption{markup.written(attributes)}>{content}</figcaption>"
}

fn kept_of(tag: Tag) -> List<Attribute> {
  var kept = tag.attributes
    .filter(it => it.0 is "class" | "lang" | "dir" | "align")
    .map(((name, value)) => Attribute { name, value })
  var layout = css_syntax.split_outside(tag.get("style") else "", semicolon)
    .filter(it => it.cut(':').0.trim().lower_ascii() is "text-align" | "direction")
    .map(it => "{it}")
  if tag.name == "center" { layout.insert(0, "text-align: center") }
  if not layout.is_empty() {
    kept.push(Attribute { name: "style", value: layout.join("; ") })
  }

  kept
}

// Classes add up, and otherwise the inner attribute wins.
fn merged(outer: [Attribute], inner: [Attribute]) -> List<Attribute> {
  var all = outer.filter(
    it => it.name == "class" or not inner.any(other => subject_of(other) == subject_of(it))
  )
  for attribute in inner {
    if attribute.name == "class" and edit all.first_where(it => it.name == "class") is some(class) {
      class.value.add(" {attribute.value}")
    } else {
      all.push(attribute)
    }
  }

  all
}

fn subject_of(attribute: Attribute) -> Str {
  if attribute.name == "style" { "align" } else { attribute.name }
}

fn said_by(tags: [Tag]) -> List<Attribute> {
  var all = List<Attribute>()
  for tag in tags { all = merged(all, kept_of(tag)) }
  all
}

// The language, direction and alignment that some elements pass on to what's in them.
pub fn inherited(tags: [Tag]) -> List<Attribute> { said_by(tags).filter(it => it.name != "class") }

fn lang_in(tags: [Tag]) -> Text { tags.filter_map(it => it.get("lang")).last() else "" }

fn tag_with(name: Str, attributes: [Attribute]) -> Tag {
  Tag { name, attributes: attributes.map(it => (it.name, it.value)) }
}

// The elements that a line came in, outside its piece and inside it.
data Path { wrappers: List<Tag> = [], inner: List<Tag> = [] }

fn path_of(line: ExportLine, original: Original) -> Path {
  opened = original.lines[line.from else return Path {}]
  wrappers = original.wrappers_of(opened.piece)
  inner = original.tree.path_to(opened.parent)
    .filter(it => not wrappers.has(it) and original.element(it).is_block())
  Path { wrappers: original.tags_of(wrappers), inner: original.tags_of(inner) }
}

fn kept_for(lines: [ExportLine], original: Original, around: [Tag]) -> List<OwnAttributes> {
  top_indent = lines[0].block.indent
  paths = lines.map(line => path_of(line, original))
  holders = List.filled_by(lines.size, at => {
    block = lines[at].block
    if block.kind == :quote {
      return some(paths[at].inner[try paths[at].inner.find_where(it => it.name == "blockquote")])
    }

    // An item that has been pushed in starts a list that's new.
    if not block.kind.is_item()
        or block.indent > max(top_indent, original.lines[try lines[at].from].block.indent) {
      return none
    }

    some(paths[at].inner[try paths[at].inner.find_last_where(it => it.name is "ul" | "ol")])
  })

  top_holder = holders.filter_map(it => it).first_items(1).list()
  List.filled_by(lines.size, at => {
    inner = paths[at].inner
    start = inner.find_last_where(it => it.name is "ul" | "ol" | "li" | "blockquote") else 0
    own = said_by(inner[start..].filter(it => it.name is "p" | "li" or is_heading_tag(it.name)))

    // A line that has left an element takes along what it got from there.
    var outside = around.list() + top_holder
    if lines[at].block.indent > top_indent and holders[at] is some(nested) { outside.push(nested) }
    given = said_by(outside)
    lost = inherited(paths[at].wrappers + inner).filter(it => not given.has(it))
    OwnAttributes { line: merged(lost, own), holder: holders[at].map(it => kept_of(it)) }
  })
}

// A size or an indent that came from an element which is still there would be doubled.
fn fitted(
  lines: [ExportLine],
  kept: [OwnAttributes],
  original: Original,
  around: [Tag],
) -> List<Block> {
  sheet = StyleSheet()
  var outside = Context {}
  for tag in around { outside = outside.inside(tag, sheet, original.body_pixels) }
  List.filled_by(lines.size, at => {
    var block = lines[at].block
    own = tag_with("p", merged(kept[at].holder else [], kept[at].line))
    size = outside.inside(own, sheet, original.body_pixels).style.size
    for edit letter in block.letters {
      if letter.style.size == size { letter.style.size = :normal }
    }

    if block.kind == :paragraph {
      block.indent = (block.indent - outside.indent).clamp(0, block.indent)
    }

    block
  })
}
