// Writes blocks as the HTML that the author takes back to her blog. It's plain Text and not Html,
// which would rewrite any destination that it didn't recognize. The page never draws it.
import ./markup { Markup, escaped }
import ../rules/post { Block, Letter, Post, Run, Style, runs_of }
import ../rules/structure { Item, Part }

pub fn to_html(blocks: [Block]) -> Text {
  var out = Markup()
  for at, part in structure.parts_of(blocks) {
    if at > 0 { out.new_line() }
    write_part(edit out, blocks, part)
  }

  out.text
}

// Some words from one line keep the spaces at their ends, which HTML would otherwise drop.
pub fn to_fragment(blocks: [Block]) -> Text {
  [line] = blocks else return to_html(blocks)
  var out = Markup()
  out.open_with("span", "style", "white-space: pre-wrap")
  write_letters(edit out, line.letters)
  out.close("span")
  out.text
}

pub fn to_document(post: Post) -> Text {
  title = escaped(post.title)
  heading: Text = if post.title.is_blank() { "" } else { "<h1>{title}</h1>\n" }
  "<!doctype html>\n<meta charset=\"utf-8\">\n<title>{title}</title>\n{heading}{to_html(post.blocks)}\n"
}

fn write_part(edit out: Markup, blocks: [Block], part: Part) {
  match part {
    :paragraph(lines) => write_paragraph(edit out, blocks, lines)
    :heading(block, level) => write_heading(edit out, blocks[block], level)
    :quotation(paragraphs) => write_quotation(edit out, blocks, paragraphs)
    :list(items) => write_list(edit out, blocks, items, 0)
  }
}

fn write_heading(edit out: Markup, block: Block, level: Int) {
  tag = "h{level}"
  out.open(tag)
  write_line(edit out, block)
  out.close(tag)
}

fn write_quotation(edit out: Markup, blocks: [Block], paragraphs: [List<Int>]) {
  out.open("blockquote")
  for lines in paragraphs {
    out.new_line(margin: 2)
    write_paragraph(edit out, blocks, lines)
  }

  out.new_line()
  out.close("blockquote")
}

fn write_paragraph(edit out: Markup, blocks: [Block], lines: [Int]) {
  // HTML doesn't allow a table or the like inside a <p>.
  tag = if lines.any(line => has_block_embed(blocks[line])) { "div" } else { "p" }
  indent = blocks[lines[0]].indent
  if tag == "p" and indent > 0 {
    out.open_with(tag, "style", "margin-left: {indent * 2}em")
  } else {
    out.open(tag)
  }

  for at, line in lines {
    if at > 0 { out.open("br") }
    write_line(edit out, blocks[line])
  }

  out.close(tag)
}

fn has_block_embed(block: Block) -> Bool {
  block.letters.any(it => it.embed is some(embed) and embed.kind != :picture)
}

fn write_list(edit out: Markup, blocks: [Block], items: [Item], margin: Int) {
  kind = blocks[items[0].block].kind
  tag = if kind == :bullet { "ul" } else { "ol" }
  if kind is :numbered(number) and number != 1 {
    out.open_with(tag, "start", "{number}")
  } else {
    out.open(tag)
  }

  for item in items { write_item(edit out, blocks, item, margin + 2) }
  out.new_line(margin: margin)
  out.close(tag)
}

fn write_item(edit out: Markup, blocks: [Block], item: Item, margin: Int) {
  out.new_line(margin: margin)
  out.open("li")
  write_line(edit out, blocks[item.block])
  for inner in item.sublists {
    out.new_line(margin: margin + 2)
    write_list(edit out, blocks, inner, margin + 2)
  }

  if not item.sublists.is_empty() { out.new_line(margin: margin) }
  out.close("li")
}

fn write_line(edit out: Markup, block: Block) {
  for anchor in block.anchors {
    out.open_with("span", "id", anchor)
    out.close("span")
  }

  write_letters(edit out, block.letters)
}

fn write_letters(edit out: Markup, letters: [Letter]) {
  for stretch in letters.chunks_by(letter => letter.link) { write_stretch(edit out, stretch) }
}

// A link stays one link, however many styles are in it.
fn write_stretch(edit out: Markup, letters: [Letter]) {
  link = letters[0].link
  if link is some(destination) { out.open_with("a", "href", destination) }
  for run in runs_of(letters) { write_run(edit out, run) }
  if link is not none { out.close("a") }
}

fn write_run(edit out: Markup, run: Run) {
  if run.embed is some(embed) { return out.add_embed(embed) }
  (size, tags) = (run.style.size, tags_for(run.style))
  if size != :normal { out.open_with("span", "style", "font-size: {size.percent}%") }
  for tag in reverse tags { out.open(tag) }
  out.add_words(run.text)
  for tag in tags { out.close(tag) }
  if size != :normal { out.close("span") }
}

pub fn tags_for(style: Style) -> List<Text> {
  tags = [
    ("code", style.is_code),
    ("sup", style.position == :raised),
    ("sub", style.position == :lowered),
    ("s", style.is_struck),
    ("u", style.is_underlined),
    ("em", style.is_italic),
    ("strong", style.is_bold),
  ]
  tags.filter(it => it.1).map(it => "{it.0}")
}
