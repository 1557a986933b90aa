// Writes blocks as the HTML that the author takes back to her blog. It's plain Text and not Html,
// which would rewrite any destination that it didn't recognize. The page never draws it.
import ../rules/post { Block, Letter, Post, Run, Style, runs_of }
import ../rules/structure { Item, Part }

pub fn to_html(blocks: [Block]) -> Text {
  structure.parts_of(blocks).map(part => part_html(blocks, part)).join("\n")
}

// Some words from one line keep the spaces at their ends, which HTML would otherwise drop.
pub fn to_fragment(blocks: [Block]) -> Text {
  [line] = blocks else return to_html(blocks)
  "<span style=\"white-space: pre-wrap\">{line_html(Block { ..line, anchors: [] })}</span>"
}

pub fn to_document(post: Post) -> Text {
  title = escaped(post.title)
  heading: Text = if post.title.is_blank() { "" } else { "<h1>{title}</h1>\n" }
  "<!doctype html>\n<meta charset=\"utf-8\">\n<title>{title}</title>\n{heading}{to_html(post.blocks)}\n"
}

fn part_html(blocks: [Block], part: Part) -> Text {
  match part {
    :paragraph(lines) => paragraph_html(blocks, lines)
    :heading(block, level) => "<h{level}>{line_html(blocks[block])}</h{level}>"
    :quotation(paragraphs) => {
      inner = paragraphs.map(lines => "  {paragraph_html(blocks, lines)}\n").join("")
      "<blockquote>\n{inner}</blockquote>"
    }
    :list(items) => list_html(blocks, items, "")
  }
}

fn paragraph_html(blocks: [Block], lines: [Int]) -> Text {
  inner = lines.map(line => line_html(blocks[line])).join("<br>")

  // HTML doesn't allow a table or the like inside a <p>.
  if lines.any(
    line => blocks[line].letters.any(it => it.embed is some(embed) and embed.kind != :picture)
  ) {
    return "<div>{inner}</div>"
  }

  indent = blocks[lines[0]].indent
  if indent == 0 {
    "<p>{inner}</p>"
  } else {
    "<p style=\"margin-left: {indent * 2}em\">{inner}</p>"
  }
}

fn list_html(blocks: [Block], items: [Item], margin: Str) -> Text {
  kind = blocks[items[0].block].kind
  tag = if kind == :bullet { "ul" } else { "ol" }
  start: Text = if kind is :numbered(number) and number != 1 { " start=\"{number}\"" } else { "" }

  var out = "{margin}<{tag}{start}>\n"
  for item in items {
    out.add("{margin}  <li>{line_html(blocks[item.block])}")
    for inner in item.sublists { out.add("\n{list_html(blocks, inner, "{margin}    ")}") }
    out.add(if item.sublists.is_empty() { "</li>\n" } else { "\n{margin}  </li>\n" })
  }

  "{out}{margin}</{tag}>"
}

fn line_html(block: Block) -> Text {
  anchors = block.anchors.map(name => "<span id=\"{escaped(name)}\"></span>")
  stretches = block.letters.chunks_by(letter => letter.link).map(it => stretch_html(it))
  (anchors + stretches).join("")
}

// A link stays one link, however many styles are in it.
fn stretch_html(letters: [Letter]) -> Text {
  inner = runs_of(letters).map(run_html).join("")
  destination = letters[0].link else return inner
  "<a href=\"{escaped(destination)}\">{inner}</a>"
}

fn run_html(run: Run) -> Text {
  if run.embed is some(embed) { return embed.source }
  var out = escaped(run.text)
  for tag in tags_for(run.style) { out = "<{tag}>{out}</{tag}>" }
  if run.style.size == :normal { return out }
  "<span style=\"font-size: {run.style.size.percent}%\">{out}</span>"
}

pub fn tags_for(style: Style) -> List<Text> {
  tags = [
    ("code", style.is_code),
    ("sup", style.position == :raised),
    ("sub", style.position == :lowered),
    ("s", style.is_struck),
    ("u", style.is_underlined),
    ("em", style.is_italic),
    ("strong", style.is_bold),
  ]
  tags.filter(it => it.1).map(it => "{it.0}")
}

fn escaped(text: Str) -> Text {
  var out = ""
  out.add_html_escaped(text)
  out
}
