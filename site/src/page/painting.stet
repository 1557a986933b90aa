// Makes the elements of the editable text. A view can't, because the browser may change them.
// Each block is one element, which holds one <span> for each run of its letters.
import browser
import ../formats/writing { tags_for }
import ../rules/findings { LinkFlag, Offer }
import ../rules/outline
import ../rules/post { Block, Run, Span, runs_of }

// All that decides how a block is drawn.
pub data Line { block: Block, level: Int, is_offered: Bool = false, flagged: List<Span> = [] }

pub fn lines_of(blocks: [Block], offers: [Offer], flags: [LinkFlag]) -> List<Line> {
  levels = outline.levels_while_editing(blocks)
  var lines = List.filled_by(blocks.size, i => Line { block: blocks[i], level: levels[i] })
  for offer in offers {
    for edit line in lines[offer.first..=offer.last] { line.is_offered = true }
  }

  for flag in flags {
    link = flag.checked.link
    for at in link.block..=link.last_block() { lines[at].flagged.push(link.span_in(at)) }
  }

  lines
}

pub fn element_for(line: Line) -> HTMLElement {
  block = line.block
  element = bare_element(line)
  element.style.set_property("--indent", "{block.indent}")
  if block.kind.is_item() { element.class_list.add("item") }
  if block.kind is :numbered(number, counting) {
    element.set_attribute("data-number", counting.label(number))
  }

  if block.follows_break { element.class_list.add("joined") }
  if block.is_caption { element.class_list.add("caption") }
  if line.is_offered { element.class_list.add("offered") }

  var at = 0
  for run in runs_of(block.letters) {
    span = span_for(run)
    if line.flagged.any(it => it.has(at)) { span.class_list.add("flagged") }
    element.append(span)
    at += run.text.char_count()
  }

  // An empty element has no line for the cursor to be on.
  if block.letters.is_empty() { element.append(document.create_element("br")) }
  element
}

fn bare_element(line: Line) -> HTMLElement {
  match (line.block.kind, line.level) {
    (:heading(_), 2) => document.create_element("h2")
    (:heading(_), 3) => document.create_element("h3")
    (:heading(_), 4) => document.create_element("h4")
    (:heading(_), 5) => document.create_element("h5")
    (:heading(_), _) => document.create_element("h6")
    (:quote, _) => document.create_element("blockquote")
    else => document.create_element("p")
  }
}

// A link has no href and a picture has no src here, so nothing that's pasted can load or run.
fn span_for(run: Run) -> HTMLElement {
  span = document.create_element("span")
  span.append(run.text)
  span.class_name = tags_for(run.style).join(" ")
  if run.style.size != :normal {
    span.style.set_property("font-size", "{run.style.size.percent}%")
  }

  if destination_of(run) is some(destination) {
    span.set_attribute("role", "link")
    span.title = destination
  }

  if run.ruby is some(ruby) and ruby.is_first { span.set_attribute("data-reading", ruby.reading) }

  if run.embed is some(embed) {
    span.content_editable = "false"
    span.set_attribute("data-embed", embed.label())
    span.set_attribute("data-description", embed.description)
  }

  span
}

fn destination_of(run: Run) -> Text? {
  if run.embed is some(embed) and embed.kind == :bare_link {
    embed.links.first()?.destination
  } else {
    run.link?.destination
  }
}
