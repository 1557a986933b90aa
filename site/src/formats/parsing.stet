// Turns HTML from a blog, a word processor or a web page into blocks. It keeps whatever the author
// did by eye, since that's the evidence for what she meant.
import ./newlines { Newlines }
import ./parser { from_steps, is_parse_of }
import ./source { Source }
import ./steps { steps_in }
import ../rules/post { Block, Post, Run }

// Parses a whole post, in HTML or plain text. An <h1> at the top is its title, unless it has a link
// or a picture, which a title couldn't keep.
pub fn post_from(source: Source) -> Post {
  blocks = if source.is_html { from_source(source) } else { from_text(source.text) }
  if blocks.first() is some(top) and can_be_title(top) {
    var body = blocks[1..].list()
    if edit body.first() is some(first) { first.anchors = top.anchors + first.anchors }
    return Post { title: top.text(), blocks: body }
  }

  Post { blocks }
}

pub fn can_be_title(block: Block) -> Bool {
  block.kind == :heading(1) and block.letters.all(it => it.link is none and it.embed is none)
}

pub fn from_source(source: Source) -> List<Block> {
  claim if source.steps() returns steps { is_parse_of(steps, result) }

  from_steps(source.steps(), source.newlines).blocks
}

// This is for HTML that's no whole post, so its newlines are just what they are to a browser.
pub fn from_html(html: Str) -> List<Block> {
  claim if steps_in(html) returns steps { is_parse_of(steps, result) }

  from_steps(steps_in(html), Newlines {}).blocks
}

// A browser copies a link with the whole look of its page, and no handler from there should get to
// the author's blog.
pub fn from_pasted(html: Str) -> List<Block> {
  var blocks = from_html(html)
  for edit block in blocks {
    for edit letter in block.letters {
      if edit letter.link is some(link) {
        link.attributes.retain(it => it.name != "style" and not it.name.starts_with("on"))
      }
    }
  }

  blocks
}

pub fn from_text(text: Str) -> List<Block> {
  lines = text.lines().map(line => Block { letters: Run { text: line }.letters() })
  lines.filter(block => not block.is_blank())
}
