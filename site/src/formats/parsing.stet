// Turns HTML from a blog, a word processor or a web page into blocks. It keeps whatever the author
// did by eye, since that's the evidence for what she meant.
import html
import ./closing
import ./context { is_block_tag }
import ./embeds
import ./parser { from_steps, is_parse_of }
import ../rules/post { Block, Post, Run }
import ./steps { steps_in }

const doctype = "<!doctype"

// The mark tells it from the author's own blocks.
pub const keeper_mark = "data-line-keeper"
pub const line_keeper = "<div {keeper_mark} style='white-space: pre-wrap'>"

// Reads a whole post, in HTML or plain text. An <h1> at the top is its title, unless it has a link
// or a picture, which a title couldn't keep.
pub fn post_from(source: Str) -> Post {
  closed = closing.with_comments_closed(source)
  blocks = if is_html(closed) {
    from_html(as_meant(closed, means_newlines(closed)), parts_loose_text: not is_whole_page(closed))
  } else {
    from_text(source)
  }

  if blocks.first() is some(top) and can_be_title(top) {
    var body = blocks[1..].list()
    if edit body.first() is some(first) { first.anchors = top.anchors + first.anchors }
    return Post { title: top.text(), blocks: body }
  }

  Post { blocks }
}

pub fn can_be_title(block: Block) -> Bool {
  block.kind == :heading(1) and block.letters.all(it => it.link is none and it.embed is none)
}

// In any other HTML, the newlines of loose text are meant. That's text outside every block.
pub fn is_whole_page(source: Str) -> Bool {
  var tokens = html.tokenizer(source)
  loop {
    match tokens.next() else return false {
      :comment(text) => if text.lower_ascii().starts_with("doctype") { return true }
      :text(text) => if not text.is_blank() { return false }
      :start(tag) => return tag.name is "html" | "head" | "body"
      :end(_) => return false
    }
  }
}

// WordPress's classic editor leaves out nearly every <p> and <br>, and means its newlines instead,
// even inside a quotation or the like.
pub fn means_newlines(source: Str) -> Bool {
  tags = html.tokens(source).count(token => token is :start(tag) and tag.name is "p" | "div" | "br")
  blank_lines = source.trim().lines().count(line => line.is_blank())
  has_doctype = source.trim().first_bytes(doctype.size).equals_no_case_ascii(doctype)
  not has_doctype and tags * 4 <= blank_lines
}

pub fn as_meant(source: Str, keeps_lines: Bool) -> Text {
  if keeps_lines { "{line_keeper}{source.replace("\r", "")}" } else { source }
}

// Plain text can have something like a tag in it, such as "<ann@example.com>".
pub fn is_html(source: Str) -> Bool {
  html.tokens(source).any(token => {
    match token {
      :start(tag) => is_block_tag(tag.name) or html.is_void(tag.name) or tag.get("href") is not none
      :end(_) => true
      :comment(text) => embeds.is_more("<!--{text}-->")
      :text(_) => false
    }
  })
}

// A browser copies a link with the whole look of its page, and no handler from there should get to
// the author's blog.
pub fn from_pasted(source: Str) -> List<Block> {
  var blocks = from_html(source)
  for edit block in blocks {
    for edit letter in block.letters {
      if edit letter.link is some(link) {
        link.attributes.retain(it => it.name != "style" and not it.name.starts_with("on"))
      }
    }
  }

  blocks
}

pub fn from_text(text: Str) -> List<Block> {
  lines = text.lines().map(line => Block { letters: Run { text: line }.letters() })
  lines.filter(block => not block.is_blank())
}

pub fn from_html(source: Str, parts_loose_text: Bool = false) -> List<Block> {
  claim if steps_in(source) returns steps { is_parse_of(steps, result) }

  from_steps(steps_in(source), parts_loose_text).blocks
}
