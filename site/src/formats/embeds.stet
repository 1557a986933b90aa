// Lifts pictures, tables and the like out of HTML, so that they can be put back untouched.
import html { Tag, Tokenizer }
import ../rules/post { Embed, EmbeddedLink, EmbedKind }

pub table kind_of(tag: Str) -> EmbedKind? {
  "img" or "svg" => :picture
  "table"        => :grid
  "pre"          => :listing
  "iframe" or "video" or "audio" or "object" or "embed" or "math" => :media
  "hr"           => :divider
  else           => none
}

// Moves past the end of the element that `tag` has just opened.
pub fn skip_element(edit tokens: Tokenizer, tag: Tag) {
  var depth = if is_empty_element(tag) { 0 } else { 1 }
  while depth > 0 and tokens.next() is some(token) {
    match token {
      :start(inner) if inner.name == tag.name and not is_empty_element(inner) => depth += 1
      :end(name) if name == tag.name => depth -= 1
      else => {}
    }
  }
}

pub fn is_empty_element(tag: Tag) -> Bool {
  html.is_void(tag.name) or tag.is_self_closing and (tag.foreign or tag.name is "svg" | "math")
}

pub fn read(kind: EmbedKind, tag: Tag, source: Str) -> Embed {
  var text = "", links = List<EmbeddedLink>(), is_in_link = false
  for token in html.tokens(source) {
    words = match token {
      :text(piece) => piece
      :start(inner) if inner.name == "img" => inner.get("alt") else ""
      :start(inner) if inner.name is "td" | "th" | "br" | "p" => " "
      else => ""
    }

    text.add(words)
    if is_in_link and edit links.last() is some(link) { link.text.add(words) }
    if token is :end("a") { is_in_link = false }
    if token is :start(inner) and inner.name == "a" and inner.get("href") is some(destination) {
      links.push(EmbeddedLink { text: "", destination })
      is_in_link = true
    }
  }

  label = tag.get("alt") else tag.get("aria-label") else tag.get("title") else text
  Embed { kind, description: label.words().list().join(" "), source, links }
}
