// Closes the links and comments that are left open inside something sealed. They'd take in whatever
// is exported after it.
import html { Tag }
import ./context { is_empty_element }
import ./embeds

// This goes over a whole post, since a comment that's left open hides where its element ends.
pub fn with_comments_closed(source: Str) -> Text {
  var done = "", rest = source, tokens = html.tokenizer(rest), open = List<Text>()
  loop {
    start = tokens.position

    // A tag that's cut off by the end would swallow the end tags that are added.
    token = tokens.next() else return done + if open.is_empty() { rest } else { rest[..start] }
    match token {
      :start(tag) if is_empty_element(tag) => {}
      :start(tag) if embeds.kind_of(tag.name) is not none or tag.name == "a" => open.push(tag.name)
      :end(name) => if open.find_last_where(it => it == name) is some(at) { open.remove(at) }
      :comment(_) if not open.is_empty() => {
        comment = rest[start..tokens.position]
        size = size_if_left_open(comment, open) else continue
        done.add(rest[..start + size] + closer_for(comment))
        rest = rest[start + size..]
        tokens = html.tokenizer(rest)
      }
      else => {}
    }
  }
}

// A browser also takes the likes of "<?php" for a comment.
fn closer_for(comment: Str) -> Str {
  if comment.starts_with("<!--") { "-->" } else { ">" }
}

// A comment was left open if it never ends, or if it runs past the end tag of an element round it
// and only ends with a later comment. It should have stopped at that tag.
fn size_if_left_open(comment: Str, open: [Text]) -> Int? {
  end_tag = open.filter_map(name => end_tag_in(comment, name)).min()
  if not comment.ends_with(closer_for(comment)) and not comment.ends_with("--!>") {
    return end_tag else comment.size
  }

  if end_tag is some(at) and comment[at..].contains("<!--") { at } else { none }
}

// Where an element round a comment would end, if the comment's text were HTML.
fn end_tag_in(comment: Str, name: Str) -> Int? {
  text = comment.replace("<!--", "    ")
  var tokens = html.tokenizer(text)
  if embeds.skip_element(edit tokens, Tag { name }) > 0 { return none }
  text[..tokens.position].find_last('<')
}

// `element` runs from its start tag to its end tag.
pub fn with_links_closed(element: Str) -> Text {
  // A link in a table's cell ends with the cell. One between cells can only be closed afterward.
  if element.lower_ascii().starts_with("<table") { return element + link_endings(element) }
  end = element.find_last('<') else return element
  if not element[end..].starts_with("</") { return element }
  element[..end] + link_endings(element[..end]) + element[end..]
}

pub fn leaves_link_open(element: Str) -> Bool { not link_endings(element).is_empty() }

// A part of some HTML that a link can't be ended from outside, or end the links outside of.
data Scope { name: Text, has_link: Bool = false }

// The end tags that would leave no link open after some HTML.
fn link_endings(source: Str) -> Text {
  var scopes: List<Scope> = [Scope { name: "" }]
  for token in html.tokens(source) {
    match token {
      :start(tag) if is_empty_element(tag) => {}
      :start(tag) if tag.name == "a" and tag.foreign =>
        scopes.push(Scope { name: "a", has_link: true })
      :start(tag) if tag.name == "a" => scopes[holder(scopes)].has_link = true
      :end("a") if scopes.last()?.name != "a" => scopes[holder(scopes)].has_link = false
      :start(tag) if tag.name is "table" | "object" | "template" | "marquee" =>
        scopes.push(Scope { name: tag.name })
      :start(tag) if tag.name is "td" | "th" | "caption" | "tr" => {
        table_at = scopes.find_last_where(it => it.name == "table") else continue
        scopes.truncate(table_at + 1)
        if tag.name != "tr" { scopes.push(Scope { name: tag.name }) }
      }
      :end(name) => if scopes.find_last_where(it => it.name == name) is some(at) {
        scopes.truncate(at)
      }
      else => {}
    }
  }

  outermost = scopes.find_where(it => it.has_link) else return ""
  inner = scopes[outermost + 1..].reversed().map(scope => "</{scope.name}>")
  inner.join("") + "</a>"
}

// A link that's in a table, but in none of its cells, belongs to what's round the table.
fn holder(scopes: [Scope]) -> Int {
  scopes.find_last_where(it => it.name is not "table" | "a")
    else panic("the outermost scope has no name")
}
