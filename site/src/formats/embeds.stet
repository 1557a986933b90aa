// Lifts pictures, tables and the like out of HTML, so that they can be put back untouched.
import html { Tag, Token, Tokenizer }
import html/appearance { StyleSheet }
import ./context { is_block_tag, is_empty_element, is_heading_tag }
import ./hiding { Hiding }
import ./picture_tags { is_marked_decoration }
import ./readings
import ../rules/characters { is_all_space }
import ../rules/post { Embed, EmbeddedLevel, EmbeddedLink, EmbedKind }

pub table kind_of(tag: Str) -> EmbedKind? {
  "img" or "svg" => :picture
  "table"        => :grid
  "pre"          => :listing
  "iframe" or "video" or "audio" or "object" or "embed" or "math" or "map" => :media
  "hr"           => :divider
  else           => none
}

// `comment` is as it was written. WordPress lets the mark have words after "more".
pub fn is_more(comment: Str) -> Bool {
  inside = comment.strip_prefix("<!--")?.strip_suffix("-->") else return false
  inside.trim().equals_no_case_ascii("more") or inside.starts_with("more ")
}

// Moves past the end of the element that `tag` has just opened. Returns how many end tags it lacks.
pub fn skip_element(edit tokens: Tokenizer, tag: Tag) -> Int {
  var depth = if is_empty_element(tag) { 0 } else { 1 }
  while depth > 0 and tokens.next() is some(token) {
    match token {
      :start(inner) if inner.name == tag.name and not is_empty_element(inner) => depth += 1
      :end(name) if name == tag.name => depth -= 1
      else => {}
    }
  }

  depth
}

// A browser ends a <p> at a table or the like, and at one in a player's fallback.
pub fn ends_paragraph(embed: Embed) -> Bool {
  embed.kind.has_own_line()
    or embed.kind != :picture and html.tokens(embed.source).any(token => {
      token is :start(tag) and (is_block_tag(tag.name) or kind_of(tag.name)?.has_own_line() == true)
    })
}

fn destination_of(link: Tag) -> Str? {
  link.get(if link.foreign and link.get("href") is none { "xlink:href" } else { "href" })
}

// What a link with no words is called.
pub fn label_of(link: Tag) -> Text {
  alt = if link.name == "area" { link.get("alt") } else { none }
  squeezed(link.get("aria-label") else alt else "")
}

fn squeezed(text: Str) -> Text { text.words().list().join(" ") }

fn set_apart(description: Str) -> Text {
  if description.is_empty() { "" } else { " {description} " }
}

pub fn read(kind: EmbedKind, tag: Tag, source: Str, sheet: StyleSheet) -> Embed {
  finds = finds_in(source, kind, sheet)
  Embed {
    kind,
    description: description_of(kind, tag, finds),
    source,
    links: links_in(finds),
    last_heading: last_heading_in(finds),
    is_decoration: is_marked_decoration(tag),
  }
}

// What's of use in an embed's HTML. A link's words are those that come before the next link or end.
type Find = words(Text) | link(destination: Text, label: Text) | link_end | heading(EmbeddedLevel)

// A link's words are found as they would be outside the embed, or its twin there would be missed.
fn finds_in(source: Str, kind: EmbedKind, sheet: StyleSheet) -> List<Find> {
  var finds = List<Find>(), tokens = html.tokenizer(source), is_in_reading = false

  // In a link, this follows what's hidden there.
  var in_link: Hiding? = none
  loop {
    start = tokens.position
    token = tokens.next() else return finds
    if ends_link(token) and in_link.take() is not none { finds.push(:link_end) }
    is_in_reading = readings.is_in_reading_after(token, is_in_reading)
    if kind != :picture and edit in_link is some(hidden) and hidden.hides(token, sheet) { continue }
    is_in_text_link = kind != :picture and in_link is not none
    match token {
      :text(text) if not is_in_reading => finds.push(:words(text))
      :start(tag) if (is_in_text_link or kind == :picture) and tag.name is "style" | "script" =>
        _ = skip_element(edit tokens, tag)
      :start(tag) if is_in_text_link and kind_of(tag.name) == :picture => {
        _ = skip_element(edit tokens, tag)
        picture = read(:picture, tag, source[start..tokens.position], sheet)
        finds.push(:words(set_apart(picture.description)))
      }
      :start(tag) if tag.name is "a" | "area" and destination_of(tag) is some(destination) => {
        finds.push(:link(destination, label_of(tag)))
        if tag.name == "area" { finds.push(:link_end) }
        in_link = if tag.name == "a" { Hiding() } else { none }
      }
      :start(tag) if tag.name == "img" => finds.push(:words(set_apart(tag.get("alt") else "")))
      :start(tag) if level_of(tag) is some(level) => finds.extend([:words(" "), :heading(level)])
      :start(tag) if tag.name == "br" or is_block_tag(tag.name) => finds.push(:words(" "))
      :end(name) if is_block_tag(name) => finds.push(:words(" "))
      else => {}
    }
  }
}

// A link that's left open ends with its cell.
fn ends_link(token: Token) -> Bool {
  token is :end("a") or token is :start(tag) and tag.name is "a" | "tr" | "td" | "th"
}

fn level_of(tag: Tag) -> EmbeddedLevel? {
  if is_heading_tag(tag.name) { EmbeddedLevel.of(Int(tag.name[1] - '0')) } else { none }
}

fn words_in(finds: [Find]) -> Text {
  var text = ""
  for find in finds {
    if find is :words(words) { text.add(words) }
  }

  text
}

fn description_of(kind: EmbedKind, tag: Tag, finds: [Find]) -> Text {
  if kind == :bare_link { return label_of(tag) }
  if tag.name == "svg" and tag.get("aria-hidden") == "true" { return "" }
  given = tag.get("alt") else tag.get("aria-label") else tag.get("title")
  if given is some(label) { squeezed(label) } else { squeezed(words_in(finds)) }
}

fn links_in(finds: [Find]) -> List<EmbeddedLink> {
  var links = List<EmbeddedLink>()
  for at, find in finds {
    :link(destination, label) = find else continue
    rest = finds[at + 1..]
    words = words_in(rest[..rest.find_where(it => it is :link(_, _) | :link_end) else rest.size])
    links.push(EmbeddedLink {
      text: if is_all_space(words) { label } else { squeezed(words) },
      destination,
    })
  }

  links
}

fn last_heading_in(finds: [Find]) -> EmbeddedLevel? {
  if finds.last_where(it => it is :heading(_)) is some(:heading(level)) { level } else { none }
}
