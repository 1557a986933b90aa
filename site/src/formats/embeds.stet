// Lifts pictures, tables and the like out of HTML, so that they can be put back untouched.
import html { Tag, Tokenizer }
import html/appearance { StyleSheet }
import ./context { is_block_tag, is_empty_element, is_heading_tag }
import ./hiding { Hiding }
import ./picture_tags { is_marked_decoration }
import ./readings
import ../rules/characters { is_all_space }
import ../rules/post { Embed, EmbeddedLevel, EmbeddedLink, EmbedKind }

pub table kind_of(tag: Str) -> EmbedKind? {
  "img" or "svg" => :picture
  "table"        => :grid
  "pre"          => :listing
  "iframe" or "video" or "audio" or "object" or "embed" or "math" or "map" => :media
  "hr"           => :divider
  else           => none
}

// `comment` is as it was written. WordPress lets the mark have words after "more".
pub fn is_more(comment: Str) -> Bool {
  inside = comment.strip_prefix("<!--")?.strip_suffix("-->") else return false
  inside.trim().equals_no_case_ascii("more") or inside.starts_with("more ")
}

// Moves past the end of the element that `tag` has just opened. Returns how many end tags it lacks.
pub fn skip_element(edit tokens: Tokenizer, tag: Tag) -> Int {
  var depth = if is_empty_element(tag) { 0 } else { 1 }
  while depth > 0 and tokens.next() is some(token) {
    match token {
      :start(inner) if inner.name == tag.name and not is_empty_element(inner) => depth += 1
      :end(name) if name == tag.name => depth -= 1
      else => {}
    }
  }

  depth
}

// A browser ends a <p> at a table or the like, and at one in a player's fallback.
pub fn ends_paragraph(embed: Embed) -> Bool {
  embed.kind.has_own_line()
    or embed.kind != :picture and html.tokens(embed.source).any(token => {
      token is :start(tag) and (is_block_tag(tag.name) or kind_of(tag.name)?.has_own_line() == true)
    })
}

fn destination_of(link: Tag) -> Str? {
  link.get(if link.foreign and link.get("href") is none { "xlink:href" } else { "href" })
}

// What a link with no words is called.
pub fn label_of(link: Tag) -> Text {
  alt = if link.name == "area" { link.get("alt") } else { none }
  squeezed(link.get("aria-label") else alt else "")
}

fn squeezed(text: Str) -> Text { text.words().list().join(" ") }

fn set_apart(description: Str) -> Text {
  if description.is_empty() { "" } else { " {description} " }
}

// A link's words are read as they would be outside the embed, or its twin there would be missed.
pub fn read(kind: EmbedKind, tag: Tag, source: Str, sheet: StyleSheet) -> Embed {
  var text = "", links = List<EmbeddedLink>(), is_in_link = false, tokens = html.tokenizer(source)
  var in_link = Hiding(), last_heading: EmbeddedLevel? = none, labels = List<Text>()
  var is_in_reading = false
  loop {
    start = tokens.position
    token = tokens.next() else break
    if token is :end("a") or token is :start(inner) and inner.name is "a" | "tr" | "td" | "th" {
      is_in_link = false
    }

    if token is :start(Tag { name, .. }) | :end(name) and readings.ends_reading(name) {
      is_in_reading = token is :start(_) and name is "rt" | "rp"
    }

    is_in_text_link = is_in_link and kind != :picture
    if is_in_text_link and in_link.hides(token, sheet) { continue }
    words: Text = match token {
      :text(piece) if not is_in_reading => piece
      :start(inner)
          if (is_in_text_link or kind == :picture) and inner.name is "style" | "script" => {
        _ = skip_element(edit tokens, inner)
        continue
      }
      :start(inner) if is_in_text_link and kind_of(inner.name) == :picture => {
        _ = skip_element(edit tokens, inner)
        set_apart(read(:picture, inner, source[start..tokens.position], sheet).description)
      }
      :start(inner) if inner.name == "img" => set_apart(inner.get("alt") else "")
      :start(inner) if inner.name == "br" or is_block_tag(inner.name) => " "
      :end(name) if is_block_tag(name) => " "
      else => ""
    }

    if token is :start(inner) and is_heading_tag(inner.name) {
      last_heading = EmbeddedLevel.of(Int(inner.name[1] - '0'))
    }

    text.add(words)
    if is_in_link and edit links.last() is some(link) { link.text.add(words) }
    if token is :start(inner)
        and inner.name is "a" | "area"
        and destination_of(inner) is some(destination) {
      links.push(EmbeddedLink { text: "", destination })
      labels.push(label_of(inner))
      (is_in_link, in_link) = (inner.name == "a", Hiding())
    }
  }

  for at, label in labels {
    links[at].text = if is_all_space(links[at].text) { label } else { squeezed(links[at].text) }
  }

  label: Text = if kind == :bare_link {
    label_of(tag)
  } else if tag.name == "svg" and tag.get("aria-hidden") == "true" {
    ""
  } else {
    tag.get("alt") else tag.get("aria-label") else tag.get("title") else text
  }

  Embed {
    kind,
    description: squeezed(label),
    source,
    links,
    last_heading,
    is_decoration: is_marked_decoration(tag),
  }
}
