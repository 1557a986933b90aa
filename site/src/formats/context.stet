// What the elements round a piece of HTML text say about it.
import html { Tag }
import html/appearance { StyleSheet }
import ./font_size
import ../rules/counting { Numerals }
import ../rules/post { Attribute, Kind, Link, Style }

pub data Context {
  tag: Text = "",
  kind: Kind = :paragraph,
  style: Style = Style {},
  indent: Int = 0,
  list_depth: Int = 0,
  // On a list, these give its next item's label. One with bullets has no numerals.
  next_number: Int = 1,
  numerals: Numerals? = none,
  counts_down: Bool = false,
  pixels: F64 = font_size.usual_pixels,
  times_body: F64 = 1.0,
  keeps_spaces: Bool = false,
  is_caption: Bool = false,
  lang: Text? = none,
}

// The context inside `tag`. A list's numbers and its items' kinds are left to the caller, which
// counts them.
pub fn Context.inside(self, tag: Tag, sheet: StyleSheet, body_pixels: F64) -> Context {
  claim every level in 1..=6 {
    if tag.name == "h{level}" { result.kind == :heading(level) }
  }

  claim is_heading_tag(tag.name) or tag.name == "blockquote" or result.kind == @kind

  var inner = Context { ..self, tag: tag.name }
  if tag.get("lang") is some(lang) { inner.lang = lang }
  inner.follow_name(tag)
  inner.follow_css(css_of(tag, sheet))
  inner.follow_size(tag, body_pixels)
  if inner.kind is :paragraph and tag.name is "p" | "div" and is_indented(tag) { inner.indent += 1 }

  // A heading is big and bold by nature, so those aren't the author's.
  if inner.kind is :heading(_) {
    inner.style = Style { ..inner.style, is_bold: false, size: :normal }
  }

  inner
}

pub table is_block_tag(name: Str) -> Bool {
  "p" or "div" or "blockquote" or "ul" or "ol" or "li" or "dl" or "dt" or "dd" => true
  "h1" or "h2" or "h3" or "h4" or "h5" or "h6" or "figure" or "figcaption" => true
  "section" or "article" or "header" or "footer" or "aside" or "main" or "nav" => true
  "center" or "address" or "details" or "summary" or "tr" or "td" or "th" => true
  "form" or "fieldset" or "legend" or "hgroup" or "dialog" or "option" => true
  else => false
}

// A browser carries these on past the end of the element that they began in.
pub table is_formatting_tag(name: Str) -> Bool {
  "a" or "b" or "strong" or "i" or "em" or "u" or "s" or "strike" => true
  "big" or "small" or "font" or "code" or "tt" or "nobr" => true
  else => false
}

pub fn is_heading_tag(name: Str) -> Bool { name is "h1" | "h2" | "h3" | "h4" | "h5" | "h6" }

// Whether an end tag ends an element. Any heading's ends any other.
pub fn ends(name: Str, open: Str) -> Bool {
  name == open or is_heading_tag(name) and is_heading_tag(open)
}

pub fn is_empty_element(tag: Tag) -> Bool {
  html.is_void(tag.name) or tag.is_self_closing and (tag.foreign or tag.name is "svg" | "math")
}

// The link that an <a> opens, unless it leads nowhere.
pub fn link_of(tag: Tag, number: Int = 0) -> Link? {
  destination = try tag.get("href")
  others = tag.attributes.filter(it => it.0 != "href")
  Link { destination, attributes: others.map(((name, value)) => Attribute { name, value }), number }
}

pub fn anchor_of(tag: Tag) -> Str? {
  name = try if tag.name == "a" and tag.get("id") is none { tag.get("name") } else { tag.get("id") }
  if name.starts_with("docs-internal-guid") { none } else { name }
}

pub fn is_unseen(tag: Tag, sheet: StyleSheet) -> Bool {
  tag.name is "script" | "title" | "template" | "noscript"
    or css_of(tag, sheet).is_displayed is some(false)
}

fn css_of(tag: Tag, sheet: StyleSheet) -> appearance.Style {
  from_sheet = sheet.style_for(tag.name, tag.get("class") else "")
  appearance.read_style(tag.get("style") else "", tag.get("hidden"), from_sheet: from_sheet)
}

fn Context.follow_name(edit self, tag: Tag) {
  match tag.name {
    "b" | "strong" => @style.is_bold = true
    "i" | "em" | "cite" => @style.is_italic = true
    "u" => @style.is_underlined = true
    "s" | "strike" | "del" => @style.is_struck = true
    "code" | "kbd" | "tt" => @style.is_code = true
    "sup" => @style.position = :raised
    "sub" => @style.position = :lowered
    "h1" | "h2" | "h3" | "h4" | "h5" | "h6" => @kind = :heading(Int(tag.name[1] - '0'))
    "blockquote" => @kind = :quote
    "ul" | "ol" => @list_depth += 1
    "figcaption" => @is_caption = true
    else => {}
  }

  if values_of(tag, "text-decoration").any(it => it.contains("underline")) {
    @style.is_underlined = true
  }
}

fn Context.follow_css(edit self, css: appearance.Style) {
  @style.is_bold = css.is_bold else @style.is_bold
  @style.is_italic = css.is_italic else @style.is_italic
  @style.is_struck = css.is_struck or @style.is_struck
  @keeps_spaces = css.keeps_line_breaks else @keeps_spaces
  if css.position is some(:raised) { @style.position = :raised }
  if css.position is some(:lowered) { @style.position = :lowered }
}

fn Context.follow_size(edit self, tag: Tag, body_pixels: F64) {
  match font_size.read(tag) else return {
    :pixels(pixels) => (@pixels, @times_body) = (pixels, pixels / body_pixels)
    :times_parent(factor) => @times_body *= factor
    :times_body(factor) => @times_body = factor
  }

  @style.size = font_size.nearest(@times_body)
}

// Browsers ignore a list's number unless it fits in 32 bits.
pub fn number_in(tag: Tag, attribute: Str) -> Int? {
  Int(try i32.of(try appearance.parse_integer(try tag.get(attribute))))
}

// The numerals that a list or an item asks for. Its style comes before its `type`.
pub fn numerals_of(tag: Tag, sheet: StyleSheet) -> Numerals? {
  typed = if tag.name == "ul" { none } else { tag.get("type") }
  wanted = try (css_of(tag, sheet).numbering?.attribute else typed)
  Numerals.all.first_where(it => it.attribute == wanted)
}

fn is_indented(tag: Tag) -> Bool {
  (values_of(tag, "margin-left") + values_of(tag, "padding-left")).any(length => {
    not length.starts_with("-") and length.bytes.any(byte => byte is '1'..='9')
  })
}

// The values in a tag's style attribute, for the properties whose names begin with `prefix`.
fn values_of(tag: Tag, prefix: Str) -> List<Text> {
  var values = List<Text>()
  for declaration in (tag.get("style") else "").split(';') {
    (name, some(value)) = declaration.cut(':') else continue
    if name.trim().lower_ascii().starts_with(prefix) { values.push(value.trim()) }
  }

  values
}
