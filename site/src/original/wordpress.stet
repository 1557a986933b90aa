// The pairs of comments that WordPress puts round each of its blocks.
import html/css_syntax
import ../rules/post { Span }
import ./placing { Sort }

const comma = ascii_set(",")

pub data Pair { name: Text, opener: Span, closer: Span }

pub fn Pair.span(self) -> Span { Span { from: @opener.from, to: @closer.to } }

pub fn Pair.is_for_text(self) -> Bool { Sort.all.any(sort => name_for(sort) == @name) }

fn inside(comment: Str) -> Str { comment.trim_prefix("<!--").trim_suffix("-->").trim() }

pub fn is_block_comment(comment: Str) -> Bool {
  inside(comment).trim_prefix("/").starts_with("wp:")
}

// They're in the order that they end, so a pair comes before any that's round it.
pub fn pairs_in(source: Str, comments: [Span]) -> List<Pair> {
  var pairs = List<Pair>(), open = List<(Text, Span)>()
  for span in comments {
    text = inside(source[span.from..span.to])
    word = text.words().list().first() else continue
    if word.strip_prefix("wp:") is some(name) and not text.ends_with("/") {
      open.push((name.trim_prefix("core/"), span))
    } else if word.strip_prefix("/wp:") is some(name)
        and open.find_last_where(it => it.0 == name.trim_prefix("core/")) is some(at) {
      pairs.push(Pair { name: open[at].0, opener: open[at].1, closer: span })
      open.truncate(at)
    }
  }

  pairs
}

table name_for(sort: Sort) -> Str? {
  :paragraph           => "paragraph"
  :heading             => "heading"
  :bullets or :numbers => "list"
  :quotation           => "quote"
  :sealed              => none
}

// The comments that go before and after a new block. Something sealed gets none.
pub fn comments_for(sort: Sort, level: Int) -> (Text, Text) {
  name = name_for(sort) else return ("", "")
  opener: Text = match sort {
    :heading => with_level("<!-- wp:heading -->", level)
    :numbers => `<!-- wp:list {"ordered":true} -->`
    else => "<!-- wp:{name} -->"
  }

  (opener, "<!-- /wp:{name} -->")
}

// WordPress leaves out a heading's level if it's 2. Another block only has one if it says so.
pub fn with_level(opener: Str, level: Int) -> Text {
  (head, rest) = inside(opener).cut('{')
  var settings = css_syntax.split_outside((rest else "").trim_suffix("}"), comma)
    .filter(it => not it.is_empty())
    .map(it => "{it}")
  is_heading = head.trim() is "wp:heading" | "wp:core/heading"
  wanted: List<Text> = if is_heading and level == 2 { [] } else { [`"level":` + "{level}"] }
  if settings.find_where(it => it.starts_with(`"level"`)) is some(at) {
    if settings[at].cut(':').1?.trim() == "{level}" { return opener }
    settings.replace_range(at, at + 1, wanted)
  } else if is_heading and level != 2 {
    settings.append(wanted)
  } else {
    return opener
  }

  if settings.is_empty() {
    "<!-- {head.trim()} -->"
  } else {
    "<!-- {head.trim()} \{{settings.join(",")}} -->"
  }
}
