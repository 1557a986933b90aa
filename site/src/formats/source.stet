// The text of a whole post, and how it's to be read. Open, "As it came" and the check of an export
// have to find the same lines, so they all go through this.
import html { Token }
import ./closing { with_comments_closed }
import ./context { is_block_tag }
import ./embeds
import ./newlines { Newlines }
import ./steps { Cutting, Step }
import ../rules/post { Span }

const byte_order_mark = "\u{feff}"

pub type Source {
  pub readonly text: Str,
  pub readonly is_html: Bool,
  pub readonly newlines: Newlines,
  // The text, with any comment that's left open in something sealed closed.
  closed: Text,
  finds_marks_and_readings: Bool = true,
}

pub fn Source.of(text: Str) -> Source {
  closed = with_comments_closed(text)
  tokens = html.tokens(closed)
  Source { text, is_html: tokens.any(is_markup), newlines: Newlines.guess(closed, tokens), closed }
}

// Plain text can have something like a tag in it, such as "<ann@example.com>".
fn is_markup(token: Token) -> Bool {
  match token {
    :start(tag) => is_block_tag(tag.name) or html.is_void(tag.name) or tag.get("href") is not none
    :end(_) => true
    :comment(text) => embeds.is_more("<!--{text}-->")
    :text(_) => false
  }
}

pub fn Source.with_newlines(take self, newlines: Newlines) -> Source { Source { ..self, newlines } }

pub fn Source.before_fourth_edition(take self) -> Source {
  newlines = Newlines { ..@newlines, part_loose_text: false }
  Source { ..self, newlines, finds_marks_and_readings: false }
}

pub fn Source.steps(self) -> List<Step> { @cut(@prepared()).steps }

// Open closes what's left open inside something sealed, and a browser doesn't.
pub fn Source.steps_in_browser(self) -> List<Step> { @cut(@tidied(@text), is_strict: true).steps }

// Like `steps`, with the bytes of `text` that each came from.
pub fn Source.cutting(self) -> Cutting {
  prepared = @prepared()
  offsets = offsets_in(@text, prepared)
  var cutting = @cut(prepared)
  for edit span in cutting.spans {
    span = Span { from: offsets[span.from], to: offsets[span.to] }
  }

  for edit span in cutting.comments {
    span = Span { from: offsets[span.from], to: offsets[span.to] }
  }

  cutting
}

fn Source.cut(self, text: Str, is_strict: Bool = false) -> Cutting {
  cutting = steps.cut_at_tags(text, shows_newlines: @newlines.are_shown, is_strict: is_strict)
  if @finds_marks_and_readings { steps.with_marks_and_readings(cutting) } else { cutting }
}

// Tidying can change where a comment ends, so they're closed again.
fn Source.prepared(self) -> Text { with_comments_closed(@tidied(@closed)) }

// Where newlines are shown, a carriage return would be a second break. Posts that are saved have a
// byte order mark there as a letter, and the tokenizer keeps one that follows an empty end tag.
fn Source.tidied(self, text: Str) -> Text {
  if not @newlines.are_shown { return text }
  lines = text.replace("\r", "")
  if lines.starts_with(byte_order_mark) { "</>{lines}" } else { lines }
}

// Preparing a text adds a few bytes, such as its comments' endings, and may take out its carriage
// returns. This gives the offset in `text` of each offset in what was prepared.
fn offsets_in(text: [u8], prepared: [u8]) -> List<Int> {
  var offsets = List<Int>(), at = 0
  for byte in prepared {
    offsets.push(at)
    while text.get(at) == '\r' and byte != '\r' { at += 1 }
    if text.get(at) == byte { at += 1 }
  }

  offsets.push(at)
  offsets
}
