// Changes some bytes of a text, and no others.
import ../rules/post { Span }

pub data Edit { span: Span, text: Text = "" }

spec fn is_untouched(from: Int, to: Int, edits: [Edit]) -> Bool {
  every it in edits {
    it.span.from <= it.span.to <= from or to <= it.span.from <= it.span.to
  }
}

spec fn has_stretch(text: [u8], stretch: [u8]) -> Bool {
  any at in 0..=text.size - stretch.size { text[at..at + stretch.size] == stretch }
}

// Whether `out` has every untouched stretch of the source that begins before `done`.
spec fn keeps_untouched(out: [u8], source: [u8], edits: [Edit], done: Int) -> Bool {
  every from in 0..min(done, source.size) {
    every to in from + 1..=source.size {
      if is_untouched(from, to, edits) { has_stretch(out, source[from..to]) }
    }
  }
}

proof fn adding_brings(text: [u8], source: [u8], start: Int, end: Int, from: Int, to: Int) {
  claim if 0 <= start <= from <= to <= end <= source.size {
    has_stretch(text + source[start..end], source[from..to])
  }

  if 0 <= start <= from <= to <= end <= source.size {
    at = text.size + from - start
    prove (text + source[start..end])[at..at + source[from..to].size] == source[from..to]
  }
}

// Copies the source up to the edge of an edit, or its end, which no untouched stretch crosses.
fn copy_up_to(edit out: Text, source: Str, edits: [Edit], done: Int, end: Int) {
  proved require 0 <= done and keeps_untouched(out, source, edits, done)
  proved require end == source.size or any it in edits { it.span.from == end }
  claim keeps_untouched(out, source, edits, max(done, end))

  if end <= done { return }
  spec before = out
  out.add(source[done..end])
  prove every from in 0..end {
    every to in from + 1..=source.size {
      if is_untouched(from, to, edits) { has_stretch(out, source.bytes[from..to]) }
    }
  } by {
    adding_brings(before, source, done, end, from, to)
  }
}

// Edits that begin together stay in order, but an insertion comes first. They may overlap.
pub fn spliced(source: Str, edits: [Edit]) -> Text {
  claim if edits.is_empty() { result == source }

  // Whatever no edit touches comes back, character for character.
  claim keeps_untouched(result, source, edits, source.size)

  var out = "", done = 0
  for change in edits.sorted_by(it => (it.span.from, it.span.to)) {
    copy_up_to(edit out, source, edits, done, change.span.from)
    done = max(done, change.span.from)
    out.add(change.text)
    done = max(done, change.span.to)
  }

  copy_up_to(edit out, source, edits, done, source.size)
  out
}
