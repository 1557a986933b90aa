// Changes some bytes of a text, and no others.
import ../rules/post { Span }

pub data Edit { span: Span, text: Text = "" }

// Edits that begin together stay in order, but an insertion comes first. They may overlap.
pub fn spliced(source: Str, edits: [Edit]) -> Text {
  claim if edits.is_empty() { result == source }

  var out = "", done = 0
  for change in edits.sorted_by(it => (it.span.from, it.span.to)) {
    if done < change.span.from { out.add(source[done..change.span.from]) }
    out.add(change.text)
    done = max(done, change.span.to)
  }

  out + source[done..]
}
