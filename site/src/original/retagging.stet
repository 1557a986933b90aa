// A picture that has only been described, or called decoration, leaves its piece as it was opened.
// Just its tag is edited.
import ../formats/picture_tags { has_silent_role, tag_of }
import ../rules/pictures { is_img }
import ../rules/post { Embed, Span }
import ./pieces { Original }
import ./placing { ExportLine }
import ./splicing { Edit }

pub fn is_same_but_for_alt(now: Embed?, was: Embed?) -> Bool {
  (some(picture), some(opened)) = (now, was) else return false
  picture.is_retagged
    and is_img(opened)
    and tag_of(retagged(opened.source, picture)) == tag_of(picture.source)
}

// The author's own tag, with the alt that a picture has now. It loses its role if the picture has.
fn retagged(source: Str, picture: Embed) -> Text {
  model = tag_of(picture.source)
  text = picture_tags.with_alt(source, model.get("alt") else return source)
  if has_silent_role(model) { text } else { picture_tags.without_silent_role(text) }
}

// `lines` are the unchanged ones of the pieces in `span`.
pub fn edits_in(span: Span, lines: [ExportLine], original: Original) -> List<Edit> {
  first = original.pieces[original.pieces_in(span).from].lines.from
  var edits = List<Edit>()
  for at, line in lines {
    for order, picture in line.block.pictures() {
      tag = original.lines[first + at].pictures[order]
      if picture.is_retagged {
        edits.push(Edit { span: tag, text: retagged(original.text(tag), picture) })
      }
    }
  }

  edits
}

// The same, for pieces that have moved and take their HTML along.
pub fn moved_text(span: Span, lines: [ExportLine], original: Original) -> Text {
  edits = edits_in(span, lines, original).map(it => Edit {
    ..it,
    span: Span { from: it.span.from - span.from, to: it.span.to - span.from },
  })

  splicing.spliced(original.text(span), edits)
}
