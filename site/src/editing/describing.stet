// What describing a picture, or calling it decoration, does to a draft.
import ../formats/picture_tags
import ../rules/characters
import ../rules/pictures { is_img }
import ../rules/post { Block, Embed }
import ./draft { Draft }
import ./selection { Point, caret }

pub fn picture_at(blocks: [Block], at: Point) -> Embed? {
  embed = try blocks.get(at.block)?.letters.get(at.offset)?.embed
  if is_img(embed) { embed } else { none }
}

// The first picture in the selection, or else one that the cursor touches.
pub fn selected_picture(draft: Draft) -> Point? {
  (start, end) = (draft.selection.start(), draft.selection.end())
  if start == end {
    beside = [Point { ..start, offset: start.offset - 1 }, start]
    return beside.first_where(it => picture_at(draft.blocks, it) is not none)
  }

  for block in start.block..=end.block {
    span = draft.selection.span_in(draft.blocks, block)
    for offset in span.from..span.to {
      if picture_at(draft.blocks, Point { block, offset }) is not none {
        return Point { block, offset }
      }
    }
  }

  none
}

// What's typed, with its spaces trimmed and squeezed, unless it's blank. One such as a no-break
// space stays if it's alone between two words.
pub fn description_from(typed: Str) -> Text? {
  chars = typed.char_list()
  from = try chars.find_where(char => not is_gap(char))
  to = try chars.find_last_where(char => not is_gap(char))
  var description = ""
  for run in chars[from..=to].chunks_by(is_gap) {
    is_kept = not is_gap(run[0]) or run is [only] and only > ' '
    description.add(if is_kept { Text.from_chars(run) } else { " " })
  }

  description
}

// HTML has no way to write a NUL.
fn is_gap(char: Char) -> Bool {
  char.is_space() or characters.is_space(char) or char == '\u{0}'
}

// An empty alt makes the picture decoration. The cursor is left after it.
pub fn set_alt(edit draft: Draft, at: Point, alt: Str) {
  edit letter = draft.blocks[at.block].letters[at.offset]
  letter.embed = with_alt(letter.embed else panic("only a picture is described"), alt)
  draft.select(caret(at.block, at.offset + 1))
}

pub fn with_alt(picture: Embed, alt: Str) -> Embed {
  var source = picture_tags.with_alt(picture.source, alt)
  if not alt.is_empty() { source = picture_tags.without_silent_role(source) }
  changed = Embed { ..picture, description: alt, source, is_decoration: alt.is_empty() }
  if changed == picture { picture } else { Embed { ..changed, is_retagged: true } }
}
