// What describing a picture, or calling it decoration, does to a draft.
import ../formats/picture_tags
import ../rules/characters
import ../rules/pictures { is_img }
import ../rules/post { Block, Embed, Letter }
import ./draft { Draft }
import ./selection { Point, caret }

pub fn picture_at(blocks: [Block], at: Point) -> Embed? {
  embed = try blocks.get(at.block)?.letters.get(at.offset)?.embed
  if is_img(embed) { embed } else { none }
}

// The first picture in the selection, or else one that the cursor touches.
pub fn selected_picture(draft: Draft) -> Point? {
  (start, end) = (draft.selection.start(), draft.selection.end())
  if start == end {
    beside = [Point { ..start, offset: start.offset - 1 }, start]
    return beside.first_where(it => picture_at(draft.blocks, it) is not none)
  }

  for block in start.block..=end.block {
    span = draft.selection.span_in(draft.blocks, block)
    for offset in span.from..span.to {
      if picture_at(draft.blocks, Point { block, offset }) is not none {
        return Point { block, offset }
      }
    }
  }

  none
}

// What's typed, with its spaces trimmed and squeezed, unless it's blank. One such as a no-break
// space stays if it's alone between two words.
pub fn description_from(typed: Str) -> Text? {
  // It's never taken for decoration, and has nothing that HTML can't give back.
  claim if result is some(description) { not description.is_empty() and not description.has(0) }

  var description = "", gap: Char? = none
  for char in typed.char_list() {
    invariant not description.has(0) and gap != '\u{0}'

    if is_gap(char) {
      gap = if gap is none and char > ' ' { char } else { ' ' }
    } else {
      if gap.take() is some(space) and not description.is_empty() { description.push_char(space) }
      description.push_char(char)
    }
  }

  if description.is_empty() { none } else { description }
}

// HTML has no way to write a NUL.
fn is_gap(char: Char) -> Bool {
  char.is_space() or characters.is_space(char) or char == '\u{0}'
}

// An empty alt makes the picture decoration. The cursor is left after it.
pub fn set_alt(edit draft: Draft, at: Point, alt: Str) {
  // Nothing in the post changes but that one picture.
  claim draft.title == old draft.title and draft.source == old draft.source
  claim draft.blocks.size == old draft.blocks.size
  claim every i, before in old draft.blocks {
    after = draft.blocks[i]
    after == Block { ..before, letters: after.letters }
      and after.letters.size == before.letters.size
      and every offset, letter in before.letters {
        if Point { block: i, offset } == at {
          letter.embed is some(picture)
            and after.letters[offset] == Letter { ..letter, embed: with_alt(picture, alt) }
        } else {
          after.letters[offset] == letter
        }
      }
  }

  edit chosen = draft.blocks[at.block].letters[at.offset]
  chosen.embed = with_alt(chosen.embed else panic("only a picture is described"), alt)
  draft.select(caret(at.block, at.offset + 1))
}

pub fn with_alt(picture: Embed, alt: Str) -> Embed {
  claim result.description == alt and result.is_decoration == alt.is_empty()
  claim result.kind == picture.kind and result.links == picture.links

  // Decoration gains no role, and loses none.
  claim if picture_tags.with_alt(picture.source, alt) returns tag {
    result.source == if alt.is_empty() { tag } else { picture_tags.without_silent_role(tag) }
  }

  var source = picture_tags.with_alt(picture.source, alt)
  if not alt.is_empty() { source = picture_tags.without_silent_role(source) }
  changed = Embed { ..picture, description: alt, source, is_decoration: alt.is_empty() }
  if changed == picture { picture } else { Embed { ..changed, is_retagged: true } }
}
