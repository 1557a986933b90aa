// What Enter does to a draft.
import ../rules/post { Block }
import ./deleting { delete_selection, step_out }
import ./draft { Draft }
import ./numbering { Recount }
import ./selection { caret }

// This is Enter, or with `is_line_break`, Shift and Enter.
pub fn split(edit draft: Draft, is_line_break: Bool = false) {
  draft.renumbering(draft.selection.end().block, it => {
    delete_selection(edit it)
    it.typed_over = none
    index = it.selection.focus.block
    if it.blocks[index].letters.is_empty() and not it.blocks[index].is_plain() {
      return step_out(edit it, index)
    }

    if not is_line_break and end_of_figure(it) is some(caption) {
      // This break is somewhere else, so it does its own renumbering.
      it.select(caret(caption, it.blocks[caption].letters.size))
      break_line(edit it)
      return none
    }

    split_at_cursor(edit it, is_line_break)
  })
}

// A new paragraph is exported outside any figure, so it can't begin between a picture and its
// caption. At the end of such a line, this gives the figure's last.
fn end_of_figure(draft: Draft) -> Int? {
  at = draft.selection.focus
  block = draft.blocks[at.block]
  if at.offset < block.letters.size or block.kind != :paragraph { return none }
  origin = try block.origin
  if origin.figure is none or origin.is_pasted { return none }
  last = try draft.blocks.find_last_where(
    it => it.origin is some(other) and other.figure == origin.figure and not other.is_pasted
  )
  if last > at.block and draft.blocks[last].kind == :paragraph { last } else { none }
}

// Unlike Enter, this never takes an empty item out of its list.
pub fn break_line(edit draft: Draft) {
  draft.renumbering(draft.selection.end().block, it => {
    delete_selection(edit it)
    split_at_cursor(edit it, false)
  })
}

fn split_at_cursor(edit draft: Draft, is_line_break: Bool) -> Recount {
  at = draft.selection.focus
  block = draft.blocks[at.block]
  var above = Block { ..block, letters: block.letters[..at.offset] }
  var below = Block {
    kind: block.kind,
    indent: block.indent,
    letters: block.letters[at.offset..],
    follows_break: is_line_break,
  }

  if is_line_break or not below.letters.is_empty() { below.stand_in_for(block) }
  if at.offset == 0 and not below.letters.is_empty() and not block.is_caption {
    above.origin = none
  }

  if at.offset == 0 { (above.anchors, below.anchors) = ([], block.anchors) }
  if block.kind is :heading(_) {
    if above.letters.is_empty() { above.kind = :paragraph }
    if below.letters.is_empty() { below.kind = :paragraph }
  }

  draft.blocks.replace_range(at.block, at.block + 1, [above, below])
  draft.select(caret(at.block + 1, 0))
  Recount { from: at.block + 1 }
}
