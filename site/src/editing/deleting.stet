// What Backspace, Delete and Cut do to a draft.
import ../rules/post { Block }
import ./draft { Draft }
import ./numbering { Recount }
import ./selection { Point, Selection, caret }

// This is Backspace or Delete. With nothing selected, `target` has the letters that the key means.
pub fn delete(edit draft: Draft, target: Selection, is_backward: Bool) {
  if draft.selection.is_caret() {
    if is_backward and draft.selection.focus.offset == 0 { return backspace_at_start(edit draft) }
    draft.aim(target)
  }

  delete_selection(edit draft)
}

pub fn delete_selection(edit draft: Draft) {
  if draft.selection.is_caret() { return }
  last = draft.selection.end().block
  draft.keeping_link(kept => kept.renumbering(last, it => take_out_selection(edit it)))
}

fn take_out_selection(edit draft: Draft) -> Recount? {
  (start, end) = (draft.selection.start(), draft.selection.end())
  draft.blocks.replace_range(start.block, end.block + 1, [left_round(draft.blocks, start, end)])
  draft.select(caret(start.block, start.offset))
  if end.block > start.block { Recount { from: start.block + 1 } } else { none }
}

// The one line that's left when all that's between two points has gone.
fn left_round(blocks: [Block], start: Point, end: Point) -> Block {
  (first, last) = (blocks[start.block], blocks[end.block])

  // If nothing is left of the first block, then a heading that comes up to replace it stays one.
  is_first_gone = start.offset == 0 and end.offset < last.letters.size
  are_items = first.kind.is_item() and last.kind.is_item()
  kept = if is_first_gone and not are_items { last } else { first }
  var joined = Block { ..kept, letters: first.letters[..start.offset] + last.letters[end.offset..] }
  if is_first_gone { joined.stand_in_for(last) }
  if joined.letters.is_empty() {
    joined.is_left_alone = false
    if end.block > start.block and not are_items and not last.letters.is_empty() {
      joined = Block {}
    }
  }

  // An anchor only goes when its whole line does.
  if end.block > start.block {
    joined.anchors = []
    if start.offset > 0 or first.letters.is_empty() { joined.anchors.extend(first.anchors) }
    if end.offset < last.letters.size or last.letters.is_empty() {
      joined.anchors.extend(last.anchors)
    }
  }

  joined
}

// At the start of a block, Backspace undoes its indent and its kind before it joins two lines.
pub fn backspace_at_start(edit draft: Draft) {
  index = draft.selection.focus.block
  if draft.blocks[index].kind is :heading(_) and draft.blocks.get(index - 1)?.is_blank() == true {
    draft.selection = Selection {
      anchor: Point { block: index - 1 },
      focus: Point { block: index },
    }
  } else if not draft.blocks[index].is_plain() {
    return draft.renumbering(index, it => step_out(edit it, index))
  } else if index == 0 {
    return
  } else {
    draft.selection.anchor = Point {
      block: index - 1,
      offset: draft.blocks[index - 1].letters.size,
    }
  }

  delete_selection(edit draft)
}

// Takes a block one step toward being a plain paragraph.
pub fn step_out(edit draft: Draft, index: Int) -> Recount {
  edit block = draft.blocks[index]
  if block.indent > 0 { block.indent -= 1 } else { block.kind = :paragraph }
  numbering.join_list(edit draft.blocks, index, index)
  Recount { from: index }
}
