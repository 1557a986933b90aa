// After "Type over it", all that's entered belongs to the link, even if its every letter has gone.
import ../rules/links { WholeLink }
import ../rules/post { Block, Letter, Link }
import ./draft { Draft, Pen }
import ./selection { Point, Selection, over }

// Its end is counted from the end of the post, so that no edit inside the link moves it.
pub type TypedOver { link: Link, start: Point, blocks_below: Int, letters_after: Int }

pub fn begin(edit draft: Draft, link: WholeLink) {
  draft.select(over(link))
  (start, end) = (draft.selection.start(), draft.selection.end())
  draft.typed_over = TypedOver {
    link: draft.blocks[start.block].letters[start.offset].link
      else panic("a sealed link isn't typed over"),
    start,
    blocks_below: draft.blocks.size - 1 - end.block,
    letters_after: draft.blocks[end.block].letters.size - end.offset,
  }
}

fn TypedOver.extent(self, blocks: [Block]) -> Selection {
  block = blocks.size - 1 - @blocks_below
  Selection {
    anchor: @start,
    focus: Point { block, offset: blocks[block].letters.size - @letters_after },
  }
}

// Whether a link is being typed over, and all of a selection is inside it.
pub fn holds(draft: Draft, selection: Selection) -> Bool {
  extent = (draft.typed_over else return false).extent(draft.blocks)
  extent.start() <= selection.start() and selection.end() <= extent.end()
}

pub type Paused { typed_over: TypedOver, pen: Pen }

// An edit moves the cursor, which ends the typing over. So call this before one that stays in its
// line, and pass the answer to `resume` afterward.
pub fn pause(draft: Draft) -> Paused? {
  if not holds(draft, draft.selection) { return none }
  Paused { typed_over: try draft.typed_over, pen: draft.pen() }
}

// Spaces alone are never left linked, so there's nothing to tidy when the typing ends.
pub fn resume(edit draft: Draft, paused: Paused?) {
  Paused { typed_over, pen } = paused else return
  (draft.typed_over, draft.held_pen) = (typed_over, pen)
  extent = typed_over.extent(draft.blocks)
  for index in extent.start().block..=extent.end().block {
    span = extent.span_in(draft.blocks, index)
    link_if_written(edit draft.blocks[index].letters[span.from..span.to], typed_over.link)
  }
}

// Of several lines that are pasted, the first comes before any new line, so it's in the link.
pub fn with_first_linked(draft: Draft, added: [Block]) -> List<Block> {
  var lines = added.list()
  if draft.typed_over is some(typed_over) and edit lines.first() is some(first) {
    link_if_written(edit first.letters, typed_over.link)
  }

  lines
}

fn link_if_written(edit letters: [Letter], link: Link) {
  is_written = letters.any(it => not it.is_space() and not it.is_more())
  for edit letter in letters {
    // HTML can't put one link inside another.
    if letter.embed?.links.is_empty() == false { continue }
    letter.link = if is_written { link } else { none }
  }
}
