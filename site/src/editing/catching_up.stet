// An input method or a phone's keyboard changes the text without asking. This works out what it
// did from the lines that it left, and does the same to the draft.
import ../rules/post { Block }
import ./deleting
import ./draft { Draft }
import ./inserting
import ./selection { Point, Selection }

pub fn catch_up(edit draft: Draft, shown_lines: [Text]) {
  had = draft.blocks.map(block => block.text()).join("\n").char_list()
  shown = shown_lines.join("\n").char_list()
  if had == shown { return }

  // In "aa", either letter could be the new one, so the change is taken to be at the cursor.
  same_before =
    min(had.common_prefix(shown).size, position_of(draft.blocks, draft.selection.start()))
  same_after = had[same_before..].common_suffix(shown[same_before..]).size
  draft.aim(Selection {
    anchor: point_at(draft.blocks, same_before),
    focus: point_at(draft.blocks, had.size - same_after),
  })

  pen = draft.pen()
  added = Text.from_chars(shown[same_before..shown.size - same_after])
  lines = added.split_text("\n").map(text => Block { letters: pen.write(text) })
  deleting.delete_selection(edit draft)
  inserting.insert(edit draft, lines)
}

// A position counts through the whole post, with one place for the end of each line.
fn position_of(blocks: [Block], point: Point) -> Int {
  blocks[..point.block].sum(block => block.letters.size + 1) + point.offset
}

fn point_at(blocks: [Block], position: Int) -> Point {
  var point = Point { offset: position }
  while point.offset > blocks[point.block].letters.size {
    point = Point {
      block: point.block + 1,
      offset: point.offset - blocks[point.block].letters.size - 1,
    }
  }

  point
}
