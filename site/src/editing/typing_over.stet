// After "Type over it", all that's entered belongs to the link, even if its every letter has gone.
import ../rules/post { Block, Letter, Link }
import ./selection { Point, Selection }

// Its end is counted from the end of the post, so that no edit inside the link moves it.
pub type TypedOver { link: Link, start: Point, blocks_below: Int, letters_after: Int }

// `words` are all of one link.
pub fn TypedOver.of(blocks: [Block], words: Selection) -> TypedOver {
  (start, end) = (words.start(), words.end())
  TypedOver {
    link: blocks[start.block].letters[start.offset].link
      else panic("a sealed link isn't typed over"),
    start,
    blocks_below: blocks.size - 1 - end.block,
    letters_after: blocks[end.block].letters.size - end.offset,
  }
}

fn TypedOver.extent(self, blocks: [Block]) -> Selection {
  block = blocks.size - 1 - @blocks_below
  Selection {
    anchor: @start,
    focus: Point { block, offset: blocks[block].letters.size - @letters_after },
  }
}

pub fn TypedOver.holds(self, blocks: [Block], selection: Selection) -> Bool {
  extent = @extent(blocks)
  extent.start() <= selection.start() and selection.end() <= extent.end()
}

// Puts all that's now between its ends in the link.
pub fn TypedOver.relink(self, edit blocks: List<Block>) {
  extent = @extent(blocks)
  for index in extent.start().block..=extent.end().block {
    span = extent.span_in(blocks, index)
    @link_if_written(edit blocks[index].letters[span.from..span.to])
  }
}

// Spaces alone are never left linked, so there's nothing to tidy when the typing ends.
pub fn TypedOver.link_if_written(self, edit letters: [Letter]) {
  is_written = letters.any(it => not it.is_space() and not it.is_more())
  for edit letter in letters {
    // HTML can't put one link inside another.
    if letter.embed?.links.is_empty() == false { continue }
    letter.link = if is_written { @link } else { none }
  }
}
