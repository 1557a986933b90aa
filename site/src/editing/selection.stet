// Places in a post, counted in letters.
import ../rules/links { WholeLink }
import ../rules/post { Block, Span }

pub data Point { block: Int = 0, offset: Int = 0 }
pub Point is Ordered

// The focus is the end that moves, where the cursor is.
pub data Selection { anchor: Point = Point {}, focus: Point = Point {} }

pub fn caret(block: Int, offset: Int) -> Selection { across(block, Span.empty_at(offset)) }

pub fn across(block: Int, span: Span) -> Selection {
  Selection { anchor: Point { block, offset: span.from }, focus: Point { block, offset: span.to } }
}

pub fn over(link: WholeLink) -> Selection {
  last = link.last_block()
  Selection {
    anchor: Point { block: link.block, offset: link.span.from },
    focus: Point { block: last, offset: link.span_in(last).to },
  }
}

pub fn letter_at(at: Point) -> Selection {
  across(at.block, Span { from: at.offset, to: at.offset + 1 })
}

pub fn Selection.start(self) -> Point { min(@anchor, @focus) }

pub fn Selection.end(self) -> Point { max(@anchor, @focus) }

pub fn Selection.is_caret(self) -> Bool { @anchor == @focus }

// The part of one block that's selected.
pub fn Selection.span_in(self, blocks: [Block], index: Int) -> Span {
  Span {
    from: if index == @start().block { @start().offset } else { 0 },
    to: if index == @end().block { @end().offset } else { blocks[index].letters.size },
  }
}

// A triple click selects a line and the very start of the next, which the author doesn't mean.
pub fn Selection.trimmed(self, blocks: [Block]) -> Selection {
  (start, end) = (@start(), @end())
  if start.offset > 0 or end.offset > 0 or start.block == end.block { return self }
  Selection {
    anchor: start,
    focus: Point { block: end.block - 1, offset: blocks[end.block - 1].letters.size },
  }
}
