// Keeps the numbers of lists right through an edit.
import ../rules/post { Block, Span }
import ../rules/structure { kind_after }
import ./countdowns { Countdown }
import ./neighbors { counted_on, is_spacing, item_above, item_below }

// After an edit, the items from the line `from` count on from those above them.
pub data Recount { from: Int, pasted: Span = Span.empty_at(0) }

// The items that didn't count on from the one above before an edit, as in a list that starts again.
// Their places are counted from the end of the post, so an edit above doesn't move them.
pub type Jumps { from_end: Set<Int>, countdowns: List<Countdown> }

// The edit is about to change the lines from `first` to `last`.
pub fn Jumps.round(blocks: [Block], first: Int, last: Int) -> Jumps {
  var from_end = Set<Int>()
  for at in last + 1..blocks.size {
    if counted_on(blocks, at) is some(kind) and kind != blocks[at].kind {
      _ = from_end.add(blocks.size - at)
    }
  }

  Jumps { from_end, countdowns: countdowns.touched(blocks, first, last) }
}

// Counts on to the end of the list, and keeps the jumps.
pub fn Jumps.renumber(self, edit blocks: List<Block>, recount: Recount) {
  for at in recount.from..blocks.size {
    if is_spacing(blocks[at]) or @from_end.has(blocks.size - at) { continue }
    if not blocks[at].kind.is_item() { break }
    if counted_on(blocks, at) is some(kind) { blocks[at].kind = kind }
  }

  for countdown in @countdowns { countdown.renumber(edit blocks, recount.pasted) }
}

// Numbered lines that have just come to a list count as its items do, above them or else below.
pub fn join_list(edit blocks: List<Block>, first: Int, last: Int) {
  for at in first..=last {
    if blocks[at].kind is not :numbered(_, _) { continue }
    indent = blocks[at].indent
    if item_above(blocks, at, indent) is some(above) {
      blocks[at].kind = kind_after(above)
    } else if item_below(blocks, last, indent) is some(:numbered(next, counting)) {
      blocks[at].kind = :numbered(if counting.is_reversed { next + 1 } else { 1 }, counting)
    }
  }
}
