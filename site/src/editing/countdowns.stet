// A countdown that ends at 1 still does after an edit, so it grows and shrinks at the top, as a
// reversed list does in a browser.
import ../rules/counting { Counting }
import ../rules/post { Block, Span }
import ./neighbors { counted_on, is_passed_over, item_below }

// Its lines and the edit's are all between so many blocks at the top and at the end of the post.
pub type Countdown { counting: Counting, indent: Int, blocks_above: Int, blocks_below: Int }

// The countdowns to 1 that an edit of the blocks from `start` to `end` could add to or take from.
pub fn touched(blocks: [Block], start: Int, end: Int) -> List<Countdown> {
  var found = List<Countdown>()
  for last, block in blocks {
    :numbered(1, counting) = block.kind else continue
    indent = block.indent
    if not counting.is_reversed or item_below(blocks, last, indent) == :numbered(0, counting) {
      continue
    }

    countdown = Countdown { counting, indent, blocks_above: 0, blocks_below: 0 }
    first = top_of(blocks, last)
    is_inside = first <= end and start <= last
    gap = if end < first { blocks[end + 1..first] } else { blocks[min(last + 1, start)..start] }
    is_beside = gap.all(it => is_passed_over(it, indent))
      and not blocks[start..=end].any(it => countdown.number_of(it) is not none)
    if is_inside or is_beside {
      found.push(Countdown {
        ..countdown,
        blocks_above: min(first, start),
        blocks_below: blocks.size - 1 - max(last, end),
      })
    }
  }

  found
}

fn top_of(blocks: [Block], item: Int) -> Int {
  var top = item
  while counted_on(blocks, top) == blocks[top].kind {
    top = blocks[..top].find_last_where(it => not is_passed_over(it, blocks[item].indent))
      else panic("an item that counts on has one above it")
  }

  top
}

fn Countdown.number_of(self, block: Block) -> Int? {
  :numbered(number, counting) = block.kind else return none
  if counting == @counting and block.indent == @indent { number } else { none }
}

// Numbers the items from the last one up. If that was just pasted, it keeps the number that it came
// with.
pub fn Countdown.renumber(self, edit blocks: List<Block>, pasted: Span) {
  var count = 0
  for at in reverse @blocks_above..blocks.size - @blocks_below {
    if @number_of(blocks[at]) is some(number) {
      if count == 0 and pasted.has(at) and number != 1 { return }
      count += 1
      blocks[at].kind = :numbered(count, @counting)
    } else if count > 0 and not is_passed_over(blocks[at], @indent) {
      return
    }
  }
}
