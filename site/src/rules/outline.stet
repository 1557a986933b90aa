// Heading levels are never stored. They're worked out from the ranks whenever they're needed, so
// no repair, edit or import can leave a gap, and the order of the repairs makes no difference.
import ./post { Block, EmbeddedLevel }

// The post's title is the one heading at level 1.
pub const title_level = 1
pub const deepest_level = 6

// A blank heading isn't published, so nothing can sit under it.
pub fn is_heading(block: Block) -> Bool { block.kind is :heading(_) and not block.is_blank() }

spec fn level_above(levels: [Int], index: Int) -> Int {
  if index == 0 { 1 } else { levels[index - 1] }
}

spec fn skips_nothing(block: Block, level: Int, above: Int) -> Bool {
  if is_heading(block) { return 2 <= level <= 6 and level <= above + 1 }
  if sealed_level(block) is some(sealed) { level == min(above, sealed) } else { level == above }
}

// The level of the last heading in a block's tables. That can't be changed, but a listener hears
// it.
fn sealed_level(block: Block) -> EmbeddedLevel? {
  letter =
    try block.letters.last_where(it => it.embed is some(embed) and embed.last_heading is not none)
  (try letter.embed).last_heading
}

// Gives each heading its level, and each other block the level of the heading that it's under.
pub fn levels(blocks: [Block]) -> List<Int> {
  claim result.size == blocks.size
  claim never panics

  // A heading is at most one level deeper than the heading before it, or than the title.
  claim every i in 0..blocks.size { skips_nothing(blocks[i], result[i], level_above(result, i)) }

  var found = List<Int>(), open_ranks = List<Int>()
  for at, block in blocks {
    invariant open_ranks.size <= at and found.size == at

    enter(edit open_ranks, block)
    found.push(min(title_level + open_ranks.size, deepest_level))
  }

  found
}

// A heading ends each open section that isn't more prominent than it is, and opens its own.
fn enter(edit open_ranks: List<Int>, block: Block) {
  if block.kind is :heading(rank) and not block.is_blank() {
    open_ranks.retain(open => open < rank)
    open_ranks.push(rank)
  } else if sealed_level(block) is some(level) {
    open_ranks.truncate(min(level - title_level, open_ranks.size))
  }
}

fn ranks_open_after(blocks: [Block]) -> List<Int> {
  var open_ranks = List<Int>()
  for block in blocks { enter(edit open_ranks, block) }
  open_ranks
}

// Like `levels`, but a blank heading has the level that it'll get once something is typed in it.
pub fn levels_while_editing(blocks: [Block]) -> List<Int> {
  var found = levels(blocks)
  for index, block in blocks {
    if block.kind is :heading(rank) and block.is_blank() {
      found[index] = level_for(blocks[..index], rank)
    }
  }

  found
}

// The level that a heading of this rank would have, if it came after the blocks `above`.
fn level_for(above: [Block], rank: Int) -> Int {
  min(title_level + 1 + ranks_open_after(above).count(open => open < rank), deepest_level)
}

// The rank that gives the block at `index` this level, or the deepest that wouldn't skip one.
pub fn rank_for(blocks: [Block], index: Int, level: Int) -> Int {
  require level > title_level

  open_ranks = ranks_open_after(blocks[..index])
  if open_ranks.get(level - title_level - 1) is some(sibling) { return sibling }

  // It's the first at its level, so it matches the heading after it, which then keeps its place.
  highest = (open_ranks.last() else title_level) + 1
  if blocks[index + 1..].first_where(is_heading)?.kind is some(:heading(next)) {
    return max(highest, next)
  }

  highest
}
