// Gathers a post's blocks into the parts that a browser would see. The published HTML and the
// announcements are both made from this, so that they agree.
import ./outline
import ./post { Block, Kind }

// Each Int here, other than a level, is a block's index.
pub type Part =
  | paragraph(lines: List<Int>)
  | heading(block: Int, level: Int)
  | quotation(paragraphs: List<List<Int>>)
  | list(items: List<Item>)

pub data Item { block: Int, sublists: List<List<Item>> }

// The indexes of the blocks that aren't blank, among the first `count`.
pub spec fn written(blocks: [Block], count: Int) -> [Int] {
  range_list(0, count).filter(i => blocks.get(i)?.is_blank() == false)
}

pub spec fn held_by(part: Part) -> [Int] {
  match part {
    :paragraph(lines) => lines
    :heading(block, _) => [block]
    :quotation(paragraphs) => paragraphs.flat_map(lines => lines)
    :list(items) => held_by_list(items)
  }
}

pub spec fn held_by_list(items: [Item]) -> [Int] {
  items.flat_map(item => [item.block] + item.sublists.flat_map(inner => held_by_list(inner)))
}

// Whether a part presents each of its blocks as the kind that it is.
pub spec fn suits(part: Part, blocks: [Block], levels: [Int]) -> Bool {
  match part {
    :paragraph(lines) => are_all(lines, blocks, :paragraph)
    :heading(block, level) => blocks.get(block) is some(heading)
      and outline.is_heading(heading)
      and 2 <= level <= 6
      and levels.get(block) == level
    :quotation(paragraphs) => every lines in paragraphs { are_all(lines, blocks, :quote) }
    :list(items) => is_one_list(items, blocks)
  }
}

pub spec fn are_all(lines: [Int], blocks: [Block], kind: Kind) -> Bool {
  lines.size > 0 and every line in lines {
    blocks.get(line) is some(block) and block.kind == kind and not block.is_blank()
  }
}

// A browser is only told a list's first number and how it counts, so the rest have to count on from
// it.
pub spec fn is_one_list(items: [Item], blocks: [Block]) -> Bool {
  if items.is_empty() { return false }
  first = blocks.get(items[0].block) else return false
  every at, item in items {
    blocks.get(item.block) is some(block)
      and not block.is_blank()
      and counts_on(first.kind, at, block.kind)
      and block.indent == first.indent
      and every inner in item.sublists { is_one_list(inner, blocks) }
  }
}

pub spec fn counts_on(first: Kind, steps: Int, later: Kind) -> Bool {
  match first {
    :bullet => later == :bullet
    :numbered(start, counting) => later is :numbered(number, same)
      and same == counting
      and number == if counting.is_reversed { start - steps } else { start + steps }
    else => false
  }
}

pub fn parts_of(blocks: [Block]) -> List<Part> {
  // Each written block is in the parts once, in order, and keeps its kind, level and number.
  claim result.flat_map(part => held_by(part)) == written(blocks, blocks.size)
  claim every part in result { suits(part, blocks, outline.levels(blocks)) }
  claim terminates

  levels = outline.levels(blocks)
  var walk = Walk { blocks }, parts = List<Part>()
  while walk.peek() is some(index) {
    decreases blocks.size - walk.at
    invariant parts.flat_map(part => held_by(part)) == written(blocks, walk.at)

    parts.push(match blocks[index].kind {
      :paragraph => :paragraph(walk.take_paragraph())
      :heading(_) => :heading(walk.take_block(), levels[index])
      :quote => :quotation(walk.take_quotation())
      :bullet | :numbered(_, _) => :list(walk.take_list())
    })
  }

  parts
}

pub fn Part.blocks(self) -> List<Int> {
  claim result == held_by(self)

  match self {
    :paragraph(lines) => lines
    :heading(block, _) => [block]
    :quotation(paragraphs) => paragraphs.flatten()
    :list(items) => blocks_in(items)
  }
}

pub fn blocks_in(items: [Item]) -> List<Int> {
  claim result == held_by_list(items)

  items.flat_map(item => [item.block].list() + item.sublists.flat_map(inner => blocks_in(inner)))
}

type Walk { blocks: [Block], at: Int = 0 }
  claim 0 <= @at <= @blocks.size

spec fn Walk.is_on_written(self) -> Bool { @blocks.get(@at)?.is_blank() == false }

// Whether `taken` is just the written blocks that a walk has passed since `before`.
spec fn Walk.has_taken(self, before: Walk, taken: [Int]) -> Bool {
  @blocks == before.blocks
    and @at >= before.at
    and (taken.is_empty() or @at > before.at)
    and written(@blocks, @at) == written(@blocks, before.at) + taken
}

// Passes over blank blocks, and gives the index of the next one.
fn Walk.peek(edit self) -> Int? {
  claim @has_taken(old self, [])
  claim if result is some(next) { next == @at and @is_on_written() } else { @at == @blocks.size }
  claim if (old self).is_on_written() { @at == old @at }

  while (try @blocks.get(@at)).is_blank() { @at += 1 }
  @at
}

fn Walk.take_block(edit self) -> Int {
  proved require @is_on_written()
  claim @has_taken(old self, [result]) and result == old @at

  @at += 1
  @at - 1
}

fn Walk.take_paragraph(edit self) -> List<Int> {
  proved require @is_on_written()
  claim @has_taken(old self, result) and are_all(result, @blocks, @blocks[old @at].kind)

  kind = @blocks[@at].kind
  var lines: List<Int> = [@take_block()]
  while @blocks.get(@at) is some(next)
      and next.follows_break
      and next.kind == kind
      and not next.is_blank() {
    lines.push(@take_block())
  }

  lines
}

fn Walk.take_quotation(edit self) -> List<List<Int>> {
  claim @has_taken(old self, result.flat_map(lines => lines))
  claim every lines in result { are_all(lines, @blocks, :quote) }
  claim if (old self).is_on_written() and @blocks[old @at].kind == :quote { result.size > 0 }

  var paragraphs = List<List<Int>>()
  while @peek() is some(next) and @blocks[next].kind == :quote {
    paragraphs.push(@take_paragraph())
  }

  paragraphs
}

// A list ends where its numbers jump, so that every item is given the number that it has.
fn Walk.take_list(edit self) -> List<Item> {
  proved require @is_on_written() and @blocks[@at].kind.is_item()
  claim @has_taken(old self, held_by_list(result)) and @at > old @at
  claim is_one_list(result, @blocks)
  claim terminates
  decreases (@blocks.size - @at, 0)

  indent = @blocks[@at].indent
  var items = List<Item>(), expected = @blocks[@at].kind
  while @peek() is some(next)
      and @blocks[next].kind == expected
      and @blocks[next].indent == indent {
    // The items so far hold just the written blocks that have been passed.
    invariant @has_taken(old self, held_by_list(items))
    invariant counts_on(@blocks[old @at].kind, items.size, expected)
    invariant if items.is_empty() {
      @at == old @at
    } else {
      items[0].block == old @at and is_one_list(items, @blocks)
    }

    items.push(Item { block: @take_block(), sublists: @take_lists_deeper_than(indent) })
    expected = kind_after(expected)
  }

  items
}

fn Walk.take_lists_deeper_than(edit self, indent: Int) -> List<List<Item>> {
  claim @has_taken(old self, result.flat_map(inner => held_by_list(inner)))
  claim every inner in result { is_one_list(inner, @blocks) }
  decreases (@blocks.size - @at, 1)

  var lists = List<List<Item>>()
  while @peek() is some(next) and @blocks[next].kind.is_item() and @blocks[next].indent > indent {
    decreases @blocks.size - @at

    lists.push(@take_list())
  }

  lists
}

pub fn kind_after(kind: Kind) -> Kind {
  :numbered(number, counting) = kind else return kind
  :numbered(number + counting.step(), counting)
}
