// Gathers a post's blocks into the parts that a browser would see. The published HTML and the
// announcements are both made from this, so that they agree.
import ./outline
import ./post { Block, Kind }

// Each Int here, other than a level, is a block's index.
pub type Part =
  | paragraph(lines: List<Int>)
  | heading(block: Int, level: Int)
  | quotation(paragraphs: List<List<Int>>)
  | list(items: List<Item>)

pub data Item { block: Int, sublists: List<List<Item>> }

pub fn parts_of(blocks: [Block]) -> List<Part> {
  levels = outline.levels(blocks)
  var walk = Walk { blocks }, parts = List<Part>()
  while walk.peek() is some(index) {
    parts.push(match blocks[index].kind {
      :paragraph => :paragraph(walk.take_paragraph())
      :heading(_) => :heading(walk.take_block(), levels[index])
      :quote => :quotation(walk.take_quotation())
      :bullet | :numbered(_) => :list(walk.take_list())
    })
  }

  parts
}

pub fn Part.blocks(self) -> List<Int> {
  match self {
    :paragraph(lines) => lines
    :heading(block, _) => [block]
    :quotation(paragraphs) => paragraphs.flatten()
    :list(items) => blocks_in(items)
  }
}

pub fn blocks_in(items: [Item]) -> List<Int> {
  items.flat_map(item => [item.block].list() + item.sublists.flat_map(inner => blocks_in(inner)))
}

type Walk { blocks: [Block], at: Int = 0 }

// Passes over blank blocks, and gives the index of the next one.
fn Walk.peek(edit self) -> Int? {
  while (try @blocks.get(@at)).is_blank() { @at += 1 }
  @at
}

fn Walk.take_block(edit self) -> Int {
  @at += 1
  @at - 1
}

fn Walk.take_paragraph(edit self) -> List<Int> {
  kind = @blocks[@at].kind
  var lines: List<Int> = [@take_block()]
  while @blocks.get(@at) is some(next)
      and next.follows_break
      and next.kind == kind
      and not next.is_blank() {
    lines.push(@take_block())
  }

  lines
}

fn Walk.take_quotation(edit self) -> List<List<Int>> {
  var paragraphs = List<List<Int>>()
  while @peek() is some(next) and @blocks[next].kind == :quote {
    paragraphs.push(@take_paragraph())
  }

  paragraphs
}

// A list ends where its numbers jump, so that every item is given the number that it has.
fn Walk.take_list(edit self) -> List<Item> {
  indent = @blocks[@at].indent
  var items = List<Item>(), expected = @blocks[@at].kind
  while @peek() is some(next)
      and @blocks[next].kind == expected
      and @blocks[next].indent == indent {
    items.push(Item { block: @take_block(), sublists: @take_lists_deeper_than(indent) })
    expected = kind_after(expected)
  }

  items
}

fn Walk.take_lists_deeper_than(edit self, indent: Int) -> List<List<Item>> {
  var lists = List<List<Item>>()
  while @peek() is some(next) and @blocks[next].kind.is_item() and @blocks[next].indent > indent {
    lists.push(@take_list())
  }

  lists
}

pub fn kind_after(kind: Kind) -> Kind {
  if kind is :numbered(number) { :numbered(number + 1) } else { kind }
}
