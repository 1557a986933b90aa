// Finds the numbered items that are next to a line, in its own list.
import ../rules/post { Block, Kind }
import ../rules/structure { kind_after }

// For a numbered item that follows another, which counts as it does, gives the next number.
pub fn counted_on(blocks: [Block], at: Int) -> Kind? {
  :numbered(_, counting) = blocks[at].kind else return none
  above = try item_above(blocks, at, blocks[at].indent)
  if above is :numbered(_, other) and other == counting { kind_after(above) } else { none }
}

// These give the numbered item that's next to a line, in a list at this indent.
pub fn item_above(blocks: [Block], at: Int, indent: Int) -> Kind? {
  numbered_at(try blocks[..at].last_where(it => not is_passed_over(it, indent)), indent)
}

pub fn item_below(blocks: [Block], at: Int, indent: Int) -> Kind? {
  numbered_at(try blocks[at + 1..].first_where(it => not is_passed_over(it, indent)), indent)
}

fn numbered_at(block: Block, indent: Int) -> Kind? {
  if block.kind is :numbered(_, _) and block.indent == indent { block.kind } else { none }
}

// Whether a list at this indent goes on past a block that's none of its items.
pub fn is_passed_over(block: Block, indent: Int) -> Bool {
  is_spacing(block) or block.indent > indent
}

pub fn is_spacing(block: Block) -> Bool { block.is_blank() and not block.kind.is_item() }
