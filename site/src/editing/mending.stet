// What accepting or turning down a finding does to a draft.
import ../rules/findings { Offer }
import ../rules/links { Link }
import ../rules/moves
import ../rules/post { Block, Span }
import ../rules/repairs
import ./draft { Draft }
import ./selection { caret }

pub fn repair(edit draft: Draft, first: Int, last: Int) {
  draft.blocks = repairs.repair(draft.blocks, first, last)
  draft.select(caret(first, draft.blocks[first].letters.size))
  draft.held_pen = none
}

pub fn leave_alone(edit draft: Draft, offer: Offer) {
  for edit block in draft.blocks[offer.first..=offer.last] { block.is_left_alone = true }
  draft.select(caret(offer.first, draft.blocks[offer.first].letters.size))
}

pub fn offer_again(edit draft: Draft) { draft.blocks = reconsidered(draft.blocks) }

// How many of the repairs that were turned down could still be made.
pub fn count_left_alone(blocks: [Block]) -> Int {
  if not blocks.any(block => block.is_left_alone) { return 0 }
  findings.offers_in(reconsidered(blocks)).count(offer => {
    blocks[offer.first..=offer.last].any(block => block.is_left_alone)
  })
}

fn reconsidered(blocks: [Block]) -> List<Block> {
  blocks.map(block => Block { ..block, is_left_alone: false })
}

pub fn move_link(edit draft: Draft, link: Link, to: Span) {
  edit block = draft.blocks[link.block]
  block.letters = moves.move(block.letters, link.span, to)
  draft.select(caret(link.block, to.to))
}
