// What accepting or turning down a finding does to a draft.
import ../rules/findings { Offer }
import ../rules/links { Link }
import ../rules/moves
import ../rules/post { Span }
import ../rules/repairs
import ./draft { Draft }
import ./selection { caret }

pub fn repair(edit draft: Draft, first: Int, last: Int) {
  draft.blocks = repairs.repair(draft.blocks, first, last)
  draft.select(caret(first, draft.blocks[first].letters.size))
  draft.held_pen = none
}

pub fn leave_alone(edit draft: Draft, offer: Offer) {
  for edit block in draft.blocks[offer.first..=offer.last] { block.is_left_alone = true }
  draft.select(caret(offer.first, draft.blocks[offer.first].letters.size))
}

pub fn move_link(edit draft: Draft, link: Link, to: Span) {
  edit block = draft.blocks[link.block]
  block.letters = moves.move(block.letters, link.span, to)
  draft.select(caret(link.block, to.to))
}
