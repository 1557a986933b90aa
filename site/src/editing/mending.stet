// What accepting or turning down a finding does to a draft.
import ../rules/findings { Finding, Offer, Picture }
import ../rules/links { WholeLink }
import ../rules/moves
import ../rules/post { Block }
import ../rules/proposals { Proposal }
import ../rules/repairs
import ./draft { Draft }
import ./selection { Point, Selection, caret, letter_at, over }

pub fn repair(edit draft: Draft, first: Int, last: Int) {
  // The post changes only by the proved repair, so its claims hold of the draft too.
  claim draft.blocks == repairs.repair(old draft.blocks, first, last)
  claim draft.title == old draft.title

  draft.blocks = repairs.repair(draft.blocks, first, last)
  go_to_end_of(edit draft, first)
}

// The cursor is left on the block at `first`.
pub fn repair_all(edit draft: Draft, first: Int) {
  claim draft.blocks == findings.repair_all(old draft.blocks)
  claim draft.title == old draft.title

  draft.blocks = findings.repair_all(draft.blocks)
  go_to_end_of(edit draft, first)
}

fn go_to_end_of(edit draft: Draft, block: Int) {
  draft.select(caret(block, draft.blocks[block].letters.size))
  draft.drop_pen()
}

pub fn leave_alone(edit draft: Draft, offer: Offer) {
  claim draft.blocks.size == old draft.blocks.size
  claim every i, before in old draft.blocks {
    is_left_alone = before.is_left_alone or offer.first <= i <= offer.last
    draft.blocks[i] == Block { ..before, is_left_alone }
  }

  for edit block in draft.blocks[offer.first..=offer.last] { block.is_left_alone = true }
  draft.select(caret(offer.first, draft.blocks[offer.first].letters.size))
}

pub fn offer_again(edit draft: Draft) { draft.blocks = reconsidered(draft.blocks) }

// How many of the repairs that were turned down could still be made.
pub fn count_left_alone(blocks: [Block]) -> Int {
  if not blocks.any(block => block.is_left_alone) { return 0 }
  findings.offers_in(reconsidered(blocks)).count(offer => {
    blocks[offer.first..=offer.last].any(block => block.is_left_alone)
  })
}

fn reconsidered(blocks: [Block]) -> List<Block> {
  blocks.map(block => Block { ..block, is_left_alone: false })
}

pub fn move_link(edit draft: Draft, link: WholeLink, to: Proposal) {
  require link.block <= to.block <= link.last_block()
  claim draft.blocks.size == old draft.blocks.size
  claim every i, before in old draft.blocks {
    if i == to.block {
      draft.blocks[i]
        == Block { ..before, letters: moves.move(before.letters, link.span_in(i), to.span) }
    } else if link.block <= i <= link.last_block() {
      draft.blocks[i]
        == Block { ..before, letters: moves.without_link(before.letters, link.span_in(i)) }
    } else {
      draft.blocks[i] == before
    }
  }

  for at in link.block..=link.last_block() {
    edit block = draft.blocks[at]
    block.letters = if at == to.block {
      moves.move(block.letters, link.span_in(at), to.span)
    } else {
      moves.without_link(block.letters, link.span_in(at))
    }
  }

  draft.select(caret(to.block, to.span.to))
}

pub fn place_of(finding: Finding) -> Selection {
  match finding {
    :offer(offer) => caret(offer.first, 0)
    :flag(flag) => over(flag.checked.link)
    :undescribed(picture) => letter_at(point_of(picture))
  }
}

pub fn point_of(picture: Picture) -> Point {
  Point { block: picture.block, offset: picture.offset }
}

pub fn can_accept_at(finding: Finding, cursor: Point) -> Bool {
  match finding {
    :offer(offer) => offer.first <= cursor.block <= offer.last
    :flag(flag) => not flag.proposals.is_empty()
      and place_of(finding).start() <= cursor <= place_of(finding).end()
    :undescribed(_) => false
  }
}

// A link goes to the first of its proposals.
pub fn accept(edit draft: Draft, finding: Finding) {
  claim if finding is :offer(offer) {
    draft.blocks == repairs.repair(old draft.blocks, offer.first, offer.last)
  }

  match finding {
    :offer(offer) => repair(edit draft, offer.first, offer.last)
    :flag(flag) => move_link(edit draft, flag.checked.link, flag.proposals[0])
    :undescribed(_) => panic("only the author can say what a picture shows")
  }
}
