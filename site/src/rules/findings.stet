// Everything that the page has to tell the author, in the order of her post.
import ./links { CheckedLink, WholeLink }
import ./markers { typed_marker }
import ./pictures { needs_description }
import ./post { Block, Embed, Letter, written_before }
import ./proposals { Proposal }
import ./repairs { Intent }

// One repair, which covers `lines` written blocks from `first` to `last`. It's unclear if it's for
// a list whose typed markers all are, and then Repair all leaves it to the author.
pub data Offer { intent: Intent, first: Int, last: Int, lines: Int = 1, is_unclear: Bool }

// A picture, and its place in the post.
pub data Picture { block: Int, offset: Int, embed: Embed }

// It has a `picture` if that's all there is to the link.
pub data LinkFlag { checked: CheckedLink, proposals: List<Proposal>, picture: Picture? }

pub type Finding = offer(Offer) | flag(LinkFlag) | undescribed(Picture)

pub fn Finding.block(self) -> Int {
  match self {
    :offer(offer) => offer.first
    :flag(flag) => flag.checked.link.block
    :undescribed(picture) => picture.block
  }
}

pub fn in_order(offers: [Offer], flags: [LinkFlag], undescribed: [Picture]) -> List<Finding> {
  claim every offer in offers { result.has(:offer(offer)) }
  claim every flag in flags { result.has(:flag(flag)) }
  claim every picture in undescribed { result.has(:undescribed(picture)) }

  all = offers.map(offer => Finding.offer(offer))
    + flags.map(flag => Finding.flag(flag))
    + undescribed.map(picture => Finding.undescribed(picture))
  all.sorted_by(finding => finding.block())
}

// Whether an offer names the right repair for each written block that it covers.
spec fn is_true_of(offer: Offer, blocks: [Block], meant: [Intent?]) -> Bool {
  0 <= offer.first <= offer.last < blocks.size
    and meant.size == blocks.size
    and meant[offer.first] == offer.intent
    and every i in offer.first..=offer.last {
      if meant[i] is some(intent) {
        is_same_sort(offer.intent, intent)
      } else {
        blocks[i].is_blank()
      }
    }
}

spec fn is_same_sort(a: Intent, b: Intent) -> Bool { a == b or a is :item(_) and b is :item(_) }

pub fn offers_in(blocks: [Block]) -> List<Offer> {
  claim every offer in result { is_true_of(offer, blocks, repairs.intents(blocks)) }

  // No repair is left without an offer.
  claim every i, meant in repairs.intents(blocks) {
    meant is none or any offer in result { offer.first <= i <= offer.last }
  }

  claim every offer in result {
    offer.is_unclear
      == (offer.intent is :item(_) and every i in offer.first..=offer.last {
        blocks[i].is_blank() or has_unclear_marker(blocks[i])
      })
  }

  var offers = List<Offer>()
  for index, meant in repairs.intents(blocks) {
    intent = meant else continue
    is_unclear = intent is :item(_) and has_unclear_marker(blocks[index])
    if edit offers.last() is some(offer)
        and written_before(blocks, index) == offer.last
        and go_together(offer.intent, intent) {
      offer.last = index
      offer.lines += 1
      offer.is_unclear = offer.is_unclear and is_unclear
    } else {
      offers.push(Offer { intent, first: index, last: index, is_unclear })
    }
  }

  offers
}

fn has_unclear_marker(block: Block) -> Bool {
  typed_marker(block.without_more().letters)?.is_unclear == true
}

// Takes every offer but the unclear ones.
pub fn repair_all(blocks: [Block]) -> List<Block> {
  claim result.size == blocks.size

  // No marker is dropped from a list that's skipped, and nothing else is skipped.
  claim every i in 0..blocks.size {
    if any offer in offers_in(blocks) { offer.is_unclear and offer.first <= i <= offer.last } {
      identical(result[i], blocks[i])
    } else {
      identical(result[i], repairs.repair(blocks, 0, blocks.size)[i])
    }
  }

  skipped = offers_in(blocks).filter(offer => offer.is_unclear)
  repaired = repairs.repair(blocks, 0, blocks.size)
  List.filled_by(blocks.size, i => {
    if skipped.any(offer => offer.first <= i <= offer.last) { blocks[i] } else { repaired[i] }
  })
}

// Taking an offer makes the heading, list or quotation that it names, of all its written lines.
pub proof fn offers_are_kept(blocks: [Block], offer: Offer) {
  require offers_in(blocks).has(offer)

  claim if repairs.repair(blocks, offer.first, offer.last) returns after {
    repairs.is_made(after[offer.first], offer.intent) and every i in offer.first..=offer.last {
      blocks[i].is_blank() or match offer.intent {
        :heading(_) => after[i].kind is :heading(_)
        :item(_) => after[i].kind is :bullet | :numbered(_, _)
        :quotation => after[i].kind == :quote
      }
    }
  }
}

table go_together(above: Intent, below: Intent) -> Bool {
  :item(_)   | :item(_)   => true
  :quotation | :quotation => true
  _          | _          => false
}

pub fn flags_in(blocks: [Block], checked_links: [CheckedLink]) -> List<LinkFlag> {
  // A flag is shown even if there's nothing to propose, and can't be turned down.
  claim result.map(flag => flag.checked) == checked_links.filter(it => it.is_flagged())

  all = checked_links.map(it => it.link)
  checked_links.filter(it => it.is_flagged()).map(checked => {
    LinkFlag {
      checked,
      proposals: proposals.propose(blocks, checked.link, all),
      picture: only_picture_in(checked.link, blocks[checked.link.block].letters),
    }
  })
}

fn only_picture_in(link: WholeLink, letters: [Letter]) -> Picture? {
  if not link.below.is_empty() { return none }
  offset = try pictures.only_picture(letters, link.span)
  Picture { block: link.block, offset, embed: try letters[offset].embed }
}

spec fn is_wanting(picture: Picture, blocks: [Block]) -> Bool {
  blocks.get(picture.block)?.letters.get(picture.offset)?.embed == picture.embed
    and needs_description(picture.embed)
}

// The pictures that need a note of their own. One that's the whole of a flagged link has that
// link's.
pub fn undescribed_in(blocks: [Block], flags: [LinkFlag]) -> List<Picture> {
  // No picture that needs a description is missed, and no other is asked about.
  claim every picture: Picture {
    result.has(picture)
      == (is_wanting(picture, blocks) and not any flag in flags { flag.picture == picture })
  }

  // Decoration never gets a note of its own.
  claim every picture in result { not picture.embed.is_decoration }

  in_flags = Set.of(flags.filter_map(flag => flag.picture))
  wanting_in(blocks).filter(picture => not in_flags.has(picture))
}

fn wanting_in(blocks: [Block]) -> List<Picture> {
  claim every picture: Picture { result.has(picture) == is_wanting(picture, blocks) }

  var found = List<Picture>()
  for block, line in blocks {
    for offset, letter in line.letters {
      invariant every it: Picture {
        is_passed = it.block < block or it.block == block and it.offset < offset
        found.has(it) == (is_passed and is_wanting(it, blocks))
      }

      if letter.embed is some(embed) and needs_description(embed) {
        found.push(Picture { block, offset, embed })
      }
    }
  }

  found
}
