// Everything that the page has to tell the author, in the order of her post.
import ./links { CheckedLink }
import ./post { Block, written_before }
import ./proposals { Proposal }
import ./repairs { Intent }

// One repair, which covers `lines` written blocks from `first` to `last`.
pub data Offer { intent: Intent, first: Int, last: Int, lines: Int = 1 }

pub data LinkFlag { checked: CheckedLink, proposals: List<Proposal> }

pub type Finding = offer(Offer) | flag(LinkFlag)

pub fn Finding.block(self) -> Int {
  match self {
    :offer(offer) => offer.first
    :flag(flag) => flag.checked.link.block
  }
}

pub fn in_order(offers: [Offer], flags: [LinkFlag]) -> List<Finding> {
  all = offers.map(offer => Finding.offer(offer)) + flags.map(flag => Finding.flag(flag))
  all.sorted_by(finding => finding.block())
}

pub fn offers_in(blocks: [Block]) -> List<Offer> {
  var offers = List<Offer>()
  for index, meant in repairs.intents(blocks) {
    intent = meant else continue
    if edit offers.last() is some(offer)
        and written_before(blocks, index) == offer.last
        and go_together(offer.intent, intent) {
      offer.last = index
      offer.lines += 1
    } else {
      offers.push(Offer { intent, first: index, last: index })
    }
  }

  offers
}

table go_together(above: Intent, below: Intent) -> Bool {
  :item(_)   | :item(_)   => true
  :quotation | :quotation => true
  _          | _          => false
}

pub fn flags_in(blocks: [Block], checked_links: [CheckedLink]) -> List<LinkFlag> {
  // A flag is shown even if there's nothing to propose, and can't be turned down.
  claim result.map(flag => flag.checked) == checked_links.filter(it => it.is_flagged())

  all = checked_links.map(it => it.link)
  checked_links.filter(it => it.is_flagged()).map(checked => {
    letters = blocks[checked.link.block].letters
    LinkFlag { checked, proposals: proposals.propose(letters, checked.link, all) }
  })
}
