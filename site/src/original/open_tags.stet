// Deals with the tags that are opened in one piece, or between pieces, and last into another.
import ../formats/context { link_of }
import ../rules/post { Span }
import ./elements { Element }
import ./pieces { Original }
import ./planning { Plan, Slot }
import ./splicing { Edit }

// A link that's round several pieces is left alone while it still has just their words. Otherwise,
// they're written anew, each with a link of its own.
pub fn with_links_mended(take plan: Plan, original: Original) -> Plan {
  linked = Set.of(original.pieces.filter_map(it => it.link))
  for at, link in original.tree.elements {
    if link.tag.name != "a" or link.tag.get("href") is none { continue }
    opens_in = original.piece_at(link.start.from)
    if linked.has(at) or opens_in is some(piece) and outlasts(link, original.pieces[piece].span) {
      mend(edit plan, LongLink.of(at, original), original)
    }
  }

  plan
}

fn outlasts(element: Element, piece: Span) -> Bool { element.end.from >= piece.to }

// An <a>, with the pieces that its tags are in. A tag that's between pieces, or missing, has none.
data LongLink { at: Int, element: read Element, opens_in: Int?, closes_in: Int? }

fn LongLink.of(at: Int, original: Original) -> LongLink {
  element = original.element(at)
  closes_in = if element.is_closed() { original.piece_at(element.end.from) } else { none }
  LongLink { at, element, opens_in: original.piece_at(element.start.from), closes_in }
}

fn LongLink.has_tag_in(self, slot: Slot) -> Bool {
  slot.group.home is some(home) and (@opens_in == home or @closes_in == home)
}

fn LongLink.is_round(self, slot: Slot, original: Original) -> Bool {
  home = slot.group.home else return @element.start.from < slot.at.from <= @element.end.from
  original.pieces[home].link == @at or @has_tag_in(slot)
}

// Whether the link can't stay round a slot. One that's written anew would lose the link's tag, or
// has words that aren't the link's. One that has moved here never was in it.
fn LongLink.is_spoiled_by(self, slot: Slot, plan: Plan) -> Bool {
  if not slot.is_anew { return slot.group.home is none }
  @has_tag_in(slot) or not is_all_in(@element, slot, plan)
}

fn mend(edit plan: Plan, link: LongLink, original: Original) {
  var inside = List<Int>()
  for index, slot in plan.slots {
    if link.is_round(slot, original) { inside.push(index) }
  }

  cut_at = where_to_cut(link, inside, plan)
  kept = cut_at else inside.size
  for index in inside[..kept] { plan.slots[index].is_in_link = true }
  for index in inside[kept..] { plan.slots[index].is_anew = true }
  if cut_at is none { return }
  if link.opens_in is none { plan.edits.push(Edit { span: link.element.start }) }
  if link.closes_in is none { plan.edits.push(Edit { span: link.element.end }) }
}

// If a link has to be cut short, this says how many of the slots `inside` it can still be round.
fn where_to_cut(link: LongLink, inside: [Int], plan: Plan) -> Int? {
  // Its start tag has gone with its piece, or is about to, since it has no words left.
  is_unopened = if link.opens_in is some(piece) {
    is_gone(piece, plan)
  } else {
    inside.all(index => plan.lines_in(plan.slots[index]).all(it => it.block.is_blank()))
  }

  if is_unopened { return 0 }

  // It still has just its own words, and whatever ended it.
  spoiled = inside.find_where(index => link.is_spoiled_by(plan.slots[index], plan))
  is_unclosed = link.closes_in is some(piece) and is_gone(piece, plan)
  if spoiled is none and not is_unclosed { return none }

  // A start tag that's between pieces is taken out, so each of them needs its own.
  if link.opens_in is none { return 0 }

  // A slot that begins with an <a> ends the link by that.
  if spoiled is some(first)
      and plan.lines_in(plan.slots[inside[first]])[0].block.letters[0].link is not none {
    return first
  }

  // Nothing else would end the link, so the piece above has to.
  max((spoiled else inside.size) - 1, 0)
}

fn is_gone(piece: Int, plan: Plan) -> Bool { not plan.slots.any(it => it.group.home == piece) }

// A link's number makes no difference to how it's written.
fn is_all_in(element: Element, slot: Slot, plan: Plan) -> Bool {
  wanted = link_of(element.tag) else panic("only a link that leads somewhere is mended")
  plan.lines_in(slot).all(line => line.block.letters.all(letter => {
    link = letter.link else return letter.is_space() or letter.is_more()
    link.destination == wanted.destination and link.attributes == wanted.attributes
  }))
}

// A <q> has one mark from each of its tags. So if the piece with either is written anew, or has
// gone, the other's is written anew too.
pub fn with_quotes_mended(take plan: Plan, original: Original) -> Plan {
  unchanged = plan.unchanged_pieces()
  spoiled = original.quoted_together.filter(it => not it.all(at => unchanged.has(at)))
  plan.write_anew(Set.of(spoiled.flatten()))
  plan
}

// Two tags, or a WordPress pair. The opener is only needed if it's round a later piece.
data Halves { opener: Span, closer: Span, needs_opener: Bool = true }

// When a piece's HTML goes, a tag such as </b> stays if its other half is elsewhere, and so does
// half of a WordPress pair.
pub fn halves_kept(unchanged: Set<Int>, original: Original) -> List<Edit> {
  round_pieces =
    Set.of(List.filled_by(original.pieces.size, at => original.wrappers_of(at)).flatten())
  var all = original.pairs.map(it => Halves { opener: it.opener, closer: it.closer })
  for at, element in original.tree.elements {
    if element.is_closed() and not element.is_block() and element.tag.name is not "a" | "q" {
      all.push(Halves {
        opener: element.start,
        closer: element.end,
        needs_opener: round_pieces.has(at),
      })
    }
  }

  var edits = List<Edit>()
  for halves in all.sorted_by(it => it.closer.from) {
    Halves { opener, closer, needs_opener } = halves
    (opens_in, closes_in) = (original.piece_at(opener.from), original.piece_at(closer.from))
    if opens_in == closes_in { continue }
    if needs_opener and opens_in is some(piece) and not unchanged.has(piece) {
      edits.push(Edit { span: opener, text: original.text(opener) })
    }

    if closes_in is some(piece) and not unchanged.has(piece) {
      edits.push(Edit {
        span: Span.empty_at(original.pieces[piece].span.from),
        text: original.text(closer),
      })
    }
  }

  edits
}
