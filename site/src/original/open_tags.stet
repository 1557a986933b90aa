// Deals with the tags that are opened in one piece, or between pieces, and last into another.
import ../formats/context { link_of }
import ../rules/post { Span }
import ./elements { Element }
import ./pieces { Original }
import ./planning { Plan, Slot }
import ./splicing { Edit }

// A link that's round several pieces is left alone while it still has just their words. Otherwise,
// they're written anew, each with a link of its own.
pub fn with_links_mended(take plan: Plan, original: Original) -> Plan {
  linked = Set.of(original.pieces.filter_map(it => it.link))
  for at, link in original.tree.elements {
    if link.tag.name != "a" or link.tag.get("href") is none { continue }
    opens_in = original.piece_at(link.start.from)
    if linked.has(at) or opens_in is some(piece) and outlasts(link, original.pieces[piece].span) {
      mend(edit plan, at, original)
    }
  }

  plan
}

fn outlasts(element: Element, piece: Span) -> Bool { element.end.from >= piece.to }

fn mend(edit plan: Plan, at: Int, original: Original) {
  link = original.element(at)
  opens_in = original.piece_at(link.start.from)
  closes_in = if link.is_closed() { original.piece_at(link.end.from) } else { none }
  var inside = List<Int>()
  for index, slot in plan.slots {
    is_inside = if slot.group.home is some(home) {
      original.pieces[home].link == at or opens_in == home or closes_in == home
    } else {
      link.start.from < slot.at.from <= link.end.from
    }

    if is_inside { inside.push(index) }
  }

  spoiled = inside.find_where(index => {
    slot = plan.slots[index]
    holds_tag = slot.group.home is some(home) and (opens_in == home or closes_in == home)
    if slot.is_anew {
      holds_tag or not is_all_in(link, slot, plan)
    } else {
      slot.group.home is none
    }
  })

  is_empty = inside.all(index => plan.lines_in(plan.slots[index]).all(it => it.block.is_blank()))
  is_unopened = if opens_in is some(piece) { is_gone(piece, plan) } else { is_empty }
  is_unclosed = closes_in is some(piece) and is_gone(piece, plan)
  from = if is_unopened {
    some(0)
  } else if spoiled is none and not is_unclosed {
    none
  } else if opens_in is none {
    some(0)
  } else if spoiled is some(first)
      and plan.lines_in(plan.slots[inside[first]])[0].block.letters[0].link is not none {
    spoiled
  } else {
    // Nothing else would end the link, so the piece above has to.
    some(max((spoiled else inside.size) - 1, 0))
  }

  for order, index in inside {
    if from is some(first) and order >= first {
      plan.slots[index].is_anew = true
    } else {
      plan.slots[index].is_in_link = true
    }
  }

  if from is none { return }
  if opens_in is none { plan.edits.push(Edit { span: link.start }) }
  if closes_in is none { plan.edits.push(Edit { span: link.end }) }
}

fn is_gone(piece: Int, plan: Plan) -> Bool { not plan.slots.any(it => it.group.home == piece) }

// A link's number makes no difference to how it's written.
fn is_all_in(element: Element, slot: Slot, plan: Plan) -> Bool {
  wanted = link_of(element.tag) else panic("only a link that leads somewhere is mended")
  plan.lines_in(slot).all(line => line.block.letters.all(letter => {
    link = letter.link else return letter.is_space() or letter.is_more()
    link.destination == wanted.destination and link.attributes == wanted.attributes
  }))
}

// A <q> has one mark from each of its tags. So if the piece with either is written anew, or has
// gone, the other's is written anew too.
pub fn with_quotes_mended(take plan: Plan, original: Original) -> Plan {
  kept = Set.of(plan.slots.filter(it => not it.is_anew).filter_map(it => it.group.home))
  spoiled = Set.of(original.quoted_together.filter(it => not it.all(at => kept.has(at))).flatten())
  for edit slot in plan.slots {
    if slot.group.home is some(home) and spoiled.has(home) { slot.is_anew = true }
  }

  plan
}

// Two tags, or a WordPress pair. The opener is only needed if it's round a later piece.
data Halves { opener: Span, closer: Span, needs_opener: Bool = true }

// When a piece's HTML goes, a tag such as </b> stays if its other half is elsewhere, and so does
// half of a WordPress pair.
pub fn halves_kept(is_dropped: fn(Int) -> Bool, original: Original) -> List<Edit> {
  round_pieces =
    Set.of(List.filled_by(original.pieces.size, at => original.wrappers_of(at)).flatten())
  var all = original.pairs.map(it => Halves { opener: it.opener, closer: it.closer })
  for at, element in original.tree.elements {
    if element.is_closed() and not element.is_block() and element.tag.name is not "a" | "q" {
      all.push(Halves {
        opener: element.start,
        closer: element.end,
        needs_opener: round_pieces.has(at),
      })
    }
  }

  var edits = List<Edit>()
  for halves in all.sorted_by(it => it.closer.from) {
    Halves { opener, closer, needs_opener } = halves
    (opens_in, closes_in) = (original.piece_at(opener.from), original.piece_at(closer.from))
    if opens_in == closes_in { continue }
    if needs_opener and opens_in is some(piece) and is_dropped(piece) {
      edits.push(Edit { span: opener, text: original.text(opener) })
    }

    if closes_in is some(piece) and is_dropped(piece) {
      edits.push(Edit {
        span: Span.empty_at(original.pieces[piece].span.from),
        text: original.text(closer),
      })
    }
  }

  edits
}
