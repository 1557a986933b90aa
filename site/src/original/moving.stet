// A piece or a figure that has only been moved is still as it was opened, so its HTML goes with it.
import ../rules/post { Span }
import ./pieces { Original }
import ./placing { are_as_opened }
import ./planning { Plan, Slot }
import ./rewriting { inherited }

data Movable { lines: Span, span: Span, wrappers: List<Int> }

pub fn with_moves(take plan: Plan, original: Original) -> Plan {
  by_words = movables(plan, original).group_by(it => original.lines[it.lines.from].block.text())
  var slots = List<Slot>(), moved = List<Span>(), at = 0
  while at < plan.slots.size {
    var slot = plan.slots[at], count = 1
    for found in by_words.get(plan.lines[slot.group.lines().from].block.text()) else [] {
      if moved.any(it => it.overlaps(found.span)) { continue }
      count = slots_filled(found, plan, at, original) else continue
      slot.group.chunks = plan.slots[at..at + count].flat_map(it => it.group.chunks)
      (slot.moved_from, slot.is_anew) = (original.with_pair(found.span, found.wrappers), false)
      moved.push(found.span)
      break
    }

    slots.push(slot)
    at += count
  }

  plan.slots = slots
  plan
}

// The figures and then the pieces that are no longer where they were. Loose text has no element to
// move.
fn movables(plan: Plan, original: Original) -> List<Movable> {
  homes = plan.homes()
  var found = List<Movable>()
  for figure in original.tree.elements {
    if figure.tag.name != "figure"
        or not figure.is_closed()
        or not original.is_emptied(figure, homes) {
      continue
    }

    held = original.pieces_in(figure.span())
    lines = Span {
      from: original.pieces[held.from].lines.from,
      to: original.pieces[held.to - 1].lines.to,
    }

    found.push(Movable {
      lines,
      span: figure.span(),
      wrappers: original.tree.path_to(figure.parent),
    })
  }

  for at, piece in original.pieces {
    if homes.has(at) or piece.link is not none or original.name_of(at) == "figcaption" { continue }
    is_whole = if piece.element is some(element) {
      original.element(element).is_closed()
    } else {
      placing.sort_of(original.lines[piece.lines.from].block) == :sealed
    }

    if is_whole {
      found.push(Movable {
        lines: piece.lines,
        span: piece.span,
        wrappers: original.wrappers_of(at),
      })
    }
  }

  found
}

// If the new slots from `first` have just its lines, in the same language and direction, says how
// many.
fn slots_filled(movable: Movable, plan: Plan, first: Int, original: Original) -> Int? {
  from = plan.slots[first].group.lines().from
  to = from + movable.lines.size()
  count = 1 + try plan.slots[first..].find_where(it => it.group.lines().to >= to)
  slots = plan.slots[first..first + count]
  is_same = slots.all(it => it.group.home is none)
    and slots[count - 1].group.lines().to == to
    and are_as_opened(plan.lines[from..to], original, movable.lines)
    and inherited(original.tags_of(slots[0].wrappers))
      == inherited(original.tags_of(movable.wrappers))
  if is_same { count } else { none }
}
