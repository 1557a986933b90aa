// Decides where in the author's own HTML each group of lines goes.
import ../rules/post { Post, Span }
import ./pieces { Original }
import ./placing { Group, ExportLine, are_as_opened }
import ./splicing { Edit }

// A group takes the place of the bytes `at`, inside the elements `wrappers`. `lead` goes before it.
// If it's in a link that's open there already, it needs none of its own.
pub data Slot {
  group: Group,
  at: Span,
  wrappers: List<Int>,
  is_anew: Bool,
  is_in_link: Bool = false,
  moved_from: Span? = none,
  lead: Text = "",
}

// `edits` are to what's between the pieces. Unless it minds lines, only the words, destinations and
// heading levels have to read back.
pub data Plan {
  lines: List<ExportLine>,
  slots: List<Slot>,
  edits: List<Edit> = [],
  minds_lines: Bool = true,
}

pub fn Plan.lines_in(self, slot: Slot) -> [ExportLine] {
  @lines[slot.group.lines().from..slot.group.lines().to]
}

// The pieces that still have lines in their place.
pub fn Plan.homes(self) -> Set<Int> { Set.of(@slots.filter_map(it => it.group.home)) }

// The pieces that stay in their place as they came.
pub fn Plan.unchanged_pieces(self) -> Set<Int> {
  Set.of(@slots.filter(it => not it.is_anew).filter_map(it => it.group.home))
}

pub fn Plan.write_anew(edit self, pieces: Set<Int>) {
  for edit slot in @slots {
    if slot.group.home is some(home) and pieces.has(home) { slot.is_anew = true }
  }
}

pub fn plan_for(post: Post, original: Original) -> Plan {
  lines = placing.lines_of(post, original)
  groups = placing.groups_of(lines, original)
  var slots = List<Slot>()
  for at, group in groups {
    if group.home is some(home) {
      piece = original.pieces[home]
      is_anew =
        not are_as_opened(lines[group.lines().from..group.lines().to], original, piece.lines)
      slots.push(Slot { group, at: piece.span, wrappers: original.wrappers_of(home), is_anew })
    } else if slots.last() is some(above) and above.group.home is none {
      slots.push(Slot { ..above, group, lead: "" })
    } else if slots.last()?.group.home is some(above) {
      slots.push(
        slot_after(
          above,
          groups[at..].first_where(it => it.home is not none)?.home,
          group,
          original,
        )
      )
    } else {
      slots.push(slot_at_top(group, original))
    }
  }

  Plan { lines, slots }
}

// A new piece goes outside any figure or link, unless that would put it after the piece below it.
fn slot_after(above: Int, below: Int?, group: Group, original: Original) -> Slot {
  limit = if below is some(piece) { original.pieces[piece].span.from } else { original.source.size }
  (span, wrappers) = (original.pieces[above].span, original.wrappers_of(above))
  depth = wrappers.find_where(at => {
    outer = original.element(at)
    (outer.tag.name == "figure" or outer.tag.name == "a" and outer.is_closed())
      and span.to <= outer.end.from
      and outer.end.to <= limit
  })
    else return Slot {
      group,
      at: Span.empty_at(original.with_pair(span, wrappers).to),
      wrappers,
      is_anew: true,
    }

  left = original.element(wrappers[depth])
  Slot {
    group,
    at: Span.empty_at(original.with_pair(left.span(), wrappers[..depth]).to),
    wrappers: wrappers[..depth],
    is_anew: true,
    lead: if left.is_closed() { "" } else { "</figure>" },
  }
}

fn slot_at_top(group: Group, original: Original) -> Slot {
  if original.pieces.is_empty() {
    return Slot { group, at: Span.empty_at(0), wrappers: [], is_anew: true }
  }

  wrappers = original.wrappers_of(0)
  depth =
    wrappers.find_where(at => original.element(at).tag.name is "figure" | "a") else wrappers.size
  span = if wrappers.get(depth) is some(at) {
    original.element(at).span()
  } else {
    original.pieces[0].span
  }

  Slot {
    group,
    at: Span.empty_at(original.with_pair(span, wrappers[..depth]).from),
    wrappers: wrappers[..depth],
    is_anew: true,
  }
}
