// Turns a plan into edits of the author's own HTML.
import ../formats/context { anchor_of }
import ../formats/writing
import ../rules/post { Block, Span }
import ./elements { Element }
import ./open_tags
import ./pieces { Original }
import ./placing { ExportLine, Sort, sort_of }
import ./planning { Plan, Slot }
import ./retagging
import ./rewriting
import ./splicing { Edit }
import ./wordpress

pub fn edits_for(plan: Plan, original: Original) -> List<Edit> {
  var lines = with_anchors_once(plan, original)
  var edits = plan.edits + open_tags.halves_kept(plan.unchanged_pieces(), original)
  for slot in plan.slots {
    if slot.is_anew and slot.is_in_link {
      for edit line in lines[slot.group.lines().from..slot.group.lines().to] {
        line.block.letters = line.block.letters.map(it => it.unlinked())
      }
    }

    if not slot.lead.is_empty() {
      edits.push(Edit { span: Span.empty_at(slot.at.from), text: slot.lead })
    }

    if slot.is_anew {
      edits.append(edits_of(slot, lines, original))
    } else if slot.moved_from is some(span) {
      edits.push(
        inserted(slot, retagging.moved_text(span, plan.lines_in(slot), original), original)
      )
    } else {
      edits.append(retagging.edits_in(slot.at, plan.lines_in(slot), original))
    }
  }

  homes = plan.homes()
  for at, piece in original.pieces {
    if homes.has(at) { continue }
    edits.push(Edit { span: piece.span })
    edits.append(without_pair(piece.span, original.wrappers_of(at), original))
  }

  for figure in original.tree.elements {
    if figure.tag.name == "figure" and original.is_emptied(figure, homes) {
      edits.push(Edit { span: figure.span(), text: comments_left(figure, plan, original) })
      edits.append(without_pair(figure.span(), original.tree.path_to(figure.parent), original))
    }
  }

  edits
}

fn without_pair(span: Span, wrappers: [Int], original: Original) -> List<Edit> {
  pair = original.own_pair(span, wrappers) else return []
  [Edit { span: pair.opener }, Edit { span: pair.closer }]
}

// The first chunk that's of the piece's old sort keeps its pair. Any other is a new block.
fn edits_of(slot: Slot, lines: [ExportLine], original: Original) -> List<Edit> {
  texts = chunks_written(slot, lines, original)
  firsts = slot.group.chunks.map(it => lines[it.from])
  sorts = slot.group.chunks.map(it => sort_of_chunk(lines[it.from..it.to].map(line => line.block)))
  gets_pairs =
    original.is_wordpress and not original.tags_of(slot.wrappers).any(it => it.name == "figure")
  comments = List.filled_by(texts.size, at => if gets_pairs {
    wordpress.comments_for(sorts[at], firsts[at].level)
  } else {
    ("", "")
  })

  blocks = List.filled_by(texts.size, at => "{comments[at].0}{texts[at]}{comments[at].1}")
  gap = gap_in(original)
  home = slot.group.home else return [inserted(slot, blocks.join(gap), original)]
  heir = if original.name_of(home) == "figcaption" {
    some(0)
  } else {
    sorts.find(old_sort(home, original))
  }

  main = heir else 0
  pair = original.own_pair(slot.at, slot.wrappers)
  whole = pair?.span() else slot.at
  var edits: List<Edit> = [
    Edit { span: Span.empty_at(whole.from), text: blocks[..main].map(it => it + gap).join("") },
    Edit {
      span: slot.at,
      text: if heir is none and pair is none { blocks[main] } else { texts[main] },
    },
    Edit { span: Span.empty_at(whole.to), text: blocks[main + 1..].map(it => gap + it).join("") },
  ]
  if heir is none and pair is some(old_pair) {
    edits.extend([
      Edit { span: old_pair.opener, text: comments[main].0 },
      Edit { span: old_pair.closer, text: comments[main].1 },
    ])
  } else if sorts[main] == :heading and original.pair_round(slot.at) is some(round) {
    edits.push(Edit {
      span: round.opener,
      text: wordpress.with_level(original.text(round.opener), firsts[main].level),
    })
  }

  edits
}

fn gap_in(original: Original) -> Str {
  if original.is_wordpress { "\n\n" } else { "\n" }
}

fn inserted(slot: Slot, text: Str, original: Original) -> Edit {
  is_at_top = original.pieces_in(Span { from: 0, to: slot.at.from }).size() == 0
  Edit {
    span: slot.at,
    text: if is_at_top { "{text}{gap_in(original)}" } else { "{gap_in(original)}{text}" },
  }
}

fn sort_of_chunk(blocks: [Block]) -> Sort {
  if blocks[0].kind == :paragraph and blocks.size > 1 {
    return if writing.is_prose(blocks, List.filled_by(blocks.size, at => at)) {
      :paragraph
    } else {
      :sealed
    }
  }

  sort_of(blocks[0])
}

fn old_sort(piece: Int, original: Original) -> Sort {
  span = original.pieces[piece].lines
  blocks = original.lines[span.from..span.to].map(it => it.block)
  match original.name_of(piece) {
    "blockquote" => :quotation
    "ul" | "ol" | "li" => sort_of(blocks.first_where(it => it.kind.is_item()) else return :numbers)
    else => sort_of_chunk(blocks)
  }
}

fn chunks_written(slot: Slot, lines: [ExportLine], original: Original) -> List<Text> {
  (chunks, around) = (slot.group.chunks, original.tags_of(slot.wrappers))
  if slot.group.home is some(home) {
    element = original.pieces[home].element
    if element is some(at) and original.name_of(home) == "figcaption" {
      return [rewriting.written_caption(lines, chunks, original, original.element(at).tag, around)]
    }

    // A figure's picture is no paragraph.
    own = lines[chunks[0].from..chunks[chunks.size - 1].to]
    is_picture = own is [only]
      and only.block.kind == :paragraph
      and not only.block.is_blank()
      and only.block.letters.all(it => it.is_space() or it.embed is not none)
    if element is none and is_picture and around.any(it => it.name == "figure") {
      return [rewriting.written_bare(own, original, around)]
    }
  }

  chunks.map(it => rewriting.written(lines[it.from..it.to], original, around))
}

// The comments in a figure that has gone stay, unless they've moved with it.
fn comments_left(figure: Element, plan: Plan, original: Original) -> Text {
  if plan.slots.any(it => not it.is_anew and it.moved_from?.holds(figure.span()) == true) {
    return ""
  }

  original.comments
    .filter(it => figure.span().holds(it) and original.piece_at(it.from) is none)
    .map(it => "{original.text(it)}")
    .filter(it => not wordpress.is_block_comment(it))
    .join("")
}

// No anchor that's still in the HTML is written again, and one that's in a changed piece stays
// there, even if it leads to the next.
fn with_anchors_once(plan: Plan, original: Original) -> List<ExportLine> {
  unchanged = plan.slots.filter(it => not it.is_anew)
  kept = plan.unchanged_pieces()
  wanted = Set.of(unchanged.flat_map(slot => plan.lines_in(slot).flat_map(it => it.block.anchors)))
  moved = unchanged.filter_map(it => it.moved_from)
  var taken = Set<Text>(), strays = Map<Int, List<Text>>()
  for element in original.tree.elements {
    anchor = anchor_of(element.tag) else continue
    is_moved = moved.any(it => it.holds(element.start))
    if original.piece_at(element.start.from) is some(piece)
        and not kept.has(piece)
        and not is_moved {
      if wanted.has(anchor) { strays.get_or_insert(piece, []).push(anchor) }
    } else if not plan.edits.any(it => it.span == element.start) {
      _ = taken.add(anchor)
    }
  }

  var lines = copy plan.lines
  for slot in plan.slots {
    if not slot.is_anew { continue }
    own = slot.group.lines()
    if slot.group.home is some(home) {
      lines[own.from].block.anchors.extend(strays.get(home) else [])
    }

    var from = own.from
    for to in own.from + 1..=own.to {
      if to < own.to and lines[to].block.follows_break { continue }
      take_anchors(edit lines[from..to], edit taken)
      from = to
    }
  }

  lines
}

// This takes a whole paragraph, since a link that lost its id in just one line would become two.
fn take_anchors(edit lines: [ExportLine], edit taken: Set<Text>) {
  var on_links = List<Text>()
  for edit line in lines {
    for edit letter in line.block.letters {
      if edit letter.link is some(link) {
        link.attributes.retain(it => it.name != "id" or not taken.has(it.value))
        for it in link.attributes {
          if it.name is "id" | "name" { on_links.push_unique(it.value) }
        }
      }
    }
  }

  for anchor in on_links { _ = taken.add(anchor) }
  for edit line in lines {
    line.block.anchors = line.block.anchors.filter(anchor => taken.add(anchor))
  }
}
