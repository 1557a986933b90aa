// Turns a plan into edits of the author's own HTML.
import html
import ../formats/reading { anchor_of }
import ../rules/characters { is_all_space }
import ../rules/post { Span }
import ./elements { Element }
import ./pieces { Original }
import ./placing { Line }
import ./planning { Plan, Slot }
import ./rewriting
import ./splicing { Edit }

pub fn edits_for(plan: Plan, original: Original) -> List<Edit> {
  lines = with_anchors_once(plan, original)
  var edits = copy plan.edits
  for slot in plan.slots {
    if not slot.lead.is_empty() {
      edits.push(Edit { span: elements.place(slot.at.from), text: slot.lead })
    }

    if slot.is_anew { edits.append(edits_of(slot, lines, original)) }
  }

  homes = Set.of(plan.slots.filter_map(it => it.group.home))
  for at, piece in original.pieces {
    if not homes.has(at) { edits.push(Edit { span: piece.span }) }
  }

  for figure in original.tree.elements {
    if figure.tag.name == "figure" and comments_if_emptied(figure, homes, original) is some(text) {
      edits.push(Edit { span: figure.span(), text })
    }
  }

  edits
}

fn edits_of(slot: Slot, lines: [Line], original: Original) -> List<Edit> {
  text = chunks_written(slot, lines, original).join("\n")
  if slot.group.home is not none { return [Edit { span: slot.at, text }] }
  is_at_top = original.pieces_in(Span { from: 0, to: slot.at.from }).size() == 0
  [Edit { span: slot.at, text: if is_at_top { "{text}\n" } else { "\n{text}" } }]
}

fn chunks_written(slot: Slot, lines: [Line], original: Original) -> List<Text> {
  (chunks, around) = (slot.group.chunks, original.tags_of(slot.wrappers))
  if slot.group.home is some(home) {
    element = original.pieces[home].element
    if element is some(at) and original.name_of(home) == "figcaption" {
      return [rewriting.written_caption(lines, chunks, original, original.element(at).tag, around)]
    }

    // A figure's picture is no paragraph.
    own = lines[chunks[0].from..chunks[chunks.size - 1].to]
    is_picture = own is [only]
      and only.block.kind == :paragraph
      and not only.block.is_blank()
      and only.block.letters.all(it => it.is_space() or it.embed is not none)
    if element is none and is_picture and around.any(it => it.name == "figure") {
      return [rewriting.written_bare(own, original, around)]
    }
  }

  chunks.map(it => rewriting.written(lines[it.from..it.to], original, around))
}

// A figure that has lost its pieces goes too, unless it has something else, such as a script. This
// gives its comments, which stay.
fn comments_if_emptied(figure: Element, homes: Set<Int>, original: Original) -> Text? {
  held = original.pieces_in(figure.span())
  if held.size() == 0 or original.piece_at(figure.start.from) is not none { return none }
  var wrappers = Set<Int>(), rest = "", done = figure.start.from
  for at in held.from..held.to {
    if homes.has(at) { return none }
    for wrapper in original.wrappers_of(at) {
      if figure.span().has(original.element(wrapper).start.from) { _ = wrappers.add(wrapper) }
    }

    rest.add(original.source[done..original.pieces[at].span.from])
    done = original.pieces[at].span.to
  }

  tokens = html.tokens(rest + original.source[min(done, figure.end.to)..figure.end.to])
  if tokens.any(it => it is :text(text) and not is_all_space(text)) { return none }
  if tokens.count(it => it is :start(tag) and tag.name != "br") > wrappers.size { return none }
  original.comments
    .filter(it => figure.span().holds(it) and original.piece_at(it.from) is none)
    .map(it => "{original.text(it)}")
    .join("")
}

// No anchor that's still in the HTML is written again, and one that's in a changed piece stays
// there, even if it leads to the next.
fn with_anchors_once(plan: Plan, original: Original) -> List<Line> {
  unchanged = plan.slots.filter(it => not it.is_anew)
  kept = Set.of(unchanged.filter_map(it => it.group.home))
  wanted = Set.of(unchanged.flat_map(slot => plan.lines_in(slot).flat_map(it => it.block.anchors)))
  var taken = Set<Text>(), strays = Map<Int, List<Text>>()
  for element in original.tree.elements {
    anchor = anchor_of(element.tag) else continue
    if original.piece_at(element.start.from) is some(piece) and not kept.has(piece) {
      if wanted.has(anchor) { strays.get_or_insert(piece, []).push(anchor) }
    } else if not plan.edits.any(it => it.span == element.start) {
      _ = taken.add(anchor)
    }
  }

  var lines = copy plan.lines
  for slot in plan.slots {
    if not slot.is_anew { continue }
    own = slot.group.lines()
    if slot.group.home is some(home) {
      lines[own.from].block.anchors.extend(strays.get(home) else [])
    }

    for edit line in lines[own.from..own.to] {
      var on_links = List<Text>()
      for edit letter in line.block.letters {
        letter.link_attributes.retain(it => it.name != "id" or not taken.has(it.value))
        for it in letter.link_attributes {
          if it.name is "id" | "name" { on_links.push_unique(it.value) }
        }
      }

      for anchor in on_links { _ = taken.add(anchor) }
      line.block.anchors = line.block.anchors.filter(anchor => taken.add(anchor))
    }
  }

  lines
}
