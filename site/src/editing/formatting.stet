// What the toolbar does to a draft.
import ../rules/counting { Counting }
import ../rules/links
import ../rules/outline
import ../rules/post { Block, Kind, Letter, Link, Style, max_indent, unused_link_number }
import ../rules/repairs { differ_only_in_style }
import ../rules/ruby
import ./draft { Draft }
import ./neighbors { counted_on }
import ./numbering { Recount }
import ./selection { Point, Selection, over }

pub type Emphasis = bold | italic | underline

// Every line has the same characters, links and pictures, and the same anchors for links to lead
// to.
spec fn keep_words_and_anchors(before: [Block], after: [Block]) -> Bool {
  before.size == after.size and every i in 0..before.size {
    differ_only_in_style(before[i].letters, after[i].letters)
      and before[i].anchors == after[i].anchors
  }
}

// A selection that stops at the very start of a line, as a triple click's does, leaves it out.
spec fn covers(selection: Selection, line: Int) -> Bool {
  (start, end) = (selection.start(), selection.end())
  line == start.block
    or start.block < line < end.block
    or line == end.block and (start.offset > 0 or end.offset > 0)
}

fn has(style: Style, emphasis: Emphasis) -> Bool {
  match emphasis {
    :bold => style.is_bold
    :italic => style.is_italic
    :underline => style.is_underlined
  }
}

pub fn is_on(draft: Draft, emphasis: Emphasis) -> Bool {
  if draft.selection.is_caret() { return has(draft.pen().style, emphasis) }
  draft.selected().all(block => block.letters.all(letter => has(letter.style, emphasis)))
}

pub fn toggle(edit draft: Draft, emphasis: Emphasis) {
  claim keep_words_and_anchors(old draft.blocks, draft.blocks)

  turns_on = not is_on(draft, emphasis)
  restyle(edit draft, style => match emphasis {
    :bold => style.is_bold = turns_on
    :italic => style.is_italic = turns_on
    :underline => style.is_underlined = turns_on
  })
}

// With nothing selected, this styles what's typed next.
pub fn restyle(edit draft: Draft, change: fn(edit Style)) {
  if draft.selection.is_caret() {
    var pen = draft.pen()
    change(edit pen.style)
    draft.held_pen = pen
  } else {
    change_letters(edit draft, letter => change(edit letter.style))
  }
}

fn change_letters(edit draft: Draft, change: fn(edit Letter)) {
  for index in draft.selection.start().block..=draft.selection.end().block {
    span = draft.selection.span_in(draft.blocks, index)
    for edit letter in draft.blocks[index].letters[span.from..span.to] { change(edit letter) }
  }
}

// The selection, or else the whole of the link that the cursor touches.
pub fn words_to_link(draft: Draft) -> Selection? {
  if not draft.selection.is_caret() { return widened(draft.selection, draft.blocks) }
  at = draft.selection.focus
  places = links.all_in(draft.blocks).filter(it => not it.is_embedded).map(it => over(it))
  places.first_where(it => it.start() <= at <= it.end())
}

fn widened(selection: Selection, blocks: [Block]) -> Selection {
  (start, end) = (selection.start(), selection.end())
  top = ruby.widened(blocks[start.block].letters, selection.span_in(blocks, start.block))
  bottom = ruby.widened(blocks[end.block].letters, selection.span_in(blocks, end.block))
  Selection {
    anchor: Point { ..start, offset: top.from },
    focus: Point { ..end, offset: bottom.to },
  }
}

// A sealed link has its own destination, and HTML can't put one link inside another.
pub fn set_link(edit draft: Draft, destination: Text?) {
  draft.drop_pen()

  // A link keeps its attributes when it's given another address, or more words.
  first = draft.selected().flat_map(it => it.letters).first_where(it => it.link is not none)?.link
    else Link { destination: "", number: unused_link_number(draft.blocks) }
  change_letters(edit draft, letter => if letter.embed?.kind != :bare_link {
    attributes = (letter.link else first).attributes
    letter.link = destination.map(it => Link { destination: it, attributes, number: first.number })
  })
}

fn selected_lines(draft: Draft) -> (Int, Int) {
  claim every line: Int {
    (result.0 <= line <= result.1) == covers(draft.selection, line)
  }

  selection = draft.selection.trimmed(draft.blocks)
  (selection.start().block, selection.end().block)
}

pub fn set_heading(edit draft: Draft, level: Int) {
  claim keep_words_and_anchors(old draft.blocks, draft.blocks)
  claim every i, before in old draft.blocks {
    if covers(old draft.selection, i) {
      draft.blocks[i].kind is :heading(_)
    } else {
      draft.blocks[i] == before
    }
  }

  (first, last) = selected_lines(draft)
  for index in first..=last {
    rank = outline.rank_for(draft.blocks, index, level)
    draft.blocks[index] = repairs.as_heading(draft.blocks[index], rank)
  }
}

pub fn set_kind(edit draft: Draft, kind: Kind) {
  claim keep_words_and_anchors(old draft.blocks, draft.blocks)

  (first, last) = selected_lines(draft)
  change_items(edit draft, first, last, block => {
    if not (block.kind.is_item() and kind.is_item()) { block.indent = 0 }

    // An item that's numbered already keeps its labels.
    block.kind = if kind is :numbered(_, _) and block.kind is :numbered(own, counting) {
      :numbered(if counting.is_reversed { own } else { 1 }, counting)
    } else {
      kind
    }
  })
}

pub fn indent(edit draft: Draft, steps: Int) {
  claim keep_words_and_anchors(old draft.blocks, draft.blocks)

  (first, last) = selected_lines(draft)
  if not draft.blocks[first..=last].any(it => 0 <= it.indent + steps <= max_indent) { return }
  is_from_top = counted_on(draft.blocks, first) is none
  change_items(edit draft, first, last, block => {
    wanted = block.indent + steps
    if block.kind is :heading(_) or not (0 <= wanted <= max_indent) { return }
    block.indent = wanted

    // It starts a list with the numerals that it had. Only a countdown's top takes that along.
    if block.kind is :numbered(_, counting) and not (counting.is_reversed and is_from_top) {
      block.kind = :numbered(1, Counting { numerals: counting.numerals })
    }
  })
}

// Changes each of some lines in a way that may take it into a list, or out of one.
fn change_items(edit draft: Draft, first: Int, last: Int, change: fn(edit Block)) {
  draft.renumbering(last, it => {
    for edit block in it.blocks[first..=last] { change(edit block) }
    numbering.join_list(edit it.blocks, first, last)
    Recount { from: first }
  })
}
