// What the toolbar does to a draft.
import ../rules/links
import ../rules/outline
import ../rules/post { Kind, Letter, Style, max_indent }
import ../rules/repairs
import ./draft { Draft }
import ./selection { Selection, across }

pub type Emphasis = bold | italic | underline

fn has(style: Style, emphasis: Emphasis) -> Bool {
  match emphasis {
    :bold => style.is_bold
    :italic => style.is_italic
    :underline => style.is_underlined
  }
}

pub fn is_on(draft: Draft, emphasis: Emphasis) -> Bool {
  if draft.selection.is_caret() { return has(draft.pen().style, emphasis) }
  draft.selected().all(block => block.letters.all(letter => has(letter.style, emphasis)))
}

pub fn toggle(edit draft: Draft, emphasis: Emphasis) {
  turns_on = not is_on(draft, emphasis)
  restyle(edit draft, style => match emphasis {
    :bold => style.is_bold = turns_on
    :italic => style.is_italic = turns_on
    :underline => style.is_underlined = turns_on
  })
}

// With nothing selected, this styles what's typed next.
pub fn restyle(edit draft: Draft, change: fn(edit Style)) {
  if draft.selection.is_caret() {
    var pen = draft.pen()
    change(edit pen.style)
    draft.held_pen = pen
  } else {
    change_letters(edit draft, letter => change(edit letter.style))
  }
}

fn change_letters(edit draft: Draft, change: fn(edit Letter)) {
  for index in draft.selection.start().block..=draft.selection.end().block {
    span = draft.selection.span_in(draft.blocks, index)
    for edit letter in draft.blocks[index].letters[span.from..span.to] { change(edit letter) }
  }
}

// The selection, or else the whole of the link that the cursor touches.
pub fn words_to_link(draft: Draft) -> Selection? {
  if not draft.selection.is_caret() { return draft.selection }
  at = draft.selection.focus
  in_line = links.links_of(draft.blocks[at.block].letters, at.block)
  touched =
    try in_line.first_where(it => it.span.from <= at.offset <= it.span.to and not it.is_embedded)
  across(at.block, touched.span)
}

pub fn set_link(edit draft: Draft, destination: Text?) {
  change_letters(edit draft, letter => letter.link = destination)
}

fn selected_lines(draft: Draft) -> (Int, Int) {
  selection = draft.selection.trimmed(draft.blocks)
  (selection.start().block, selection.end().block)
}

pub fn set_heading(edit draft: Draft, level: Int) {
  (first, last) = selected_lines(draft)
  for index in first..=last {
    rank = outline.rank_for(draft.blocks, index, level)
    draft.blocks[index] = repairs.as_heading(draft.blocks[index], rank)
  }
}

pub fn set_kind(edit draft: Draft, kind: Kind) {
  (first, last) = selected_lines(draft)
  for edit block in draft.blocks[first..=last] {
    if not (block.kind.is_item() and kind.is_item()) { block.indent = 0 }
    block.kind = kind
  }

  draft.renumber_from(first)
}

pub fn indent(edit draft: Draft, steps: Int) {
  (first, last) = selected_lines(draft)
  for edit block in draft.blocks[first..=last] {
    wanted = block.indent + steps
    if block.kind is :heading(_) or not (0 <= wanted <= max_indent) { continue }
    block.indent = wanted
    if block.kind is :numbered(_) { block.kind = :numbered(1) }
  }

  draft.renumber_from(first)
}
