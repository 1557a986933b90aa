// What typing and pasting do to a draft.
import ../rules/post { Block, Letter, Span, unused_link_number }
import ./deleting { delete_selection }
import ./draft { Draft }
import ./landing { ends_with_break, starts_with_break }
import ./numbering { Recount }
import ./selection { caret }
import ./splitting { break_line }

pub fn type_text(edit draft: Draft, text: Str) {
  pen = draft.pen()
  var letters = pen.write(text)
  if pen.lang is none and word_before_cursor(draft) is some(word) {
    // A word is all in one language.
    for edit letter in letters {
      if not letter.is_in_word() { break }
      letter.lang = word.lang
    }
  }

  insert(edit draft, [Block { letters }])
  draft.held_pen = pen
}

fn word_before_cursor(draft: Draft) -> Letter? {
  start = draft.selection.start()
  previous = try draft.blocks[start.block].letters.get(start.offset - 1)
  if previous.is_in_word() { previous } else { none }
}

// Puts blocks in place of the selection. The first and the last join the words on either side, so
// an empty one there is just a line break.
pub fn insert(edit draft: Draft, added: [Block]) {
  if added.is_empty() { return }
  lines = with_first_linked(draft, added)
  if lines.size == 1 {
    draft.keeping_link(it => put_in(edit it, lines))
  } else {
    put_in(edit draft, lines)
  }
}

// Of several lines that are pasted, the first comes before any new line, so it's in the link that's
// being typed over.
fn with_first_linked(draft: Draft, added: [Block]) -> List<Block> {
  var lines = added.list()
  if draft.typed_over is some(typed_over) and edit lines.first() is some(first) {
    typed_over.link_if_written(edit first.letters)
  }

  lines
}

fn put_in(edit draft: Draft, added: [Block]) {
  if not ends_with_break(added) { draft.selection = draft.selection.trimmed(draft.blocks) }
  draft.renumbering(draft.selection.end().block, it => {
    delete_selection(edit it)
    put_at_cursor(edit it, added)
  })
}

fn put_at_cursor(edit draft: Draft, added: [Block]) -> Recount? {
  at = draft.selection.focus
  host = draft.blocks[at.block]
  taken = Set.of(draft.blocks.flat_map(block => block.anchors))
  var lines = landing.lines_after(added, host, at.offset, taken)
  last = lines.size - 1
  cursor = caret(at.block + last, lines[last].letters.size - (host.letters.size - at.offset))
  are_items = are_new_items(added, host)
  if are_items { lines[0].kind = host.kind }
  draft.blocks.replace_range(at.block, at.block + 1, lines)
  draft.select(cursor)

  if last == 0 { return none }
  if are_items { return Recount { from: at.block + 1 } }
  below = at.block + last + if ends_with_break(added) { 0 } else { 1 }
  Recount { from: below, pasted: Span { from: at.block, to: below } }
}

// Items that come with a line break at one end follow the list that they're put in, if it counts as
// they do.
fn are_new_items(added: [Block], host: Block) -> Bool {
  if not starts_with_break(added) and not ends_with_break(added) { return false }
  :numbered(_, counting) = host.kind else return false
  written = added.filter(it => not it.letters.is_empty())
  written.first() is some(top)
    and top.indent == host.indent
    and top.kind is :numbered(_, own)
    and own == counting
    and written.all(it => it.kind.is_item())
}

// Like `insert`, for blocks from another page. None of their links joins one that it lands beside.
pub fn insert_foreign(edit draft: Draft, take added: List<Block>) {
  unused = unused_link_number(draft.blocks)
  for edit block in added {
    for edit letter in block.letters {
      if edit letter.link is some(link) { link.number += unused }
    }
  }

  insert(edit draft, added)
}

// Puts lines of plain text in place of the selection. A break before or after them acts as Enter
// does.
pub fn insert_with_breaks(edit draft: Draft, added: [Block], before: Bool, after: Bool) {
  if not after { draft.selection = draft.selection.trimmed(draft.blocks) }
  if before and not added.is_empty() { break_line(edit draft) }
  if not after { return insert(edit draft, added) }

  // The break comes first, so that the words after it keep their line's kind.
  lines = with_first_linked(draft, added)
  break_line(edit draft)
  above = draft.selection.focus.block - 1
  draft.select(caret(above, draft.blocks[above].letters.size))
  insert(edit draft, lines)
  draft.select(caret(draft.selection.focus.block + 1, 0))
}
