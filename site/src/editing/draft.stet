// A post with a cursor in it, and what typing does to the two.
import ../rules/links { WholeLink }
import ../rules/post {
  Block, Letter, Link, Post, Run, Span, Style, begins_in_link, goes_on_in_link, unused_link_number,
}
import ../rules/ruby { Ruby }
import ./numbering { Jumps, Recount }
import ./selection { Point, Selection, caret, over }
import ./typing_over { TypedOver }

// What the next letter that's typed will be given.
pub data Pen { style: Style = Style {}, link: Link? = none, lang: Text? = none, ruby: Ruby? = none }

pub fn Pen.write(self, text: Str) -> List<Letter> {
  Run { text, style: @style, link: @link, lang: @lang, ruby: @ruby }.letters()
}

pub data Draft {
  title: Text = "",
  blocks: List<Block> = [Block {}],
  source: Text? = none,
  selection: Selection = Selection {},
  // This overrides the letters round the cursor, until the cursor is moved.
  held_pen: Pen? = none,
  // So does this link, which gets all that's entered.
  typed_over: TypedOver? = none,
}

pub fn Draft.of(post: Post) -> Draft {
  if post.blocks.is_empty() { return Draft { title: post.title, source: post.source } }
  Draft { title: post.title, blocks: post.blocks, source: post.source }
}

pub fn Draft.post(self) -> Post { Post { title: @title, blocks: @blocks, source: @source } }

// The browser's positions can be past the end while it shows letters that aren't in the post yet.
pub fn Draft.select(edit self, wanted: Selection) {
  within = Selection { anchor: @nearest(wanted.anchor), focus: @nearest(wanted.focus) }
  if within == @selection { return }
  @selection = within
  @drop_pen()
}

// What's typed next goes by the letters round the cursor again.
pub fn Draft.drop_pen(edit self) { (@held_pen, @typed_over) = (none, none) }

// Selects the letters that a key or an input method means. Inside a link that's being typed over,
// that isn't moving the cursor.
pub fn Draft.aim(edit self, target: Selection) {
  if @is_typing_over(target) { @keeping_link(it => it.select(target)) } else { @select(target) }
}

pub fn Draft.type_over(edit self, link: WholeLink) {
  @select(over(link))
  @typed_over = TypedOver.of(@blocks, @selection)
}

fn Draft.is_typing_over(self, selection: Selection) -> Bool {
  @typed_over?.holds(@blocks, selection) == true
}

// An edit moves the cursor, which would end the typing over of a link. This makes one that doesn't,
// if the selection is inside that link.
pub fn Draft.keeping_link(edit self, change: fn(edit Draft)) {
  if not @is_typing_over(@selection) { return change(edit self) }
  (typed_over, pen) = (@typed_over else panic("it's being typed over"), @pen())
  change(edit self)
  typed_over.relink(edit @blocks)
  (@typed_over, @held_pen) = (typed_over, pen)
}

fn Draft.nearest(self, point: Point) -> Point {
  block = point.block.clamp(0, @blocks.size - 1)
  Point { block, offset: point.offset.clamp(0, @blocks[block].letters.size) }
}

// The selected blocks, with just their selected letters.
pub fn Draft.selected(self) -> List<Block> {
  first = @selection.start().block
  List.filled_by(@selection.end().block - first + 1, i => {
    span = @selection.span_in(@blocks, first + i)
    Block { ..@blocks[first + i], letters: @blocks[first + i].letters[span.from..span.to] }
  })
}

// Typing inside or over a link continues it, and typing just after one doesn't. So it is with a
// phrase in another language, unless that's the whole line.
pub fn Draft.pen(self) -> Pen {
  if @held_pen is some(held) { return held }
  (start, end) = (@selection.start(), @selection.end())
  next: read Letter? = @blocks[start.block].letters.get(start.offset)
  previous: read Letter? = @blocks[end.block].letters.get(end.offset - 1)
  model = (if start == end and previous is not none { previous } else { next }) else return Pen {}
  is_in_link = if start == end {
    @is_inside_link(start)
  } else {
    previous?.link?.destination == next?.link?.destination
  }

  keeps_lang = start != end
    or previous?.lang == next?.lang
    or @blocks[start.block].letters.all(it => it.lang == model.lang)
  Pen {
    style: model.style,
    link: if is_in_link { model.link } else { none },
    lang: if keeps_lang { model.lang } else { none },
    ruby: if ruby.goes_on_in_word(@blocks[start.block].letters, start.offset) {
      next?.ruby
    } else {
      none
    },
  }
}

fn Draft.is_inside_link(self, at: Point) -> Bool {
  letters = @blocks[at.block].letters
  goes_on_in_link(letters, at.offset)
    or at.offset == 0 and begins_in_link(@blocks, at.block)
    or at.offset == letters.size and begins_in_link(@blocks, at.block + 1)
}

pub fn Draft.type_text(edit self, text: Str) {
  pen = @pen()
  var letters = pen.write(text)
  if pen.lang is none and @word_before_cursor() is some(word) {
    // A word is all in one language.
    for edit letter in letters {
      if not letter.is_in_word() { break }
      letter.lang = word.lang
    }
  }

  @insert([Block { letters }])
  @held_pen = pen
}

fn Draft.word_before_cursor(self) -> Letter? {
  start = @selection.start()
  previous = try @blocks[start.block].letters.get(start.offset - 1)
  if previous.is_in_word() { previous } else { none }
}

// Puts blocks in place of the selection. The first and the last join the words on either side, so
// an empty one there is just a line break.
pub fn Draft.insert(edit self, added: [Block]) {
  if added.is_empty() { return }
  lines = @with_first_linked(added)
  if lines.size == 1 { @keeping_link(it => it.put_in(lines)) } else { @put_in(lines) }
}

// Of several lines that are pasted, the first comes before any new line, so it's in the link that's
// being typed over.
fn Draft.with_first_linked(self, added: [Block]) -> List<Block> {
  var lines = added.list()
  if @typed_over is some(typed_over) and edit lines.first() is some(first) {
    typed_over.link_if_written(edit first.letters)
  }

  lines
}

fn Draft.put_in(edit self, added: [Block]) {
  if not ends_with_break(added) { @selection = @selection.trimmed(@blocks) }
  @renumbering(@selection.end().block, it => {
    it.delete_selection()
    it.put_at_cursor(added)
  })
}

// The line that the cursor is in is the host.
fn Draft.put_at_cursor(edit self, added: [Block]) -> Recount? {
  at = @selection.focus
  host = @blocks[at.block]
  var lines = padded(added, host, at.offset)
  taken = Set.of(@blocks.flat_map(block => block.anchors))
  for edit line in lines { line.anchors.retain(anchor => not taken.has(anchor)) }

  landing = landing_of(added, lines, host, at.offset)
  if landing == :in_host { lines[0] = joined_to_host(lines[0], host, at.offset) }

  // From the start of a line that has words, all of them are pushed down to the last line.
  last = lines.size - 1
  host_starts_in = if at.offset == 0 and not host.letters.is_empty() { last } else { 0 }
  lines[host_starts_in].anchors.extend(host.anchors)
  share_place(
    edit lines,
    host,
    if landing == :above_host { last } else { host_starts_in },
    at.offset,
  )
  cursor = caret(at.block + last, lines[last].letters.size)
  lines[last].letters.extend(host.letters[at.offset..])
  are_items = are_new_items(added, host)
  if are_items { lines[0].kind = host.kind }
  @blocks.replace_range(at.block, at.block + 1, lines)
  @select(cursor)

  if last == 0 { return none }
  if are_items { return Recount { from: at.block + 1 } }
  below = at.block + last + if ends_with_break(added) { 0 } else { 1 }
  Recount { from: below, pasted: Span { from: at.block, to: below } }
}

// Lines that were copied from the end of one line, or up to the start of another, have an empty
// block there.
fn starts_with_break(added: [Block]) -> Bool { added.size > 1 and added[0].letters.is_empty() }

fn ends_with_break(added: [Block]) -> Bool {
  added.size > 1 and added[added.size - 1].letters.is_empty()
}

// What becomes of a paste's first line.
type Landing = above_host | as_own_kind | in_host

// `lines` are those that were added, once they're padded.
fn landing_of(added: [Block], lines: [Block], host: Block, offset: Int) -> Landing {
  is_host_empty = host.letters.is_empty()

  // A line break at the very start of the host pushes that down whole.
  if offset == 0 and (ends_with_break(added) or starts_with_break(added) and not is_host_empty) {
    return :above_host
  }

  // Plain words take on the host's kind, wherever they land.
  if lines[0].is_plain() { return :in_host }

  // A heading, an item or the like stays one, unless it shares its line with the host's words.
  if is_host_empty or offset == 0 and lines.size > 1 { :as_own_kind } else { :in_host }
}

// It keeps its own anchors and origin, until it's known which line gets the host's.
fn joined_to_host(line: Block, host: Block, offset: Int) -> Block {
  var joined = Block {
    ..host,
    letters: host.letters[..offset] + line.letters,
    anchors: line.anchors,
  }

  joined.stand_in_for(line)
  joined
}

// Like `insert`, for blocks from another page. None of their links joins one that it lands beside.
pub fn Draft.insert_foreign(edit self, take added: List<Block>) {
  unused = unused_link_number(@blocks)
  for edit block in added {
    for edit letter in block.letters {
      if edit letter.link is some(link) { link.number += unused }
    }
  }

  @insert(added)
}

// Of the lines that a paste leaves, the one at `first` takes the host's place in the post. All that
// lands inside a caption is part of it, and the host's last words still come from where they did.
fn share_place(edit lines: List<Block>, host: Block, first: Int, offset: Int) {
  if host.letters.is_empty() and not host.is_caption and host.origin is none { return }
  lines[first].stand_in_for(host)
  if offset == host.letters.size { return }
  for edit line in lines[first + 1..] {
    if host.is_caption { line.stand_in_for(host) }
  }

  if lines[lines.size - 1].origin is none { lines[lines.size - 1].origin = host.origin }
}

// Items that come with a line break at one end follow the list that they're put in, if it counts as
// they do.
fn are_new_items(added: [Block], host: Block) -> Bool {
  if not starts_with_break(added) and not ends_with_break(added) { return false }
  :numbered(_, counting) = host.kind else return false
  written = added.filter(it => not it.letters.is_empty())
  written.first() is some(top)
    and top.indent == host.indent
    and top.kind is :numbered(_, own)
    and own == counting
    and written.all(it => it.kind.is_item())
}

// Puts lines of plain text in place of the selection. A break before or after them acts as Enter
// does.
pub fn Draft.insert_with_breaks(edit self, added: [Block], before: Bool, after: Bool) {
  if not after { @selection = @selection.trimmed(@blocks) }
  if before and not added.is_empty() { @break_line() }
  if not after { return @insert(added) }

  // The break comes first, so that the words after it keep their line's kind.
  lines = @with_first_linked(added)
  @break_line()
  above = @selection.focus.block - 1
  @select(caret(above, @blocks[above].letters.size))
  @insert(lines)
  @select(caret(@selection.focus.block + 1, 0))
}

// A heading or an item at either end of several blocks keeps a line to itself, so an empty block
// is added there to take the host's words.
fn padded(added: [Block], host: Block, offset: Int) -> List<Block> {
  var lines = added.list()
  if added.size == 1 { return lines }
  (first, last) = (added[0], added[added.size - 1])
  if first.letters.is_empty() {
    lines[0] = Block {}
  } else if offset > 0 and first.kind != :paragraph {
    lines.insert(0, Block {})
  }

  // The host's words that a break moves down keep their kind.
  rest = Block { kind: host.kind, indent: host.indent }
  has_rest = offset < host.letters.size
  if last.letters.is_empty() {
    lines[lines.size - 1] = if has_rest or offset == 0 {
      Block { ..rest, follows_break: last.follows_break }
    } else {
      Block {}
    }
  } else if has_rest and last.kind != :paragraph {
    lines.push(rest)
  } else if has_rest and offset == 0 and first.letters.is_empty() {
    lines[lines.size - 1] = Block { ..last, kind: host.kind, indent: host.indent }
  }

  lines
}

// This is Backspace or Delete. With nothing selected, `target` has the letters that the key means.
pub fn Draft.delete(edit self, target: Selection, is_backward: Bool) {
  if @selection.is_caret() {
    if is_backward and @selection.focus.offset == 0 { return @backspace_at_start() }
    @aim(target)
  }

  @delete_selection()
}

pub fn Draft.delete_selection(edit self) {
  if @selection.is_caret() { return }
  @keeping_link(it => it.renumbering(it.selection.end().block, inner => inner.take_out_selection()))
}

fn Draft.take_out_selection(edit self) -> Recount? {
  (start, end) = (@selection.start(), @selection.end())
  @blocks.replace_range(start.block, end.block + 1, [left_round(@blocks, start, end)])
  @select(caret(start.block, start.offset))
  if end.block > start.block { Recount { from: start.block + 1 } } else { none }
}

// The one line that's left when all that's between two points has gone.
fn left_round(blocks: [Block], start: Point, end: Point) -> Block {
  (first, last) = (blocks[start.block], blocks[end.block])

  // If nothing is left of the first block, then a heading that comes up to replace it stays one.
  is_first_gone = start.offset == 0 and end.offset < last.letters.size
  are_items = first.kind.is_item() and last.kind.is_item()
  kept = if is_first_gone and not are_items { last } else { first }
  var joined = Block { ..kept, letters: first.letters[..start.offset] + last.letters[end.offset..] }
  if is_first_gone { joined.stand_in_for(last) }
  if joined.letters.is_empty() {
    joined.is_left_alone = false
    if end.block > start.block and not are_items and not last.letters.is_empty() {
      joined = Block {}
    }
  }

  // An anchor only goes when its whole line does.
  if end.block > start.block {
    joined.anchors = []
    if start.offset > 0 or first.letters.is_empty() { joined.anchors.extend(first.anchors) }
    if end.offset < last.letters.size or last.letters.is_empty() {
      joined.anchors.extend(last.anchors)
    }
  }

  joined
}

// This is Enter, or with `is_line_break`, Shift and Enter.
pub fn Draft.split(edit self, is_line_break: Bool = false) {
  @renumbering(@selection.end().block, it => {
    it.delete_selection()
    it.typed_over = none
    index = it.selection.focus.block
    if it.blocks[index].letters.is_empty() and not it.blocks[index].is_plain() {
      return it.step_out(index)
    }

    if not is_line_break and it.end_of_figure() is some(caption) {
      // This break is somewhere else, so it does its own renumbering.
      it.select(caret(caption, it.blocks[caption].letters.size))
      it.break_line()
      return none
    }

    it.split_at_cursor(is_line_break)
  })
}

// A new paragraph is exported outside any figure, so it can't begin between a picture and its
// caption. At the end of such a line, this gives the figure's last.
fn Draft.end_of_figure(self) -> Int? {
  at = @selection.focus
  block = @blocks[at.block]
  if at.offset < block.letters.size or block.kind != :paragraph { return none }
  origin = try block.origin
  if origin.figure is none or origin.is_pasted { return none }
  last = try @blocks.find_last_where(
    it => it.origin is some(other) and other.figure == origin.figure and not other.is_pasted
  )
  if last > at.block and @blocks[last].kind == :paragraph { last } else { none }
}

// Unlike Enter, this never takes an empty item out of its list.
fn Draft.break_line(edit self) {
  @renumbering(@selection.end().block, it => {
    it.delete_selection()
    it.split_at_cursor(false)
  })
}

fn Draft.split_at_cursor(edit self, is_line_break: Bool) -> Recount {
  at = @selection.focus
  block = @blocks[at.block]
  var above = Block { ..block, letters: block.letters[..at.offset] }
  var below = Block {
    kind: block.kind,
    indent: block.indent,
    letters: block.letters[at.offset..],
    follows_break: is_line_break,
  }

  if is_line_break or not below.letters.is_empty() { below.stand_in_for(block) }
  if at.offset == 0 and not below.letters.is_empty() and not block.is_caption {
    above.origin = none
  }

  if at.offset == 0 { (above.anchors, below.anchors) = ([], block.anchors) }
  if block.kind is :heading(_) {
    if above.letters.is_empty() { above.kind = :paragraph }
    if below.letters.is_empty() { below.kind = :paragraph }
  }

  @blocks.replace_range(at.block, at.block + 1, [above, below])
  @select(caret(at.block + 1, 0))
  Recount { from: at.block + 1 }
}

// At the start of a block, Backspace undoes its indent and its kind before it joins two lines.
pub fn Draft.backspace_at_start(edit self) {
  index = @selection.focus.block
  if @blocks[index].kind is :heading(_) and @blocks.get(index - 1)?.is_blank() == true {
    @selection = Selection { anchor: Point { block: index - 1 }, focus: Point { block: index } }
  } else if not @blocks[index].is_plain() {
    return @renumbering(index, it => it.step_out(index))
  } else if index == 0 {
    return
  } else {
    @selection.anchor = Point { block: index - 1, offset: @blocks[index - 1].letters.size }
  }

  @delete_selection()
}

// Takes a block one step toward being a plain paragraph.
fn Draft.step_out(edit self, index: Int) -> Recount {
  edit block = @blocks[index]
  if block.indent > 0 { block.indent -= 1 } else { block.kind = :paragraph }
  numbering.join_list(edit @blocks, index, index)
  Recount { from: index }
}

// Makes a change that goes no further down than the line at `last`, and renumbers the lists after
// it. The change says where that's to start, or gives none if it has moved no item.
pub fn Draft.renumbering(edit self, last: Int, change: fn(edit Draft) -> Recount?) {
  jumps = Jumps.round(@blocks, @selection.start().block, last)
  if change(edit self) is some(recount) { jumps.renumber(edit @blocks, recount) }
}
