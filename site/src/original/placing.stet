// Works out which of a post's lines go in each piece's place, and which pieces are as they were
// opened.
import ../formats/writing
import ../rules/outline
import ../rules/post {
  Block, Kind, Letter, Origin, Post, Span, Style, goes_on_in_link, is_linked_across,
}
import ../rules/structure
import ./pieces { Original, with_real_breaks }
import ./retagging { is_same_but_for_alt }

// A line that's exported. `from` is the opened line that it came from, and `place` is the one
// whose place it has. A line that was split or copied gives its place to only one.
pub data ExportLine { block: Block, level: Int, from: Int?, place: Int? = none }

// Some lines that are exported together. Each chunk is one paragraph, heading, list or the like.
// A new group has no home.
pub data Group { chunks: List<Span>, home: Int? }

pub type Sort = paragraph | heading | bullets | numbers | quotation | sealed

pub fn Group.lines(self) -> Span {
  Span { from: @chunks[0].from, to: @chunks[@chunks.size - 1].to }
}

pub fn sort_of(block: Block) -> Sort {
  if block.is_blank() { return :sealed }
  match block.kind {
    :paragraph => if writing.is_prose([block], [0]) { :paragraph } else { :sealed }
    :heading(_) => :heading
    :bullet => :bullets
    :numbered(_, _) => :numbers
    :quote => :quotation
  }
}

pub fn lines_of(post: Post, original: Original) -> List<ExportLine> {
  var lines = List<ExportLine>(), anchors = List<Text>()
  if title_of(post, original) is some(block) {
    lines.push(ExportLine { block, level: outline.title_level, from: 0 })
  }

  levels = outline.levels(post.blocks)
  for at, block in with_real_breaks(post.blocks) {
    // As in Clean, a blank line's anchors go to the next line that's written, or else the last.
    anchors.extend(block.anchors)
    if block.letters.all(it => it.is_space()) { continue }
    from = if block.origin is some(origin) and 0 <= origin.line < original.lines.size {
      some(origin.line)
    } else {
      none
    }

    own: List<Text> = if block.is_blank() { [] } else { anchors.take() }
    lines.push(ExportLine { block: Block { ..block, anchors: own }, level: levels[at], from })
  }

  if edit lines.last_where(it => not it.block.is_blank()) is some(last) {
    last.block.anchors.append(anchors)
  }

  place_by_origin(edit lines, is_pasted: false)
  place_by_origin(edit lines, is_pasted: true)
  place_by_content(edit lines, original)
  lines
}

// The title is edited as plain text, so the letters at its ends that are the same keep their
// language and reading.
pub fn title_of(post: Post, original: Original) -> Block? {
  if not original.has_title() { return none }
  opened = original.lines[0].block
  (was, now) = (opened.letters.map(it => it.char), post.title.char_list())
  if was == now { return opened }
  before = was.common_prefix(now).size
  after = was[before..].common_suffix(now[before..]).size
  letters = List.filled_by(now.size, at => {
    old_at = if at < before {
      at
    } else if at >= now.size - after {
      at + was.size - now.size
    } else {
      -1
    }

    same: read Letter? = opened.letters.get(old_at)
    Letter { char: now[at], lang: same?.lang, ruby: same?.ruby }
  })

  title = Block { ..opened, letters }
  if title.is_blank() { none } else { title }
}

// Places stay in order, so a line that was pasted only gets its own if it's back between its
// neighbors.
fn place_by_origin(edit lines: List<ExportLine>, is_pasted: Bool) {
  var above = -1
  for at in 0..lines.size {
    if lines[at].place is none
        and lines[at].from is some(from)
        and (lines[at].block.origin?.is_pasted == true) == is_pasted
        and above < from
        and (not is_pasted or is_above_next(lines[at..], from)) {
      lines[at].place = from
    }

    above = lines[at].place else above
  }
}

fn is_above_next(rest: [ExportLine], from: Int) -> Bool {
  rest.first_where(it => it.place is not none)?.place is not some(next) or from < next
}

// A piece that was changed and changed back may be made of other lines by now.
fn place_by_content(edit lines: List<ExportLine>, original: Original) {
  var top = 0
  for piece in original.pieces {
    bottom = top
      + (lines[top..].find_where(it => it.place is some(place) and place >= piece.lines.to)
        else lines.size - top)
    size = piece.lines.size()
    var found: Int? = none
    for from in top..=bottom - size {
      if not are_as_opened(lines[from..from + size], original, piece.lines) { continue }
      if found is none or lines[from..from + size].any(it => it.place is not none) { found = from }
    }

    if found is some(from) {
      for edit line in lines[top..bottom] {
        if line.place is not none { line.place = none }
      }

      for at in 0..size {
        (lines[from + at].from, lines[from + at].place) =
          (piece.lines.from + at, piece.lines.from + at)
      }
    }

    if lines[top..bottom].find_last_where(it => it.place is not none) is some(last) {
      top += last + 1
    }
  }
}

// This goes by what the author can see, and by a heading's level. Describing a picture doesn't
// count.
pub fn are_as_opened(lines: [ExportLine], original: Original, opened: Span) -> Bool {
  if lines.size != opened.size() { return false }
  for at, line in lines {
    (now, was) = (line.block, original.lines[opened.from + at].block)
    if now.is_blank() and was.is_blank() {
      if post.only_more(now.letters).map(it => it.embed) != was.letters.map(it => it.embed) {
        return false
      }

      continue
    }

    is_same_kind = if now.kind is :heading(_) {
      was.kind == :heading(line.level)
    } else {
      was.kind == now.kind and was.indent == now.indent
    }

    is_same = is_same_kind
      and now.is_caption == was.is_caption
      and now.follows_break == was.follows_break
      and (at == 0
        or not now.follows_break
        or is_linked_across(lines[at - 1].block, now)
          == is_linked_across(original.lines[opened.from + at - 1].block, was))
      and look_alike(now.letters, was.letters, now.is_caption)
    if not is_same { return false }
  }

  true
}

// A caption is small by nature, so it looks the same when it's typed again.
fn look_alike(now: [Letter], was: [Letter], is_caption: Bool) -> Bool {
  if now.size != was.size { return false }
  for at, letter in now {
    other = was[at]
    if letter.char != other.char or letter.ruby != other.ruby { return false }
    if letter.link?.destination != other.link?.destination { return false }
    if goes_on_in_link(now, at) != goes_on_in_link(was, at) { return false }
    if letter.embed != other.embed and not is_same_but_for_alt(letter.embed, other.embed) {
      return false
    }

    style = if is_caption and letter.style.size == :normal and other.style.size == :small {
      Style { ..letter.style, size: :small }
    } else {
      letter.style
    }

    if style != other.style and letter.embed is none and not letter.is_space() { return false }
  }

  true
}

pub fn groups_of(lines: [ExportLine], original: Original) -> List<Group> {
  var groups = List<Group>(), latest: Int? = none
  for chunk in chunks_of(lines, original) {
    home = home_of(lines[chunk.from..chunk.to], original)
    above = if latest is some(at) { groups[at].home else -1 } else { -1 }
    if home == above and latest is some(at) {
      // Whatever is between two parts of a piece is part of it.
      between = groups.split_off(at + 1).flat_map(it => it.chunks)
      groups[at].chunks.append(between + [chunk])
    } else if home is some(piece) and piece > above {
      latest = groups.size
      groups.push(Group { chunks: [chunk], home })
    } else {
      groups.push(Group { chunks: [chunk], home: none })
    }
  }

  groups
}

// Where pieces are merged, one that's still of its old sort takes in the others.
fn home_of(chunk: [ExportLine], original: Original) -> Int? {
  first = chunk[0]
  if first.block.is_caption and first.place is none and first.block.origin?.is_pasted == false {
    return original.lines[try first.from].piece
  }

  at = chunk.find_where(it => has_old_sort(it, original))
    else chunk.find_where(it => it.place is not none)
  line = chunk[try at]
  opened = original.lines[try line.place]
  if opened.block.is_caption and not line.block.is_caption { none } else { opened.piece }
}

pub fn has_old_sort(line: ExportLine, original: Original) -> Bool {
  line.place is some(place) and sort_of(original.lines[place].block) == sort_of(line.block)
}

fn chunks_of(lines: [ExportLine], original: Original) -> List<Span> {
  var chunks = List<Span>(), done = 0
  columns = columns_of(lines, original)
  for part in structure.parts_of(lines.map(it => it.block)) {
    var placed: Int? = none
    for order, at in part.blocks() {
      // New items at the top of a list go wherever that is.
      is_joined_from_above = placed is none and has_old_sort(lines[at], original)
      if order == 0
          or columns[at] != columns[done - 1] and not is_joined_from_above
          or placed is some(above) and came_apart(lines[above], lines[at], original) {
        // The lines that are passed over have only "more" marks.
        for mark in done..at { chunks.push(Span { from: mark, to: mark + 1 }) }
        chunks.push(Span.empty_at(at))
      }

      done = at + 1
      chunks[chunks.size - 1].to = done
      if lines[at].place is not none { placed = at }
    }
  }

  for mark in done..lines.size { chunks.push(Span { from: mark, to: mark + 1 }) }
  chunks
}

// A line with no place of its own is in the column of the one above it.
fn columns_of(lines: [ExportLine], original: Original) -> List<Int?> {
  var columns = List<Int?>()
  var column = if original.lines.is_empty() { none } else { original.column_of(0) }
  for line in lines {
    if line.place is some(place) { column = original.column_of(place) }
    columns.push(column)
  }

  columns
}

// Two lists or quotations that came apart stay apart, though the editor shows them as one.
fn came_apart(above: ExportLine, below: ExportLine, original: Original) -> Bool {
  (some(upper), some(lower)) = (above.place, below.place) else return false
  original.lines[upper].piece != original.lines[lower].piece
    and has_old_sort(above, original)
    and has_old_sort(below, original)
    and not below.block.follows_break
    and below.block.indent <= original.lines[lower].block.indent
}
