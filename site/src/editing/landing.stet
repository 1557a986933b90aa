// What some blocks that are typed or pasted make of the line that they land in, which is the host.
import ../rules/post { Block }

// Lines that were copied from the end of one line, or up to the start of another, have an empty
// block there.
pub fn starts_with_break(added: [Block]) -> Bool { added.size > 1 and added[0].letters.is_empty() }

pub fn ends_with_break(added: [Block]) -> Bool {
  added.size > 1 and added[added.size - 1].letters.is_empty()
}

// The lines that take the host's place. None repeats an anchor that's `taken`.
pub fn lines_after(added: [Block], host: Block, offset: Int, taken: Set<Text>) -> List<Block> {
  var lines = padded(added, host, offset)
  for edit line in lines { line.anchors.retain(anchor => not taken.has(anchor)) }

  landing = landing_of(added, lines, host, offset)
  if landing == :in_host { lines[0] = joined_to_host(lines[0], host, offset) }

  // From the start of a line that has words, all of them are pushed down to the last line.
  last = lines.size - 1
  host_starts_in = if offset == 0 and not host.letters.is_empty() { last } else { 0 }
  lines[host_starts_in].anchors.extend(host.anchors)
  share_place(edit lines, host, if landing == :above_host { last } else { host_starts_in }, offset)
  lines[last].letters.extend(host.letters[offset..])
  lines
}

// A heading or an item at either end of several blocks keeps a line to itself, so an empty block
// is added there to take the host's words.
fn padded(added: [Block], host: Block, offset: Int) -> List<Block> {
  var lines = added.list()
  if added.size == 1 { return lines }
  (first, last) = (added[0], added[added.size - 1])
  if first.letters.is_empty() {
    lines[0] = Block {}
  } else if offset > 0 and first.kind != :paragraph {
    lines.insert(0, Block {})
  }

  // The host's words that a break moves down keep their kind.
  rest = Block { kind: host.kind, indent: host.indent }
  has_rest = offset < host.letters.size
  if last.letters.is_empty() {
    lines[lines.size - 1] = if has_rest or offset == 0 {
      Block { ..rest, follows_break: last.follows_break }
    } else {
      Block {}
    }
  } else if has_rest and last.kind != :paragraph {
    lines.push(rest)
  } else if has_rest and offset == 0 and first.letters.is_empty() {
    lines[lines.size - 1] = Block { ..last, kind: host.kind, indent: host.indent }
  }

  lines
}

// What becomes of a paste's first line.
type Landing = above_host | as_own_kind | in_host

// `lines` are those that were added, once they're padded.
fn landing_of(added: [Block], lines: [Block], host: Block, offset: Int) -> Landing {
  is_host_empty = host.letters.is_empty()

  // A line break at the very start of the host pushes that down whole.
  if offset == 0 and (ends_with_break(added) or starts_with_break(added) and not is_host_empty) {
    return :above_host
  }

  // Plain words take on the host's kind, wherever they land.
  if lines[0].is_plain() { return :in_host }

  // A heading, an item or the like stays one, unless it shares its line with the host's words.
  if is_host_empty or offset == 0 and lines.size > 1 { :as_own_kind } else { :in_host }
}

// It keeps its own anchors and origin, until it's known which line gets the host's.
fn joined_to_host(line: Block, host: Block, offset: Int) -> Block {
  var joined = Block {
    ..host,
    letters: host.letters[..offset] + line.letters,
    anchors: line.anchors,
  }

  joined.stand_in_for(line)
  joined
}

// Of the lines that a paste leaves, the one at `first` takes the host's place in the post. All that
// lands inside a caption is part of it, and the host's last words still come from where they did.
fn share_place(edit lines: List<Block>, host: Block, first: Int, offset: Int) {
  if host.letters.is_empty() and not host.is_caption and host.origin is none { return }
  lines[first].stand_in_for(host)
  if offset == host.letters.size { return }
  for edit line in lines[first + 1..] {
    if host.is_caption { line.stand_in_for(host) }
  }

  if lines[lines.size - 1].origin is none { lines[lines.size - 1].origin = host.origin }
}
