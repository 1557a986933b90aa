// Finds the lists that were made by hand.
import ./headings { Habits, is_dressed }
import ./markers { typed_marker }
import ./post { Block, Indent, Kind, max_indent }

const spaces_in_indent = 4

pub data TypedItem { depth: Indent, counts_down: Bool }

data Line { index: Int, kind: Kind, is_real: Bool, offset: Int }

// An item that the next line could be nested in.
data OpenItem { line: Line, depth: Int }

fn Line.is_numbered(self) -> Bool { @kind is :numbered(_, _) }

pub spec fn has_item_marker(block: Block) -> Bool {
  typed_marker(block.letters) is some(marker) and marker.kind is :bullet | :numbered(_, _)
}

spec fn are_items(run: [Line], blocks: [Block]) -> Bool {
  every line in run {
    0 <= line.index < blocks.size and (line.is_real or has_item_marker(blocks[line.index]))
  }
}

// For each block that's an item in all but name, gives its place in its list.
pub fn typed_items(blocks: [Block], habits: Habits) -> List<TypedItem?> {
  claim result.size == blocks.size
  claim every i in 0..blocks.size { result[i] is none or has_item_marker(blocks[i]) }

  var items = List<TypedItem?>.filled(blocks.size, none)
  for run in runs_of_items(blocks).flat_map(it => split_at_titles(blocks, it, habits)) {
    // One dash is more likely a signature or an aside.
    if run.size < 2 { continue }
    depths = depths_in(run)
    for at, line in run {
      if line.is_real { continue }
      items[line.index] = TypedItem {
        depth: min(depths[at], max_indent),
        counts_down: is_in_countdown(run, depths, at),
      }
    }
  }

  items
}

// Makes a countdown of any real items whose numbers fall by one.
pub fn with_countdowns(blocks: [Block]) -> List<Block> {
  var found = blocks.list()
  for run in runs_of_items(blocks) {
    depths = depths_in(run)
    for at, line in run {
      if line.is_real and is_in_countdown(run, depths, at) {
        found[line.index].kind = line.kind.counting_down()
      }
    }
  }

  found
}

// A number that counts up is in no countdown, so 1, 2, 1, 2 is two lists.
fn is_in_countdown(run: [Line], depths: [Int], at: Int) -> Bool {
  if not run[at].is_numbered() { return false }
  falling = neighbors_that_count(run, depths, at, -1)
  not counts_up(run, depths, at) and falling.any(other => not counts_up(run, depths, other))
}

fn counts_up(run: [Line], depths: [Int], at: Int) -> Bool {
  not neighbors_that_count(run, depths, at, 1).is_empty()
}

// Of the two items beside a line in its list, those whose numbers go with its own by this step.
fn neighbors_that_count(run: [Line], depths: [Int], at: Int, step: Int) -> List<Int> {
  above = depths[..at].find_last_where(it => it <= depths[at])
  below = depths[at + 1..].find_where(it => it <= depths[at]).map(it => at + 1 + it)
  [above, below].filter_map(it => it).filter(other => {
    depths[other] == depths[at] and are_numbered_by(run[min(at, other)], run[max(at, other)], step)
  })
}

fn are_numbered_by(above: Line, below: Line, step: Int) -> Bool {
  above.kind is :numbered(first, _)
    and below.kind is :numbered(second, _)
    and second == first + step
}

// Real items count too, so that a line typed on to the end of a real list can join it.
fn runs_of_items(blocks: [Block]) -> List<List<Line>> {
  claim every found in result { are_items(found, blocks) }

  var runs = List<List<Line>>(), run = List<Line>()
  for index, block in blocks {
    if as_item(block, index) is some(line) {
      run.push(line)
    } else if not block.is_blank() {
      runs.push(run.take())
    }
  }

  runs + [run]
}

fn as_item(block: Block, index: Int) -> Line? {
  offset = block.indent * spaces_in_indent
  if block.kind.is_item() and not block.is_blank() {
    return Line { index, kind: block.kind, is_real: true, offset }
  }

  marker = try typed_marker(block.letters)
  if block.kind != :paragraph or block.is_caption or not marker.kind.is_item() { return none }

  // One stray space isn't an indent.
  spaces = block.letters[..marker.spaces_before].sum(it => if it.char == '\t' {
    spaces_in_indent
  } else {
    1
  })

  Line { index, kind: marker.kind, is_real: false, offset: offset + spaces / 2 * 2 }
}

// A title such as a bold "2. Food" begins as an item does, but it ends the list above it.
fn split_at_titles(blocks: [Block], run: [Line], habits: Habits) -> List<List<Line>> {
  claim if are_items(run, blocks) {
    every found in result { are_items(found, blocks) }
  }

  var lists = List<List<Line>>(), list = List<Line>()
  for at, line in run {
    is_title = line.is_numbered()
      and not line.is_real
      and is_dressed(blocks[line.index], habits)
      and not is_among_steps(blocks, run, at, habits)
    if is_title { lists.push(list.take()) } else { list.push(line) }
  }

  lists + [list]
}

// Whether a numbered line counts on from the one above it, or up to the one below.
fn is_among_steps(blocks: [Block], run: [Line], at: Int, habits: Habits) -> Bool {
  above = run[..at].find_last_where(it => it.is_numbered())
  below = run[at + 1..].find_where(it => it.is_numbered()).map(it => at + 1 + it)
  [above, below].any(found => {
    other = found else return false

    // If bullets part it from a line that's dressed too, they're the titles of two sections.
    are_numbered_by(run[min(at, other)], run[max(at, other)], 1)
      and ((at - other).abs() == 1 or not is_dressed(blocks[run[other].index], habits))
  })
}

fn depths_in(run: [Line]) -> List<Int> {
  var depths = List<Int>(), open = List<OpenItem>()
  for line in run {
    var kept = count_outside(open, line)

    // Typed dashes belong to the step above them, even if they aren't pushed in.
    if line.kind == :bullet and not line.is_real and open.get(kept)?.line.is_numbered() == true {
      kept += 1 + count_outside(open[kept + 1..], line)
    }

    open.truncate(kept)
    depth = if line.is_real {
      line.offset / spaces_in_indent
    } else {
      (open.last()?.depth else -1) + 1
    }

    depths.push(depth)
    open.push(OpenItem { line, depth })
  }

  depths
}

// How many of the open items, from the outermost, a line is pushed in further than.
fn count_outside(open: [OpenItem], line: Line) -> Int {
  open.find_where(it => it.line.offset >= line.offset) else open.size
}
