// Finds the lists that were made by hand.
import ./markers { typed_marker }
import ./post { Block, Indent, max_indent }

const spaces_in_indent = 4

data Line { index: Int, is_numbered: Bool, is_real: Bool, offset: Int }

// For each block that's an item in all but name, gives how deeply it's nested.
pub fn typed_depths(blocks: [Block]) -> List<Indent?> {
  var depths = List<Indent?>.filled(blocks.size, none)
  for run in runs_of_items(blocks) {
    // One dash is more likely a signature or an aside.
    if run.size < 2 { continue }
    for at, depth in depths_in(run) {
      if not run[at].is_real { depths[run[at].index] = min(depth, max_indent) }
    }
  }

  depths
}

// Real items count too, so that a line typed on to the end of a real list can join it.
fn runs_of_items(blocks: [Block]) -> List<List<Line>> {
  var runs = List<List<Line>>(), run = List<Line>()
  for index, block in blocks {
    if as_item(block, index) is some(line) {
      run.push(line)
    } else if not block.is_blank() {
      runs.push(run.take())
    }
  }

  runs + [run]
}

fn as_item(block: Block, index: Int) -> Line? {
  offset = block.indent * spaces_in_indent
  if block.kind.is_item() and not block.is_blank() {
    return Line { index, is_numbered: block.kind != :bullet, is_real: true, offset }
  }

  marker = try typed_marker(block.letters)
  if block.kind != :paragraph or not marker.kind.is_item() { return none }

  // One stray space isn't an indent.
  spaces = block.letters[..marker.spaces_before].sum(it => if it.char == '\t' {
    spaces_in_indent
  } else {
    1
  })

  Line {
    index,
    is_numbered: marker.kind != :bullet,
    is_real: false,
    offset: offset + spaces / 2 * 2,
  }
}

fn depths_in(run: [Line]) -> List<Int> {
  last_number = run.find_last_where(line => line.is_numbered) else 0
  var depths = List<Int>(), open_offsets = List<Int>()
  for at, line in run {
    // Dashes between two numbered steps belong to the first, even if they aren't pushed in.
    is_between_steps = run[0].is_numbered and not line.is_numbered and at < last_number
    offset = line.offset + if is_between_steps { 1 } else { 0 }
    open_offsets.retain(open => open < offset)
    depths.push(open_offsets.size)
    open_offsets.push(offset)
  }

  depths
}
