import ../formats/writing
import ../helpers as shared
import ../rules/post { Block }
import ./draft { Draft }
import ./selection { Point, Selection }

// Makes a draft from lines in which one | marks the cursor, or two mark a selection.
pub fn draft_of(lines: [Str]) -> Draft { draft_from(shared.blocks_of(lines)) }

pub fn draft_from(marked: [Block]) -> Draft {
  var blocks = marked.list(), points = List<Point>()
  for index in 0..blocks.size {
    while blocks[index].letters.find_where(it => it.char == '|') is some(offset) {
      blocks[index].letters.remove(offset)
      points.push(Point { block: index, offset })
    }
  }

  Draft { blocks, selection: Selection { anchor: points[0], focus: points[points.size - 1] } }
}

// The HTML that would be published after a change, on one line.
pub fn after(lines: [Str], change: fn(edit Draft)) -> Text {
  var changed = draft_of(lines)
  change(edit changed)
  writing.to_html(changed.blocks).lines().map(line => "{line.trim()}").join("")
}
