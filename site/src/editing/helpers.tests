import ../formats/writing
import ../helpers as shared
import ../rules/post { Block, Span }
import ./deleting
import ./draft { Draft }
import ./inserting
import ./selection { Point, Selection, across }
import ./splitting

// One | marks the cursor, and two a selection. This is where that is once the marks have gone.
pub fn marked_selection(marked: [Block]) -> Selection? {
  var points = List<Point>()
  for index, block in marked {
    parts = block.letters.split_where(it => it.char == '|')
    for at in 1..parts.size {
      points.push(Point { block: index, offset: parts[..at].sum(it => it.size) })
    }
  }

  Selection { anchor: try points.first(), focus: try points.last() }
}

pub fn draft_from(marked: [Block]) -> Draft {
  Draft {
    blocks: marked.map(block => Block {
      ..block,
      letters: block.letters.filter(it => it.char != '|'),
    }),
    selection: marked_selection(marked) else panic("no | marks the cursor"),
  }
}

pub fn draft_of(lines: [Str]) -> Draft { draft_from(shared.blocks_of(lines)) }

// Does what the page does for each key. A newline is Enter, and ⌫ is Backspace.
pub fn press(edit draft: Draft, keys: Str) {
  for key in keys.chars {
    match key {
      '\n' => splitting.split(edit draft)
      '⌫' => {
        Point { block, offset } = copy draft.selection.focus
        deleting.delete(edit draft, across(block, Span { from: offset - 1, to: offset }), true)
      }
      else => inserting.type_text(edit draft, "{key}")
    }
  }
}

// The Clean export of some marked lines after a change, on one line.
pub fn clean_after(lines: [Str], change: fn(edit Draft)) -> Text {
  var changed = draft_of(lines)
  change(edit changed)
  writing.to_html(changed.blocks).lines().map(line => "{line.trim()}").join("")
}
