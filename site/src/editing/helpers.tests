import ../formats/writing
import ../helpers as shared
import ../rules/post { Block, Kind, Run, Span, plainly_numbered }
import ./deleting
import ./draft { Draft }
import ./formatting
import ./inserting
import ./selection { Point, Selection, across }
import ./splitting

// One | marks the cursor, and two a selection. This is where that is once the marks have gone.
pub fn marked_selection(marked: [Block]) -> Selection? {
  var points = List<Point>()
  for index, block in marked {
    parts = block.letters.split_where(it => it.char == '|')
    for at in 1..parts.size {
      points.push(Point { block: index, offset: parts[..at].sum(it => it.size) })
    }
  }

  Selection { anchor: try points.first(), focus: try points.last() }
}

pub fn draft_from(marked: [Block]) -> Draft {
  Draft {
    blocks: marked.map(block => Block {
      ..block,
      letters: block.letters.filter(it => it.char != '|'),
    }),
    selection: marked_selection(marked) else panic("no | marks the cursor"),
  }
}

pub fn draft_of(lines: [Str]) -> Draft { draft_from(shared.blocks_of(lines)) }

// Does what the page does for each key. A newline is Enter, and ⌫ is Backspace.
pub fn press(edit draft: Draft, keys: Str) {
  for key in keys.chars {
    match key {
      '\n' => splitting.split(edit draft)
      '⌫' => {
        Point { block, offset } = copy draft.selection.focus
        deleting.delete(edit draft, across(block, Span { from: offset - 1, to: offset }), true)
      }
      else => inserting.type_text(edit draft, "{key}")
    }
  }
}

// The Clean export of some marked lines after a change, on one line.
pub fn clean_after(lines: [Str], change: fn(edit Draft)) -> Text {
  var changed = draft_of(lines)
  change(edit changed)
  writing.to_html(changed.blocks).lines().map(line => "{line.trim()}").join("")
}

pub fn clean_after_keys(lines: [Str], keys: Str) -> Text {
  clean_after(lines, it => press(edit it, keys))
}

// The edits that generated tests make.
pub type Edit = enter | backspace | delete | paste | indent | outdent | make_item | make_paragraph

pub fn block_of(kind: Kind) -> Block { Block { kind, letters: Run { text: "rye" }.letters() } }

pub fn make(edit draft: Draft, change: Edit) {
  match change {
    :enter => splitting.split(edit draft)
    :backspace => deleting.backspace_at_start(edit draft)
    :delete => deleting.delete_selection(edit draft)
    :paste => inserting.insert(edit draft, [block_of(:paragraph), block_of(plainly_numbered(7))])
    :indent => formatting.indent(edit draft, 1)
    :outdent => formatting.indent(edit draft, -1)
    :make_item => formatting.set_kind(edit draft, plainly_numbered(1))
    :make_paragraph => formatting.set_kind(edit draft, :paragraph)
  }
}

// One of four lines, or a place in a line of three letters.
pub type Place = Int where 0 <= it <= 3
