import ../formats/parsing
import ../rules/post { Block }
import ./deleting
import ./helpers { Edit, Place, block_of, clean_after, make }
import ./inserting
import ./selection { Point, Selection, caret }

test "a line keeps its anchor when it's joined to another, or pasted" {
  expect clean_after(["a", "<p id=x>|b"], it => deleting.backspace_at_start(edit it))
    == `<p><span id="x"></span>ab</p>`
  expect clean_after(["|"], it => inserting.insert(edit it, parsing.from_html("<p id=x>b")))
    == `<p><span id="x"></span>b</p>`
}

test "after any edit, a line that still has a letter has its anchor, and no anchor comes twice" (
  anchor: (Place, Place),
  focus: (Place, Place),
  change: Edit?,
) {
  blocks = List.filled_by(4, at => Block { ..block_of(:paragraph), anchors: ["a{at}"] })
  var changed = Draft { blocks }
  changed.select(Selection {
    anchor: Point { block: anchor.0, offset: anchor.1 },
    focus: Point { block: focus.0, offset: focus.1 },
  })

  if change == :backspace { changed.select(caret(focus.0, 0)) }
  replaced = changed.selected().filter(it => it.letters.size == 3)
  if change is some(known) {
    make(edit changed, known)
  } else {
    inserting.insert(edit changed, blocks)
  }

  found = changed.blocks.flat_map(it => it.anchors)
  for block in blocks {
    count = found.count(it => it == block.anchors[0])
    expect count == 1 or count == 0 and change is not none and replaced.has(block)
  }
}
