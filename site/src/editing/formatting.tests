import ../helpers as shared { Line, drawn_blocks }
import ../rules/post { Post }
import ./helpers { clean_after }
import ./selection { Point }

type Level = Int where 2 <= it <= 6

test "a heading that's made by hand keeps its whole line, with its marker, link and picture" {
  line = "<b id=rye>1. |Dark| <a href=/rye>rye</a></b><img alt=Loaf>"
  expect clean_after([line], it => set_heading(edit it, 2))
    == `<h2><span id="rye"></span>1. Dark <a href="/rye">rye</a><img alt=Loaf></h2>`
}

test "a triple click makes a heading of one line, and a drag of each line that it touches" {
  expect clean_after(["|a", "|b"], it => set_heading(edit it, 2)) == "<h2>a</h2><p>b</p>"
  expect clean_after(["a|", "b|", "c"], it => set_heading(edit it, 2))
    == "<h2>a</h2><h2>b</h2><p>c</p>"
}

test "an indent that can't be changed leaves the item's number too" {
  expect clean_after(["<ol start=2><li>a", "<ol><li>b|"], it => indent(edit it, -1))
    == `<ol start="2"><li>a</li></ol><ol><li>b</li></ol>`
}

test "each selected line gets the level that was chosen, unless that would skip one" (
  lines: List<Line>,
  from: u8,
  to: u8,
  level: Level,
) {
  var changed = Draft.of(Post { blocks: drawn_blocks(lines) })
  (anchor, focus) = (Int(from) % changed.blocks.size, Int(to) % changed.blocks.size)
  changed.select(Selection {
    anchor: Point { block: anchor, offset: 1 },
    focus: Point { block: focus, offset: 1 },
  })

  set_heading(edit changed, level)
  levels = outline.levels(changed.blocks)
  for at in min(anchor, focus)..=max(anchor, focus) {
    if changed.blocks[at].is_blank() { continue }
    expect levels[at] == min(level, (levels.get(at - 1) else 1) + 1)
  }
}

test "words round a sealed link can be linked, and it keeps its own destination" {
  expect clean_after(["|a<a href=/feed></a>b|"], it => set_link(edit it, "/x"))
    == `<p><a href="/x">a</a><a href=/feed></a><a href="/x">b</a></p>`
}
