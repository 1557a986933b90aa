import ../helpers as shared { Line, drawn_blocks }
import ../rules/post { Post }
import ./helpers { clean_after }
import ./selection { caret }

test "a composed word takes the style at the cursor, and the links stay" {
  expect clean_after(["<b>a|</b>a <a href=/x>b</a>"], it => catch_up(edit it, ["aaa b"]))
    == `<p><strong>aa</strong>a <a href="/x">b</a></p>`
}

test "a word that's composed over several lines replaces them" {
  expect clean_after(["<h2>a|b", "c", "d|e"], it => catch_up(edit it, ["a麦e"])) == "<h2>a麦e</h2>"
}

test "after a composition, the draft has whatever text the browser shows" (
  before: List<Line>,
  shown: List<Line>,
  block: u8,
  offset: u8,
) {
  var caught = Draft.of(Post { blocks: drawn_blocks(before) })
  caught.select(caret(block, offset))
  lines = Draft.of(Post { blocks: drawn_blocks(shown) }).blocks.map(it => it.text())
  catch_up(edit caught, lines)
  expect caught.blocks.map(it => it.text()) == lines
}
