import ../formats/parsing
import ../rules/post { Block, plainly_numbered }
import ./helpers { block_of, clean_after, clean_after_keys }

test "typing over a triple-clicked line leaves the next line alone" {
  expect clean_after_keys(["|a", "<h2>|b"], "x") == "<p>x</p><h2>b</h2>"
}

test "pasted paragraphs join the words on either side, and headings and items keep their kind" {
  expect clean_after(["a|b"], it => insert(edit it, parsing.from_text("x\ny")))
    == "<p>ax</p><p>yb</p>"
  pasted = parsing.from_html("<h2>x</h2><ul><li>y")
  expect clean_after(["a|b"], it => insert(edit it, pasted))
    == "<p>a</p><h2>x</h2><ul><li>y</li></ul><p>b</p>"
  expect clean_after(["|b"], it => insert(edit it, pasted))
    == "<h2>x</h2><ul><li>y</li></ul><p>b</p>"
  expect clean_after(["|"], it => insert(edit it, pasted)) == "<h2>x</h2><ul><li>y</li></ul>"
}

test "what replaces a whole post doesn't inherit its first heading" {
  expect clean_after_keys(["<h2>|a", "b|"], "x") == "<p>x</p>"
}

fn pasted_with_breaks(lines: [Str], before: Bool, is_after: Bool) -> Text {
  clean_after(lines, it => insert_with_breaks(edit it, parsing.from_text("x"), before, is_after))
}

test "plain text with a break is a new item in a list, and leaves a heading as it was" {
  expect pasted_with_breaks(["<ol><li>a|", "<ol start=2><li>b"], true, false)
    == "<ol><li>a</li><li>x</li><li>b</li></ol>"
  expect pasted_with_breaks(["<ul><li>|a"], false, true) == "<ul><li>x</li><li>a</li></ul>"
  expect pasted_with_breaks(["<h2>|a"], false, true) == "<p>x</p><h2>a</h2>"
  expect pasted_with_breaks(["<h2>a|"], true, false) == "<h2>a</h2><p>x</p>"
  expect pasted_with_breaks(["|a", "<h2>|b"], false, true) == "<p>x</p><h2>b</h2>"
}

test "an item that's copied with its break follows the list that it's pasted in" {
  (item, edge) = (block_of(plainly_numbered(7)), Block { kind: plainly_numbered(8) })
  expect clean_after(["<ol><li>|a", "<ol start=2><li>b"], it => insert(edit it, [item, edge]))
    == "<ol><li>rye</li><li>a</li><li>b</li></ol>"
  expect clean_after(["<ol><li>a|", "<ol start=2><li>b"], it => insert(edit it, [edge, item]))
    == "<ol><li>a</li><li>rye</li><li>b</li></ol>"
}

test "a heading stays one when a copied break is pasted in front of it" {
  expect clean_after(["<h2>|a"], it => insert(edit it, [Block {}, block_of(:paragraph)]))
    == "<h2>ryea</h2>"
  expect clean_after(["<h2>|a"], it => insert(edit it, [block_of(:paragraph), Block {}]))
    == "<p>rye</p><h2>a</h2>"
}
