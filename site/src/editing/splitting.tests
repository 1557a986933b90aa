import ../formats/parsing
import ./draft { Draft }
import ./helpers { clean_after_keys, draft_from, press }
import ./inserting

test "Enter ends a heading, continues a list, and leaves it when pressed twice" {
  expect clean_after_keys(["<h2>a|"], "\nb") == "<h2>a</h2><p>b</p>"
  expect clean_after_keys(["<ol><li>a|", "<ol start=2><li>c"], "\nb")
    == "<ol><li>a</li><li>b</li><li>c</li></ol>"
  expect clean_after_keys(["<ul><li>a|"], "\n\nb") == "<ul><li>a</li></ul><p>b</p>"
}

// The lines that are in a caption after a change.
fn captions_after(caption: Str, change: fn(edit Draft)) -> List<Text> {
  var changed = draft_from(parsing.from_html("<figcaption>{caption}</figcaption>"))
  change(edit changed)
  changed.blocks.filter(it => it.is_caption).map(it => it.text())
}

test "a caption is edited in place, and Enter at its end leaves it" {
  expect captions_after("|a|", it => press(edit it, "b\nc")) == ["b"]
  expect captions_after("a|b", it => press(edit it, "\nc")) == ["a", "cb"]
  expect captions_after("a|b", it => inserting.insert(edit it, parsing.from_text("x\ny\nz")))
    == ["ax", "y", "zb"]
  expect captions_after("a|", it => inserting.insert(edit it, parsing.from_text("x\ny"))) == ["ax"]
}
