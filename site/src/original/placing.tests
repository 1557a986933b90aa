import ../editing/deleting
import ../editing/draft { Draft }
import ../editing/helpers as editing { press }
import ../editing/inserting
import ../editing/mending
import ../editing/selection
import ./helpers { Part, opened, source_of }
import ./origins

// Each group's words and its home, with "=" if it's as that piece was opened.
fn placed(draft: Draft) -> List<Text> {
  original = Original.of(draft.source else "")
  lines = lines_of(draft.post(), original)
  groups_of(lines, original).map(group => {
    own = lines[group.lines().from..group.lines().to]
    words = own.map(it => it.block.text()).join("/")
    home = group.home else return "{words} new"
    "{words} {if are_as_opened(own, original, original.pieces[home].lines) { "=" } else { "in " }}{home}"
  })
}

fn placed_after(source: Str, typed: Str) -> List<Text> {
  var draft = opened(source)
  press(edit draft, typed)
  placed(draft)
}

fn placed_after_repairs(source: Str) -> List<Text> {
  var draft = opened(source)
  mending.repair_all(edit draft, 0)
  placed(draft)
}

test "a changed piece keeps its place, and the rest of one that's split is new" {
  expect placed_after("<p>a|<p>b", "x\ny") == ["ax in 0", "y new", "b =1"]
  expect placed_after("<p>a|b<p>c", "\n") == ["a in 0", "b new", "c =1"]
  expect placed_after("<p>a<p>|b", "⌫") == ["ab in 0"]
  expect placed_after("<figcaption>a|b</figcaption>", "\n") == ["a/b in 0"]
  expect placed_after("<ul><li>a|<li>b</ul>", "\n\nx") == ["a/x/b in 0"]
}

test "a piece that's changed back is as it was opened, whichever lines it's made of" {
  expect placed_after("<p>a<p>|b", "⌫\n") == ["a =0", "b =1"]
  expect placed_after("<p>|a<p>b|", "a\nb") == ["a =0", "b =1"]
  expect placed_after("<figcaption>a|</figcaption>", "⌫a") == ["a =0"]
  expect placed_after("<p>|a", "x\n") == ["x new", "a =0"]
  expect placed_after("<p>|a", "a\n") == ["a =0", "a new"]
}

test "lines that are pasted back have their places, and those that were moved are new" {
  var draft = opened("<p>|a<p>b|<p>c")
  cut = origins.as_pasted(draft.selected(), true)
  deleting.delete_selection(edit draft)
  var moved = copy draft
  inserting.insert(edit draft, cut)
  press(edit draft, "x")
  expect placed(draft) == ["a =0", "bx in 1", "c =2"]
  moved.select(selection.caret(1, 1))
  press(edit moved, "\n")
  inserting.insert(edit moved, cut)
  expect placed(moved) == ["c =2", "a new", "b new"]
}

test "lists that came apart stay apart, unless a repair joins them" {
  expect placed_after("<ul><li>a|</ul><ul><li>b</ul>", "\nx") == ["a/x in 0", "b =1"]
  expect placed_after_repairs("<p>- a</p><ul><li>b</ul><p>- c</p><ul><li>d</ul>")
    == ["a/b/c/d in 1"]
}

test "a heading whose level is closed up has changed" {
  expect placed(opened("<h1>a</h1><h2>b</h2><h4>c</h4>")) == ["a =0", "b =1", "c in 2"]
}

test "with no edit, each piece of any HTML has its own lines" (parts: List<Part>) {
  post = origins.open_post("<p>a</p>{source_of(parts)}")
  original = Original.of(post.source else "")
  groups = groups_of(lines_of(post, original), original)
  expect groups.map(it => it.lines()) == original.pieces.map(it => it.lines)
  for at, group in groups { expect group.home == at }
}
