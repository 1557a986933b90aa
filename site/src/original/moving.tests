import ../editing/deleting
import ../editing/inserting
import ../editing/selection { caret }
import ./helpers { changed, keys, tight }
import ./origins

// Cuts what's marked, and pastes it on a new last line.
fn moved(marked: Str, typed: Str = "") -> Text {
  tight(changed(marked, it => {
    cut = origins.as_pasted(it.selected(), true)
    deleting.delete_selection(edit it)
    it.select(caret(99, 99))
    keys(edit it, "\n")
    inserting.insert(edit it, cut)
    keys(edit it, typed)
  }))
}

test "a piece that's moved comes back as it came, with its pair" {
  piece = "<!-- wp:paragraph \{} --><p class=a><abbr>b</abbr></p><!-- /wp:paragraph -->"
  expect moved(piece.replace(">b<", ">|b|<") + "<p>c</p>") == "<p>c</p>{piece}"
}

test "so does a figure" {
  figure = "<figure id=a><img><!-- b --><figcaption>c</figcaption></figure>"
  expect moved(figure.replace("<img>", "|<img>").replace(">c<", ">c|<") + "<p>d</p>")
    == "<p>d</p>{figure}"
}

test "one that's also changed, or that leaves its language behind, is written anew" {
  expect moved("<p class=a>|b|</p><p>c</p>", typed: "x") == `<p>c</p><p class="a">bx</p>`
  expect moved("<div lang=fr><p>|b|</p></div><p>c</p>")
    == `<div lang=fr></div><p>c</p><p lang="fr">b</p>`
}
