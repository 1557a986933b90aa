import ../editing/helpers as editing { press }
import ./helpers { changed, move_to_end, tight }

fn moved(marked: Str) -> Text { tight(changed(marked, move_to_end)) }

test "a piece that's moved comes back as it came, with its pair" {
  piece = "<!-- wp:paragraph \{} --><p class=a><abbr>b</abbr></p><!-- /wp:paragraph -->"
  expect moved(piece.replace(">b<", ">|b|<") + "<p>c</p>") == "<p>c</p>{piece}"
}

test "a figure that's moved comes back as it came" {
  figure = "<figure id=a><img><!-- b --><figcaption>c</figcaption></figure>"
  expect moved(figure.replace("<img>", "|<img>").replace(">c<", ">c|<") + "<p>d</p>")
    == "<p>d</p>{figure}"
}

test "a piece that's moved and changed, or that leaves its language behind, is written anew" {
  expect tight(changed("<p class=a>|b|</p><p>c</p>", it => {
    move_to_end(edit it)
    press(edit it, "x")
  })) == `<p>c</p><p class="a">bx</p>`

  expect moved("<div lang=fr><p>|b|</p></div><p>c</p>")
    == `<div lang=fr></div><p>c</p><p lang="fr">b</p>`
}
