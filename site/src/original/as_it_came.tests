import ../editing/formatting
import ../editing/helpers as editing { press }
import ../editing/mending
import ../editing/selection
import ../helpers as shared { shore, shore_html }
import ./helpers { changed, opened, repaired, text_of, tight, typed }
import ./origins

test "a changed line keeps its class, language, direction and alignment, and loses the rest" {
  expect typed(
    `<p class=a LANG=he dir=rtl align=right title=b style="color:red;text-align:left"><abbr>c</abbr>|`,
    "'",
  ) == `<p class="a" lang="he" dir="rtl" align="right" style="text-align:left">c'</p>`
  expect typed(
    "<ol class=a type=i><li class=b><p class=c dir=rtl>d|<ul lang=gd><li>e</ul></ol>",
    "x",
  )
      .lines()
      .map(it => "{it.trim()}")
    == [
      `<ol type="i" class="a">`,
      `<li class="b c" dir="rtl">dx`,
      `<ul lang="gd">`,
      "<li>e</li>",
      "</ul>",
      "</li>",
      "</ol>",
    ]
  expect tight(typed("<blockquote class=a cite=b><p class=c>d|</blockquote>", "x"))
    == `<blockquote class="a"><p class="c">dx</p></blockquote>`
}

test "a line keeps its attributes through a repair or a split, and when it leaves what gave them" {
  expect tight(repaired("<p class=a dir=rtl>- b<br>- c</p>"))
    == `<ul><li class="a" dir="rtl">b</li><li class="a" dir="rtl">c</li></ul>`
  expect tight(repaired("<div>- a</div><center lang=gd>- b</center>"))
    == `<div><ul><li>a</li><li lang="gd" style="text-align: center">b</li></ul></div><center lang=gd></center>`
  expect typed("<p class=a>b|c</p>", "\n") == `<p class="a">b</p>` + "\n" + `<p class="a">c</p>`
  expect typed("<ul class=a dir=rtl><li>|b</ul>", "⌫") == `<p dir="rtl">b</p>`
}

test "words keep their language when their lines are joined" {
  expect typed("<p>a</p><p lang=fr>|b</p>", "⌫") == `<p>a<span lang="fr">b</span></p>`
  expect typed("<p lang=fr>a</p><p>|b</p>", "⌫") == `<p lang="fr">a<span lang="">b</span></p>`
  expect typed("<html lang=en><p>a|</p>", "x") == "<html lang=en><p>ax</p>"
}

test "a changed piece doesn't double the size or the indent that's round it" {
  expect typed("<p class=has-large-font-size>a|</p>", "x")
    == `<p class="has-large-font-size">ax</p>`
  expect typed("<div style=margin-left:2em><big>a|<br><br>b</big></div>", "x")
    == "<div style=margin-left:2em><big><p>ax</p><br><br>b</big></div>"
}

test "a new piece goes after the one above it, in its wrapper, but outside any figure" {
  expect typed("<div><p>a|</p><!-- b --></div><p>c</p>", "\nx")
    == "<div><p>a</p>\n<p>x</p><!-- b --></div><p>c</p>"
  figure = "<figure><img><figcaption>a</figcaption></figure>"
  for marked in [figure.replace(">a", ">a|"), figure.replace("<img>", "<img>|")] {
    expect typed("<div>{marked}</div>", "\nx") == "<div>{figure}\n<p>x</p></div>"
  }

  expect typed("<div><figure><img>|</div>", "\nx") == "<div><figure><img></figure>\n<p>x</p></div>"
}

test "a new piece at the top goes after the title, if there's one" {
  for (source, expected) in [
    ("<h1>a</h1><p>b</p>", "<h1>a</h1>\n<p>x</p><p>b</p>"),
    ("<figure><img></figure>", "<p>x</p>\n<figure><img></figure>"),
  ] {
    expect changed(source, it => {
      press(edit it, "\n")
      it.select(selection.caret(0, 0))
      press(edit it, "x")
    }) == expected
  }
}

test "a deleted piece leaves its wrappers, except a figure that's left empty" {
  expect typed("<div class=a><p>|b|</p></div>{shore_html}", "⌫")
    == "<div class=a></div>{shore_html}"
  expect typed(
    "<figure><div>|<a href=/a><img></a></div><!-- b --><figcaption>c|</figure>{shore_html}",
    "⌫",
  ) == "<!-- b -->{shore_html}"
  expect typed("<figure><img><figcaption>|a|</figcaption></figure>", "⌫")
    == "<figure><img></figure>"
  expect typed("<figure><script>a</script><figcaption>|b|</figcaption></figure>", "⌫")
    == "<figure><script>a</script></figure>"
}

test "a caption and its picture are written in their figure" {
  expect typed("<figure><img><figcaption class=a><b>b|</b></figcaption></figure>", "x")
    == `<figure><img><figcaption class="a"><strong>bx</strong></figcaption></figure>`
  expect typed("<figure><figcaption>a|b</figcaption></figure>", "\n")
    == "<figure><figcaption><p>a</p><p>b</p></figcaption></figure>"
  expect changed("<figure>|<img>|</figure>", it => formatting.set_link(edit it, "/a"))
    == `<figure><a href="/a"><img></a></figure>`
}

test "the title follows the typing where it came, and a post that had none gets none" {
  source =
    "<header><h1 id=a class=t><span lang=gd>Muile</span> <abbr>1</abbr></h1></header><p>b</p>"
  expect changed(source, it => it.title = "Muile 2")
    == `<header><h1 class="t"><span id="a"></span><span lang="gd">Muile</span> 2</h1></header><p>b</p>`
  expect changed(source, it => it.title = "") == "<header></header><p>b</p>"
  expect changed(shore_html, it => it.title = "Skye") == shore_html
}

test "no anchor is lost from a changed piece, or written twice" {
  expect typed(
    "<h1 id=a>t</h1><div id=b><p id=c><a id=d href=/d>e</a>|<br><a name=f></a></p></div><p>g</p>",
    "x",
  )
    == `<h1 id=a>t</h1><div id=b><p><span id="c"></span><span id="f"></span><a href="/d" id="d">e</a>x</p></div><p>g</p>`
}

test "a list that's changed back is as it came" {
  list = "<ol><li><p>Mix it.</p><p>It is sticky.</p><ul><li>flour</li></ul>Then rest it.</li><li>Bake.</li></ol>"
  var draft = opened(list.replace("Bake.", "Bake.|") + "<p>Eat it.</p>")
  press(edit draft, "x")
  expect export(draft.post())?.rewritten == some(["Mix it. It is sticky."].list().map(it => "{it}"))
  press(edit draft, "⌫")
  draft.select(selection.caret(4, "Eat it.".size))
  press(edit draft, " Enjoy.")
  expect text_of(draft) == "{list}<p>Eat it. Enjoy.</p>"
}

test "the pieces that were written anew are listed by their first words" {
  var draft = opened("<p><b>Method</b><br>{shore}</p>{shore_html}")
  mending.repair_all(edit draft, 0)
  expect export(draft.post())?.rewritten.join("|") == "Method|We walked along the shore for…"
}

test "an export that's all written anew has every piece, and nothing else" {
  post = origins.open_post("<h1>a</h1><!-- b --><div><p class=c>d</p></div>")
  original = Original.of(post.source else "")
  expect all_anew(planning.plan_for(post, original), original)
    == Export { text: "<h1>a</h1>\n" + `<p class="c">d</p>`, rewritten: ["a", "d"] }
}
