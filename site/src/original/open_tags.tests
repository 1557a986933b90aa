import ../editing/formatting
import ../editing/helpers as editing { press }
import ../editing/selection
import ../helpers as shared { parsed_post, shore_html }
import ./helpers { changed, opened, text_of, tight, typed }

test "a link that's left open keeps just its own words" {
  expect typed(`<p><a href="/x">One.|<p>Two.|</a><p>Three.`, "⌫")
    == `<p><a href="/x">One.</a><p>Three.`
  expect typed("<p><a href=/x>One.|<p>Two.|</a></p><p>Three.", "⌫")
    == `<p><a href="/x">One.</a></p><p>Three.`
  expect typed("<p>|<a href=/x>One.<p>|Two.</a><p>Three.", "⌫")
    == `<p><a href="/x">Two.</a></p><p>Three.`
  expect tight(typed("<p><a href=/x>a<p>b<p>c|", "\nd"))
    == `<p><a href=/x>a<p>b<p><a href="/x">c</a></p><p>d</p>`
}

test "a link round several pieces stays while it's still theirs" {
  card = "<a href=/x class=card><h4>a</h4><p>b</p></a>"
  expect text_of(opened(card)) == card.replace("h4", "h2")
  expect typed(card.replace(">b<", ">b|<"), "\nc") == card.replace("h4", "h2") + "\n<p>c</p>"
  expect changed(card.replace(">b<", ">|b|<"), it => formatting.set_link(edit it, none))
    == `<h2><a href="/x" class="card">a</a></h2><p>b</p>`
  expect typed("<a href=/x><p>|a|</p></a>{shore_html}", "⌫") == shore_html
  expect typed("<a href=/x><p>|a|</p><!--more--></a><!-- b -->{shore_html}", "⌫")
    == "<!--more--><!-- b -->{shore_html}"
}

test "formatting that's open across pieces still ends where it did" {
  rest = "<div></b><ol><li></div><p>b</p><!-- c -->"
  expect typed("<p>a|<b></p>{rest}", "x") == "<p>ax</p>{rest}"
  expect typed("<b>a<br><br>b</b> c|<br><br>d", "x")
    == "<b>a<br><br></b><p><strong>b</strong> cx</p><br><br>d"
  expect typed("a| <b>b<br><br>c</b>", "x") == "<p>ax <strong>b</strong></p><b><br><br>c</b>"
}

test "what's left open in something sealed is closed, but only if it would take in words" {
  for (inner, closed) in [
    ("<a href=/x>code", "<a href=/x>code</a>"),
    ("code<!-- note", "code<!-- note-->"),
  ] {
    expect text_of(opened("<pre>{inner}</pre>{shore_html}"))
      == "<div><pre>{closed}</pre></div>{shore_html}"
    expect text_of(opened("{shore_html}<pre>{inner}</pre>")) == "{shore_html}<pre>{inner}</pre>"
  }
}

test "a comment that's left open, and would hide the rest of a table, is closed" {
  expect text_of(opened("<table><td><pre><!-- a</pre>b</table>"))
    == "<div><table><td><pre><!-- a--></pre>b</table></div>"
}

test "a new piece isn't swallowed by one that was left open" {
  expect tight(typed("<ul><li>a|", "\n\nb")) == "<ul><li>a</li></ul><p>b</p>"
  expect tight(typed("<h2>a|", "\nb")) == "<h2>a</h2><p>b</p>"
  expect tight(changed("<table><td>a", it => {
    it.select(selection.caret(0, 1))
    press(edit it, "\nb")
  })) == "<div><table><td>a</table></div><p>b</p>"

  expect typed("<p>a|<!-- open", "\nb") == "<p>a\n<p>b</p><!-- open"
}

test "hidden formatting that's left open hides nothing that the editor shows" {
  expect text_of(opened("<p>a<b hidden>x</p><p>b</p><p>c</p>")) == "<p>a</p><p>b</p><p>c</p>"
  expect text_of(opened("<p>a<b hidden>x<p>b</p><p id=c>c")) == "<p>a</p><p>b</p><p id=c>c"
}

test "a <q> that's left open among crossed links costs nothing from between the pieces" {
  source = "<!-- a --><a href=/b><h1>b</h1><q><a href=/c>c<h2>d</h2><ol><li><h2>e</h2></a></ol><q><p>f</a><p>g</p>"
  expect text_of(opened(source)).starts_with("<!-- a -->")
}

test "a list with a stray </div> loses nothing between pieces, in a post that gains blank lines" {
  source =
    "<p><p></p><a href=/a><p>a<a href=/b><p><h4>b<div lang=fr></a><h4><figure>c<h2>d</div></h2>"
      + "<!-- /wp:paragraph --><ol><ol><h1>e<figcaption>f<ul>g</ol><img><figcaption>h</figure>i<figure><img>"
      + "<figcaption>j</figcaption>k<p>l<p>m</p><!--more--><p>n</p><!--more--><figure><img><figcaption>o"
      + "</figure>p<figure><img><figcaption>q</figcaption>r<p>s</p>t<p>u</ol><!-- note -->"
      + "<ol><li>v</div><div lang=fr><h2>w</ol><h2>x</h2><p>y</p>"
  expect text_of(opened(source)).contains("<!-- note -->")
}

test "loose text stays apart when what parted it is deleted" {
  expect typed("a<h2>|b|</h2><abbr>c</abbr>", "⌫") == "a<br><br><abbr>c</abbr>"
}

test "a link ends where it did, though the next one's start tag has gone" {
  expect typed("<a href=/x><p>a</p>b <a href=/y><!--more--><!-- c --><p>|d</p>", "e")
    .contains("<!-- c -->")
  expect typed("<a href=/x><p>a</p><a href=/y><p>|b</p>", "c")
    == `<a href=/x><p>a</p></a><p>c<a href="/y">b</a></p>`
  expect typed("<p><a href=/x>a<p>b</a>|</p>", "c") == `<p><a href=/x>a<p><a href="/x">b</a>c</p>`
}

test "an export that has lost most of its tags is still taken for HTML" {
  expect typed("<!-- a --><p>|b|</p>", "⌫") == "<p></p><!-- a -->"
  expect typed("<p>|b|</p><!-- a", "⌫") == "<p></p><!-- a"
}

test "a wrapper that would show the new tags as words is taken out" {
  expect typed("<xmp>a|\n\nb</xmp>", "x") == "<p>ax</p>\n\nb</xmp>"
}

test "no hidden word comes out if the export's newlines are taken another way" {
  expect not parsed_post(typed("<p>|a|</p><span hidden>b</div><h2>c</h2>", "⌫")).blocks
    .any(it => it.text() == "c")
}

test "a link that's left open in hidden text takes in no words" {
  expect text_of(opened("<p hidden><a href=/x>a</p>{shore_html}"))
    == "<p hidden><a href=/x>a</p></a>{shore_html}"
}

test "a quotation that's left open with only a more mark in it swallows nothing" {
  expect tight(changed("<p>a</p><!-- b --><blockquote><!--more-->", it => {
    it.select(selection.caret(1, 1))
    press(edit it, "\nc")
  })) == "<p>a</p><!-- b --><!--more--><p>c</p>"
}

test "the wrappers stay, though Open reads a line's kind otherwise than a browser does" {
  before = "<b><section></b><ol><li><!-- a --></section>"
  expect tight(typed("{before}<p>b|</p>", "x")) == "{before}<ol><li>bx</li></ol>"
}
