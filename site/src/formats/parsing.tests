import ../helpers { parsed_post }
import ../rules/counting { Counting }
import ../rules/post {
  Attribute, Embed, EmbeddedLink, Kind, Link, Style, TextSize, embed_char, plainly_numbered,
  runs_of,
}

fn texts(source: Str) -> List<Text> { from_html(source).map(block => block.text()) }

fn sizes(source: Str) -> List<TextSize> { from_html(source).map(it => it.letters[0].style.size) }

expect texts("<p> One\n  two </p><p>&nbsp;</p><div>Fish &amp; chips") == ["One two", "Fish & chips"]
expect texts("<p>a<script>b</script><span hidden>c</span><!-- d --><p>e") == ["a", "e"]
expect texts("<h2>One<br>two</h2><ul><li><p>a</p><p>b<br>c</p></ul>d") == ["One two", "a b c", "d"]
expect texts("<p>&nbsp;&nbsp;- 5&nbsp;g") == ["\u{a0}\u{a0}- 5\u{a0}g"]
expect from_text("a\r\n\r\n  - b").map(block => block.text()) == ["a", "  - b"]
expect parsed_post("Ask <ann@example.com>").blocks[0].text() == "Ask <ann@example.com>"

test "one break joins two lines, and two start a paragraph" {
  expect from_html("a<br>b<br><br>c").map(block => block.follows_break) == [false, true, false]
}

test "a post with no paragraph tags is divided at its newlines" {
  blocks = parsed_post(
    "<strong>Flour</strong>\r\n\r\n- rye\r\n- spelt\n<ul>\n\t<li>salt</li>\n</ul>"
  ).blocks
  expect blocks.map(it => it.text()) == ["Flour", "- rye", "- spelt", "salt"]
  expect blocks.map(it => it.follows_break) == [false, false, true, false]
}

test "real headings, lists and quotations are kept when HTML is parsed" {
  blocks =
    from_html(`<h3 id="top">H</h3><ol start="4"><li>a<ul><li>b</ul><li>c</ol><blockquote><p>q`)
  expect blocks.map(it => it.kind)
    == [:heading(3), plainly_numbered(4), :bullet, plainly_numbered(5), :quote]
  expect blocks.map(it => Int(it.indent)) == [0, 0, 1, 0, 0]
  expect blocks[0].anchors == ["top"]
}

test "Google Docs' wrapper doesn't make everything bold" {
  source = `<b style="font-weight:normal"><p>a <span style="font-weight:700">b</span><a href="/x?a&amp;b"><u>c</u></a></p></b>`
  expect runs_of(from_html(source)[0].letters) == [
    Run { text: "a " },
    Run { text: "b", style: Style { is_bold: true } },
    Run { text: "c", link: Link { destination: "/x?a&b" } },
  ]
}

test "sizes are measured against the body's" {
  expect sizes(`<p style="font-size:30px">Big<p style="font-size:20px">A longer line`)
    == [:larger, :normal]
  expect sizes(`<p style="font-size:14pt">Big<p style="font-size:11pt">A longer line`)
    == [:large, :normal]
  expect sizes(`<p><font size=6>a</font><p class="has-large-font-size">b<p><small>c`)
    == [:huge, :large, :small]
}

test "a margin is an indent, unless it's zero" {
  source = `<p style="margin-left:.5in">a<p style="margin-left: 0px">b`
  expect from_html(source).map(it => Int(it.indent)) == [1, 0]
}

test "pictures and tables are kept as they came, and a table's links are noted" {
  picture = `<img src="a.png" alt="A loaf" class=wide>`
  grid = `<table><tr><td>Rye<td><a href="/rye">Buy <b>it</b></a></table>`
  found =
    from_html("<p>See {picture}</p>{grid}").flat_map(it => it.letters.filter_map(l => l.embed))
  links = [EmbeddedLink { text: "Buy it", destination: "/rye" }].list()
  expect found == [
    Embed { kind: :picture, description: "A loaf", source: picture },
    Embed { kind: :grid, description: "Rye Buy it", source: grid, links },
  ]
}

fn linked(source: Str) -> List<Text> {
  from_html(source)
    .flat_map(it => runs_of(it.letters))
    .map(run => "{run.text}{run.link?.destination else ""}")
}

// As in a browser, a link lasts until its end tag or the next <a>, whatever else ends meanwhile.
expect linked("<p><a href=/x><div>a</div></a></p>b") == ["a/x", "b"]
expect linked("<b><a href=/x>a</b>b</a>c") == ["a/x", "b/x", "c"]
expect linked("<a href=/x>a<a href=/y>b</a>c") == ["a/x", "b/y", "c"]
expect linked("<a href=/x>a<a name=top>b</a>") == ["a/x", "b"]

fn kinds(source: Str) -> List<Kind> { from_html(source).map(block => block.kind) }

test "any heading's tag ends a heading" {
  expect kinds("<h2>a</h3><p>b") == [:heading(2), :paragraph]
  expect kinds("<h2>a<h3>b</h3>c") == [:heading(2), :heading(3), :paragraph]
}

fn counted_down(number: Int) -> Kind { :numbered(number, Counting { is_reversed: true }) }

test "items have the numbers that a browser gives them" {
  expect kinds("<ol start='3rd'><li>a<li value=7>b<li>c")
    == [plainly_numbered(3), plainly_numbered(7), plainly_numbered(8)]
  expect kinds("<ol reversed start=10><li>a<li>b") == [counted_down(10), counted_down(9)]
  expect kinds("<ol reversed><li>a<ol><li>b</ol><li hidden>c</li><li>d</ol><ul><li>e")
    == [counted_down(2), plainly_numbered(1), counted_down(1), :bullet]
}

fn labels(source: Str) -> Text {
  kinds(source)
    .map(it => if it is :numbered(n, counting) { counting.label(n) } else { "•" })
    .join(" ")
}

test "items have the letters or Roman numerals that a browser gives them" {
  expect labels("<ol type=a><li>x<ol><li>x</ol><li>x<ol type=I start=4><li>x") == "a 1 b IV"
  expect labels("<ol type=A reversed><li>x<li type=i>x<li>x") == "C ii A"
  expect labels("<ol type=a style='list-style-type: upper-roman'><li>x") == "I"
  expect labels("<ol type=a style='list-style: decimal inside'><li>x") == "1"
  expect labels("<ol><li style='list-style-type: lower-alpha'>x<li type=disc>x") == "a 2"
  expect labels("<style>.c \{ list-style-type: upper-latin }</style><ol class=c><li>x") == "A"
  expect labels("<ul style='list-style-type: lower-roman'><li>x<ul><li>x</ul><li>x") == "i • ii"
}

data DrawnItem { value: i8?, has_sublist: Bool, is_closed: Bool }

test "each item of any list has its value, or counts on from the one before" (
  start: i8?,
  is_reversed: Bool,
  items: List<DrawnItem>,
) {
  var source = "<ol", expected = List<Kind>()
  var number = if is_reversed { items.size } else { 1 }
  if is_reversed { source.add(" reversed") }
  if start is some(first) {
    source.add(" start={first}")
    number = first
  }

  source.add(">")
  for item in items {
    if item.value is some(value) { number = value }
    source.add(if item.value is none { "<li>a" } else { "<li value={number}>a" })
    expected.push(:numbered(number, Counting { is_reversed }))
    number += if is_reversed { -1 } else { 1 }
    if item.has_sublist {
      source.add("<ol><li>b<li>c</ol>")
      expected.extend([plainly_numbered(1), plainly_numbered(2)])
    }

    if item.is_closed { source.add("</li>") }
  }

  expect kinds(source) == expected
}

test "words after a nested list don't make a second item with the same number" {
  expect kinds("<ol><li>a<ul><li>b</ul>c<li>d")
    == [plainly_numbered(1), :bullet, :paragraph, plainly_numbered(2)]
}

test "a table that's left open is closed, or it would swallow what's written after it" {
  embed = from_html("<table><td><table><td>x")[0].letters[0].embed
  expect embed?.source == "<table><td><table><td>x</table></table>"
}

expect texts("<form>a<fieldset><legend>b</legend>c</fieldset></form>d") == ["a", "b", "c", "d"]

table Piece     | source: Str {
  word          | "x"
  space         | " "
  paragraph     | "<p>"
  paragraph_end | "</p>"
  item          | "<li>"
  list          | "<ol start=9223372036854775807>"
  list_end      | "</ol>"
  line_break    | "<br>"
  heading       | "<h2>"
  giant         | "<b style='font-size:1e999px'>"
  bold_end      | "</b>"
  divider       | "<hr>"
}

test "no word is lost, however badly the tags are nested" (pieces: List<Piece>) {
  source = pieces.map(piece => "{piece.source}").join("")
  expect texts(source).join("").count("x") == pieces.count(piece => piece == :word)
}

test "no two words run together, and none is cut in two" (pieces: List<Piece>) {
  source = pieces.map(piece => "{piece.source}").join("")
  plain = pieces
    .map(piece => match piece {
      :word => "x"
      :giant | :bold_end => ""
      else => " "
    })
    .join("")

  // An item that starts with a heading adds its label, such as "1.".
  read = texts(source).join(" ").replace("{embed_char}", "")
  expect read.words().list().filter(word => not word.ends_with(".")) == plain.words().list()
}

test "a hidden element with no end tag doesn't take the rest of the post with it" {
  expect texts("<p>a<p hidden>b<p>c<p>d") == ["a", "c", "d"]
  expect texts("<ul><li>a<li hidden>b<li>c</ul><p>d") == ["a", "c", "d"]
  expect texts("<div><span hidden>a</div><p>b") == ["b"]
}

// Ways to write one of several neighbors. The last tag of each may be left out.
table Shape      | around: Str | opening: Str   | inside: Str                      | closing: Str {
  paragraph      | "div"       | "<p"           | "@"                              | "</p>"
  phrase         | "div"       | "<p><span"     | "@"                              | "</span>"
  item           | "ul"        | "<li"          | "<p>@"                           | "</li>"
  nesting_item   | "ol"        | "<li"          | "<ul><li>@</ul>"                 | "</li>"
  term           | "dl"        | "<dd></dd><dt" | "@"                              | "</dt>"
  choice         | "select"    | "<option"      | "@"                              | "</option>"
  with_stray_tag | "ul"        | "<li"          | "</p></i>@"                      | "</li>"
  with_template  | "div"       | "<p"           | "<template><p>never</template>@" | "</p>"
}

data Neighbor { is_hidden: Bool, is_closed: Bool }

test "just the hidden words are left out, whichever end tags are" (
  groups: List<(Shape, List<Neighbor>)>,
) {
  var source = "", expected = List<Text>()
  for (shape, neighbors) in groups {
    source.add("<{shape.around}>")
    for neighbor in neighbors {
      word = "w{source.size}"
      source.add("{shape.opening}{if neighbor.is_hidden { " hidden" } else { "" }}>")
      source.add(shape.inside.replace("@", word))
      if neighbor.is_closed { source.add(shape.closing) }
      if not neighbor.is_hidden { expected.push(word) }
    }

    source.add("</{shape.around}>")
  }

  expect texts(source) == expected
}

test "a numbered item that starts with a heading gives it its label, and its other words are paragraphs" {
  source = "<ol type=a><li>x<li> <div><h3><a href=/m>Mull</a></h3></div>wet<p>cold<p>far<ul><li>y</ul><li>z"
  expect texts(source) == ["x", "b. Mull", "wet", "cold", "far", "y", "z"]
  expect labels(source) == "a • • • • • c"
  expect kinds(source)[1..6] == [:heading(3), :paragraph, :paragraph, :paragraph, :bullet]
  expect linked(source)[1..3] == ["b. ", "Mull/m"]
}

test "an item gives its heading its label when it's nested, or laid out with newlines and tabs" {
  nested = from_html("<ol><li>x<ol reversed><li><h4>Mull</h4>wet<li><h4>Skye</h4>")
  expect nested.map(it => (it.text(), Int(it.indent)))
    == [("x", 0), ("2. Mull", 0), ("wet", 0), ("1. Skye", 0)]
  expect parsed_post("<ol>\n\t<li>\n\t\t<h3>Mull</h3>\n\t</li>\n</ol>").blocks
      .map(it => (it.kind, it.text()))
    == [(:heading(3), "1. Mull")]
}

test "an item's label only becomes wording if the item is numbered and starts with a heading" {
  expect texts("<div><ol><li></div><h3>Mull") == ["Mull"]
  expect texts("<ul><li><h3>Mull</h3>wet") == ["Mull", "wet"]
  expect texts("<ol><li>On <h3>Mull</h3><li><h3> </h3>Skye<li></ol><h3>Harris")
    == ["On Mull", "Skye", "Harris"]
  expect texts("<ol><li><blockquote>Go.</blockquote><h3>Mull</h3>") == ["Go.", "Mull"]
}

test "an item whose heading is ended before its words stays an item, and gains none" {
  source = "<ol start=4><li><b><h3></b>Mull<li>Skye"
  expect texts(source) == ["Mull", "Skye"] and labels(source) == "4 5"
}

type Opening = words | heading | heading_and_words | empty_heading

test "whichever items start with headings, each has its own number, once" (
  items: List<Opening>,
  start: i8,
) {
  source = "<ol start={start}>"
    + items
      .map(it => match it {
        :words => "<li>x"
        :heading => "<li><h3>x</h3>"
        :heading_and_words => "<li><h3>x</h3>y<h4>y</h4><p>y"
        :empty_heading => "<li><h3></h3>x"
      })
      .join("")

  shown = from_html(source)
    .map(it => if it.kind is :numbered(n, _) { "{n}. {it.text()}" } else { it.text() })
  expect shown.filter(it => it != "y") == List.filled_by(items.size, at => "{Int(start) + at}. x")
}

test "words have their language, and a link its attributes" {
  source = "<div lang=en>a<a href=/f rel=ad style=x onclick=y><i lang=fr>b</i></a><a name=c>c"
  carried = from_html(source)[0].letters
    .map(it => (it.lang else "", it.link?.attributes.map(a => a.name).join(" ") else ""))
  expect carried == [("en", ""), ("fr", "rel style onclick"), ("en", "")]
  expect from_pasted(source)[0].letters[1].link?.attributes
    == some([Attribute { name: "rel", value: "ad" }].list())
}
