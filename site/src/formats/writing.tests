import html
import ../helpers { Line, blocks_of, drawn_blocks, parsed_post }
import ./parsing
import ../rules/outline
import ../rules/post { Indent, Kind }
import ../rules/repairs

fn mended(lines: [Str]) -> Text { to_html(repairs.repair(blocks_of(lines), 0, lines.size)) }

fn rewritten(source: Str) -> Text { to_html(parsing.from_html(source)) }

expect rewritten("<h4>a</h4><h6>b</h6><h4>c</h4>") == "<h2>a</h2>\n<h3>b</h3>\n<h2>c</h2>"
expect rewritten("a<br>b &lt;c&gt;<br><br>d") == "<p>a<br>b &lt;c&gt;</p>\n<p>d</p>"

expect rewritten("<a href='ftp://x/?a&b'>a<b>b</b></a>")
  == `<p><a href="ftp://x/?a&amp;b">a<strong>b</strong></a></p>`

expect rewritten("<p id=top><img src=a.png></p><hr>")
  == "<p><span id=\"top\"></span><img src=a.png></p>\n<div><hr></div>"

test "a formula or a player stays in its line" {
  sealed =
    each("<math><mi>x</mi></math>", "<audio src=a.mp3></audio>", "<iframe src=/map></iframe>")
  for source in [
    "<p>It is {sealed} wide.</p>",
    "<p>It is:<br>{sealed}</p>",
    "<h2>({sealed})</h2>",
  ] {
    expect rewritten(source) == source
  }

  expect rewritten("<ul><li>({sealed})").contains("<li>({sealed})</li>")
  expect rewritten("<p>a</p>{sealed}<p>b</p>") == "<p>a</p>\n<div>{sealed}</div>\n<p>b</p>"
}

test "a player whose fallback has paragraphs isn't put in one" {
  source = "<div>See <video><p>No video.</p></video> now.</div>"
  expect rewritten(source) == source
}

test "the more mark is exported where it was, as it came" {
  more = each("<!--more-->", "<!-- More -->", "<!--more Read on-->")
  for source in [
    "<p>a</p>\n{more}\n<p>b</p>",
    "{more}\n<h2>a</h2>\n{more}",
    "<p>a {more}b{more} c{more}<br>{more}d</p>",
    "<p><a href=\"/a\">a{more}b</a></p>",
    "{more}\n<ol>\n  <li>a</li>\n  {more}\n  <li>b{more}</li>\n</ol>",
    "<blockquote>\n  <p>a</p>\n  {more}\n  <p>b</p>\n</blockquote>",
  ] {
    expect rewritten(source) == source
  }
}

expect rewritten("<p>a<!-- more to come --><!--moreover--><!more>b<!--more") == "<p>ab</p>"

test "a post whose only markup is the more mark is HTML" {
  expect to_html(parsed_post("a\n\n<!--more-->\n\nb").blocks) == "<p>a</p>\n<!--more-->\n<p>b</p>"
}

test "lists nest, pass over blank lines, and keep a number that jumps" {
  expect mended(["1. Mix", "- rye", "", "2. Rest", "4. Bake"]) == """
    <ol>
      <li>Mix
        <ul>
          <li>rye</li>
        </ul>
      </li>
      <li>Rest</li>
    </ol>
    <ol start="4">
      <li>Bake</li>
    </ol>
    """
}

test "a list's letters and direction are exported" {
  for opening in [`<ol type="a">`, `<ol start="3" type="I">`, `<ol start="1" type="i" reversed>`] {
    expect rewritten("{opening}<li>x<li>y") == "{opening}\n  <li>x</li>\n  <li>y</li>\n</ol>"
  }
}

test "a typed countdown is the same list as a reversed one" {
  reversed = rewritten("<ol reversed><li>Mull<ul><li>wet</ul><li>Skye<li>Harris</ol>")
  expect mended(["3. Mull", "- wet", "2. Skye", "", "1. Harris"]) == reversed
  expect mended(["<ol reversed start=3><li>Mull", "- wet", "2. Skye", "1. Harris"]) == reversed
}

test "a typed list that starts again is no countdown" {
  expect mended(["1. a", "2. b", "1. c", "2. d"]) == rewritten("<ol><li>a<li>b</ol><ol><li>c<li>d")
  expect mended(["1. a", "2. b", "1. c"]) == rewritten("<ol><li>a<li>b</ol><ol><li>c")
}

test "neighboring quotations are one" {
  expect mended(["> a", "> b"]) == "<blockquote>\n  <p>a</p>\n  <p>b</p>\n</blockquote>"
}

// A link's number only says where it begins, so each is given its place in the line.
fn renumbered(letters: [Letter]) -> List<Letter> {
  var all = letters.list()
  for at, letter in letters {
    link = letter.link else continue
    all[at].link = if post.goes_on_in_link(letters, at) {
      all[at - 1].link
    } else {
      Link { ..link, number: at }
    }
  }

  all
}

fn visible_letters(blocks: [Block]) -> List<List<Letter>> {
  blocks
    .filter(it => not it.is_blank())
    .map(it => renumbered(it.letters.filter(letter => not letter.is_space())))
}

fn item_kinds(blocks: [Block]) -> List<Kind> {
  blocks.map(it => it.kind).filter(it => it.is_item())
}

test "the published HTML keeps every word, link and number, and skips no level" (
  lines: List<Line>,
  first: u8,
  last: u8,
) {
  blocks = repairs.repair(drawn_blocks(lines), first % 4, last)
  published = parsing.from_html(to_html(blocks))
  expect visible_letters(published) == visible_letters(blocks)
  expect item_kinds(published) == item_kinds(blocks)

  // Parsing gives an <h3> the rank 3.
  var above = 1
  for block in published {
    if block.kind is :heading(level) {
      expect 2 <= level <= above + 1
      above = level
    }
  }
}

// Words and addresses that HTML could take for its own.
table Awkward | text: Str {
  plain       | "rye"
  spaced      | "dark rye"
  tag         | "</a><b>"
  reference   | "&amp;&copy=1"
  quotes      | `"'`
  comment     | "<!--"
  wide        | "麦🍞"
}

type Sort = paragraph | heading(rank: u8) | bullet | numbered(i8, Counting) | next_number | quote
data Phrase { words: Awkward, style: Style, link: Awkward?, is_other_link: Bool, is_picture: Bool }

data Row { sort: Sort, indent: Indent, follows_break: Bool, phrases: List<Phrase> }
  where phrases.size <= 4

fn Phrase.letters(self) -> List<Letter> {
  number = if @is_other_link { 1 } else { 0 }
  link = @link.map(it => Link { destination: it.text, number })
  if not @is_picture {
    return Run { text: @words.text, style: @style, link }.letters()
  }

  [Letter { ..parsing.from_html("<img src=a.png alt='a > b'>")[0].letters[0], link }]
}

fn post_of(rows: [Row]) -> List<Block> {
  var blocks = List<Block>(), number = 0, counting = Counting {}
  for row in rows {
    if row.sort is :numbered(chosen, way) { (number, counting) = (chosen, way) }
    if row.sort == :next_number { number += counting.step() }
    kind: Kind = match row.sort {
      :paragraph => :paragraph
      :heading(rank) => :heading(rank)
      :bullet => :bullet
      :numbered(_, _) | :next_number => :numbered(number, counting)
      :quote => :quote
    }

    letters = row.phrases.flat_map(phrase => phrase.letters())
    blocks.push(Block { kind, letters, indent: row.indent, follows_break: row.follows_break })
  }

  blocks
}

fn unstyled(block: Block) -> List<Run> {
  runs_of(renumbered(block.letters).map(it => Letter { ..it, style: Style {} }))
}

test "any post reads back from its HTML, with its words, links, numbers and levels" (
  rows: List<Row>,
) {
  blocks = post_of(rows)
  levels = outline.levels(blocks)
  var expected = List<(Kind, List<Run>)>()
  for at, block in blocks {
    kind: Kind = if block.kind is :heading(_) { :heading(levels[at]) } else { block.kind }
    if not block.letters.is_empty() { expected.push((kind, unstyled(block))) }
  }

  expect parsing.from_html(to_html(blocks)).map(it => (it.kind, unstyled(it))) == expected
  opened = parsed_post(to_document(Post { title: "Rye & <spelt>", blocks }))
  expect opened.title == "Rye & <spelt>"
  expect opened.blocks.map(it => (it.kind, unstyled(it))) == expected
}

test "every style reads back from its HTML" (style: Style) {
  blocks = [Block { letters: Run { text: "rye", style }.letters() }].list()
  expect parsing.from_html(to_html(blocks)) == blocks
}

test "copied words are pasted with their spaces" {
  copied = blocks_of([" dark <a href=/rye>rye</a> "])
  expect parsing.from_html(to_fragment(copied)) == copied
}

test "an anchor on the title, at the very end or on an emptied line is exported" {
  opened = parsed_post("<h1 id=top>Rye</h1><p>a</p><a id=end></a>")
  expect to_html(opened.blocks) == `<p><span id="top"></span><span id="end"></span>a</p>`
  expect to_html([Block { anchors: ["rye"] }].list() + blocks_of(["a"]))
    == `<p><span id="rye"></span>a</p>`
}

test "every anchor of an opened post is exported once, in order" (lines: List<Line>, emptied: u8) {
  var source = "<h1 id=a0>Rye</h1><p>Words.</p>"
  for at, line in lines { source.add("<div id=a{at + 1}>{line.source}</div>") }
  var blocks = parsed_post(source).blocks
  if 0 < emptied < blocks.size { blocks[emptied].letters = [] }
  expect parsing.from_html(to_html(blocks)).flat_map(it => it.anchors)
    == List.filled_by(lines.size + 1, at => "a{at}")
}

test "a repaired heading doesn't skip a level after a heading in a table" {
  lines = ["<h2>A", "<h3>B", "<table><td><h2>C</h2></table>", "<b>Oven", "Bake it."]
  expect mended(lines).contains("<h3>Oven</h3>")
}

type Level = Int where 1 <= it <= 6

test "in the exported HTML, only a heading that's sealed in a table can skip a level" (
  headings: List<(Level, Bool)>,
) {
  lines = headings.map(((level, is_sealed)) => {
    heading = "<h{level}>Rye</h{level}>"
    if is_sealed { "<table><td>{heading}</table>" } else { heading }
  })

  levels = html.tokens(rewritten(lines.join(""))).filter_map(token => {
    :start(tag) = token else return none
    (try tag.name.strip_prefix("h")).to_int()
  })

  expect levels.size == headings.size
  for at, level in levels {
    expect headings[at].1 or level <= (levels.get(at - 1) else 1) + 1
  }
}

test "a link with no words is exported as it came" {
  for link in [
    "<a href=/a class=icon></A >",
    "<a href=/a> <i class=icon></i> </a>",
    "<a href=/a>&nbsp;</a>",
    "<a href=/a><span hidden>Feed</span></a>",
    "<a href=/a aria-label=Feed><svg><path/></svg></a>",
    "<img usemap=#m><map name=m><area href=/a alt=Mull></map>",
  ] {
    expect rewritten("<p>a {link} b</p><p>{link}</p>") == "<p>a {link} b</p>\n<p>{link}</p>"
  }

  expect rewritten("a<a href=/a><div></div></a>") == "<div>a<a href=/a><div></div></a></div>"
}

test "a link with no words that's left open is closed, and takes nothing with it" {
  expect rewritten("<p><a href=/a><i class=icon/></a>b")
    == "<p><a href=/a><i class=icon/></i></a>b</p>"
  expect rewritten("<ul><li><a href=/a><i></i>{each("", "</li>")}<li><a href=/b>b</ul>")
    == "<ul>\n  <li><a href=/a><i></i></a></li>\n  <li><a href=\"/b\">b</a></li>\n</ul>"
  expect rewritten("<a href=/a>a<a href=/b></a>c") == `<p><a href="/a">a</a><a href=/b></a>c</p>`
}

test "a space that a word processor cut out of a link is no link of its own" {
  pieces = [" ", "dark", " ", "rye"].map(it => "<a href=/a><span>{it}</span></a>").join("")
  expect rewritten("Buy{pieces}") == `<p>Buy<a href="/a"> dark </a><a href="/a">rye</a></p>`
  expect rewritten("<a href=/a> </a><a href=/a> </a>") == "<p><a href=/a> </a></p>"
}

table Scrap     | source: Str {
  link          | "<a href=@>"
  linked_space  | "<a href=/same> </a>"
  linked_word   | "<a href=/same>rye</a>"
  labeled_link  | "<a href=@ aria-label=Feed>"
  link_end      | "</a>"
  anchor        | "<a name=top>"
  word          | "rye"
  space         | " "
  hard_space    | "&nbsp;"
  icon          | "<i class=icon></i>"
  picture       | "<img src=a.png>"
  hidden        | "<span hidden>sale</span>"
  style         | "<style></style>"
  more          | "<!--more-->"
  line_break    | "<br>"
  paragraph     | "<p>"
  paragraph_end | "</p>"
  title         | "<h1>"
  item          | "<ol><li>"
  dash          | "<p>- "
  grid          | "<table><td><a href=@></a></table>"
  map           | "<map><area href=@></map>"
}

fn destinations(source: Str) -> List<Text> {
  found = html.tokens(source).filter_map(token => {
    :start(tag) = token else return none
    "{try tag.get("href")}"
  })

  Set.of(found).keys().sorted()
}

test "every link that was opened is exported with its destination, whatever it holds" (
  scraps: List<Scrap>,
) {
  source = List.filled_by(scraps.size, at => scraps[at].source.replace("@", "/{at}")).join("")
  blocks = parsed_post(source).blocks
  expect destinations(to_html(repairs.repair(blocks, 0, blocks.size))) == destinations(source)
}

test "a link or a comment that's left open in something sealed is closed at its end" {
  expect rewritten(`<pre><a href="/x">code</pre><p>Shore.</p>`)
    == `<div><pre><a href="/x">code</a></pre></div>` + "\n<p>Shore.</p>"
  expect rewritten("<pre>code<!-- note</pre><p>Shore.</p>")
    == "<div><pre>code<!-- note--></pre></div>\n<p>Shore.</p>"
}

table Sealed | opening: Str    | closing: Str {
  listing    | "<pre>"         | "</pre>"
  grid       | "<table><td>"   | "</table>"
  player     | "<video>"       | "</video>"
  plugin     | "<object>"      | "</object>"
  drawing    | "<svg>"         | "</svg>"
  formula    | "<math><mtext>" | "</mtext></math>"
}

table Loose     | source: Str {
  word          | "code"
  link          | "<a href=/x>"
  link_end      | "</a>"
  comment       | "<!-- note"
  whole_comment | "<!-- </pre> -->"
  grid          | "<table><td><a href=/y>rye</a></table>"
  stray_end     | "<table><td></a></table>"
  half_tag      | "<a href='/z"
}

// The words that a browser shows outside any link. A link ends with its cell.
fn unlinked_words(source: Str) -> Text {
  var is_linked: List<Bool> = [false], words = ""
  for token in html.tokens(source) {
    match token {
      :start(tag) if tag.name == "table" => is_linked.push(false)
      :start(tag) if tag.name == "td" and is_linked.size > 1 =>
        is_linked[is_linked.size - 1] = false
      :end("table") if is_linked.size > 1 => _ = is_linked.pop()
      :start(tag) if tag.name == "a" => is_linked[is_linked.size - 1] = true
      :end("a") => is_linked[is_linked.size - 1] = false
      :text(text) if not is_linked.has(true) => words.add(text)
      else => {}
    }
  }

  words
}

test "whatever is left open in something sealed, the paragraph after it is shown, and unlinked" (
  sealed: Sealed,
  inside: List<Loose>,
  is_closed: Bool,
) {
  source = sealed.opening
    + inside.map(it => "{it.source}").join("")
    + if is_closed { sealed.closing } else { "" }
  expect unlinked_words(to_html(parsing.from_html(source) + blocks_of(["Shore."])))
    .ends_with("Shore.")
}

test "an open link between cells is closed, and so is a comment that a later one would end" {
  expect rewritten("<table><a href=/x>a<td>b</table>")
    == "<div><table><a href=/x>a<td>b</table></a></div>"
  expect rewritten("<pre><!-- note</PRE><p>Shore.</p><!--more-->")
    == "<div><pre><!-- note--></PRE></div>\n<p>Shore.</p>\n<!--more-->"
  expect rewritten("<table><td><a href=/x><table><td></a></table><a href='/z")
    .ends_with("</table></table></div>")
  expect rewritten("<table><!-- <table></table></table>a")
    == "<div><table><!-- <table></table>--></table></div>\n<p>a</p>"
  expect parsed_post("<pre><!-- note</pre><p>Shore.</p>").blocks.size == 2
}

test "something sealed whose links and comments are all closed is left as it came" {
  for source in [
    "<pre><!-- </pre> --><a href=/x>a</a></pre>",
    "<table><!-- <table></table> <!-- old --></table>",
    "<table><td><a href=/x>a<td><a href=/y>b</table>",
    "<video><svg><a href=/x><text>a</text></a></svg></video>",
  ] {
    expect rewritten(source) == "<div>{source}</div>"
  }
}

expect rewritten("<figure><img src=a.png><figcaption>Mull</figcaption></figure>")
  == `<p><img src=a.png></p>` + "\n" + `<p><span style="font-size: 80%">Mull</span></p>`

expect rewritten(
  "<b>a<i lang=fr style=font-style:normal>b</i></b><a href=/x rel=me>c</a><a href=/x>d</a>"
) == `<p><strong>ab</strong><a href="/x">c</a><a href="/x">d</a></p>`

fn classed(name: Str) -> List<Attribute> { [Attribute { name: "class", value: name }] }

test "a piece keeps its words' languages, its links' attributes and its quotation marks" {
  words = `<span lang="fr">l'eau</span> [a b="&lt;"] <a href="/f" lang="gd" title="&quot;">x</a>`
  expect to_piece(parsing.from_html("<p lang=en>{words}"), [], "en") == "<p>{words}</p>"
  expect to_bare_lines(parsing.from_html("<p lang=en>a"), "fr") == `<span lang="en">a</span>`
}

test "a piece's lines, lists and quotations have the attributes that they're given" {
  kept = [OwnAttributes {}, OwnAttributes { line: classed("a"), holder: classed("b") }]
  expect to_piece(parsing.from_html("<ol start=2><li>x<li>y"), kept, "")
    == "<ol start=\"2\" class=\"b\">\n  <li>x</li>\n  <li class=\"a\">y</li>\n</ol>"
  expect to_piece(parsing.from_html("<blockquote>x<br>y"), kept, "")
    == "<blockquote class=\"b\">\n  <p class=\"a\">x<br>y</p>\n</blockquote>"
  expect to_heading(blocks_of(["x"])[0], 4, classed("a"), "") == `<h4 class="a">x</h4>`
  centered = OwnAttributes { line: [Attribute { name: "style", value: "text-align:center" }] }
  expect to_piece(parsing.from_html("<p style=margin-left:2em>x"), [centered], "")
    == `<p style="margin-left: 2em; text-align:center">x</p>`
}

test "with nothing to keep, a piece is read just as Clean is" (rows: List<Row>) {
  blocks = post_of(rows)
  expect html.tokens(to_piece(blocks, [], "")) == html.tokens(to_html(blocks))
}
