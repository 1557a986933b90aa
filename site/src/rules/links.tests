import ../helpers { blocks_of }

fn vague(lines: [Str]) -> List<Text> {
  check(blocks_of(lines)).filter(it => it.is_vague).map(it => it.link.text)
}

fn rivals(lines: [Str]) -> List<Text> { check(blocks_of(lines)).map(it => it.rival else "") }

test "links that could lead anywhere are vague" {
  lines = [
    "<a href=/a>Click HERE!</a> <a href=/b>read more</a> <a href=/c>this post</a>",
    "<a href=/d>more about rye</a> <a href=/e>https://example.com/e</a> <a href=/f>Хлеб</a>",
  ]
  expect vague(lines) == ["Click HERE!", "read more", "this post", "https://example.com/e"]
}

test "a linked picture is as clear as its description" {
  expect vague(["<a href=/a><img alt='Rye loaf'></a> <a href=/b><img></a>"]) == [""]
}

test "the same words for two places are flagged on both, whatever their case or style" {
  lines = ["<a href=/rye>the recipe</a>", "<h2><a href=/spelt>The <i>Recipe</i>.</a>"]
  expect rivals(lines) == ["/spelt", "/rye"]
}

test "words that look the same are twins, however they're encoded" {
  expect rivals(["<a href=/a>caf\u{e9}</a> <a href=/b>cafe\u{301}</a>"]) == ["/b", "/a"]
  expect rivals(["<a href=/a>sourdough</a> <a href=/b>sour&shy;dough</a>"]) == ["/b", "/a"]
  expect rivals(["<a href=/a>sourdough</a> <a href=/b>sour\u{200b}dough</a>"]) == ["/b", "/a"]
  expect rivals(["<a href=/a>दिल</a> <a href=/b>दाल</a>"]) == ["", ""]
}

test "the same words for one place, or different words, aren't flagged" {
  expect rivals(["<a href=/a>rye</a> <a href=/a>rye</a><a href=/b>spelt</a>"]) == ["", "", ""]
}

test "twins are found side by side, and inside a table" {
  expect rivals(["<a href=/a>rye</a><a href=/b>rye</a>"]) == ["/b", "/a"]
  expect rivals(["<a href=/a>rye</a>", "<table><td><a href=/b>rye</a></table>"]) == ["/b", "/a"]
}

test "twins are found within one table, and in two" {
  expect rivals(["<table><td><a href=/a>rye</a><td><a href=/b>rye</a></table>"]) == ["/b", "/a"]
  expect rivals(["<table><td><a href=/a>rye</a></table>", "<pre><a href=/b>rye</a></pre>"])
    == ["/b", "/a"]
}

test "a twin is found in a drawing, which may spell its link the older way" {
  drawing = "<svg><a {each("href", "xlink:href")}=/b><text>rye</text></a></svg>"
  expect rivals(["<a href=/a>rye</a>", drawing]) == ["/b", "/a"]
}

test "a link that's left open ends with its cell" {
  cells = each("<td>spelt", "</td><th>spelt", "<tr><td>spelt")
  expect rivals(["<a href=/a>rye</a>", "<table><td><a href=/b>rye{cells}</table>"]) == ["/b", "/a"]
}

test "hidden words that are left open in a link don't hide the table's other links" {
  grid = "<table><td><a href=/a>rye<span hidden>sale</a><td><a href=/b>rye</a></table>"
  expect rivals([grid]) == ["/b", "/a"]
}

test "the lines of a link in a table don't run together" {
  grid = "<table><td><a href=/b><h3>Dark</h3>rye</a></table>"
  expect rivals(["<a href=/a>dark rye</a>", grid]) == ["/b", "/a"]
}

// What a link can be made of.
table Piece      | source: Str {
  word           | "rye"
  space          | " "
  entity         | "caf&eacute;&nbsp;"
  bold           | "<b>dark</b>"
  picture        | "<img alt='A loaf'>"
  titled_picture | "<img title=Oven>"
  icon           | "<svg aria-label=Home><path/></svg>"
  titled_icon    | "<svg><title>Print</title></svg>"
  hidden         | "<span hidden>sale</span>"
  script         | "<script>track()</script>"
  style          | "<style>b \{ color: red }</style>"
  comment        | "<!-- more -->"
}

test "a link in a table sounds as it would outside one" (pieces: List<Piece>) {
  inside = pieces.map(piece => "{piece.source}").join("")
  grid = "<table><td>Buy <a href=/b>{inside} bread</a> now</table>"
  expect rivals(["<a href=/a>{inside} bread</a>", grid]) == ["/b", "/a"]
}

test "a link with no words goes by its label, in a table or out of one" {
  around = each("<p>", "<table><td>")
  icons = "{around}<a href=/a aria-label=' My  rye'><i></i></a><a href=/b title=Feed><i></i></a>"
  expect check(blocks_of([icons])).map(it => (it.link.text, it.is_flagged()))
    == [("My rye", false), ("", true)]
  expect rivals([icons, "<a href=/c>my rye</a>"]) == ["/c", "", "/a"]
}

test "an area of an image map is a link that goes by its alt" {
  expect rivals(["<map><area href=/a alt=Mull></map> <a href=/b>Mull</a>"]) == ["/b", "/a"]
}
