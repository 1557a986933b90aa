import ../helpers { blocks_of }
import ./moves { move }

// The proposals for the first link of the first line.
fn proposed(lines: [Str]) -> List<Text> {
  blocks = blocks_of(lines)
  all = links.check(blocks).map(it => it.link)
  propose(blocks, all[0], all).map(it => it.text)
}

test "the words that the address shares come first" {
  expect proposed([
    "My guide to feeding a starter, with photos, is <a href=/feeding-starters>here</a>.",
  ]) == ["guide to feeding a starter", "photos"]
  expect proposed(["Click <a href=/p/123>here</a> for the ferry timetable."]) == ["ferry timetable"]
}

test "a proposal stops where the next clause begins" {
  expect proposed(["Check the tide tables before you go, <a href=/t>here</a>."]) == ["tide tables"]
}

test "nothing is proposed from another sentence" {
  expect proposed(["Rye flour is best. Get it <a href=/rye-flour>here</a>! Spelt works too."]) == []
  expect proposed(["The rye study by Dr. Okafor is <a href=/rye>here</a>."])
    == ["rye study", "Okafor"]
}

test "nothing is proposed from an earlier sentence that ends in a footnote or a capital" {
  expect proposed(["Rye is best.<sup>1</sup> Click <a href=/a>here</a>."]) == []
  expect proposed(["Rye has vitamin B. Click <a href=/a>here</a>."]) == []
}

test "another link's words are never taken, or repeated" {
  expect proposed(["It’s <a href=/a>here</a>, by the <a href=/b>old mill</a>."]) == []
  expect proposed(["Rye is <a href=/a>here</a>.", "<a href=/b>rye</a>"]) == []
}

test "no proposal is made of two links that touch, but one can add words to another link" {
  expect proposed(["<a href=/a>here</a><a href=/a>here</a>"]) == []
  expect proposed(["Click <a href=/a>here</a> for the <a href=/a>ferry</a> timetable."])
    == ["ferry timetable"]
}

test "a twin grows to take in the words that set it apart" {
  expect proposed(["Try my seeded rye <a href=/1>recipe</a>.", "<a href=/2>recipe</a>"])
    == ["seeded rye recipe"]
}

test "a bare address hands its link to the words beside it" {
  expect proposed(["Tide tables: <a href=/t>https://example.com/t</a>"]) == ["Tide tables"]
}

test "a move takes the link off the old words" {
  letters = blocks_of(["<b>Rye</b> is <a href=/a>here</a>"])[0].letters
  expect move(letters, Span { from: 7, to: 11 }, Span { from: 0, to: 3 })
    == blocks_of(["<a href=/a><b>Rye</b></a> is here"])[0].letters
}

table Piece  | source: Str {
  rye        | "rye "
  flour      | "flour"
  joiner     | " of "
  stop       | ". "
  address    | " https://example.com/rye "
  picture    | "<img alt=rye>"
  vague      | "<a href=/a>here</a>"
  twin       | "<a href=/a>rye</a>"
  other_twin | "<a href=/b>rye</a>"
}

test "taking any proposal clears the link's flag" (pieces: List<Piece>) {
  blocks = blocks_of([pieces.first_items(12).map(it => "{it.source}").join("")])
  all = links.check(blocks).map(it => it.link)
  for link in all {
    for proposal in propose(blocks, link, all) {
      moved = post.Block { letters: move(blocks[0].letters, link.span, proposal.span) }
      checked = links.check([moved])
      expect checked.first_where(it => it.link.span.has(proposal.span.from))?.is_flagged() == false
    }
  }
}

test "a link isn't offered the words that it already has" {
  (jam, other) = ("Try <a href=/a>this recipe</a> for plum jam.", "Or <a href=/b>this recipe</a>.")
  expect proposed([jam, other]) == ["recipe for plum jam"]
  expect proposed([other, jam]) == []
}

test "a link isn't offered its own words in another case or order, or with a vague one joined on" {
  expect proposed(["Jam of plum, or <a href=/a>plum jam</a>."]) == []
  expect proposed(["The recipe-page is <a href=/a>this recipe</a>."]) == []
  expect proposed(["Or <a href=/a>this C++ guide</a>."]) == []
  expect proposed(["Rye is <a href=/a><img alt=rye></a>."]) == []
}

test "a bare address has no telling words, whatever it spells out" {
  expect proposed(["Tide tables: <a href=/t>https://example.com/tide-tables</a>"])
    == ["Tide tables"]
}

// `tells` has the telling words that a listener gets from each.
table Phrase | source: Str               | tells: Str {
  rye        | "rye"                     | "rye"
  shouted    | "“RYE”"                   | "rye"
  flour      | "flour"                   | "flour"
  compound   | "rye-flour"               | "rye flour"
  padded     | "rye-page"                | "rye"
  language   | "C++"                     | "c"
  joiner     | "of"                      | ""
  vague      | "this"                    | ""
  address    | "https://example.com/rye" | ""
  picture    | "<img alt=rye>"           | "rye"
}

fn source_of(phrases: [Phrase]) -> Text { phrases.map(it => "{it.source}").join(" ") }

fn told_by(phrases: [Phrase]) -> List<Text> { phrases.flat_map(it => words.split(it.tells)) }

test "every proposal adds a telling word, and there's one if the sentence has any to add" (
  before: List<Phrase>,
  linked: (Phrase, Phrase),
  after: List<Phrase>,
) {
  link = [linked.0, linked.1]
  found = proposed(["{source_of(before)} <a href=/a>{source_of(link)}</a> {source_of(after)}"])

  // A link is never moved on to a picture.
  written = (before + after).filter(it => it != :picture)
  lacking = told_by(written).filter(word => not told_by(link).has(word))
  expect found.is_empty() == lacking.is_empty()
  for text in found { expect words.split(text).any(word => lacking.has(word)) }
}
