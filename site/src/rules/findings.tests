import ../formats/parsing
import ../formats/writing
import ../helpers { Line, blocks_of }
import ../sample { sample_post }
import ./speech

fn summary(blocks: [Block]) -> List<Text> {
  flags = flags_in(blocks, links.check(blocks))
  in_order(offers_in(blocks), flags, undescribed_in(blocks, flags)).map(finding => match finding {
    :undescribed(picture) => "picture {picture.block}"
    :flag(flag) => "{flag.checked.link.text} → {flag.proposals.map(it => it.text).join(" / ")}"
    :offer(offer) => match offer.intent {
      :heading(_) => "heading at {offer.first}"
      :item(_) => "list of {offer.lines} at {offer.first} to {offer.last}"
      :quotation => "quotation at {offer.first} to {offer.last}"
    }
  })
}

test "the sample has one finding for each thing that was done by eye" {
  expect summary(sample_post().blocks) == [
    "here → guide to feeding a starter / new to sourdough",
    "heading at 1",
    "list of 4 at 2 to 5",
    "heading at 6",
    "heading at 7",
    "list of 3 at 8 to 10",
    "heading at 11",
    "quotation at 13 to 13",
    "heading at 14",
    "recipe → honey spelt recipe / something lighter",
    "recipe → brown bread ice cream recipe / stale ends",
  ]
}

test "a blank line doesn't end a list, but a paragraph does" {
  blocks = blocks_of(["- a", "", "- b", "And also:", "- c", "- d"])
  expect summary(blocks) == ["list of 2 at 0 to 2", "list of 2 at 4 to 5"]
}

test "leaving a line alone withdraws its offer, but not its links' flags" {
  blocks = blocks_of(["- <a href=/a>rye</a>", "- <a href=/b>rye</a>"])
  expect summary(blocks.map(block => Block { ..block, is_left_alone: true }))
    == ["rye → ", "rye → "]
}

test "among numbered titles, taking or turning down one offer leaves the others as they were" {
  blocks = blocks_of(["<b>1. Clothes", "- socks", "- hat", "<b>2. Food", "1. Shop", "2. Cook"])
  offers = offers_in(blocks)
  expect summary(blocks)
    == ["heading at 0", "list of 2 at 1 to 2", "heading at 3", "list of 2 at 4 to 5"]
  for offer in offers {
    others = offers.filter(it => it != offer)
    expect offers_in(repairs.repair(blocks, offer.first, offer.last)) == others

    var declined = copy blocks
    for edit block in declined[offer.first..=offer.last] { block.is_left_alone = true }
    expect offers_in(declined) == others
  }
}

table Typed      | source: Str  | is_unclear: Bool {
  dialogue       | "— Home."    | true
  tight_dialogue | "—Home."     | true
  ending         | "  -ing"     | true
  chess          | "1.e4 e5"    | true
  tight_bracket  | "2)Bake"     | true
  hyphen         | "- socks"    | false
  frost          | "- 5 °C"     | false
  hard_space     | "-&nbsp;hat" | false
  short_dash     | "–salt"      | false
  dot            | "•salt"      | false
  step           | "3. Eat"     | false
}

test "Repair all skips just the lists whose markers are all unclear" (
  drawn: List<(Typed, Typed, Typed?)>,
) {
  posts = drawn.map(((first, second, third)) => {
    var items: List<Typed> = [first, second]
    if third is some(last) { items.push(last) }
    lines = items.map(it => it.source) + ["", "We walked along the shore."]
    (blocks_of(lines), items.all(it => it.is_unclear))
  })

  expect repair_all(posts.flat_map(it => it.0)) == posts.flat_map(((blocks, is_skipped)) => {
    repaired = repairs.repair(blocks, 0, blocks.size)
    expect repaired[0].kind.is_item()
    if is_skipped { blocks } else { repaired }
  })
}

const more = "<!--more-->"

test "a more mark stays in a line that loses its marker, and doesn't part a list" {
  blocks = blocks_of(["{more}- a", more, "-{more} b {more}c"])
  expect writing.to_html(repair_all(blocks))
    == "<ul>\n  <li>{more}a</li>\n  {more}\n  <li>{more}b {more}c</li>\n</ul>"
}

test "a more mark doesn't change a proposal, or become a link" {
  expect summary(blocks_of(["Book the {more}ferry to Mull <a href=/f>here</a>."]))
    == summary(blocks_of(["Book the ferry to Mull <a href=/f>here</a>."]))
  expect links.check(parsing.from_html("<a href=/a><p>rye</p>{more}</a>")).size == 1
}

// What's offered, and then what's heard before and after Repair all.
fn offered_and_heard(blocks: [Block]) -> (List<(Intent, Int, Bool)>, List<Text>) {
  heard = [blocks.list(), repair_all(blocks)].flat_map(post => {
    frames = speech.frames_of(post)
    List.filled_by(post.size, i => speech.script(speech.announce(post[i], frames[i])))
  })

  (
    offers_in(blocks).map(it => (it.intent, it.lines, it.is_unclear)),
    heard.filter(it => not it.is_empty()),
  )
}

test "wherever more marks are, the same is offered and heard, and each is exported" (
  lines: List<Line>,
  places: List<u16>,
) {
  source = lines.map(line => "<div>{line.source}</div>\n").join("")
  var marked = copy source
  for place in places {
    // The mark goes before a tag or a space, or after a tag.
    edges = List.filled_by(marked.size + 1, at => at).filter(at => {
      is_in_tag =
        (marked.bytes[..at].find_last('<') else -1) > (marked.bytes[..at].find_last('>') else -1)
      not is_in_tag
        and (at == marked.size or marked[at] is '<' | ' ' or marked.bytes.get(at - 1) == '>')
    })

    at = edges[Int(place) % edges.size]
    marked = "{marked[..at]}{more}{marked[at..]}"
  }

  blocks = parsing.from_html(marked)
  expect offered_and_heard(blocks) == offered_and_heard(parsing.from_html(source))
  expect writing.to_html(repair_all(blocks)).count(more) == places.size
}

fn under_picture(caption: Str, rest: Str) -> List<Block> {
  parsing.from_html("<figure><img alt=Bay><figcaption>{caption}</figcaption></figure>{rest}")
}

test "a caption is offered no repair, and puts the line below it in no doubt" (line: Line) {
  caption =
    each(line.source, "The bay, and", "Seen from:", "<b>The long bay, as we saw it at dusk.</b>")
  blocks = under_picture(caption, "<p><b>Where to eat</b><p>We ate.")
  expect offers_in(blocks).map(it => blocks[it.first].text()) == ["Where to eat"]
}

test "a caption is no item of a typed list, and its links are checked" {
  expect summary(under_picture("- a<br>- b", "<p>- c")).is_empty()
  expect summary(under_picture("The ferry times are <a href=/f>here</a>.", ""))
    == ["here → ferry times"]
}
