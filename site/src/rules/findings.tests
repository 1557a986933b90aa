import ../helpers { blocks_of }
import ../sample { sample_post }

fn summary(blocks: [Block]) -> List<Text> {
  in_order(offers_in(blocks), flags_in(blocks, links.check(blocks))).map(finding => match finding {
    :flag(flag) => "{flag.checked.link.text} → {flag.proposals.map(it => it.text).join(" / ")}"
    :offer(offer) => match offer.intent {
      :heading(_) => "heading at {offer.first}"
      :item(_) => "list of {offer.lines} at {offer.first} to {offer.last}"
      :quotation => "quotation at {offer.first} to {offer.last}"
    }
  })
}

test "the sample has one finding for each thing that was done by eye" {
  expect summary(sample_post().blocks) == [
    "here → guide to feeding a starter / new to sourdough",
    "heading at 1",
    "list of 4 at 2 to 5",
    "heading at 6",
    "heading at 7",
    "list of 3 at 8 to 10",
    "heading at 11",
    "quotation at 13 to 13",
    "heading at 14",
    "recipe → honey spelt recipe / something lighter",
    "recipe → brown bread ice cream recipe / stale ends",
  ]
}

test "a blank line doesn't end a list, but a paragraph does" {
  blocks = blocks_of(["- a", "", "- b", "And also:", "- c", "- d"])
  expect summary(blocks) == ["list of 2 at 0 to 2", "list of 2 at 4 to 5"]
}

test "leaving a line alone withdraws its offer, but not its links' flags" {
  blocks = blocks_of(["- <a href=/a>rye</a>", "- <a href=/b>rye</a>"])
  expect summary(blocks.map(block => Block { ..block, is_left_alone: true }))
    == ["rye → ", "rye → "]
}

test "among numbered titles, taking or turning down one offer leaves the others as they were" {
  blocks = blocks_of(["<b>1. Clothes", "- socks", "- hat", "<b>2. Food", "1. Shop", "2. Cook"])
  offers = offers_in(blocks)
  expect summary(blocks)
    == ["heading at 0", "list of 2 at 1 to 2", "heading at 3", "list of 2 at 4 to 5"]
  for offer in offers {
    others = offers.filter(it => it != offer)
    expect offers_in(repairs.repair(blocks, offer.first, offer.last)) == others

    var declined = copy blocks
    for edit block in declined[offer.first..=offer.last] { block.is_left_alone = true }
    expect offers_in(declined) == others
  }
}

table Typed      | source: Str  | is_unclear: Bool {
  dialogue       | "— Home."    | true
  tight_dialogue | "—Home."     | true
  ending         | "  -ing"     | true
  chess          | "1.e4 e5"    | true
  tight_bracket  | "2)Bake"     | true
  hyphen         | "- socks"    | false
  frost          | "- 5 °C"     | false
  hard_space     | "-&nbsp;hat" | false
  short_dash     | "–salt"      | false
  dot            | "•salt"      | false
  step           | "3. Eat"     | false
}

test "Repair all skips just the lists whose markers are all unclear" (
  drawn: List<(Typed, Typed, Typed?)>,
) {
  posts = drawn.map(((first, second, third)) => {
    var items: List<Typed> = [first, second]
    if third is some(last) { items.push(last) }
    lines = items.map(it => it.source) + ["", "We walked along the shore."]
    (blocks_of(lines), items.all(it => it.is_unclear))
  })

  expect repair_all(posts.flat_map(it => it.0)) == posts.flat_map(((blocks, is_skipped)) => {
    repaired = repairs.repair(blocks, 0, blocks.size)
    expect repaired[0].kind.is_item()
    if is_skipped { blocks } else { repaired }
  })
}
