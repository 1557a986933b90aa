// Finds a post's links, and flags those that a listener couldn't tell apart or make sense of.
// Screen readers offer a list of the links alone, with none of the words round them.
import ./post { Attribute, Block, Embed, Letter, Span, goes_on_in_link }
import ./words

// A link inside a table has the table's span, and can't be moved.
pub data Link { block: Int, span: Span, text: Text, destination: Text, is_embedded: Bool = false }

// `rival` is somewhere else that a link with the same words leads.
pub data CheckedLink { link: Link, is_vague: Bool, rival: Text? }

pub fn CheckedLink.is_flagged(self) -> Bool { @is_vague or @rival is not none }

// A picture is read by its description, which is apart from whatever it touches.
pub fn wording(letters: [Letter]) -> Text {
  var text = "", previous: read Letter? = none
  for letter in letters {
    sound = sound_of(letter)
    if sound.is_empty() { continue }
    if previous is some(before) and are_apart(before, letter) { text.push(' ') }
    text.add(sound)
    previous = letter
  }

  text
}

fn are_apart(a: Letter, b: Letter) -> Bool {
  (a.embed is not none or b.embed is not none) and not a.is_space() and not b.is_space()
}

fn sound_of(letter: Letter) -> Text {
  claim if letter.embed is none { utf8_chars(result) == [Int(u32(letter.char))] }

  if letter.embed is some(embed) { embed.description } else { Text.from_chars([letter.char]) }
}

// Whether a span is one whole link.
spec fn is_link(letters: [Letter], span: Span) -> Bool {
  (from, to) = (span.from, span.to)
  0 <= from < to <= letters.size
    and letters[from].link is not none
    and (every at in from..to { link_on(letters[at]) == link_on(letters[from]) })
    and (from == 0 or link_on(letters[from - 1]) != link_on(letters[from]))
    and (to == letters.size or link_on(letters[to]) != link_on(letters[from]))
}

spec fn link_on(letter: Letter) -> (Text?, List<Attribute>, Int) {
  (letter.link, letter.link_attributes, letter.link_number)
}

// Whether a link is one of those inside a table or the like.
spec fn is_inside(link: Link, letters: [Letter]) -> Bool {
  letters.get(link.span.from)?.embed is some(embed)
    and link.span.to == link.span.from + 1
    and any it in embed.links { it.text == link.text and it.destination == link.destination }
}

// Whether a line really has this link, in its own words or in a table.
spec fn has_link(letters: [Letter], link: Link) -> Bool {
  if link.is_embedded { return is_inside(link, letters) }
  is_link(letters, link.span)
    and link.text == wording(letters[link.span.from..link.span.to])
    and link.destination == letters[link.span.from].link
}

spec fn is_in_post(link: Link, blocks: [Block]) -> Bool {
  0 <= link.block < blocks.size and has_link(blocks[link.block].letters, link)
}

fn link_starting_at(letters: [Letter], block: Int, from: Int) -> Link? {
  require 0 <= from < letters.size
  claim every link: Link {
    starts_here = link.block == block and link.span.from == from and not link.is_embedded
    (result == link) == (starts_here and has_link(letters, link))
  }

  destination = try letters[from].link
  if goes_on_in_link(letters, from) { return none }
  var to = from + 1
  while to < letters.size and letters[to].shares_link(letters[from]) { to += 1 }
  Link { block, span: Span { from, to }, text: wording(letters[from..to]), destination }
}

fn links_inside(embed: Embed, block: Int, at: Int) -> List<Link> {
  span = Span { from: at, to: at + 1 }
  embed.links.map(it => {
    Link { block, span, text: it.text, destination: it.destination, is_embedded: true }
  })
}

pub fn links_of(letters: [Letter], block: Int) -> List<Link> {
  claim every link: Link {
    result.has(link) == (link.block == block and has_link(letters, link))
  }

  var found = List<Link>()
  for at in 0..letters.size {
    invariant every link: Link {
      found.has(link) == (link.block == block and link.span.from < at and has_link(letters, link))
    }

    if link_starting_at(letters, block, at) is some(link) { found.push(link) }
    if letters[at].embed is some(embed) { found.append(links_inside(embed, block, at)) }
  }

  found
}

fn all_links(blocks: [Block]) -> List<Link> {
  claim every link: Link { result.has(link) == is_in_post(link, blocks) }

  var found = List<Link>()
  for index, block in blocks { found.append(links_of(block.letters, index)) }
  found
}

spec fn sound_like_twins(a: Link, b: Link) -> Bool {
  words.as_heard(a.text) == words.as_heard(b.text) and a.destination != b.destination
}

// Every link in the post, in order.
pub fn check(blocks: [Block]) -> List<CheckedLink> {
  // Links with identical text and different destinations are always flagged.
  claim every a: Link, b: Link {
    if is_in_post(a, blocks)
        and is_in_post(b, blocks)
        and a.text == b.text
        and a.destination != b.destination {
      any it in result { it.link == a and it.is_flagged() }
    }
  }

  // No link is made up, and one is only said to have a twin if another really sounds the same.
  claim every it in result {
    is_in_post(it.link, blocks)
      and if it.rival is not none {
        any other in result { sound_like_twins(other.link, it.link) }
      }
  }

  compare(all_links(blocks))
}

fn compare(links: [Link]) -> List<CheckedLink> {
  claim result.size == links.size and every i in 0..links.size { result[i].link == links[i] }
  claim every i in 0..links.size {
    (result[i].rival is not none) == any other in links { sound_like_twins(other, links[i]) }
  }

  heard = links.map(link => (words.as_heard(link.text), link))
  heard.map(((sound, link)) => {
    rival = heard.first_where(
      ((other_sound, other)) => other_sound == sound and other.destination != link.destination
    )
    CheckedLink { link, is_vague: words.is_vague(link.text), rival: rival?.1.destination }
  })
}
