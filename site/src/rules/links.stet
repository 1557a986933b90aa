// Finds a post's links, and flags those that a listener couldn't tell apart or make sense of.
// Screen readers offer a list of the links alone, with none of the words round them.
import ./post { Block, Embed, Letter, Span }
import ./words

// A link inside a table has the table's span, and can't be moved.
pub data Link { block: Int, span: Span, text: Text, destination: Text, is_embedded: Bool = false }

// `rival` is somewhere else that a link with the same words leads.
pub data CheckedLink { link: Link, is_vague: Bool, rival: Text? }

pub fn CheckedLink.is_flagged(self) -> Bool { @is_vague or @rival is not none }

// A picture is read by its description.
pub fn wording(letters: [Letter]) -> Text { letters.map(sound_of).join("") }

fn sound_of(letter: Letter) -> Text {
  if letter.embed is some(embed) { embed.description } else { Text.from_chars([letter.char]) }
}

spec fn text_at(letters: [Letter], span: Span) -> Str {
  letters[span.from..span.to].map(sound_of).join("")
}

// Whether a span is one whole link.
spec fn is_link(letters: [Letter], span: Span) -> Bool {
  (from, to) = (span.from, span.to)
  0 <= from < to <= letters.size
    and letters[from].link is not none
    and (every at in from..to { letters[at].link == letters[from].link })
    and (from == 0 or letters[from - 1].link != letters[from].link)
    and (to == letters.size or letters[to].link != letters[from].link)
}

spec fn describes(link: Link, letters: [Letter], block: Int, span: Span) -> Bool {
  link.block == block
    and link.span == span
    and link.text == text_at(letters, span)
    and link.destination == letters[span.from].link
}

spec fn misses_none(found: [Link], letters: [Letter], block: Int) -> Bool {
  every span: Span {
    if is_link(letters, span) {
      any link in found { describes(link, letters, block, span) }
    }
  }
}

// Two links with identical text and different destinations.
spec fn are_twins(these: [Letter], a: Span, those: [Letter], b: Span) -> Bool {
  is_link(these, a)
    and is_link(those, b)
    and text_at(these, a) == text_at(those, b)
    and these[a.from].link != those[b.from].link
}

fn link_starting_at(letters: [Letter], block: Int, from: Int) -> Link? {
  require 0 <= from < letters.size
  claim every span: Span {
    if span.from == from and is_link(letters, span) {
      result is some(link) and describes(link, letters, block, span)
    }
  }

  destination = try letters[from].link
  if from > 0 and letters[from - 1].link == destination { return none }
  var to = from + 1
  while to < letters.size and letters[to].link == destination { to += 1 }
  Link { block, span: Span { from, to }, text: wording(letters[from..to]), destination }
}

fn links_inside(embed: Embed, block: Int, at: Int) -> List<Link> {
  span = Span { from: at, to: at + 1 }
  embed.links.map(it => {
    Link { block, span, text: it.text, destination: it.destination, is_embedded: true }
  })
}

pub fn links_of(letters: [Letter], block: Int) -> List<Link> {
  claim misses_none(result, letters, block)

  var found = List<Link>()
  for at in 0..letters.size {
    invariant every span: Span {
      if span.from < at and is_link(letters, span) {
        any link in found { describes(link, letters, block, span) }
      }
    }

    if link_starting_at(letters, block, at) is some(link) { found.push(link) }
    if letters[at].embed is some(embed) { found.append(links_inside(embed, block, at)) }
  }

  found
}

fn all_links(blocks: [Block]) -> List<Link> {
  claim every i in 0..blocks.size { misses_none(result, blocks[i].letters, i) }

  var found = List<Link>()
  for index, block in blocks { found.append(links_of(block.letters, index)) }
  found
}

// Every link in the post, in order.
pub fn check(blocks: [Block]) -> List<CheckedLink> {
  // Links with identical text and different destinations are always flagged.
  claim every i in 0..blocks.size {
    every j in 0..blocks.size {
      every a: Span, b: Span {
        if are_twins(blocks[i].letters, a, blocks[j].letters, b) {
          any it in result { it.link.block == i and it.link.span == a and it.is_flagged() }
        }
      }
    }
  }

  compare(all_links(blocks))
}

fn compare(links: [Link]) -> List<CheckedLink> {
  claim result.size == links.size and every i in 0..links.size { result[i].link == links[i] }
  claim every i in 0..links.size {
    (result[i].rival is not none) == any other in links {
      words.as_heard(other.text) == words.as_heard(links[i].text)
        and other.destination != links[i].destination
    }
  }

  heard = links.map(link => (words.as_heard(link.text), link))
  heard.map(((sound, link)) => {
    rival = heard.first_where(
      ((other_sound, other)) => other_sound == sound and other.destination != link.destination
    )
    CheckedLink { link, is_vague: words.is_vague(link.text), rival: rival?.1.destination }
  })
}
