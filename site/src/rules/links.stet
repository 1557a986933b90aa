// Finds a post's links, and flags those that a listener couldn't tell apart or make sense of.
// Screen readers offer a list of the links alone, with none of the words round them.
import ./post {
  Attribute, Block, Embed, Letter, Span, begins_in_link, goes_on_in_link, is_linked_across,
  written_before,
}
import ./words

// A link inside a table has the table's span, and can't be moved.
pub data Link {
  block: Int,
  span: Span,
  text: Text,
  destination: Text,
  is_embedded: Bool = false,
  // If it has line breaks in it, these are its spans in the lines that follow.
  below: List<Span> = [],
}

pub fn Link.last_block(self) -> Int { @block + @below.size }

pub fn Link.span_in(self, block: Int) -> Span {
  if block == @block { @span } else { @below[block - @block - 1] }
}

// `rival` is somewhere else that a link with the same words leads.
pub data CheckedLink { link: Link, is_vague: Bool, rival: Text? }

pub fn CheckedLink.is_flagged(self) -> Bool { @is_vague or @rival is not none }

// A picture is read by its description, which is apart from whatever it touches.
pub fn wording(letters: [Letter]) -> Text {
  claim if letters.all(it => it.embed is none) { result == letters.map(sound_of).join("") }

  var text = "", previous: read Letter? = none
  for at, letter in letters {
    invariant if letters.all(it => it.embed is none) {
      previous?.embed is none and text == letters[..at].map(sound_of).join("")
    }

    sound = sound_of(letter)
    if sound.is_empty() { continue }
    if previous is some(before) and are_apart(before, letter) { text.push(' ') }
    text.add(sound)
    previous = letter
  }

  text
}

fn are_apart(a: Letter, b: Letter) -> Bool {
  (a.embed is not none or b.embed is not none) and not a.is_space() and not b.is_space()
}

fn sound_of(letter: Letter) -> Text {
  claim if letter.embed is none { utf8_chars(result) == [Int(u32(letter.char))] }

  if letter.embed is some(embed) { embed.description } else { Text.from_chars([letter.char]) }
}

// Whether a span is all of one link that's in a line.
spec fn is_link(letters: [Letter], span: Span) -> Bool {
  (from, to) = (span.from, span.to)
  0 <= from < to <= letters.size
    and letters[from].link is not none
    and (every at in from..to { link_on(letters[at]) == link_on(letters[from]) })
    and (from == 0 or link_on(letters[from - 1]) != link_on(letters[from]))
    and (to == letters.size or link_on(letters[to]) != link_on(letters[from]))
}

spec fn link_on(letter: Letter) -> (Text?, List<Attribute>, Int) {
  (letter.link, letter.link_attributes, letter.link_number)
}

// Whether a link is one of those inside a table or the like.
spec fn is_inside(link: Link, letters: [Letter]) -> Bool {
  letters.get(link.span.from)?.embed is some(embed)
    and link.span.to == link.span.from + 1
    and any it in embed.links { it.text == link.text and it.destination == link.destination }
}

// Whether a line really has this link or part of one, in its own words or in a table.
spec fn has_link(letters: [Letter], link: Link) -> Bool {
  if not link.below.is_empty() { return false }
  if link.is_embedded { return is_inside(link, letters) }
  is_link(letters, link.span)
    and link.text == wording(letters[link.span.from..link.span.to])
    and link.destination == letters[link.span.from].link
}

spec fn is_in_line(part: Link, blocks: [Block]) -> Bool {
  0 <= part.block < blocks.size and has_link(blocks[part.block].letters, part)
}

spec fn is_in_post(link: Link, blocks: [Block]) -> Bool {
  any part: Link {
    is_in_line(part, blocks)
      and not is_later_part(part, blocks)
      and link == whole_link(part, blocks)
  }
}

fn link_starting_at(letters: [Letter], block: Int, from: Int) -> Link? {
  require 0 <= from < letters.size
  claim every link: Link {
    starts_here = link.block == block and link.span.from == from and not link.is_embedded
    (result == link) == (starts_here and has_link(letters, link))
  }

  destination = try letters[from].link
  if goes_on_in_link(letters, from) { return none }
  var to = from + 1
  while to < letters.size and letters[to].shares_link(letters[from]) { to += 1 }
  Link { block, span: Span { from, to }, text: wording(letters[from..to]), destination }
}

fn links_inside(embed: Embed, block: Int, at: Int) -> List<Link> {
  span = Span { from: at, to: at + 1 }
  embed.links.map(it => {
    Link { block, span, text: it.text, destination: it.destination, is_embedded: true }
  })
}

fn links_of(letters: [Letter], block: Int) -> List<Link> {
  claim every link: Link {
    result.has(link) == (link.block == block and has_link(letters, link))
  }

  var found = List<Link>()
  for at in 0..letters.size {
    invariant every link: Link {
      found.has(link) == (link.block == block and link.span.from < at and has_link(letters, link))
    }

    if link_starting_at(letters, block, at) is some(link) { found.push(link) }
    if letters[at].embed is some(embed) { found.append(links_inside(embed, block, at)) }
  }

  found
}

fn parts_in(blocks: [Block]) -> List<Link> {
  claim every part: Link { result.has(part) == is_in_line(part, blocks) }

  var found = List<Link>()
  for index, block in blocks { found.append(links_of(block.letters, index)) }
  found
}

fn is_later_part(part: Link, blocks: [Block]) -> Bool {
  part.span.from == 0 and not part.is_embedded and begins_in_link(blocks, part.block)
}

// Follows a link past its line breaks, each of which is heard as a space.
fn whole_link(first: Link, blocks: [Block]) -> Link {
  claim result == Link { ..first, text: result.text, below: result.below }

  var link = copy first
  while reaches_line_end(link, blocks) and begins_in_link(blocks, link.last_block() + 1) {
    letters = blocks[link.last_block() + 1].letters
    part = link_starting_at(letters, link.last_block() + 1, 0) else panic("it begins in a link")
    link.text.add(" {part.text}")
    link.below.push(part.span)
  }

  link
}

fn reaches_line_end(link: Link, blocks: [Block]) -> Bool {
  last = link.last_block()
  not link.is_embedded and link.span_in(last).to == blocks[last].letters.size
}

// Every link in the post, in order.
pub fn all_in(blocks: [Block]) -> List<Link> {
  claim every link: Link { result.has(link) == is_in_post(link, blocks) }

  parts_in(blocks).filter(it => not is_later_part(it, blocks)).map(it => whole_link(it, blocks))
}

// One <a> of the author's can be round several paragraphs. Clean has a link in each, but "As it
// came" has one with all their words. This gives those words to the first, and none to the rest.
fn texts_across_paragraphs(links: [Link], blocks: [Block]) -> List<Text?> {
  claim result.size == links.size

  var texts = List<Text?>.filled(links.size, none), first: Int? = none
  for at, link in links {
    if link.is_embedded { continue }
    if first is some(top) and came_in_link_above(link, blocks) {
      texts[top] = (texts[top].take() else links[top].text) + " {link.text}"
    } else {
      first = at
    }
  }

  texts
}

fn came_in_link_above(link: Link, blocks: [Block]) -> Bool {
  if link.span.from > 0 { return false }
  (above, below) =
    (blocks[written_before(blocks, link.block) else return false], blocks[link.block])
  above.origin is some(upper)
    and below.origin is some(lower)
    and upper.line < lower.line
    and is_linked_across(above, below)
}

// How a link is heard in Clean, and how in "As it came" if that may be otherwise.
data Heard { link: Link, sound: Text, wider_sound: Text? }

fn Heard.can_sound(self, sound: Str) -> Bool {
  @sound == sound or @wider_sound is some(wider) and wider == sound
}

fn Heard.is_twin_of(self, other: Heard) -> Bool {
  (other.can_sound(@sound) or @wider_sound is some(wider) and other.can_sound(wider))
    and @link.destination != other.link.destination
}

spec fn sounds_of(links: [Link], wider: [Text?], at: Int) -> [Text] {
  [words.as_heard(links[at].text), words.as_heard(wider[at] else links[at].text)]
}

spec fn has_twin(links: [Link], wider: [Text?], at: Int) -> Bool {
  any other in 0..links.size {
    links[other].destination != links[at].destination
      and any sound in sounds_of(links, wider, at) { sounds_of(links, wider, other).has(sound) }
  }
}

pub fn check(blocks: [Block]) -> List<CheckedLink> {
  // Links with identical text and different destinations are always flagged.
  claim every a: Link, b: Link {
    if is_in_post(a, blocks)
        and is_in_post(b, blocks)
        and a.text == b.text
        and a.destination != b.destination {
      any it in result { it.link == a and it.is_flagged() }
    }
  }

  // No link is made up, and one is only said to have a twin if another really sounds the same.
  claim every it in result { is_in_post(it.link, blocks) }
  claim if all_in(blocks) returns all and texts_across_paragraphs(all, blocks) returns wider {
    result.size == all.size and every i in 0..all.size {
      result[i].link == all[i] and (result[i].rival is not none) == has_twin(all, wider, i)
    }
  }

  links = all_in(blocks)
  compare(links, texts_across_paragraphs(links, blocks))
}

fn compare(links: [Link], wider: [Text?]) -> List<CheckedLink> {
  proved require wider.size == links.size
  claim result.size == links.size and every i in 0..links.size { result[i].link == links[i] }
  claim every i in 0..links.size { (result[i].rival is not none) == has_twin(links, wider, i) }

  heard = List.filled_by(links.size, at => Heard {
    link: links[at],
    sound: words.as_heard(links[at].text),
    wider_sound: wider[at].map(it => words.as_heard(it)),
  })

  heard.map(it => CheckedLink {
    link: it.link,
    is_vague: words.is_vague(it.link.text),
    rival: heard.first_where(other => it.is_twin_of(other))?.link.destination,
  })
}
