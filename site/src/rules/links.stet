// Finds a post's links, and flags those that a listener couldn't tell apart or make sense of.
// Screen readers offer a list of the links alone, with none of the words round them.
import ./post {
  Attribute, Block, Embed, Letter, Span, begins_in_link, goes_on_in_link, is_linked_across,
  written_before,
}
import ./words

// A link as a listener meets it, with all its words. `block` and `span` are where it begins. A link
// inside a table has the table's span, and can't be moved.
pub data WholeLink {
  block: Int,
  span: Span,
  text: Text,
  destination: Text,
  is_embedded: Bool = false,
  // If it has line breaks in it, these are its spans in the lines that follow.
  below: List<Span> = [],
}

// As much of a link as one line has.
data LinkPart { block: Int, span: Span, text: Text, destination: Text, is_embedded: Bool = false }

pub fn WholeLink.last_block(self) -> Int { @block + @below.size }

pub fn WholeLink.span_in(self, block: Int) -> Span {
  if block == @block { @span } else { @below[block - @block - 1] }
}

// `rival` is somewhere else that a link with the same words leads.
pub data CheckedLink { link: WholeLink, is_vague: Bool, rival: Text? }

pub fn CheckedLink.is_flagged(self) -> Bool { @is_vague or @rival is not none }

spec fn heard_as(letter: Letter) -> Text {
  if letter.embed is some(embed) { embed.description } else { Text.from_chars([letter.char]) }
}

spec fn last_heard(letters: [Letter]) -> Letter? {
  last = try letters.last()
  if heard_as(last).is_empty() { last_heard(letters[..letters.size - 1]) } else { last }
}

// What a link's text has to be: each letter or description in order, and nothing else but a space
// wherever a description would touch what's heard next to it.
spec fn wording_of(letters: [Letter]) -> Text {
  last = letters.last() else return ""
  rest = letters[..letters.size - 1]
  is_spaced = last_heard(rest) is some(before)
    and not heard_as(last).is_empty()
    and not (before.embed is none and last.embed is none)
    and not (before.is_space() or last.is_space())
  if is_spaced {
    wording_of(rest) + " " + heard_as(last)
  } else {
    wording_of(rest) + heard_as(last)
  }
}

// A picture is read by its description, which is apart from whatever it touches.
pub fn wording(letters: [Letter]) -> Text {
  claim result == wording_of(letters)
  claim if letters.all(it => it.embed is none) { result == letters.map(heard_as).join("") }

  var text = "", previous: read Letter? = none
  for at, letter in letters {
    invariant text == wording_of(letters[..at]) and previous == last_heard(letters[..at])
    invariant if letters.all(it => it.embed is none) {
      previous?.embed is none and text == letters[..at].map(heard_as).join("")
    }

    sound = sound_of(letter)
    if sound.is_empty() { continue }
    if previous is some(before) and are_apart(before, letter) { text.push(' ') }
    text.add(sound)
    previous = letter
  }

  text
}

fn are_apart(a: Letter, b: Letter) -> Bool {
  (a.embed is not none or b.embed is not none) and not a.is_space() and not b.is_space()
}

fn sound_of(letter: Letter) -> Text {
  claim if letter.embed is none { utf8_chars(result) == [Int(u32(letter.char))] }

  if letter.embed is some(embed) { embed.description } else { Text.from_chars([letter.char]) }
}

// Whether a span is all of one link that's in a line.
spec fn is_link(letters: [Letter], span: Span) -> Bool {
  (from, to) = (span.from, span.to)
  0 <= from < to <= letters.size
    and letters[from].link is not none
    and (every at in from..to { link_on(letters[at]) == link_on(letters[from]) })
    and (from == 0 or link_on(letters[from - 1]) != link_on(letters[from]))
    and (to == letters.size or link_on(letters[to]) != link_on(letters[from]))
}

spec fn link_on(letter: Letter) -> (Text, List<Attribute>, Int)? {
  link = try letter.link
  (link.destination, link.attributes, link.number)
}

// Whether a part is one of the links inside a table or the like.
spec fn is_inside(part: LinkPart, letters: [Letter]) -> Bool {
  letters.get(part.span.from)?.embed is some(embed)
    and part.span.to == part.span.from + 1
    and any it in embed.links { it.text == part.text and it.destination == part.destination }
}

// Whether a line really has this part of a link, in its own words or in a table.
spec fn has_part(letters: [Letter], part: LinkPart) -> Bool {
  if part.is_embedded { return is_inside(part, letters) }
  is_link(letters, part.span)
    and part.text == wording_of(letters[part.span.from..part.span.to])
    and part.destination == letters[part.span.from].link?.destination
}

spec fn is_in_line(part: LinkPart, blocks: [Block]) -> Bool {
  0 <= part.block < blocks.size and has_part(blocks[part.block].letters, part)
}

spec fn is_in_post(link: WholeLink, blocks: [Block]) -> Bool {
  any part: LinkPart {
    is_in_line(part, blocks)
      and not is_later_part(part, blocks)
      and link == whole_link(part, blocks)
  }
}

fn part_starting_at(letters: [Letter], block: Int, from: Int) -> LinkPart? {
  require 0 <= from < letters.size
  claim every part: LinkPart {
    starts_here = part.block == block and part.span.from == from and not part.is_embedded
    (result == part) == (starts_here and has_part(letters, part))
  }

  destination = try letters[from].link?.destination
  if goes_on_in_link(letters, from) { return none }
  var to = from + 1
  while to < letters.size and letters[to].shares_link(letters[from]) { to += 1 }
  LinkPart { block, span: Span { from, to }, text: wording(letters[from..to]), destination }
}

fn parts_inside(embed: Embed, block: Int, at: Int) -> List<LinkPart> {
  span = Span { from: at, to: at + 1 }
  embed.links.map(it => {
    LinkPart { block, span, text: it.text, destination: it.destination, is_embedded: true }
  })
}

fn parts_in_line(letters: [Letter], block: Int) -> List<LinkPart> {
  claim every part: LinkPart {
    result.has(part) == (part.block == block and has_part(letters, part))
  }

  var found = List<LinkPart>()
  for at in 0..letters.size {
    invariant every part: LinkPart {
      found.has(part) == (part.block == block and part.span.from < at and has_part(letters, part))
    }

    if part_starting_at(letters, block, at) is some(part) { found.push(part) }
    if letters[at].embed is some(embed) { found.append(parts_inside(embed, block, at)) }
  }

  found
}

fn parts_in(blocks: [Block]) -> List<LinkPart> {
  claim every part: LinkPart { result.has(part) == is_in_line(part, blocks) }

  var found = List<LinkPart>()
  for index, block in blocks { found.append(parts_in_line(block.letters, index)) }
  found
}

fn is_later_part(part: LinkPart, blocks: [Block]) -> Bool {
  part.span.from == 0 and not part.is_embedded and begins_in_link(blocks, part.block)
}

// What the lines below `block` add to a link's text, where `spans` are its parts in them.
spec fn wording_below(spans: [Span], block: Int, blocks: [Block]) -> Text? {
  last = spans.last() else return ""
  letters = try blocks.get(block + spans.size)?.letters
  if not is_link(letters, last) { return none }
  above = try wording_below(spans[..spans.size - 1], block, blocks)
  above + " " + wording_of(letters[last.from..last.to])
}

// Follows a link past its line breaks, each of which is heard as a space.
fn whole_link(first: LinkPart, blocks: [Block]) -> WholeLink {
  claim (result.block, result.span, result.destination, result.is_embedded)
    == (first.block, first.span, first.destination, first.is_embedded)
  claim wording_below(result.below, first.block, blocks) is some(rest)
    and result.text == first.text + rest

  LinkPart { block, span, text, destination, is_embedded } = first
  var link = WholeLink { block, span, text, destination, is_embedded }
  while reaches_line_end(link, blocks) and begins_in_link(blocks, link.last_block() + 1) {
    letters = blocks[link.last_block() + 1].letters
    part = part_starting_at(letters, link.last_block() + 1, 0) else panic("it begins in a link")
    link.text.add(" {part.text}")
    link.below.push(part.span)
  }

  link
}

fn reaches_line_end(link: WholeLink, blocks: [Block]) -> Bool {
  last = link.last_block()
  not link.is_embedded and link.span_in(last).to == blocks[last].letters.size
}

// Every link in the post, in order.
pub fn all_in(blocks: [Block]) -> List<WholeLink> {
  claim every link: WholeLink { result.has(link) == is_in_post(link, blocks) }

  parts_in(blocks).filter(it => not is_later_part(it, blocks)).map(it => whole_link(it, blocks))
}

// One <a> of the author's can be round several paragraphs. Clean has a link in each, but "As it
// came" has one with all their words. This gives those words to the first, and none to the rest.
fn texts_across_paragraphs(links: [WholeLink], blocks: [Block]) -> List<Text?> {
  claim result.size == links.size

  var texts = List<Text?>.filled(links.size, none), first: Int? = none
  for at, link in links {
    if link.is_embedded { continue }
    if first is some(top) and came_in_link_above(link, blocks) {
      texts[top] = (texts[top].take() else links[top].text) + " {link.text}"
    } else {
      first = at
    }
  }

  texts
}

fn came_in_link_above(link: WholeLink, blocks: [Block]) -> Bool {
  if link.span.from > 0 { return false }
  (above, below) =
    (blocks[written_before(blocks, link.block) else return false], blocks[link.block])
  above.origin is some(upper)
    and below.origin is some(lower)
    and upper.line < lower.line
    and is_linked_across(above, below)
}

// How a link is heard in Clean, and how in "As it came" if that may be otherwise.
data Heard { link: WholeLink, sound: Text, wider_sound: Text? }

fn Heard.can_sound(self, sound: Str) -> Bool {
  @sound == sound or @wider_sound is some(wider) and wider == sound
}

fn Heard.is_twin_of(self, other: Heard) -> Bool {
  (other.can_sound(@sound) or @wider_sound is some(wider) and other.can_sound(wider))
    and @link.destination != other.link.destination
}

spec fn sounds_of(links: [WholeLink], wider: [Text?], at: Int) -> [Text] {
  [words.as_heard(links[at].text), words.as_heard(wider[at] else links[at].text)]
}

spec fn has_twin(links: [WholeLink], wider: [Text?], at: Int) -> Bool {
  any other in 0..links.size {
    links[other].destination != links[at].destination
      and any sound in sounds_of(links, wider, at) { sounds_of(links, wider, other).has(sound) }
  }
}

pub fn check(blocks: [Block]) -> List<CheckedLink> {
  // Links with identical text and different destinations are always flagged.
  claim every a: WholeLink, b: WholeLink {
    if is_in_post(a, blocks)
        and is_in_post(b, blocks)
        and a.text == b.text
        and a.destination != b.destination {
      any it in result { it.link == a and it.is_flagged() }
    }
  }

  // No link is made up, and one is only said to have a twin if another really sounds the same.
  claim every it in result { is_in_post(it.link, blocks) }
  claim if all_in(blocks) returns all and texts_across_paragraphs(all, blocks) returns wider {
    result.size == all.size and every i in 0..all.size {
      result[i].link == all[i] and (result[i].rival is not none) == has_twin(all, wider, i)
    }
  }

  links = all_in(blocks)
  compare(links, texts_across_paragraphs(links, blocks))
}

fn compare(links: [WholeLink], wider: [Text?]) -> List<CheckedLink> {
  proved require wider.size == links.size
  claim result.size == links.size and every i in 0..links.size { result[i].link == links[i] }
  claim every i in 0..links.size { (result[i].rival is not none) == has_twin(links, wider, i) }

  heard = List.filled_by(links.size, at => Heard {
    link: links[at],
    sound: words.as_heard(links[at].text),
    wider_sound: wider[at].map(it => words.as_heard(it)),
  })

  heard.map(it => CheckedLink {
    link: it.link,
    is_vague: words.is_vague(it.link.text),
    rival: heard.first_where(other => it.is_twin_of(other))?.link.destination,
  })
}
