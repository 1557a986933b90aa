// Roughly what a screen reader says. Each one has its own phrases, and these are closest to NVDA's.
// Like most, this says nothing of bold, italics or size.
import ./characters { is_dash }
import ./markers { typed_marker }
import ./post { Block, Embed, Letter, Span, text_of, without_more }
import ./sentences
import ./structure { Item }

// How many letters of a long sentence are given round the cursor, before rounding to whole words.
const excerpt_size = 48

// A cue is the screen reader's own word for some structure. A symbol is a typed one, read by name.
pub type Voice = words | link | cue | symbol

pub data Phrase { voice: Voice, text: Text }

// The cues that come before and after one block's words. A link that it begins in has had its cue.
pub data Frame { before: List<Text> = [], after: List<Text> = [], begins_in_link: Bool = false }

pub fn frames_of(blocks: [Block]) -> List<Frame> {
  var frames = List.filled(blocks.size, Frame {})
  for part in structure.parts_of(blocks) {
    match part {
      :paragraph(_) => {}
      :heading(block, level) => frames[block].before.push("heading level {level}")
      :quotation(_) => enclose(edit frames, part.blocks(), "block quote", "out of block quote")
      :list(items) => frame_list(edit frames, blocks, items)
    }
  }

  for at, block in blocks {
    goes_on = block.follows_break and blocks.get(at - 1)?.is_caption == true
    if block.is_caption and not goes_on { frames[at].before.insert(0, "caption") }
    frames[at].begins_in_link = post.begins_in_link(blocks, at)
  }

  frames
}

fn frame_list(edit frames: List<Frame>, blocks: [Block], items: [Item]) {
  for item in items {
    frames[item.block].before.push(
      if blocks[item.block].kind is :numbered(n, counting) { counting.label(n) } else { "bullet" }
    )
    for inner in item.sublists { frame_list(edit frames, blocks, inner) }
  }

  opening = "list with {items.size.with_noun("item", "items")}"
  enclose(edit frames, structure.blocks_in(items), opening, "out of list")
}

fn enclose(edit frames: List<Frame>, inside: [Int], opening: Str, closing: Str) {
  frames[inside[0]].before.insert(0, opening)
  frames[inside[inside.size - 1]].after.push(closing)
}

pub fn announce_title(title: Str) -> List<Phrase> {
  if title.is_blank() { return [] }
  [cue("heading level 1"), Phrase { voice: :words, text: title.trim() }]
}

pub fn announce(block: Block, frame: Frame) -> List<Phrase> {
  announce_span(block, frame, Span { from: 0, to: block.letters.size })
}

// Decoration is silent, but a link, an item or the like that holds it is still announced.
pub fn is_silent(block: Block, frame: Frame) -> Bool {
  block.is_blank()
    or frame == Frame {}
      and block.letters.all(
        it => it.is_space() or it.is_more() or it.is_decoration() and it.link is none
      )
}

// What's heard of the sentence that the cursor is in.
pub fn announce_near(block: Block, frame: Frame, at: Int) -> List<Phrase> {
  if is_silent(block, frame) { return [cue("blank")] }
  sentence = sentences.around(block.letters, at)
  span = excerpt(block.letters, sentence, at)
  var phrases = announce_span(block, frame, span)
  if span.from > sentence.from { phrases.insert(0, Phrase { voice: :words, text: "…" }) }
  if span.to < sentence.to { phrases.push(Phrase { voice: :words, text: "…" }) }

  // A listener who lands in the middle of a block is still told what kind it is.
  if span.from > 0 { frame.before.map(text => cue(text)) + phrases } else { phrases }
}

fn excerpt(letters: [Letter], sentence: Span, at: Int) -> Span {
  var from = max(sentence.from, min(at - excerpt_size / 2, sentence.to - excerpt_size))
  var to = min(sentence.to, from + excerpt_size)
  while from > sentence.from and not can_cut(letters, from) { from -= 1 }
  while to < sentence.to and not can_cut(letters, to) { to += 1 }
  Span { from, to }
}

// Neither a word nor a link is cut in two.
fn can_cut(letters: [Letter], at: Int) -> Bool {
  letters[at - 1].is_space() and letters[at - 1].link is none
}

pub fn announce_span(block: Block, frame: Frame, span: Span) -> List<Phrase> {
  letters = without_more(block.letters)
  to = block.letters[..span.to].count(it => not it.is_more())
  var phrases = List<Phrase>(), from = block.letters[..span.from].count(it => not it.is_more())
  if span.from == 0 { phrases = frame.before.map(text => cue(text)) }
  if span.from == 0
      and typed_marker(letters) is some(marker)
      and marker.kind is not :numbered(_, _) {
    phrases.push(Phrase { voice: :symbol, text: symbol_name(letters[marker.spaces_before].char) })

    from = min(marker.size, to)
  }

  stretches = letters[from..to].chunks_by(it => it.link)
  for at, stretch in stretches {
    goes_on = at == 0 and span.from == 0 and frame.begins_in_link
    if stretch[0].link is not none and not goes_on { phrases.push(cue("link")) }
    phrases.append(announce_stretch(stretch))
  }

  if span.to == block.letters.size { phrases.append(frame.after.map(text => cue(text))) }
  phrases.filter(phrase => not phrase.text.is_empty())
}

// The letters of a stretch are all in one link, or in none.
fn announce_stretch(letters: [Letter]) -> List<Phrase> {
  voice: Voice = if letters[0].link is none { :words } else { :link }
  var phrases = List<Phrase>()
  heard = letters.filter(letter => not letter.is_decoration())
  for piece in heard.chunks_by(letter => letter.embed is none) {
    if piece[0].embed is none { phrases.push(Phrase { voice, text: text_of(piece).trim() }) }
    for embed in piece.filter_map(letter => letter.embed) {
      phrases.append(announce_embed(embed, voice))
    }
  }

  phrases
}

fn announce_embed(embed: Embed, voice: Voice) -> List<Phrase> {
  [
    cue(embed.kind.announced),
    Phrase { voice: if embed.kind == :bare_link { :link } else { voice }, text: embed.description },
  ]
}

fn symbol_name(symbol: Char) -> Text {
  if is_dash(symbol) { return "dash" }
  match symbol {
    '*' => "star"
    '>' => "greater than"
    '→' | '➤' | '►' => "right arrow"
    '·' => "middle dot"
    '▪' | '■' => "black square"
    else => "bullet"
  }
}

fn cue(text: Str) -> Phrase { Phrase { voice: :cue, text } }

// The phrases as one line for a voice to say, with a comma wherever it should pause.
pub fn script(phrases: [Phrase]) -> Text {
  var line = ""
  for at, phrase in phrases {
    if at > 0 and not is_pause(phrase.text[0]) {
      before = phrases[at - 1].text
      line.add(if is_pause(before[before.size - 1]) { " " } else { ", " })
    }

    line.add(phrase.text)
  }

  line
}

pub fn is_pause(byte: u8) -> Bool { byte is '.' | ',' | '!' | '?' | ';' | ':' | ')' }
