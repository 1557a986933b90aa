// Finds the lines that are dressed as headings, by their size, their emphasis and their repeats.
import unicode
import ./characters { opens_quote, plain_mark }
import ./markers { typed_marker }
import ./post { Block, TextSize, written_after, written_before }
import ./sentences

const most_words = 14
const most_letters = 110
const fewest_capitals = 4

pub table Cue | label: Str {
  large       | "large"
  bold        | "bold"
  capitals    | "in capitals"
  underlined  | "underlined"
  repeated    | "one of a series"
}

pub data FakeHeading { rank: Int, cues: List<Cue> }

// What's ordinary in this post, and so isn't a sign of anything. `series` counts the short lines
// that begin with each word and then a number, as "Day 1" and "Day 2" do.
pub type Habits { size: TextSize, is_bold: Bool, series: Map<Text, Int> }

pub fn habits_of(blocks: [Block]) -> Habits {
  var series = Map<Text, Int>()
  for block in blocks {
    if series_of(block) is some(word) { series.get_or_insert(word, 0) += 1 }
  }

  Habits { ..look_of(blocks, _ => true), series }
}

// Just the size and the boldness, going by the blocks whose indexes count.
pub fn look_of(blocks: [Block], counts: fn(Int) -> Bool) -> Habits {
  var prose = List<Int>()
  for index, block in blocks {
    if counts(index)
        and block.kind == :paragraph
        and not block.is_caption
        and sentences.is_finished(block) {
      prose.push(index)
    }
  }

  size = TextSize.all.first_where(it => is_mostly(blocks, prose, style => style.size == it))
  is_bold = is_mostly(blocks, prose, style => style.is_bold)
  Habits { size: size else :normal, is_bold, series: Map() }
}

fn is_mostly(blocks: [Block], indexes: [Int], has: fn(post.Style) -> Bool) -> Bool {
  weight = indexes.sum(at => if blocks[at].is_all(has) { blocks[at].letters.size } else { 0 })
  weight * 2 > indexes.sum(at => blocks[at].letters.size)
}

fn series_of(block: Block) -> Text? {
  if not is_short(block) or sentences.is_finished(block) { return none }
  text = block.text()
  [word, number, ..] = text.words().list() else return none
  if number[0].is_digit() and typed_marker(block.letters) is none {
    unicode.lower(word)
  } else {
    none
  }
}

pub fn fake_heading(blocks: [Block], index: Int, habits: Habits) -> FakeHeading? {
  block = blocks[index]
  if not has_shape_of_heading(block) or has_bold_phrase(block) { return none }
  if sentences.is_mid_sentence(blocks, index) { return none }

  // A last line has nothing under it to head. It's a sign-off.
  below = blocks[try written_after(blocks, index)]
  cues = Cue.all.filter(cue => shows(cue, block, below, habits))
  if cues.is_empty() or is_only_emphatic(blocks, index, cues) { return none }
  FakeHeading { rank: rank_of(block, cues), cues }
}

// Whether a line has a heading's size or emphasis, whatever is round it.
pub fn is_dressed(block: Block, habits: Habits) -> Bool {
  Cue.all.any(cue => cue != :repeated and shows(cue, block, Block {}, habits))
    and has_shape_of_heading(block)
    and not has_bold_phrase(block)
}

fn has_bold_phrase(block: Block) -> Bool {
  block.letters.any(it => it.style.is_bold and it.is_in_word())
    and block.letters.any(it => not it.style.is_bold and it.is_in_word())
}

fn is_short(block: Block) -> Bool {
  block.letters.size <= most_letters and 1 <= block.word_count() <= most_words
}

fn has_shape_of_heading(block: Block) -> Bool {
  is_short(block)
    and block.letters.all(it => it.embed is none)
    and block.letters.any(it => it.is_in_word() and it.link is none)
    and typed_marker(block.letters)?.kind is not some(:bullet | :quote)
    and sentences.closing_mark(block) is not some(',' | ';' | '…' | '-' | '–' | '—' | '―')
    and not (block.letters.first_where(it => not it.is_space()) is some(first)
      and opens_quote(first.char)
      and not first.is_from_q
      and sentences.is_finished(block))
}

fn shows(cue: Cue, block: Block, below: Block, habits: Habits) -> Bool {
  match cue {
    :large => block.is_all(style => style.size.percent > habits.size.percent)
    :bold => not habits.is_bold and block.is_all(style => style.is_bold)
    :capitals => block.letters.count(it => unicode.is_upper(it.char)) >= fewest_capitals
      and not block.letters.any(it => unicode.is_lower(it.char))
    :underlined => block.is_all(style => style.is_underlined)
    :repeated => series_of(block) is some(word)
      and (habits.series.get(word) else 0) >= 2
      and series_of(below) != word
  }
}

// "Don't skip this!" is a raised voice, and so is the answer to "And the winner is:".
fn is_only_emphatic(blocks: [Block], index: Int, cues: [Cue]) -> Bool {
  if cues.has(:large) or cues.has(:repeated) { return false }
  if typed_marker(blocks[index].letters) is not none { return false }
  sentences.closing_mark(blocks[index]) is some('.' | '!' | '。' | '！')
    or written_before(blocks, index) is some(above)
      and blocks[above].last_char().map(plain_mark) == ':'
      and not blocks[above].is_caption
}

// Ranks 1 to 3 are about the sizes of a browser's h1 to h3, so that a repaired heading takes its
// place among any real ones that the post already has.
fn rank_of(block: Block, cues: [Cue]) -> Int {
  if cues.has(:large) {
    if block.is_all(style => style.size == :huge) { return 1 }
    return if block.is_all(style => style.size is :larger | :huge) { 2 } else { 3 }
  }

  if cues.has(:bold) and (cues.has(:capitals) or cues.has(:underlined)) { return 4 }
  if cues.has(:bold) or cues.has(:capitals) { 5 } else { 6 }
}
