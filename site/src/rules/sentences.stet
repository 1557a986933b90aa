// Where sentences begin and end, both inside a line and from one line to the next.
import unicode
import ./characters {
  closes_quote, ends_sentence, is_bullet, is_dash, is_in_word, is_space, opens_quote,
}
import ./markers { typed_marker }
import ./post { Block, Letter, Span, Style, TextSize, text_of, written_after, written_before }

const abbreviations: List<Text> = ["mr", "mrs", "ms", "dr", "st", "prof", "vs", "e.g", "i.e"]

// How far up a bold phrase is followed. With no limit, a long post that's all bold would be slow.
const most_wrapped_lines = 8

// The plain cases of a line that's inside a sentence, or isn't. They're told from the letters, and
// not by the helpers of `is_mid_sentence`, so that a slip in one of those can't change them too.
pub spec fn is_plainly_mid_sentence(blocks: [Block], index: Int) -> Bool {
  any other in 0..blocks.size {
    if are_neighbors(blocks, other, index) {
      stops_short(blocks[other]) or runs_on(blocks[other], blocks[index])
    } else {
      are_neighbors(blocks, index, other) and runs_on(blocks[index], blocks[other])
    }
  }
}

spec fn plainly_stands_alone(blocks: [Block], index: Int) -> Bool {
  blocks.get(index)?.is_blank() == false and every other in 0..blocks.size {
    if are_neighbors(blocks, other, index) {
      comes_to_an_end(blocks[other]) and not starts_late(blocks[index])
    } else {
      not (are_neighbors(blocks, index, other) and starts_late(blocks[other]))
    }
  }
}

spec fn runs_on(above: Block, below: Block) -> Bool {
  is_running_text(above) and is_running_text(below) and starts_late(below)
}

// A paragraph that doesn't start as a typed item or quotation would.
spec fn is_running_text(block: Block) -> Bool {
  first = block.letters.first_where(it => not it.is_space()) else return false
  block.kind == :paragraph and not is_bullet(first.char) and first.char is not '>' | '0'..='9'
}

// A line with an ordinary word in it, which stops on a word or a comma that isn't a link.
spec fn stops_short(block: Block) -> Bool {
  letters = block.letters
  at = letters.find_last_where(it => not (it.is_space() or closes_quote(it.char) or it.char == ')'))
    else return false
  is_running_text(block)
    and (letters[at].is_in_word() or letters[at].char is ',' | ';')
    and (every it in letters[at..] { it.link is none })
    and any it in letters { it.is_in_word() and is_ordinary(it.style) }
}

spec fn is_ordinary(style: Style) -> Bool {
  not style.is_bold and not style.is_underlined and style.size == :normal
}

// A line that starts, inside any bracket or quotation mark, with a small letter or a stop.
spec fn starts_late(block: Block) -> Bool {
  first = opening(block) else return false
  unicode.is_lower(first) or first is ',' | ';' | '.' | '?' | '!' | ')' | '…'
}

spec fn opening(block: Block) -> Char? {
  block.letters.first_where(
    it => not (it.is_space() or opens_quote(it.char) or it.char is '(' | '’' | '\'')
  )?.char
}

// Whether two lines are written, with only blank ones between them.
spec fn are_neighbors(blocks: [Block], above: Int, below: Int) -> Bool {
  0 <= above < below < blocks.size
    and not blocks[above].is_blank()
    and not blocks[below].is_blank()
    and every i in above + 1..below { blocks[i].is_blank() }
}

// A line that's no paragraph, or whose last mark ends a sentence and isn't an abbreviation's dot.
spec fn comes_to_an_end(block: Block) -> Bool {
  at = block.letters.find_last_where(it => not it.is_space()) else return true
  mark = block.letters[at].char
  block.kind != :paragraph
    or mark is '?' | '!'
    or mark == '.' and not is_abbreviation(last_word(block.letters[..at]))
}

// Whether a line is only part of a sentence, which begins above it or goes on below it. Text that
// was wrapped by hand can leave a bold phrase alone on a line like that.
pub fn is_mid_sentence(blocks: [Block], index: Int) -> Bool {
  claim if is_plainly_mid_sentence(blocks, index) { result }
  claim if plainly_stands_alone(blocks, index) { not result }

  line = blocks[index]
  if is_begun_above(blocks, index, most_wrapped_lines) { return true }
  if written_before(blocks, index) is some(above) and carries_on(blocks[above], line) {
    return true
  }

  written_after(blocks, index) is some(below) and carries_on(line, blocks[below])
}

// A bold phrase can be wrapped too, so this looks up through the lines that are dressed alike.
fn is_begun_above(blocks: [Block], index: Int, lines_left: Int) -> Bool {
  claim every other in 0..blocks.size {
    if are_neighbors(blocks, other, index) and stops_short(blocks[other]) { result }
  }

  claim every other in 0..blocks.size {
    if are_neighbors(blocks, other, index) and comes_to_an_end(blocks[other]) { not result }
  }

  at = written_before(blocks, index) else return false
  (above, line) = (blocks[at], blocks[index])
  if not is_unfinished(above) { return false }
  if not stands_apart(above, line) { return true }
  if lines_left <= 1 or not are_bold_alike(above, line) { return false }
  closing_mark(above) is some(',' | ';') or is_begun_above(blocks, at, lines_left - 1)
}

fn are_bold_alike(a: Block, b: Block) -> Bool {
  TextSize.all.any(size => {
    a.is_all(it => it.is_bold and it.size == size)
      and b.is_all(it => it.is_bold and it.size == size)
  })
}

// Prose that stops on a word, a comma, a dash or an abbreviation such as "Mr.".
fn is_unfinished(block: Block) -> Bool {
  last = closing_mark(block) else return false

  // A link such as "Read more" can stand alone, with no full stop.
  ending = block.letters[around(block.letters, block.letters.size).from..]
  if ending.size < block.letters.size and ending.all(it => it.link is not none) { return false }
  if last == '.' {
    return is_prose(block) and stops_on_abbreviation(block.letters)
  }

  is_prose(block) and (is_in_word(last) or is_dash(last) or last is ',' | ';' | '(' | '…' | '&')
}

// An initial doesn't count here, since a paragraph is more likely to end on "plan B.".
fn stops_on_abbreviation(letters: [Letter]) -> Bool {
  letters.find_last_where(it => it.char == '.') is some(dot)
    and is_abbreviation(last_word(letters[..dot]))
}

// A title or a caption has no full stop either, but its look shows that it stands by itself.
fn stands_apart(block: Block, next: Block) -> Bool {
  block.is_all(style => {
    has_own_size = style.size != :normal and not next.is_all(it => it.size == style.size)
    style.is_bold or style.is_underlined or has_own_size
  })
}

fn carries_on(above: Block, below: Block) -> Bool {
  first = below.letters.first_where(it => not is_leading(it.char)) else return false
  is_prose(above)
    and is_prose(below)
    and (unicode.is_lower(first.char) or first.char is ',' | ';' | '.' | '?' | '!' | ')' | '…')
}

fn is_leading(char: Char) -> Bool {
  is_space(char) or opens_quote(char) or char is '(' | '’' | '\''
}

fn is_prose(block: Block) -> Bool {
  claim if is_running_text(block) { result }
  claim if result { block.kind == :paragraph }

  if block.kind != :paragraph or block.letters.all(it => it.is_space() or is_dash(it.char)) {
    return false
  }

  typed_marker(block.letters) is none
}

// The mark that a line ends on, looking inside any closing quotation marks and brackets.
pub fn closing_mark(block: Block) -> Char? {
  block.letters.last_where(it => not is_trailing(it.char))?.char
}

fn is_trailing(char: Char) -> Bool { is_space(char) or closes_quote(char) or char == ')' }

pub fn is_finished(block: Block) -> Bool {
  closing_mark(block) is some(mark) and ends_sentence(mark)
}

// The sentence that has the letter at `at`, with the spaces after it. Past the end, it's the last.
pub fn around(letters: [Letter], at: Int) -> Span {
  require 0 <= at
  claim 0 <= result.from <= result.to <= letters.size
  claim if at < letters.size { result.from <= at < result.to }
  claim letters.is_empty() or result.from < result.to

  if letters.is_empty() { return Span { from: 0, to: 0 } }
  var from = min(at, letters.size - 1), to = min(at + 1, letters.size)
  while from > 0 and not starts_sentence(letters, from) { from -= 1 }
  while to < letters.size and not starts_sentence(letters, to) { to += 1 }
  Span { from, to }
}

pub fn all_in(letters: [Letter]) -> List<Span> {
  var found = List<Span>(), at = 0
  while at < letters.size {
    sentence = around(letters, at)
    found.push(sentence)
    at = sentence.to
  }

  found
}

fn starts_sentence(letters: [Letter], at: Int) -> Bool {
  if letters[at].is_space() { return false }
  if letters[at - 1].char is '。' | '！' | '？' { return true }
  if not letters[at - 1].is_space() { return false }
  mark = letters[..at].find_last_where(it => not is_trailing(it.char)) else return false
  ends_sentence(letters[mark].char)
    and not (letters[mark].char == '.' and ends_in_abbreviation(letters[..mark]))
}

fn ends_in_abbreviation(letters: [Letter]) -> Bool {
  word = last_word(letters)

  // The dot after a line's number doesn't end a sentence either.
  if word.size == letters.size and word.all(it => it.char.is_digit()) { return true }
  if word is [initial] { return unicode.is_upper(initial.char) }
  is_abbreviation(word)
}

fn last_word(letters: [Letter]) -> [Letter] {
  letters[(letters.find_last_where(it => it.is_space() or it.char == '(') else -1) + 1..]
}

fn is_abbreviation(word: [Letter]) -> Bool { abbreviations.has(text_of(word).lower_ascii()) }
