// Where sentences begin and end, both inside a line and from one line to the next.
import unicode
import ./characters {
  closes_quote, ends_sentence, is_bullet, is_dash, is_in_word, is_space, opens_quote, plain_mark,
}
import ./markers { typed_marker }
import ./post {
  Block, Letter, Span, Style, TextSize, embed_char, text_of, written_after, written_before,
}
import ./words

const abbreviations: List<Text> = ["mr", "mrs", "ms", "dr", "st", "prof", "vs", "e.g", "i.e"]

const linking_words: List<Text> = [
  "and", "or", "but", "a", "an", "the", "my", "our", "your", "their",
]

// A title can stop on one of these, as "What to look for" does.
const prepositions: List<Text> = ["of", "to", "from", "with", "for", "at", "by"]

// How far a bold phrase is followed. With no limit, a long post that's all bold would be slow. A
// phrase that goes on further is in doubt, so it counts as part of a sentence.
const most_wrapped_lines = 8

// The plain cases of a line that's inside a sentence. They're told from the letters, and not by the
// helpers of `is_mid_sentence`, so that a slip in one of those can't change them too.
pub spec fn is_plainly_mid_sentence(blocks: [Block], index: Int) -> Bool {
  any other in 0..blocks.size {
    if are_neighbors(blocks, other, index) {
      leads_into(blocks[other], blocks[index])
    } else {
      are_neighbors(blocks, index, other) and runs_on(blocks[index], blocks[other])
    }
  }
}

spec fn plainly_begins(blocks: [Block], index: Int) -> Bool {
  blocks.get(index)?.is_blank() == false and every other in 0..blocks.size {
    if are_neighbors(blocks, other, index) {
      blocks[other].is_caption or comes_to_an_end(blocks[other]) and not starts_late(blocks[index])
    }
  }
}

spec fn plainly_ends(blocks: [Block], index: Int) -> Bool {
  blocks.get(index)?.is_blank() == false and every other in 0..blocks.size {
    if are_neighbors(blocks, index, other) {
      not (dangles(blocks[index]) or starts_late(blocks[other]) or is_aside(blocks, other))
        and not blocks[other].is_all(style => style.is_bold)
    }
  }
}

// A caption stands by itself, however it ends.
spec fn leads_into(above: Block, below: Block) -> Bool {
  not above.is_caption and (stops_short(above) or runs_on(above, below))
}

spec fn runs_on(above: Block, below: Block) -> Bool {
  is_running_text(above) and is_running_text(below) and starts_late(below)
}

// A paragraph that doesn't start as a typed item or quotation would.
spec fn is_running_text(block: Block) -> Bool {
  first = block.letters.first_where(it => not it.is_space()) else return false
  block.kind == :paragraph and not is_bullet(first.char) and first.char is not '>' | '0'..='9'
}

// A line with an ordinary word in it, which stops on a word or a comma that isn't a link.
spec fn stops_short(block: Block) -> Bool {
  letters = block.letters
  at = letters.find_last_where(
    it => not (it.is_space() or closes_quote(it.char) or it.is_from_q or it.char == ')')
  ) else return false
  is_running_text(block)
    and (letters[at].is_in_word() or is_comma_or_semicolon(letters[at].char))
    and (every it in letters[at..] { it.link is none })
    and any it in letters { it.is_in_word() and is_ordinary(it.style) }
}

spec fn is_comma_or_semicolon(char: Char) -> Bool {
  char is ',' | '，' | '、' | '،' | ';' | '；' | '؛'
}

spec fn is_ordinary(style: Style) -> Bool {
  not style.is_bold and not style.is_underlined and style.size == :normal
}

// A line that starts, inside any bracket or quotation mark, with a small letter or a stop.
spec fn starts_late(block: Block) -> Bool {
  first = opening(block) else return false
  unicode.is_lower(first)
    or is_comma_or_semicolon(first)
    or first is ':' | '：' | '&' | '.' | '?' | '!' | ')' | '…'
}

spec fn opening(block: Block) -> Char? {
  block.letters.first_where(
    it => not (it.is_space() or opens_quote(it.char) or it.is_from_q or it.char is '(' | '’' | '\'')
  )?.char
}

// Whether two lines are written, with only blank ones between them.
spec fn are_neighbors(blocks: [Block], above: Int, below: Int) -> Bool {
  0 <= above < below < blocks.size
    and not blocks[above].is_blank()
    and not blocks[below].is_blank()
    and every i in above + 1..below { blocks[i].is_blank() }
}

// A line that's no paragraph and doesn't dangle, or whose last mark ends a sentence and isn't part
// of an abbreviation or an ellipsis.
spec fn comes_to_an_end(block: Block) -> Bool {
  at = block.letters.find_last_where(it => not it.is_space()) else return true
  mark = if block.letters[at].is_from_q { '”' } else { block.letters[at].char }
  block.kind != :paragraph and not dangles(block)
    or mark is '?' | '!'
    or mark == '.'
      and block.letters.get(at - 1)?.char != '.'
      and not is_abbreviation(last_word(block.letters[..at]))
}

// Whether a line is only part of a sentence, which begins above it or goes on below it. Text that
// was wrapped by hand can leave a bold phrase alone on a line like that.
pub fn is_mid_sentence(blocks: [Block], index: Int) -> Bool {
  claim if is_plainly_mid_sentence(blocks, index) { result }
  claim if plainly_begins(blocks, index) and plainly_ends(blocks, index) { not result }

  is_begun_above(blocks, index, most_wrapped_lines)
    or goes_on_below(blocks, index, most_wrapped_lines)
}

// A bold phrase can be wrapped too, so these look on through the lines that are dressed alike.
fn is_begun_above(blocks: [Block], index: Int, lines_left: Int) -> Bool {
  claim every other in 0..blocks.size {
    if are_neighbors(blocks, other, index) and leads_into(blocks[other], blocks[index]) { result }
  }

  claim if plainly_begins(blocks, index) { not result }

  at = written_before(blocks, index) else return false
  (above, line) = (blocks[at], blocks[index])
  if above.is_caption { return false }
  if carries_on(above, line) { return true }
  if not is_unfinished(above) { return false }
  if not stands_apart(above, line) { return true }
  are_bold_alike(above, line)
    and (lines_left <= 1 or dangles(above) or is_begun_above(blocks, at, lines_left - 1))
}

fn goes_on_below(blocks: [Block], index: Int, lines_left: Int) -> Bool {
  claim every other in 0..blocks.size {
    if are_neighbors(blocks, index, other) and runs_on(blocks[index], blocks[other]) { result }
  }

  claim if plainly_ends(blocks, index) { not result }

  at = written_after(blocks, index) else return false
  (line, below) = (blocks[index], blocks[at])
  if carries_on(line, below) or is_prose(line) and is_aside(blocks, at) { return true }
  are_bold_alike(line, below)
    and is_unfinished(line)
    and (lines_left <= 1 or goes_on_below(blocks, at, lines_left - 1))
}

// A line that starts with a dash, and begins no list. "- a tin" is taken for a list of one.
fn is_aside(blocks: [Block], index: Int) -> Bool {
  claim if result { blocks[index].first_char() is some('-' | '–' | '—' | '―') }

  line = blocks[index]
  first = line.first_char() else return false
  if line.kind != :paragraph or not is_dash(first) { return false }
  if first == '-' and not is_finished(line) { return false }
  next = blocks[written_after(blocks, index) else return true]
  not next.kind.is_item() and typed_marker(next.letters) is none
}

// Whether a line stops where not even a title or an item could.
fn dangles(block: Block) -> Bool {
  claim if result { block.kind is not :heading(_) and not is_finished(block) }

  if block.kind is :heading(_) or is_finished(block) { return false }
  end = block.letters.find_last_where(it => not it.is_space()) else return false
  word = text_of(last_word(block.letters[..=end]))
  closing_mark(block) is some(',' | ';' | '&')
    or linking_words.has(word)
    or prepositions.has(word) and not stands_apart(block, Block {})
}

fn are_bold_alike(a: Block, b: Block) -> Bool {
  TextSize.all.any(size => {
    a.is_all(it => it.is_bold and it.size == size)
      and b.is_all(it => it.is_bold and it.size == size)
  })
}

// Prose that stops on a word, a comma, a dash, a sign such as "%" or an abbreviation such as "Mr.".
fn is_unfinished(block: Block) -> Bool {
  claim if stops_short(block) { result }
  claim if comes_to_an_end(block) { not result }

  last = closing_mark(block) else return false

  // A link such as "Read more" can stand alone, with no full stop.
  ending = block.letters[around(block.letters, block.letters.size).from..]
  if ending.size < block.letters.size and ending.all(it => it.link is not none) { return false }
  if last == '.' { return is_prose(block) and trails_off(block.letters) }

  is_prose(block)
    and (is_in_word(last) or is_dash(last) or last is ',' | ';' | '(' | '[' | '…' or is_sign(last))
}

fn is_sign(char: Char) -> Bool { char is '&' | '%' | '/' | '+' | '=' | '°' | '$' | '£' | '€' }

// Whether the last dot belongs to "..." or an abbreviation. An initial doesn't count here, since a
// paragraph is more likely to end on "plan B.".
fn trails_off(letters: [Letter]) -> Bool {
  letters.find_last_where(it => it.char == '.') is some(dot)
    and (letters.get(dot - 1)?.char == '.' or is_abbreviation(last_word(letters[..dot])))
}

// A title or a caption has no full stop either, but its look shows that it stands by itself.
fn stands_apart(block: Block, next: Block) -> Bool {
  block.is_all(style => {
    has_own_size = style.size != :normal and not next.is_all(it => it.size == style.size)
    style.is_bold or style.is_underlined or has_own_size
  })
}

fn carries_on(above: Block, below: Block) -> Bool {
  first = below.letters.first_where(it => not is_leading(it)) else return false
  is_late = unicode.is_lower(first.char)
    or plain_mark(first.char) is ',' | ';' | ':' | '&' | '.' | '?' | '!' | ')' | '…'
  is_prose(below) and (is_late and is_prose(above) or dangles(above))
}

fn is_leading(letter: Letter) -> Bool {
  char = letter.char
  is_space(char) or opens_quote(char) or char is '(' | '’' | '\'' or letter.is_from_q
}

fn is_prose(block: Block) -> Bool {
  claim if is_running_text(block) { result }
  claim if result { block.kind == :paragraph }

  if block.kind != :paragraph or block.letters.all(it => it.is_space() or is_dash(it.char)) {
    return false
  }

  typed_marker(block.letters) is none
}

// The mark that a line ends on, looking past any closing quotation marks, brackets and pictures.
pub fn closing_mark(block: Block) -> Char? {
  plain_mark((try block.letters.last_where(it => not is_trailing(it))).char)
}

// A <q> may have its language's own marks, and a sentence is followed past those too.
fn is_trailing(letter: Letter) -> Bool {
  char = letter.char
  is_space(char)
    or closes_quote(char)
    or char is ')' | '\''
    or char == embed_char
    or letter.is_from_q
}

pub fn is_finished(block: Block) -> Bool {
  closing_mark(block) is some(mark) and ends_sentence(mark)
}

// The sentence that has the letter at `at`, with the spaces after it. Past the end, it's the last.
pub fn around(letters: [Letter], at: Int) -> Span {
  require 0 <= at
  claim 0 <= result.from <= result.to <= letters.size
  claim if at < letters.size { result.from <= at < result.to }
  claim letters.is_empty() or result.from < result.to

  if letters.is_empty() { return Span { from: 0, to: 0 } }
  var from = min(at, letters.size - 1), to = min(at + 1, letters.size)
  while from > 0 and not starts_sentence(letters, from) { from -= 1 }
  while to < letters.size and not starts_sentence(letters, to) { to += 1 }
  Span { from, to }
}

pub fn all_in(letters: [Letter]) -> List<Span> {
  var found = List<Span>(), at = 0
  while at < letters.size {
    sentence = around(letters, at)
    found.push(sentence)
    at = sentence.to
  }

  found
}

fn starts_sentence(letters: [Letter], at: Int) -> Bool {
  if letters[at].is_space() { return false }
  if letters[at - 1].char is '。' | '！' | '？' { return true }
  if not letters[at - 1].is_space() { return false }
  end = letters[..at].find_last_where(it => not is_trailing(it)) else return false
  word = last_word(letters[..=end])
  stop = word.find_last_where(it => ends_sentence(it.char) or it.char == '…') else return false
  if not is_footnote(word[stop + 1..]) { return false }
  match word[stop].char {
    '…' => unicode.is_upper(letters[at].char)
    '.' => not ends_in_abbreviation(letters[..end + 1 - word.size + stop], letters[at..])
    else => true
  }
}

// Whether all that follows a stop is a mark such as "[12]", and any closing ones.
fn is_footnote(letters: [Letter]) -> Bool {
  is_bracketed = letters.any(it => it.char == '[')
  letters.all(it => {
    is_trailing(it)
      or it.char is '[' | ']' | '*'
      or it.style.position == :raised
      or is_bracketed and it.char.is_digit()
  })
}

// A word such as "The" or "Click" is no surname, so the capital before it was no initial.
fn starts_with_weak_word(letters: [Letter]) -> Bool {
  word = letters[..letters.find_where(it => not it.is_in_word()) else letters.size]
  word.size > 1 and unicode.is_upper(word[0].char) and words.is_vague(text_of(word))
}

fn ends_in_abbreviation(letters: [Letter], rest: [Letter]) -> Bool {
  word = last_word(letters)

  // The dot after a line's number doesn't end a sentence either.
  if word.size == letters.size and word.all(it => it.char.is_digit()) { return true }
  if word is [initial] {
    return unicode.is_upper(initial.char) and not starts_with_weak_word(rest)
  }

  is_abbreviation(word)
}

fn last_word(letters: [Letter]) -> [Letter] {
  letters[(letters.find_last_where(it => it.is_space() or it.char == '(') else -1) + 1..]
}

fn is_abbreviation(word: [Letter]) -> Bool { abbreviations.has(text_of(word).lower_ascii()) }
