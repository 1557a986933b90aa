// Where sentences begin and end, both inside a line and from one line to the next.
import unicode
import ./characters { closes_quote, ends_sentence, is_dash }
import ./markers { typed_marker }
import ./post { Block, written_after, written_before }

// Whether a line is only part of a sentence, which begins above it or goes on below it. Text that
// was wrapped by hand can leave a bold phrase alone on a line like that.
pub fn is_mid_sentence(blocks: [Block], index: Int) -> Bool {
  line = blocks[index]
  if written_before(blocks, index) is some(above) {
    if is_unfinished(blocks[above]) or carries_on(blocks[above], line) { return true }
  }

  written_after(blocks, index) is some(below) and carries_on(line, blocks[below])
}

// Ordinary prose that stops on a word, a comma or a dash. Titles and list items often do that
// without being unfinished, and so do captions.
fn is_unfinished(block: Block) -> Bool {
  last = block.letters.last_where(it => not it.is_space()) else return false
  is_prose(block)
    and not block.is_all(style => style.is_bold or style.is_underlined or style.size != :normal)
    and (last.is_in_word() or is_dash(last.char) or last.char is ',' | ';' | '(' | '…')
}

fn carries_on(above: Block, below: Block) -> Bool {
  first = below.letters.first_where(it => not it.is_space() and it.char != '(') else return false
  is_prose(above)
    and is_prose(below)
    and (unicode.is_lower(first.char) or first.char is ',' | ';' | '.' | ')' | '…')
}

fn is_prose(block: Block) -> Bool {
  if block.kind != :paragraph or block.letters.all(it => it.is_space() or is_dash(it.char)) {
    return false
  }

  typed_marker(block.letters) is none
}

// The mark that a line ends on, looking inside any closing quotation marks and brackets.
pub fn closing_mark(block: Block) -> Char? {
  block.letters.last_where(
    it => not it.is_space() and not closes_quote(it.char) and it.char != ')'
  )?.char
}

pub fn is_finished(block: Block) -> Bool {
  closing_mark(block) is some(mark) and ends_sentence(mark)
}
