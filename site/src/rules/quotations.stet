// Finds the paragraphs that are dressed as quotations.
import ./characters { closes_quote, ends_sentence, is_dash, opens_quote }
import ./markers { typed_marker }
import ./post { Block, Letter, count_words, written_after }

// A shorter line in quotation marks, with nothing else to set it off, is probably dialogue.
const fewest_words_alone = 15
const most_words_in_credit = 8

pub fn is_fake_quotation(blocks: [Block], index: Int) -> Bool {
  block = blocks[index]
  if block.kind != :paragraph or not block.letters.any(it => it.is_in_word()) { return false }
  if typed_marker(block.letters) is some(marker) { return marker.kind == :quote }

  // An indent means nothing if the whole post has it.
  if block.indent > 0 and blocks.any(it => is_less_indented(it, block)) { return true }

  after = after_quotation(block.letters) else return false
  if is_credit(after) { return true }
  if not after.all(it => it.is_space() or ends_sentence(it.char)) { return false }
  block.is_all(style => style.is_italic or style.size.percent > 100)
    or block.word_count() >= fewest_words_alone
    or written_after(blocks, index) is some(next) and is_credit(blocks[next].letters)
}

fn is_less_indented(other: Block, block: Block) -> Bool {
  other.kind == :paragraph and other.indent < block.indent and not other.is_blank()
}

// If the letters begin with a quotation, gives what follows its closing mark.
fn after_quotation(letters: [Letter]) -> [Letter]? {
  start = try letters.find_where(it => not it.is_space())
  if not opens_quote(letters[start].char) { return none }
  inside = letters[start + 1..]

  // A closing single quote is also an apostrophe, so only the last one can be the end.
  end = try if letters[start].char == '‘' {
    inside.find_last_where(it => it.char == '’')
  } else {
    inside.find_where(it => closes_quote(it.char) and it.char != '’')
  }

  inside[end + 1..]
}

// A credit is a dash and a name, such as "— Ada Okafor".
fn is_credit(letters: [Letter]) -> Bool {
  first = letters.first_where(it => not it.is_space()) else return false
  is_dash(first.char) and 1 <= count_words(letters) <= most_words_in_credit
}
