// What a browser should show for a post, said a letter at a time. writing.stet claims that it does.
import ../rules/post { Block, Kind, Letter, Link, Run }
import ../rules/structure { written }
import ./shown { Page, Role, ShownLine, Sign, signs_of }

pub spec fn page_for(blocks: [Block], levels: [Int]) -> Page {
  Page { lines: lines_for(blocks, levels, written(blocks, blocks.size)) }
}

pub spec fn lines_for(blocks: [Block], levels: [Int], indexes: [Int]) -> [ShownLine] {
  indexes.map(index => line_for(blocks, levels, index))
}

// The line that a browser should show for the block at `index`.
pub spec fn line_for(blocks: [Block], levels: [Int], index: Int) -> ShownLine {
  block = blocks.get(index) else return ShownLine { role: :paragraph, signs: [] }
  ShownLine { role: role_for(block.kind, levels.get(index) else 0), signs: signs_in(block.letters) }
}

spec fn role_for(kind: Kind, level: Int) -> Role {
  match kind {
    :paragraph => :paragraph
    :heading(_) => :heading(level)
    :bullet => :bullet
    :numbered(number, counting) => :numbered(number, counting)
    :quote => :quote
  }
}

pub spec fn signs_in(letters: [Letter]) -> [Sign] { letters.flat_map(letter => signs_for(letter)) }

pub spec fn as_written(link: Link?) -> List<u8>? {
  if link is some(known) { some(known.destination.html_escaped()) } else { none }
}

spec fn signs_for(letter: Letter) -> [Sign] {
  link = as_written(letter.link)
  if letter.embed is some(embed) { return [Sign { piece: :embed(embed), link }] }
  signs_of("{letter.char}".html_escaped(), link)
}

// Escaping a run's text all at once is the same as escaping each of its letters.
pub proof fn signs_of_run(run: Run) {
  require run.embed is none
  claim signs_in(run.spelled_out()) == signs_of(run.text.html_escaped(), as_written(run.link))

  chars = run.text.chars.remaining()
  signs_of_chars(run, chars)
  chars_spell_text(run.text)
}

spec fn bytes_of(chars: [Char]) -> [u8] { chars.flat_map(char => "{char}") }

proof fn chars_spell_text(text: Str) {
  claim bytes_of(text.chars.remaining()) == text

  chars = text.chars.remaining()
  decodes(chars)
  prove text.char_list() == chars
  utf8_back(bytes_of(chars), text)
}

proof fn decodes(chars: [Char]) {
  claim is_utf8(bytes_of(chars)) and utf8_chars(bytes_of(chars)) == chars.map(it => Int(u32(it)))

  if chars.last() is some(last) {
    decodes(chars[..chars.size - 1])
    utf8_push(bytes_of(chars[..chars.size - 1]), Int(u32(last)))
  }
}

pub proof fn escapes_in_turn(a: [u8], b: [u8]) {
  claim (a + b).html_escaped() == a.html_escaped() + b.html_escaped()
}

proof fn signs_of_chars(run: Run, chars: [Char]) {
  require run.embed is none
  claim signs_in(chars.map(char => Letter {
    char,
    style: run.style,
    link: run.link,
    embed: run.embed,
    lang: run.lang,
    is_from_q: run.is_from_q,
    ruby: run.ruby,
  })) == signs_of(bytes_of(chars).html_escaped(), as_written(run.link))

  if chars.last() is some(last) {
    signs_of_chars(run, chars[..chars.size - 1])
    escapes_in_turn(bytes_of(chars[..chars.size - 1]), "{last}")
  }
}
