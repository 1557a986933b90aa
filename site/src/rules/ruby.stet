// A word with a reading above it, as <ruby> gives.
import ./post { Letter, Span }

// Only a word's first letter brings the reading, so no edit that cuts the word up can double it.
pub data Ruby { reading: Text, is_first: Bool }

pub fn reading_on(letter: Letter) -> Text? {
  ruby = try letter.ruby
  if ruby.is_first { ruby.reading } else { none }
}

// Whether the letter at `at` is under one reading with the letter before it.
pub fn goes_on_in_word(letters: [Letter], at: Int) -> Bool {
  0 < at < letters.size
    and letters[at].ruby is some(ruby)
    and not ruby.is_first
    and letters[at - 1].ruby?.reading == ruby.reading
}

// The end of the word that has a reading at `from`, or else the start of the next such word.
pub fn stretch_end(letters: [Letter], from: Int) -> Int {
  require 0 <= from < letters.size
  claim from < result <= letters.size

  var to = from + 1
  if reading_on(letters[from]) is none {
    while to < letters.size and reading_on(letters[to]) is none { to += 1 }
  } else {
    while to < letters.size and goes_on_in_word(letters, to) { to += 1 }
  }

  to
}

// HTML can't have a link that's half in such a word and half out of it, so one that's made here
// takes in the whole.
pub fn widened(letters: [Letter], take span: Span) -> Span {
  while goes_on_in_word(letters, span.from) { span.from -= 1 }
  while goes_on_in_word(letters, span.to) { span.to += 1 }
  span
}
