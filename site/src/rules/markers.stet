// The dashes, numbers and angle brackets that people type at the start of a line.
import ./characters { is_bullet }
import ./post { Kind, Letter, plainly_numbered }

const largest_number = 999

// `size` counts the spaces on both sides too, and `spaces_before` is how far it was pushed in.
// One that's unclear may well be wording, as in "-ing", "1.e4" or a line of dialogue.
pub data Marker { kind: Kind, size: Int, spaces_before: Int, is_unclear: Bool }

// Whether some letters say nothing that a block of this kind doesn't say for itself.
pub spec fn only_marks(typed: [Letter], kind: Kind) -> Bool {
  match kind {
    :bullet => every it in typed { it.is_space() or is_bullet(it.char) }
    :quote => every it in typed { it.is_space() or it.char == '>' }
    :numbered(number, counting) => number_in(typed) == number
      and counting.numerals == :digits
      and every it in typed { it.is_space() or it.char is '0'..='9' | '.' | ')' }
    else => false
  }
}

// Whether the start of a line means something with what follows it: code, a word with a reading, ">
// 50%", "-5" or "1.5".
pub spec fn is_wording(typed: [Letter], next: Letter) -> Bool {
  (any it in typed {
    it.style.is_code and not it.is_space() or it.ruby is not none
  })
    or next.char is '0'..='9'
      and (typed.last()?.is_space() == false or any it in typed { it.char == '>' })
}

spec fn number_in(typed: [Letter]) -> Int {
  last = typed.last() else return 0
  before = number_in(typed[..typed.size - 1])
  if last.char.to_digit(10) is some(digit) { before * 10 + digit } else { before }
}

pub fn typed_marker(letters: [Letter]) -> Marker? {
  claim if result is some(marker) {
    0 < marker.size < letters.size and only_marks(letters[..marker.size], marker.kind)
  }

  claim if result is some(marker) { not is_wording(letters[..marker.size], letters[marker.size]) }

  claim if result?.kind is some(:numbered(_, counting)) { not counting.is_reversed }

  // Spaces alone are no marker.
  claim if result is some(marker) {
    any it in letters[..marker.size] { not it.is_space() }
  }

  // The line starts with its sign.
  claim if result is not none {
    letters.first_where(it => not it.is_space()) is some(sign)
      and (is_bullet(sign.char) or sign.char is '>' | '0'..='9')
  }

  // Taking it away loses no link.
  claim if result is some(marker) {
    every it in letters[..marker.size] {
      it.link is none or it.link?.destination == letters[marker.size].link?.destination
    }
  }

  // It's unclear just if it's a "—", or a hyphen or a number with no space after it.
  claim if result is some(marker) {
    sign = letters[marker.spaces_before].char
    is_tight = not letters[marker.size - 1].is_space()
    marker.is_unclear
      == (sign == '—' or is_tight and (sign == '-' or marker.kind is :numbered(_, _)))
  }

  start = skip_spaces(letters, 0)
  (kind, sign_end) = try sign_at(letters, start)
  size = skip_spaces(letters, sign_end)
  first = try letters.get(size)

  // With no space, "-flour" and "1.Mix" are items, but "-5°", "1.5", "*sighs*" and "-v" aren't.
  is_letter = first.is_in_word() and not first.char.is_digit()
  if size == sign_end and (not is_letter or letters[start].char == '*') { return none }
  if letters[size - 1].char is '-' | '.' and starts_with_lone_letter(letters[size..]) {
    return none
  }

  if kind == :quote and first.char is '0'..='9' | '$' | '£' | '€' { return none }
  if letters[..size].any(it => it.style.is_code and not it.is_space() or it.ruby is not none) {
    return none
  }

  // A line such as "* * *" is a divider.
  if not letters[size..].any(it => it.is_in_word()) { return none }
  if letters[..size].any(
    it => it.link is not none and it.link?.destination != first.link?.destination
  ) {
    return none
  }

  sign = letters[start].char
  is_unclear = sign == '—' or size == sign_end and sign is '-' | '0'..='9'
  Marker { kind, size, spaces_before: start, is_unclear }
}

// "A" and "I" are words, so they don't count.
fn starts_with_lone_letter(letters: [Letter]) -> Bool {
  first = letters[0].char
  first is 'b'..='z' | 'B'..='H' | 'J'..='Z'
    and not (letters.get(1) is some(second) and second.is_in_word())
}

fn skip_spaces(letters: [Letter], from: Int) -> Int {
  require 0 <= from <= letters.size
  claim from <= result <= letters.size and every i in from..result { letters[i].is_space() }
  claim result == letters.size or not letters[result].is_space()
  claim number_in(letters[..result]) == number_in(letters[..from])

  var at = from
  while at < letters.size and letters[at].is_space() { at += 1 }
  at
}

// The kind of block that the sign at `start` stands for, and where the sign ends.
fn sign_at(letters: [Letter], start: Int) -> (Kind, Int)? {
  proved require 0 <= start <= letters.size and number_in(letters[..start]) == 0
  proved require every it in letters[..start] { it.is_space() }
  claim if result is some((kind, end)) {
    start < end <= letters.size and only_marks(letters[..end], kind)
  }

  claim result is none or is_bullet(letters[start].char) or letters[start].char is '>' | '0'..='9'

  sign = (try letters.get(start)).char
  if is_bullet(sign) { return (:bullet, start + 1) }
  if sign == '>' { return (:quote, start + 1) }

  var at = start, number = 0
  while (try letters.get(at)).char.to_digit(10) is some(digit) {
    invariant number == number_in(letters[..at])

    number = number * 10 + digit
    if number > largest_number { return none }
    at += 1
  }

  if at > start and letters[at].char is '.' | ')' {
    (plainly_numbered(number), at + 1)
  } else {
    none
  }
}
