// How a numbered list labels its items, and which way it counts.

// `attribute` is the `type` that asks a browser for them.
pub table Numerals | attribute: Str {
  digits           | "1"
  small_letters    | "a"
  capital_letters  | "A"
  small_roman      | "i"
  capital_roman    | "I"
}

pub data Counting { numerals: Numerals = :digits, is_reversed: Bool = false }

const alphabet = "abcdefghijklmnopqrstuvwxyz"
const largest_roman = 3999

table Roman | worth: Int {
  m         | 1000
  cm        | 900
  d         | 500
  cd        | 400
  c         | 100
  xc        | 90
  l         | 50
  xl        | 40
  x         | 10
  ix        | 9
  v         | 5
  iv        | 4
  i         | 1
}

pub fn Counting.step(self) -> Int {
  if @is_reversed { -1 } else { 1 }
}

// As in a browser, a number that the numerals can't write is given in digits.
pub fn Counting.label(self, number: Int) -> Text {
  match @numerals {
    :small_letters if number > 0 => in_letters(number)
    :capital_letters if number > 0 => in_letters(number).upper_ascii()
    :small_roman if 0 < number <= largest_roman => in_roman(number)
    :capital_roman if 0 < number <= largest_roman => in_roman(number).upper_ascii()
    else => "{number}"
  }
}

// After "z" comes "aa".
fn in_letters(number: Int) -> Text {
  if number == 0 { return "" }
  "{in_letters((number - 1) / alphabet.size)}{Char(alphabet[(number - 1) % alphabet.size])}"
}

fn in_roman(number: Int) -> Text {
  largest = Roman.all.first_where(it => it.worth <= number) else return ""
  "{largest.name}{in_roman(number - largest.worth)}"
}
