// The kinds of character that the rules tell apart.
import unicode

pub fn is_space(char: Char) -> Bool {
  claim if char is '!'..='~' { not result }

  char is ' ' | '\t' | '\n' | '\r' | '\u{a0}' | '\u{2000}'..='\u{200b}' | '\u{202f}' | '\u{3000}'
}

pub fn is_all_space(text: Str) -> Bool { text.char_list().all(is_space) }

pub fn is_in_word(char: Char) -> Bool {
  char.is_digit() or unicode.is_letter(char) or is_mark(char)
}

// An accent or a vowel sign. The invisible mark that follows many an emoji doesn't count.
fn is_mark(char: Char) -> Bool {
  not is_space(char)
    and unicode.mark_category(char) is not none
    and not unicode.is_default_ignorable(char)
}

pub fn is_dash(char: Char) -> Bool { char is '-' | '–' | '—' | '―' }

pub fn is_bullet(char: Char) -> Bool {
  claim if char is '!'..='~' { result == (char is '-' | '*') }

  is_dash(char) or char is '*' | '•' | '·' | '◦' | '▪' | '●' | '○' | '■' | '‣' | '►' | '➤' | '→'
}

pub fn ends_sentence(char: Char) -> Bool {
  char is '.' | '!' | '?' | '。' | '！' | '？' | '।' | '؟'
}

// Other scripts have their own comma, semicolon and colon. This gives the one in ASCII.
pub fn plain_mark(char: Char) -> Char {
  match char {
    '，' | '、' | '،' => ','
    '；' | '؛' => ';'
    '：' => ':'
    else => char
  }
}

pub fn opens_quote(char: Char) -> Bool { char is '"' | '“' | '„' | '«' | '‘' }

pub fn closes_quote(char: Char) -> Bool { char is '"' | '”' | '“' | '»' | '’' }

// The claims let a repair drop spaces and bullets, and the export drop lines of spaces.
test "no letter or digit is a space or a bullet" {
  for char in '\u{0}'..='\u{d7ff}' {
    if is_space(char) or is_bullet(char) { expect not is_in_word(char) }
  }

  expect "aZ7éЖ麦".char_list().all(is_in_word)
}
