// What the page knows of English: which words say something about where a link leads.
import unicode
import ./characters { is_in_word }

// Words about following a link, which could be said of any link at all.
const pointing_words = """
  here there click tap press link links page site website post article read more learn see view
  check visit go find follow continue reading details info information one another download
  available full look
  """

const small_words = """
  a an the this that these those it its my our your his her their i we you he she they me us him
  them is are was were be been am has have had do does did can could will would should may might
  must of to in on at by for from with about into over out up down off as and or but if so than
  then when where which who what how why while because not no also just very really too all any
  some now still again get got use used want like please i'm i've i'd i'll it's that's there's
  here's you'll you're you've you'd we've we're don't can't wrote written made put keep posted
  bought buy found shared recommend try explains explained mr mrs ms dr before after until
  since though although through without between under below above during via each every such both
  only even already always never well much many other own lots plenty
  """

const weak_words = Set.of("{pointing_words} {small_words}".words().list().map(word => "{word}"))

// The words of a text as a listener gets them, without capitals, punctuation or soft hyphens.
pub fn split(text: Str) -> List<Text> {
  visible = Text.from_chars(text.char_list().filter(char => not unicode.is_default_ignorable(char)))
  lower = unicode.nfc(unicode.lower(visible)).replace("’", "'")
  parts = unicode.split_where(lower, char => not is_in_word(char) and char is not '\'' | '+' | '#')
  parts.map(part => "{part.trim_prefix("'").trim_suffix("'")}").filter(word => not word.is_empty())
}

pub fn as_heard(text: Str) -> Text { split(text).join(" ") }

pub fn is_weak(word: Str) -> Bool { weak_words.has(word) }

// A bare address is read out piece by piece, slashes and all.
pub fn is_address(text: Str) -> Bool {
  text.trim().starts_with("http://") or text.trim().starts_with("https://")
}

pub fn is_vague(text: Str) -> Bool { is_address(text) or split(text).all(word => is_weak(word)) }
