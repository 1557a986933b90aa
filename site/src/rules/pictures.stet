// Which pictures can be described here, and which of them need it.
import ./characters { is_all_space, is_space }
import ./post { Embed, Letter, Span }

const file_endings: List<Text> = [".jpg", ".jpeg", ".png", ".gif", ".webp"]
const camera_prefixes: List<Text> = ["img", "dsc", "pxl"]

// Where the name of an element's tag begins. Its HTML may start with something that a browser
// passes over, such as a byte order mark or "</>".
pub fn name_start(source: Str) -> Int? {
  for at in 1..source.size {
    if source[at - 1] == '<' and source[at] != '/' { return at }
  }

  none
}

// An <svg> is a picture too, but has no alt.
pub fn is_img(embed: Embed) -> Bool {
  embed.kind == :picture
    and name_start(embed.source) is some(at)
    and embed.source[at..].first_bytes(3).equals_no_case_ascii("img")
}

pub fn is_file_name(description: Str) -> Bool {
  if description.char_list().any(is_space) { return false }
  name = description.lower_ascii()
  file_endings.any(ending => name.ends_with(ending)) or camera_prefixes.any(prefix => {
    name.strip_prefix(prefix) is some(rest) and rest.bytes.all(it => it is '0'..='9' | '_' | '-')
  })
}

pub fn needs_description(embed: Embed) -> Bool {
  not embed.is_decoration
    and (is_all_space(embed.description) or is_file_name(embed.description))
    and is_img(embed)
}

// If some letters are just one picture, and any spaces or "more" marks, this gives its place.
pub fn only_picture(letters: [Letter], span: Span) -> Int? {
  held = letters[span.from..span.to]
  at = try held.find_where(it => it.embed is some(embed) and is_img(embed))
  if held.count(it => not it.is_space() and not it.is_more()) == 1 { span.from + at } else { none }
}
