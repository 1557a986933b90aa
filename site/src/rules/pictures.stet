// Which pictures can be described here, and which of them need it.
import ./post { Embed }


// Where the name of an element's tag begins. Its HTML may start with something that a browser
// passes over, such as a byte order mark or "</>".
pub fn name_start(source: Str) -> Int? {
  for at in 1..source.size {
    if source[at - 1] == '<' and source[at] != '/' { return at }
  }

  none
}

// An <svg> is a picture too, but has no alt.
pub fn is_img(embed: Embed) -> Bool {
  embed.kind == :picture
    and name_start(embed.source) is some(at)
    and embed.source[at..].first_bytes(3).equals_no_case_ascii("img")
}
