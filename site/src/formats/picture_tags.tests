test "an alt is changed in its place, or goes first, and the rest stays as it was written" {
  for (before, after) in [
    (`<img class=x src='a.jpg' alt="" width=300>`, `<img class=x src='a.jpg' alt="Bay" width=300>`),
    ("<IMG\r\n  ALT = 'a > b'\tsrc=a />", "<IMG\r\n  alt=\"Bay\"\tsrc=a />"),
    ("<img alt src=a>", `<img alt="Bay" src=a>`),
    (`<img title=" alt=x" data-alt=y src=>`, `<img alt="Bay" title=" alt=x" data-alt=y src=>`),
    ("</><img/>", `</><img alt="Bay"/>`),
    ("<img alt='B&#97;y'>", "<img alt='B&#97;y'>"),
  ] {
    expect with_alt(before, "Bay") == after
  }
}

test "a role that silences a picture is removed, and no other" {
  for (before, after) in [
    (`<img src="a" role="presentation">`, `<img src="a">`),
    (`<img ROLE=" None presentation" src=a role=none>`, "<img src=a>"),
    (`<img src=a role="none"/>`, "<img src=a />"),
    (`<img src=a role="none"class=b>`, "<img src=a class=b>"),
    (`<img role="img presentation">`, `<img role="img presentation">`),
  ] {
    expect without_silent_role(before) == after
  }
}

// What drawn tags are made of.
table Scrap   | source: Str {
  space       | " "
  line_break  | "\r\n"
  slash       | "/"
  equals      | "="
  quote       | `"`
  apostrophe  | "'"
  word        | "é&amp"
  bare_alt    | " ALT"
  alt         | `alt="a > b"`
  address     | " src=a.png"
  silent_role | ` role="none"`
  loose_role  | "role=presentation"
  other_role  | " role=img"
}

fn others(tag: Tag, names: [Str]) -> List<(Text, Text)> {
  tag.attributes.filter(it => not names.any(name => name == it.0))
}

test "however a tag is written, it reads back with the new alt and its other attributes" (
  scraps: List<Scrap>,
  typed: Text,
) {
  source = "<img {scraps.map(it => "{it.source}").join("")}>"
  if html.tokens(source).size != 1 { return }
  before = tag_of(source)
  alt = typed.replace("\u{0}", "") + `"'&amp;</a>-->`
  changed = without_silent_role(with_alt(source, alt))
  after = tag_of(changed)
  expect html.tokens(changed).size == 1 and after.name == "img" and after.get("alt") == alt
  expect others(after, ["alt", "role"]) == others(before, ["alt", "role"])
  expect after.get("role") == if has_silent_role(before) { none } else { before.get("role") }
}

test "a file's name is the last part of its address" {
  expect file_name(`<img src="https://example.com/up/Low%20tide.jpg?w=300&amp;from=/a#b">`)
    == "Low tide.jpg"
  expect file_name("<img src=100%.png>") == "100%.png"
  for nameless in ["<img>", "<img src=''>", "<img src='DATA:image/png;base64,a/b'>"] {
    expect file_name(nameless) is none
  }
}
