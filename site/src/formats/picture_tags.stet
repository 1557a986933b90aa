// Reads an <img> tag, and changes its alt and its role. The rest of it stays as it was written.
import html { Tag }
import html/scan
import ../rules/pictures
import ./markup { escaped }

const spaces = ascii_set(" \t\n\r\u{c}")
const between_attributes = ascii_set(" \t\n\r\u{c}/")

pub fn tag_of(source: Str) -> Tag {
  var tokens = html.tokenizer(source[name_start(source) - 1..])
  some(:start(tag)) = tokens.next() else panic("a picture is a whole tag")
  tag
}

fn name_start(source: Str) -> Int {
  pictures.name_start(source) else panic("a picture has a tag")
}

// The last part of a picture's address. One that has its data there has no name.
pub fn file_name(source: Str) -> Text? {
  tag = tag_of(source)
  address = (try tag.get("src")).trim()
  if address.first_bytes("data:".size).equals_no_case_ascii("data:") { return none }
  name = try address.cut('#').0.cut('?').0.split('/').list().last_where(it => not it.is_empty())
  name.percent_decode() else name
}

// Of several roles, a browser takes the first.
pub fn has_silent_role(tag: Tag) -> Bool {
  (tag.get("role") else "").lower_ascii().words().list().first() is some("presentation" | "none")
}

// An empty alt isn't enough, since WordPress gives one to every picture that was forgotten.
pub fn is_marked_decoration(tag: Tag) -> Bool {
  tag.name == "img" and tag.get("alt")?.is_blank() == true and has_silent_role(tag)
}

// One attribute as it's written, after the spaces or slashes in `gap`. The first part of a tag is
// its opening and the last is its ">", and those have no name.
data Part { gap: Text = "", name: Text = "", text: Text }

fn parts_of(source: Str) -> List<Part> {
  var done = name_start(source) + "img".size
  var parts: List<Part> = [Part { text: source[..done] }]
  loop {
    start = source.bytes.skip(done, between_attributes)
    gap = source[done..start]
    if source[start] == '>' { return parts + [Part { gap, text: source[start..] }] }
    (found, end) = scan.attribute(source, start)
    name = scan.normalize_name(source[start..found.name_end])

    // The scan of an attribute with no value runs on over the spaces after it.
    done = if source[found.name_end..end].has('=') { end } else { found.name_end }
    parts.push(Part { gap, name, text: source[start..done] })
  }
}

fn spelled(parts: [Part]) -> Text { parts.map(it => it.gap + it.text).join("") }

// Every part but those called `name`, in order and as it's written.
spec fn all_but(parts: [Part], name: Str) -> [Text] {
  parts.filter(it => it.name != name).map(it => it.text)
}

// Whether the alt that counts, which is the first, is some text in quotes that decodes to `alt`.
spec fn reads_as(parts: [Part], alt: Str) -> Bool {
  value = alt.html_escaped()
  parts.first_where(it => it.name == "alt") is some(part)
    and part.text == `alt="` + value + `"`
    and not value.has('"')
    and (alt.has(0) or value.html_decoded() == some(alt))
}

pub fn with_alt(source: Str, alt: Str) -> Text {
  claim if tag_of(source).get("alt") == alt {
    result == source
  } else {
    any parts: List<Part> {
      result == spelled(parts)
        and all_but(parts, "alt") == all_but(parts_of(source), "alt")
        and reads_as(parts, alt)
    }
  }

  if tag_of(source).get("alt") == alt { return source }
  spelled(setting_alt(parts_of(source), alt))
}

// A new alt goes first, since a last attribute such as `src=` would take it for its value.
fn setting_alt(take parts: List<Part>, alt: Str) -> List<Part> {
  claim all_but(result, "alt") == all_but(old parts, "alt") and reads_as(result, alt)

  proof html_reads_back(alt)
  text = "alt=\"{escaped(alt)}\""
  if parts.find_where(it => it.name == "alt") is some(at) {
    parts[at].text = text
  } else {
    parts.insert(1, Part { gap: " ", name: "alt", text })
  }

  parts
}

pub fn without_silent_role(source: Str) -> Text {
  claim if has_silent_role(tag_of(source)) {
    any parts: List<Part> {
      result == spelled(parts) and parts.map(it => it.text) == all_but(parts_of(source), "role")
    }
  } else {
    result == source
  }

  if not has_silent_role(tag_of(source)) { return source }
  spelled(dropping_roles(parts_of(source)))
}

// A browser ignores a second role only while there's a first, so they all go.
fn dropping_roles(parts: [Part]) -> List<Part> {
  claim result.map(it => it.text) == all_but(parts, "role")

  var kept = List<Part>()
  for at, part in parts {
    if part.name == "role" { continue }
    follows_role = parts.get(at - 1)?.name == "role"
    kept.push(if follows_role { Part { ..part, gap: safe_gap(part) } } else { part })
  }

  kept
}

// A gap that keeps a part from running into whichever attribute comes before it.
fn safe_gap(part: Part) -> Text {
  if part.text.starts_with("=") { return " /" }
  is_apart = if part.gap.is_empty() { part.text == ">" } else { spaces.has(part.gap[0]) }
  if is_apart { part.gap } else { " {part.gap}" }
}
