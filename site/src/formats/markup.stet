// HTML that's being written. Every tag is spelled, and all text escaped, here. Each method claims
// what a browser makes of the bytes that it adds.
import ../rules/post { Attribute, Embed }
import ./expected { escapes_in_turn }
import ./shown { Page, Piece, element_of, pieces_of, read, signs_of, spelled }

const quotation_marks = ascii_set(`"'`)

// If it's clean, it keeps none of the author's attributes, and escapes her quotation marks.
pub type Markup {
  pub readonly text: Text = "",
  pub readonly is_clean: Bool = true,
  // The language round the text, and then that inside each element that's open.
  langs: List<Text> = [],
  pieces: ProofOnly<List<Piece>> = proof_only([]),
}
  claim not @is_clean or every piece in @pieces { piece is not :attributes(_) | :quotation_mark(_) }
  claim @text == @pieces.flat_map(piece => spelled(piece))
  claim read(@pieces).tag is none

// What a browser has made of the text so far.
pub spec fn Markup.page(self) -> Page { read(@pieces) }

pub spec fn is_name(name: [u8]) -> Bool {
  name.size > 0 and every byte in name { byte is 'a'..='z' | '0'..='9' }
}

pub fn Markup.new() -> Markup {
  claim result.page() == Page {} and result.is_clean

  Markup {}
}

// This is for a place in the author's own HTML, where the language is `lang`.
pub fn Markup.keeping(lang: Str) -> Markup {
  claim result.page() == Page {}

  Markup { is_clean: false, langs: [lang] }
}

pub fn Markup.lang(self) -> Text { @langs.last() else "" }

pub fn Markup.open(edit self, name: Str, kept: [Attribute] = []) {
  proved require is_name(name)
  claim @page() == (old self).page().opening(element_of(name), "", "", "")

  @add_tag(name, kept)
  if name != "br" { @follow_lang(kept) }
}

// `more` has any further attributes, as they're written.
pub fn Markup.open_with(
  edit self,
  name: Str,
  attribute: Str,
  value: Str,
  more: Str = "",
  kept: [Attribute] = [],
) {
  proved require is_name(name) and is_name(attribute) and not more.has('>')
  claim @page()
    == (old self).page().opening(element_of(name), "{attribute}=", value.html_escaped(), more)

  proof html_reads_back(value)
  proof reads_attribute(@page(), name, "{attribute}=", value.html_escaped(), more)
  @add_tag("{name} {attribute}=\"{escaped(value)}\"{more}", kept)
  @follow_lang(kept)
}

fn Markup.follow_lang(edit self, kept: [Attribute]) {
  @langs.push(kept.first_where(it => it.name == "lang")?.value else @lang())
}

pub fn Markup.close(edit self, name: Str) {
  proved require is_name(name)
  claim @page() == (old self).page().closing(element_of(name))

  @add_tag("/{name}", [])
  _ = @langs.pop()
}

pub fn Markup.add_words(edit self, words: Str) {
  proved require not @page().has_gap
  claim @page() == (old self).page().showing(signs_of(words.html_escaped(), (old self).page().link))

  if @is_clean { return @add_escaped(words) }

  // A shortcode such as [gallery ids="1,2"] needs its quotation marks as they are.
  var done = 0
  while words[done..].find_in(quotation_marks) is some(skipped) {
    invariant @page()
      == (old self).page().showing(signs_of(words[..done].html_escaped(), (old self).page().link))

    at = done + skipped
    proof escapes_in_turn(words[..done], words[done..at])
    proof escapes_in_turn(words[..at], [words[at]])
    @add_escaped(words[done..at])
    @text.add(words[at..at + 1])
    @pieces = proof_only(@pieces + [Piece.quotation_mark(words[at])])
    done = at + 1
  }

  proof escapes_in_turn(words[..done], words[done..])
  @add_escaped(words[done..])
}

fn Markup.add_escaped(edit self, words: Str) {
  proved require not @page().has_gap
  claim @page() == (old self).page().showing(signs_of(words.html_escaped(), (old self).page().link))

  proof html_reads_back(words)
  proof reads_words(@pieces, words.html_escaped())
  proof spells_bytes(words.html_escaped())
  @text.add_html_escaped(words)
  @pieces = proof_only(@pieces + pieces_of(words.html_escaped()))
}

pub fn Markup.add_embed(edit self, embed: Embed) {
  claim @page() == (old self).page().after(:embed(embed))

  @text.add(embed.source)
  @pieces = proof_only(@pieces + [Piece.embed(embed)])
}

pub fn Markup.add_comment(edit self, embed: Embed) {
  proved require embed.kind == :more
  claim @page() == (old self).page()

  @text.add(embed.source)
  @pieces = proof_only(@pieces + [Piece.comment(embed)])
}

pub fn Markup.add_reading(edit self, reading: Str) {
  claim @page() == (old self).page()

  @text.add("<rt>{escaped(reading)}</rt>")
  @pieces = proof_only(@pieces + [Piece.reading(reading.html_escaped())])
}

// This only lays the HTML out, for someone who reads it.
pub fn Markup.new_line(edit self, margin: Int = 0) {
  claim @page() == (old self).page().after(:new_line(margin))

  @text.add("\n{" ".repeat(margin)}")
  @pieces = proof_only(@pieces + [Piece.new_line(margin)])
}

fn Markup.add_tag(edit self, inside: Str, kept: [Attribute]) {
  proved require not inside.has('>')
  claim @page() == (old self).page().after_tag(inside)

  if not @is_clean {
    attributes = written(kept)
    proof reads_into_tag(@pieces, inside)
    proof spells_bytes("<{inside}")
    @text.add("<{inside}{attributes}>")
    @pieces = proof_only(
      @pieces + pieces_of("<{inside}") + [Piece.attributes(attributes)] + [Piece.byte('>')]
    )
    return
  }

  proof reads_tag(@pieces, inside)
  proof spells_bytes("<{inside}>")
  @text.add("<{inside}>")
  @pieces = proof_only(@pieces + pieces_of("<{inside}>"))
}

// Attributes as they go in a tag, each after a space.
pub fn written(attributes: [Attribute]) -> Text {
  attributes.map(it => " {it.name}=\"{escaped(it.value)}\"").join("")
}

pub fn escaped(text: Str) -> Text {
  claim result == text.html_escaped()

  var out = ""
  out.add_html_escaped(text)
  out
}

proof fn spells_bytes(bytes: [u8]) {
  claim pieces_of(bytes).flat_map(piece => spelled(piece)) == bytes
}

proof fn reads_last_byte(before: [Piece], bytes: [u8], last: u8) {
  claim read(before + pieces_of(bytes + [last]))
    == read(before + pieces_of(bytes)).after(:byte(last))
}

proof fn reads_words(before: [Piece], words: [u8]) {
  require read(before).tag is none and not read(before).has_gap and not words.has('<')
  claim read(before + pieces_of(words)) == read(before).showing(signs_of(words, read(before).link))

  if words.last() is some(last) {
    reads_words(before, words[..words.size - 1])
    reads_last_byte(before, words[..words.size - 1], last)
  }
}

proof fn reads_into_tag(before: [Piece], inside: [u8]) {
  require read(before).tag is none and not inside.has('>')
  claim read(before + pieces_of("<" + inside)) == Page { ..read(before), tag: some(inside) }

  if inside.last() is some(last) {
    reads_into_tag(before, inside[..inside.size - 1])
    reads_last_byte(before, "<" + inside[..inside.size - 1], last)
  } else {
    reads_last_byte(before, [], '<')
  }
}

proof fn reads_tag(before: [Piece], inside: [u8]) {
  require read(before).tag is none and not inside.has('>')
  claim read(before + pieces_of("<" + inside + ">")) == read(before).after_tag(inside)

  reads_into_tag(before, inside)
}

proof fn reads_attribute(page: Page, name: [u8], attribute: [u8], value: [u8], more: [u8]) {
  require is_name(name) and not attribute.has('"') and not value.has('"')
  claim page.after_tag(name + " " + attribute + "\"" + value + "\"" + more)
    == page.opening(element_of(name), attribute, value, more)

  cut_join(name, ' ', attribute + "\"" + value + "\"" + more)
  cut_join(attribute, '"', value + "\"" + more)
}
