// HTML that's being written. Every tag is spelled, and all text escaped, here.
import ../rules/post { Embed }

pub type Markup { pub readonly text: Text = "" }

pub fn Markup.new() -> Markup { Markup {} }

pub fn Markup.open(edit self, name: Str) { @add_tag(name) }

pub fn Markup.open_with(edit self, name: Str, attribute: Str, value: Str) {
  @add_tag("{name} {attribute}=\"{escaped(value)}\"")
}

pub fn Markup.close(edit self, name: Str) { @add_tag("/{name}") }

pub fn Markup.add_words(edit self, words: Str) { @text.add_html_escaped(words) }

pub fn Markup.add_embed(edit self, embed: Embed) { @text.add(embed.source) }

// This only lays the HTML out, for someone who reads it.
pub fn Markup.new_line(edit self, margin: Int = 0) { @text.add("\n{" ".repeat(margin)}") }

fn Markup.add_tag(edit self, inside: Str) { @text.add("<{inside}>") }

pub fn escaped(text: Str) -> Text {
  var out = ""
  out.add_html_escaped(text)
  out
}
