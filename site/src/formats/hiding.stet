// Follows which parts of some HTML are hidden. An element often ends without its own end tag, so
// this has to know all that are open.
import html { Token }
import html/appearance { StyleSheet }
import ./context { is_block_tag, is_empty_element, is_unseen }

data OpenElement { family: Text, is_hidden: Bool }

pub type Hiding { open: List<OpenElement> = [] }

pub fn Hiding.new() -> Hiding { Hiding {} }

// Takes in the next token, and says whether it's part of something that nobody would see.
pub fn Hiding.hides(edit self, token: Token, sheet: StyleSheet) -> Bool {
  match token {
    :start(tag) => {
      family = family_of(tag.name)
      if is_block_tag(family) or family is "table" | "pre" | "hr" { _ = @close("p") }
      if family is "li" | "dd" | "td" | "tr" | "option" { _ = @close(family) }
      is_hidden = @is_in_hidden() or is_unseen(tag, sheet)
      if not is_empty_element(tag) { @open.push(OpenElement { family, is_hidden }) }
      is_hidden
    }
    :end(name) => @close(name)?.is_hidden else @is_in_hidden()
    else => @is_in_hidden()
  }
}

// How many elements are open.
pub fn Hiding.depth(self) -> Int { @open.size }

// For an element that has no tag in the HTML.
pub fn Hiding.enter(edit self, name: Str) {
  @open.push(OpenElement { family: family_of(name), is_hidden: @is_in_hidden() })
}

// For a caller that has moved past the rest of an element by itself.
pub fn Hiding.leave(edit self, name: Str) { _ = @close(name) }

fn Hiding.is_in_hidden(self) -> Bool { @open.last()?.is_hidden == true }

// Ends an element and all that's open in it. Nothing in a table or the like ends what's round that.
fn Hiding.close(edit self, name: Str) -> OpenElement? {
  family = family_of(name)
  at = try @open.find_last_where(it => it.family == family or shields(it.family, family))
  closed = copy @open[at]
  if closed.family != family { return none }
  @open.truncate(at)
  closed
}

table shields(inner: Str, outer: Str) -> Bool {
  "table" or "template" or "noscript" | _    => true
  "ul" or "ol"                        | "li" => true
  "dl"                                | "dd" => true
  _                                   | _    => false
}

// The members of a family end one another.
fn family_of(name: Str) -> Str {
  match name {
    "h2" | "h3" | "h4" | "h5" | "h6" => "h1"
    "dt" => "dd"
    "th" => "td"
    else => name
  }
}
