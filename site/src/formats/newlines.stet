// What the newlines in some HTML mean. To a browser they're spaces, but WordPress's classic editor
// leaves out nearly every <p> and <br>, and means its newlines instead.
import html { Token }

const doctype = "<!doctype"

// Loose text is outside every block. If its newlines part it, `are_shown` only matters inside a
// block, and otherwise it covers the loose text too. A paste has neither.
pub data Newlines { part_loose_text: Bool = false, are_shown: Bool = false }

// A break that's `plain` is a <br>, or a newline that's shown as one.
pub type Break = plain | loose_newline

// What one newline does, if it's more than a space. A style can show or hide newlines too, so
// `is_shown` is for the place where it is.
pub fn Newlines.break_at(self, is_loose: Bool, is_shown: Bool) -> Break? {
  if is_loose and @part_loose_text { return :loose_newline }
  if is_shown { :plain } else { none }
}

// `tokens` are those of `text`, which is a whole post.
pub fn Newlines.guess(text: Str, tokens: [Token]) -> Newlines {
  Newlines {
    part_loose_text: not is_whole_page(tokens),
    are_shown: has_hardly_any_tags(text, tokens),
  }
}

fn is_whole_page(tokens: [Token]) -> Bool {
  for token in tokens {
    match token {
      :comment(text) => if text.lower_ascii().starts_with("doctype") { return true }
      :text(text) => if not text.is_blank() { return false }
      :start(tag) => return tag.name is "html" | "head" | "body"
      :end(_) => return false
    }
  }

  false
}

fn has_hardly_any_tags(text: Str, tokens: [Token]) -> Bool {
  tags = tokens.count(token => token is :start(tag) and tag.name is "p" | "div" | "br")
  blank_lines = text.trim().lines().count(line => line.is_blank())
  has_doctype = text.trim().first_bytes(doctype.size).equals_no_case_ascii(doctype)
  not has_doctype and tags * 4 <= blank_lines
}
