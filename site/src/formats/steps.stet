// Cuts HTML into the steps that parser.stet takes, leaving out whatever nobody would see.
import html { Tag, Token }
import html/appearance { StyleSheet }
import ./bare_links
import ./closing
import ./context { is_formatting_tag, is_heading_tag, is_unseen }
import ./embeds
import ./hiding { Hiding }
import ./quote_marks
import ./readings
import ../rules/characters { is_all_space }
import ../rules/post { Embed, Span }

pub type Step =
  | start(Tag)
  | end(name: Text)
  | text(Text)
  | embed(Embed)
  | css(Text)
  | quote_mark(Char)
  // This is above the words that follow, until an end that has the bytes of the <rt>.
  | reading(Text)
  | reading_end
  // This starts a post whose newlines are shown. That lasts until a stray </div>, which also ends
  // all that's open, as it would end the element that a blog puts its posts in.
  | shown_newlines

pub fn Step.is_shown(self) -> Bool {
  match self {
    :text(text) => not is_all_space(text)
    :embed(embed) => embed.kind != :more
    :quote_mark(_) => true
    else => false
  }
}

// The tag that opens or ends elements as a step does.
pub fn Step.token(self) -> Token? {
  match self {
    :start(tag) => :start(tag)
    :end(name) => :end(name)
    :embed(embed) if embed.kind.has_own_line() => :start(Tag { name: "hr" })
    :shown_newlines => :start(Tag { name: "div" })
    else => none
  }
}

// The spans are the bytes that each step came from. A comment is no step.
pub data Cutting { steps: List<Step>, spans: List<Span>, comments: List<Span> }

pub fn Cutting.add(edit self, step: Step, span: Span) {
  @steps.push(step)
  @spans.push(span)
}

pub fn Cutting.insert(edit self, at: Int, step: Step, span: Span) {
  @steps.insert(at, step)
  @spans.insert(at, span)
}

pub fn steps_in(source: Str) -> List<Step> {
  with_marks_and_readings(cut_at_tags(closing.with_comments_closed(source))).steps
}

pub fn with_marks_and_readings(take cutting: Cutting) -> Cutting {
  quote_marks.with_marks(readings.lift_out(cutting))
}

// If it's strict, then as in a browser, a link goes on past the sealed or hidden thing that it was
// left open in, and hidden formatting goes on past its paragraph.
pub fn cut_at_tags(source: Str, shows_newlines: Bool = false, is_strict: Bool = false) -> Cutting {
  var steps = List<Step>(), sheet = StyleSheet(), tokens = html.tokenizer(source)
  var hidden = Hiding(), spans = List<Span>(), comments = List<Span>()
  var hidden_formatting = List<Text>()
  if shows_newlines {
    steps.push(:shown_newlines)
    spans.push(Span.empty_at(0))
    hidden.enter("div")
  }

  loop {
    start = tokens.position
    token = tokens.next() else break
    if is_strict {
      follow_hidden_formatting(edit hidden_formatting, token, sheet)
    }

    if hidden.hides(token, sheet) or not hidden_formatting.is_empty() {
      if is_strict and token is :start(tag) and tag.name == "a" { steps.push(:start(tag)) }
      if is_strict and token is :end("a") { steps.push(:end("a")) }
      spans.grow_to(steps.size, Span { from: start, to: tokens.position })
      continue
    }

    match token {
      :start(tag) => if embeds.kind_of(tag.name) is some(kind) {
        // One that was left open would swallow whatever is exported after it.
        ending = "</{tag.name}>".repeat(embeds.skip_element(edit tokens, tag))
        hidden.leave(tag.name)
        element = closing.with_links_closed(source[start..tokens.position] + ending)
        steps.push(:embed(embeds.read(kind, tag, element, sheet)))
        if is_strict
            and tag.name != "svg"
            and closing.leaves_link_open(source[start..tokens.position]) {
          steps.push(:start(Tag { name: "a", attributes: [("href", "")] }))
        }
      } else if tag.name == "a"
          and bare_links.take_link(edit tokens, source, start, tag, sheet, just_ended(steps))
            is some(link) {
        // Like any <a>, it ends the link before it.
        hidden.leave("a")
        steps.extend([
          :start(Tag { name: "a" }),
          :end("a"),
          :embed(embeds.read(:bare_link, tag, link, sheet)),
        ])
      } else {
        steps.push(:start(tag))
      }
      :end(name) => steps.push(:end(name))
      :text(css) if steps.last() is some(:start(tag)) and tag.name == "style" => {
        sheet.add(css)
        steps.push(:css(css))
      }
      :text(text) => steps.push(:text(text))
      :comment(_) => {
        comment = source[start..tokens.position]
        if embeds.is_more(comment) {
          steps.push(:embed(Embed { kind: :more, description: "", source: comment }))
        } else {
          comments.push(Span { from: start, to: tokens.position })
        }
      }
    }

    spans.grow_to(steps.size, Span { from: start, to: tokens.position })
  }

  Cutting { steps, spans, comments }
}

fn follow_hidden_formatting(edit open: List<Text>, token: Token, sheet: StyleSheet) {
  match token {
    :start(tag) if is_formatting_tag(tag.name) => {
      if tag.name == "a" { open.retain(it => it != "a") }
      if is_unseen(tag, sheet) { open.push(tag.name) }
    }
    :end(name) => if open.find_last_where(it => it == name) is some(at) { open.remove(at) }
    else => {}
  }
}

// The destination of the link that the last step ended, if that had words.
fn just_ended(steps: [Step]) -> Text? {
  if steps.last() is not some(:end("a")) { return none }
  at = try steps.find_last_where(it => it is :start(tag) and tag.name == "a")
  :start(link) = steps[at] else return none
  if not steps[at..].any(it => it is :text(text) and not is_all_space(text)) { return none }
  try link.get("href")
}

// How many items a list has, given the steps after its start tag.
pub fn count_items(inside: [Step]) -> Int {
  var count = 0, depth = 0
  for step in inside {
    match step {
      :start(tag) if tag.name == "li" and depth == 0 => count += 1
      :start(tag) if tag.name is "ul" | "ol" => depth += 1
      :end("ul" | "ol") => if depth == 0 { break } else { depth -= 1 }
      else => {}
    }
  }

  count
}

// Whether an item's first words or picture are in a heading, given the steps after its start tag.
pub fn starts_with_heading(inside: [Step]) -> Bool {
  var is_in_heading = false
  for step in inside {
    match step {
      :start(tag) if tag.name is "li" | "ul" | "ol" | "blockquote" => return false
      :end("li" | "ul" | "ol") => return false
      :start(tag) if is_heading_tag(tag.name) => is_in_heading = true
      :end(name) if is_heading_tag(name) => is_in_heading = false
      else => if step.is_shown() { return is_in_heading }
    }
  }

  false
}
