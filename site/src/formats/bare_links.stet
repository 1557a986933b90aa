// Finds the links that have no words to carry them, such as an icon that CSS draws. They're sealed.
import html { Tag, Tokenizer }
import html/appearance { StyleSheet }
import ./context { is_block_tag, is_empty_element, is_unseen }
import ./embeds { label_of, skip_element }
import ./hiding { Hiding }
import ../rules/characters { is_all_space }

// If `tag`, at `start` in `source`, has just opened a bare link, moves past that link and gives its
// HTML. `joined_to` is the destination of any worded link that ends just where this one begins.
pub fn take_link(
  edit tokens: Tokenizer,
  source: Str,
  start: Int,
  tag: Tag,
  sheet: StyleSheet,
  joined_to: Str?,
) -> Text? {
  destination = try tag.get("href")
  ending = try ending_if_bare(tokens, source, tag, sheet)
  var ahead = copy tokens
  lacking = skip_link(edit ahead, ending)
  link = source[start..ahead.position] + lacking

  // A word processor can cut one link into several, one of which is just a space.
  var after = copy ahead
  is_piece = joined_to == destination
    or after.next() is some(:start(next))
      and next.name == "a"
      and next.get("href") == destination
      and not is_unseen(next, sheet)
  if is_piece and label_of(tag).is_empty() and is_just_a_space(link) { return none }
  tokens = ahead
  link
}

type Ending = by_end_tag | left_open

// A picture carries its link, unless it has no description and the link has a label.
fn ending_if_bare(tokens: Tokenizer, source: Str, link: Tag, sheet: StyleSheet) -> Ending? {
  var ahead = copy tokens, hidden = Hiding()
  loop {
    start = ahead.position
    token = ahead.next() else return :left_open
    if token is :end("a") { return :by_end_tag }
    if token is :start(tag) and tag.name == "a" { return :left_open }
    if hidden.hides(token, sheet) { continue }
    if token is :text(text) and not is_all_space(text) { return none }
    :start(tag) = token else continue
    kind = embeds.kind_of(tag.name)
    if kind is none and tag.name != "style" { continue }
    _ = skip_element(edit ahead, tag)
    hidden.leave(tag.name)
    if kind is some(sealed) {
      if sealed != :picture or label_of(link).is_empty() { return none }
      if not embeds.read(sealed, tag, source[start..ahead.position], sheet).description.is_empty() {
        return none
      }
    }
  }
}

// Moves past all that's in a link, and gives the end tags that it lacks. None that belongs to an
// element round the link is taken along.
fn skip_link(edit tokens: Tokenizer, ending: Ending) -> Text {
  var open: List<Text> = ["a"]
  while not open.is_empty() {
    var ahead = copy tokens
    match ahead.next() else break {
      :start(tag) => {
        if tag.name == "a" and not tag.foreign or ending == :left_open and is_block_tag(tag.name) {
          break
        }

        if not is_empty_element(tag) { open.push(tag.name) }
      }
      :end(name) => {
        at = open.find_last_where(it => it == name) else break
        if at == 0 and open.size > 1 { break }
        open.truncate(at)
      }
      else => {}
    }

    tokens = ahead
  }

  open.reversed().map(name => "</{name}>").join("")
}

fn is_just_a_space(link: Str) -> Bool {
  tokens = html.tokens(link)
  tokens.any(it => it is :text(_))
    and not any at in 1..tokens.size { tokens[at - 1] is :start(_) and tokens[at] is :end(_) }
}
