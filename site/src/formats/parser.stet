// Builds blocks from the steps that some HTML was cut into, much as a browser would.
import html { Tag }
import html/appearance { StyleSheet }
import ./content {
  Content, blank_keeps_marks, content_for, content_in, content_of, given_by, given_in, link_after,
  unless_space,
}
import ./context {
  Context, anchor_of, ends, is_block_tag, is_empty_element, is_heading_tag, number_in, numerals_of,
}
import ./font_size
import ./newlines { Break, Newlines }
import ./numbered_headings { Label, is_from_item, is_labeled, with_label }
import ../rules/characters { is_all_space, is_space }
import ../rules/counting { Counting }
import ../rules/post { Block, Embed, Kind, Letter, Link, Style, embed_char, max_indent, only_more }
import ../rules/ruby { Ruby }
import ./steps { Step, count_items, starts_with_heading }

// Every character and picture is kept, in order, with the destination of the <a> that it's in.
// Only a heading gains anything, and that's the label of an <li> which starts with a heading.
pub spec fn is_parse_of(steps: [Step], blocks: [Block]) -> Bool {
  any parser: Parser {
    content_in(parser.blocks) == given_by(steps)
      and blocks.size == parser.blocks.size
      and every at, block in parser.blocks {
        blocks[at] == block
          or parser.labels.get(at) is some(label)
            and is_from_item(label, steps)
            and is_labeled(block, label, blocks[at])
      }
  }
}

// `gained` has how many letters of each block are its label.
pub data Parsed { blocks: List<Block>, gained: List<Int>, body_pixels: F64 }

// Sizes only mean something beside the body's, so the first pass is just to measure that.
pub fn from_steps(steps: [Step], newlines: Newlines) -> Parsed {
  claim is_parse_of(steps, result.blocks)

  body_pixels = parse_all(steps, font_size.usual_pixels, newlines).commonest_pixels()
  parser = parse_all(steps, body_pixels, newlines)
  var blocks = List<Block>()
  for index, block in parser.blocks {
    invariant blocks.size == index and every at in 0..index {
      blocks[at] == parser.blocks[at]
        or parser.labels.get(at) is some(label) and is_labeled(parser.blocks[at], label, blocks[at])
    }

    blocks.push(with_label(block, parser.labels.get(index)))
  }

  gained =
    List.filled_by(blocks.size, at => blocks[at].letters.size - parser.blocks[at].letters.size)
  Parsed { blocks, gained, body_pixels: parser.body_pixels }
}

type Parser {
  body_pixels: F64,
  newlines: Newlines,
  sheet: StyleSheet = StyleSheet(),
  open: List<Context> = [],
  // The names of the blocks that are open. Unlike their contexts, they outlast a stray </b>.
  open_blocks: List<Text> = [],
  breaks_since_words: List<Break> = [],
  // As in a browser, a link outlasts the elements that it began in.
  link: Link? = none,
  // A word processor can cut a space out of a link, as an <a> of its own. So only one with words
  // uses up a number.
  next_link_number: Int = 0,
  // What the next letter that isn't a space has above it.
  ruby: Ruby? = none,
  blocks: List<Block> = [],
  line: Block = Block {},
  // A space waits here for the next letter, so that none is left at the end of a line. So does a
  // "more" mark, so that the line is read just as it would be without one.
  waiting: List<Letter> = [],
  // The label of an item that starts with a heading waits for that heading, and then goes by its
  // index.
  label: Label? = none,
  labels: Map<Int, Label> = Map(),
  letters_by_tenth_pixel: Map<Int, Int> = Map(),
}
  claim every it in @waiting { it.is_space() and it.embed is none or it.is_more() }

spec fn Parser.content(self) -> [Content] {
  content_in(@blocks) + content_of(@line.letters) + content_of(@waiting)
}

spec fn Parser.has_added(self, before: Parser, added: [Content]) -> Bool {
  @content() == before.content() + added and @link == before.link and @has_no_new_label(before)
}

spec fn Parser.has_label(self, label: Label) -> Bool {
  @label == label or any _, placed in @labels { placed == label }
}

spec fn Parser.has_no_new_label(self, before: Parser) -> Bool {
  every label: Label { not @has_label(label) or before.has_label(label) }
}

fn parse_all(steps: [Step], body_pixels: F64, newlines: Newlines) -> Parser {
  claim content_in(result.blocks) == given_by(steps)
  claim every _, label in result.labels { is_from_item(label, steps) }

  var parser = Parser { body_pixels, newlines }
  for at, step in steps {
    invariant parser.content() == given_by(steps[..at])
      and parser.link?.destination == link_after(steps[..at])
    invariant every label: Label { not parser.has_label(label) or is_from_item(label, steps) }

    match step {
      :start(tag) => parser.open_element(tag, at, steps[at + 1..])
      :end(name) => parser.close_element(name)
      :text(text) => parser.add_text(text)
      :embed(embed) => parser.add_embed(embed)
      :quote_mark(char) => parser.add_quote_mark(char)
      :reading(reading) => parser.ruby = if reading.is_empty() {
        none
      } else {
        Ruby { reading, is_first: true }
      }
      :reading_end => parser.ruby = none
      :shown_newlines => parser.open.push(Context { tag: "div", keeps_spaces: true })
      :css(css) => parser.sheet.add(css)
    }
  }

  parser.end_line()
  unplaced = parser.line.anchors.take()
  if edit parser.blocks.last() is some(last) { last.anchors.append(unplaced) }
  parser
}

fn Parser.commonest_pixels(self) -> F64 {
  sizes = @letters_by_tenth_pixel.keys()
  tenths = sizes.max_by(size => @letters_by_tenth_pixel[size]) else return font_size.usual_pixels

  // Anything outside this range is a pasted heading or footnote, and not a body.
  if 120 <= tenths <= 220 { F64(tenths) / 10.0 } else { font_size.usual_pixels }
}

fn Parser.here(self) -> Context { @open.last() else Context {} }

// The context of the next letter. An item whose heading was cut short before it is still an item.
fn Parser.for_letter(self) -> Context {
  here = @here()
  if here.kind == :paragraph and @label is some(label) {
    return Context {
      ..here,
      kind: :numbered(label.number, label.counting),
      indent: here.list_depth - 1,
    }
  }

  here
}

fn Parser.open_element(edit self, tag: Tag, step: Int, rest: [Step]) {
  claim @content() == (old self).content()
  claim if tag.name == "a" { @link?.destination == tag.get("href") } else { @link == old @link }

  // Only an <li> brings a label, and that has the number which its list has just counted.
  claim every label: Label {
    if @has_label(label) and not (old self).has_label(label) {
      tag.name == "li" and label.step == step and starts_with_heading(rest) and any list in @open {
        list.tag is "ul" | "ol" and list.next_number == label.number + label.counting.step()
      }
    }
  }

  // What's inside an <h3> is a heading of rank 3, and an <ol> counts from its start.
  spec is_entered = not is_empty_element(tag)
  claim every level in 1..=6 {
    if is_entered and tag.name == "h{level}" { @open.last()?.kind == :heading(level) }
  }

  claim if is_entered and tag.name == "ol" and tag.get("reversed") is none {
    @open.last() is some(list)
      and list.numerals is not none
      and not list.counts_down
      and list.next_number == (number_in(tag, "start") else 1)
  }

  if tag.name == "a" { @link = context.link_of(tag, number: @next_link_number) }
  if tag.name == "br" { return @break_line(:plain) }
  if is_empty_element(tag) { return }
  if is_block_tag(tag.name) {
    // HTML lets these end tags be left out.
    @close_element("p")
    if tag.name == "li" and @here().tag == "li" { @close_element("li") }
    if is_heading_tag(tag.name) and is_heading_tag(@here().tag) { @close_element(tag.name) }
    @cross_edge_of(tag.name)
    @open_blocks.push(tag.name)
  }

  var inner = @here().inside(tag, @sheet, @body_pixels)
  if tag.name == "ul" {
    (inner.next_number, inner.counts_down, inner.numerals) = (1, false, numerals_of(tag, @sheet))
  }

  if tag.name == "ol" {
    inner.numerals = numerals_of(tag, @sheet) else :digits
    inner.counts_down = tag.get("reversed") is not none
    inner.next_number = number_in(tag, "start")
      else if inner.counts_down { count_items(rest) } else { 1 }
  }

  if tag.name == "li" {
    (inner.kind, inner.indent) = (@next_item(tag), inner.list_depth - 1)
    if inner.kind is :numbered(number, counting) and starts_with_heading(rest) {
      @label = Label { number, counting, step }
      (inner.kind, inner.indent) = (:paragraph, 0)
    }
  }

  if anchor_of(tag) is some(anchor) { @line.anchors.push(anchor) }
  @open.push(inner)
}

fn Parser.next_item(edit self, tag: Tag) -> Kind {
  // An item has its own value, or else its list's next number, and the list counts on from that.
  spec innermost = (old @open).find_last_where(it => it.tag is "ul" | "ol")
  claim if innermost is some(at) {
    list = (old @open)[at]
    given = number_in(tag, "value") else list.next_number
    numerals = numerals_of(tag, old @sheet) else list.numerals
    is_numbered = numerals is not none and (list.tag == "ol" or numerals != :digits)
    @open.get(at)?.next_number is some(after)
      and after == given + (if list.counts_down { -1 } else { 1 })
      and if result is :numbered(number, counting) {
        is_numbered
          and number == given
          and counting.numerals == numerals
          and counting.is_reversed == list.counts_down
      } else {
        result == :bullet and not is_numbered
      }
  } else {
    result == :bullet
  }

  at = @open.find_last_where(it => it.tag is "ul" | "ol") else return :bullet
  edit list = @open[at]
  number = number_in(tag, "value") else list.next_number
  list.next_number = if list.counts_down { number - 1 } else { number + 1 }
  numerals = numerals_of(tag, @sheet) else list.numerals else return :bullet

  // A <ul> has bullets, unless it's given letters or Roman numerals.
  if list.tag == "ul" and numerals == :digits { return :bullet }
  :numbered(number, Counting { numerals, is_reversed: list.counts_down })
}

fn Parser.close_element(edit self, name: Str) {
  claim @content() == (old self).content()
  claim if name == "a" { @link is none } else { @link == old @link }
  claim @has_no_new_label(old self)

  if is_block_tag(name) { @cross_edge_of(name) }
  if name == "a" { @link = none }
  if @open.find_last_where(it => ends(name, it.tag)) is some(at) { @open.truncate(at) }
  @leave_block(name)
  if @label is not none and @line.letters.is_empty() and not @open.any(it => it.tag == "li") {
    @label = none
  }
}

fn Parser.leave_block(edit self, name: Str) {
  if @open_blocks.find_last_where(it => ends(name, it)) is some(at) { @open_blocks.truncate(at) }
}

fn Parser.add_text(edit self, text: Str) {
  claim @has_added(old self, given_in(text.chars.remaining(), @link?.destination))

  here = if is_all_space(text) { @here() } else { @for_letter() }
  style = @style_in(here)

  // Wherever a newline is a break, the spaces are kept too.
  newline = @newlines.break_at(@open_blocks.is_empty(), here.keeps_spaces)
  chars = text.char_list()
  for at, char in chars {
    invariant @has_added(old self, given_in(chars[..at], @link?.destination))

    letter = Letter { ..@letter(char, here), style }
    if char is '\n' | '\r' and newline is some(by) {
      @break_line(by)
    } else if newline is not none or char is not ' ' | '\t' | '\n' | '\r' {
      @add_letter(letter, here)
    } else if not @line.letters.is_empty() and not @waiting.any(it => it.is_space()) {
      @waiting.push(Letter { ..letter, char: ' ' })
    }
  }

  if here.kind is not :heading(_) {
    tenths = (here.pixels * 10.0).to_int_clamped(0, 10_000)
    @letters_by_tenth_pixel.get_or_insert(tenths, 0) += text.trim().size
  }
}

fn Parser.add_quote_mark(edit self, char: Char) {
  claim @has_added(old self, unless_space(Content { char, link: @link?.destination }))

  here = @for_letter()
  @add_letter(Letter { ..@letter(char, here), style: @style_in(here), is_from_q: true }, here)
}

// A link is underlined by nature, so that isn't the author's.
fn Parser.style_in(self, here: Context) -> Style {
  Style { ..here.style, is_underlined: here.style.is_underlined and @link is none }
}

fn Parser.letter(self, char: Char, here: Context) -> Letter {
  Letter {
    char,
    link: @link_for(char),
    lang: here.lang,
    ruby: if @ruby?.is_first == true { none } else { @ruby },
  }
}

// A space that leads where the word before it does is part of that word's link.
fn Parser.link_for(self, char: Char) -> Link? {
  if is_space(char)
      and @line.letters.last() is some(previous)
      and previous.link?.destination == @link?.destination {
    return previous.link
  }

  @link
}

fn Parser.add_letter(edit self, letter: Letter, here: Context) {
  claim @has_added(old self, content_of([letter]))
  claim @line.kind == if (old @line).letters.is_empty() { here.kind } else { old @line.kind }

  if @line.letters.is_empty() {
    (@line.kind, @line.indent) = (here.kind, here.indent.clamp(0, max_indent))
    @line.is_caption = here.is_caption
  }

  if letter.link is some(link) and not letter.is_space() { @next_link_number = link.number + 1 }
  @line.letters.append(@waiting.take())
  if not letter.is_space() and edit @ruby is some(ruby) and ruby.is_first {
    @line.letters.push(Letter { ..letter, ruby: copy ruby })
    ruby.is_first = false
  } else {
    @line.letters.push(letter)
  }
}

fn Parser.add_embed(edit self, embed: Embed) {
  claim @has_added(old self, [content_for(embed_char, @link?.destination, embed)])

  here = @for_letter()
  letter = Letter { ..@letter(embed_char, here), embed }
  if letter.is_more() { return @waiting.push(letter) }
  if embed.kind.has_own_line() { @cross_edge_of("div") }
  @add_letter(letter, here)
  if embed.kind.has_own_line() {
    @cross_edge_of("div")
    @leave_block("p")
  }
}

// An item stays one block however many paragraphs it has, or its list would gain items.
fn Parser.cross_edge_of(edit self, name: Str) {
  claim @has_added(old self, [])

  if @is_inside_item() and name is not "li" | "ul" | "ol" { @add_space() } else { @end_line() }
}

// Two breaks in a row are how many blogs start a new paragraph. A newline beside a <br> only lays
// the HTML out, so those are one.
fn Parser.break_line(edit self, by: Break) {
  claim @has_added(old self, [])

  if @line.kind is :heading(_) or @is_inside_item() { return @add_space() }
  had_words = not @line.is_blank()
  if had_words { @breaks_since_words.clear() }
  is_joined = had_words
    or @line.follows_break and match by {
      :plain => not @breaks_since_words.has(:plain)
      :loose_newline => @breaks_since_words.last() != :loose_newline
    }

  @end_line()
  @line.follows_break = is_joined
  @breaks_since_words.push(by)
}

fn Parser.is_inside_item(self) -> Bool { @line.kind.is_item() and @open.any(it => it.tag == "li") }

fn Parser.add_space(edit self) {
  claim @has_added(old self, [])

  proof blank_keeps_marks(@waiting)
  if not @line.letters.is_empty() { @waiting = only_more(@waiting) + [@letter(' ', @here())] }
}

fn Parser.end_line(edit self) {
  claim @has_added(old self, []) and @line.letters.is_empty() and @waiting.is_empty()
  claim if not (old @line).is_blank() {
    @blocks.size == (old @blocks).size + 1
      and @blocks[..@blocks.size - 1] == old @blocks
      and @blocks.last() is some(added)
      and added == Block { ..old @line, letters: added.letters }
      and added.letters == (old @line).letters + (old @waiting).filter(it => it.is_more())
  }

  proof blank_keeps_marks(@waiting)
  var line = replace(edit @line, Block {})
  line.letters.append(only_more(@waiting.take()))
  if not line.is_blank() { return @add_block(line) }
  @line.anchors = line.anchors
  marks = marks_alone(line)
  if not marks.is_empty() { @blocks.push(Block { letters: marks }) }
}

// On a line of their own, "more" marks are in no link, or they'd be listed as one.
fn marks_alone(line: Block) -> List<Letter> {
  proved require line.is_blank()
  claim content_of(result) == content_of(line.letters)

  proof blank_keeps_marks(line.letters)
  only_more(line.letters).map(it => it.unlinked())
}

fn Parser.add_block(edit self, take block: Block) {
  // Whatever an item has after a nested list is a paragraph, or its number would come twice.
  if block.kind.is_item() {
    for edit outer in @open {
      if outer.kind == block.kind and outer.indent >= block.indent { outer.kind = :paragraph }
    }
  }

  if @label.take() is some(label) { @labels[@blocks.size] = label }
  @blocks.push(block)
}
