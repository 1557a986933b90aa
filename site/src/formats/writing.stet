// Writes blocks as the HTML that the author takes back to her blog. It's plain Text and not Html,
// which would rewrite any destination that it didn't recognize. The page never draws it.
import ../rules/counting { Counting }
import ../rules/outline
import ../rules/post {
  Attribute, Block, Letter, Link, Post, Run, Style, runs_of, written_after, written_before,
}
import ../rules/ruby { Ruby }
import ../rules/structure { Item, Part, are_all, held_by, held_by_list, is_one_list, suits }
import ./embeds
import ./expected { as_written, line_for, lines_for, page_for, signs_in, signs_of_run }
import ./markup { Markup, escaped, is_name }
import ./shown { Page, Role, ShownLine, element_of }

// Each block's heading level, which is passed down only for the claims.
type Levels = ProofOnly<List<Int>>

// The author's attributes for one line, and for the list or quotation that holds it.
pub data OwnAttributes { line: List<Attribute> = [], holder: List<Attribute>? = none }

pub fn to_html(blocks: [Block]) -> Text {
  // A browser shows each written block once, in order, and nothing else. Each has all its words,
  // links and pictures, and its kind, level or number. Nothing is left open at the end.
  claim any html: Markup {
    html.text == result
      and html.is_clean
      and html.page() == page_for(blocks, outline.levels(blocks))
  }

  var out = Markup()
  write_all(edit out, blocks, [])
  out.text
}

// Writes some lines for a place in the author's own HTML, where the language is `lang`.
pub fn to_piece(blocks: [Block], kept: [OwnAttributes], lang: Str) -> Text {
  claim any html: Markup {
    html.text == result and html.page() == page_for(blocks, outline.levels(blocks))
  }

  var out = Markup.keeping(lang)
  write_all(edit out, blocks, kept)
  out.text
}

// The same for a heading, whose level comes from the whole post.
pub fn to_heading(block: Block, level: Int, kept: [Attribute], lang: Str) -> Text {
  require 1 <= level <= 6 and not block.is_blank()
  claim any html: Markup {
    html.text == result
      and html.page()
        == Page { lines: [ShownLine { role: :heading(level), signs: signs_in(block.letters) }] }
  }

  var out = Markup.keeping(lang)
  write_heading(edit out, block, block.anchors, level, kept)
  out.text
}

// The same for the lines of a paragraph that needs no element round it.
pub fn to_bare_lines(blocks: [Block], lang: Str) -> Text {
  require not blocks.is_empty() and blocks.all(it => it.kind == :paragraph and not it.is_blank())
  claim any html: Markup {
    html.text == result
      and html.page().ending_line()
        == Page { lines: lines_for(blocks, [], range_list(0, blocks.size)) }
  }

  var out = Markup.keeping(lang)
  write_lines(edit out, blocks, proof_only([]), List.filled_by(blocks.size, at => at))
  out.text
}

fn write_all(edit out: Markup, blocks: [Block], kept: [OwnAttributes]) {
  proved require out.page() == Page {}
  claim out.page() == page_for(blocks, outline.levels(blocks))

  levels: Levels = proof_only(outline.levels(blocks))
  parts = structure.parts_of(blocks)
  for at, part in parts {
    invariant out.page()
      == Page { lines: lines_for(blocks, levels, parts[..at].flat_map(it => held_by(it))) }

    write_more_above(edit out, blocks, part.blocks()[0], 0)
    if not out.text.is_empty() { out.new_line() }
    write_part(edit out, blocks, kept, levels, part)
  }

  write_more_above(edit out, blocks, blocks.size, 0)
}

// Some words from one line keep the spaces at their ends, which HTML would otherwise drop.
pub fn to_fragment(blocks: [Block]) -> Text {
  claim if blocks is [only] {
    any html: Markup {
      html.text == result and html.page() == Page { line: signs_in(only.letters) }
    }
  }

  [line] = blocks else return to_html(blocks)
  var out = Markup()
  out.open_with("span", "style", "white-space: pre-wrap")
  var link: Link? = none
  write_letters(edit out, edit link, line.letters)
  follow_link(edit out, edit link, none)
  out.close("span")
  out.text
}

// The title is plain text, so `readings` has what's above each of its letters.
pub fn to_document(post: Post, readings: [Ruby?] = []) -> Text {
  claim result.ends_with("\n{to_html(post.blocks)}\n")

  title = escaped(post.title)
  heading: Text = if post.title.is_blank() {
    ""
  } else {
    "<h1>{title_html(post.title, readings)}</h1>\n"
  }

  "<!doctype html>\n<meta charset=\"utf-8\">\n<title>{title}</title>\n{heading}{to_html(post.blocks)}\n"
}

fn title_html(title: Str, readings: [Ruby?]) -> Text {
  var letters = Run { text: title }.letters(), out = Markup(), link: Link? = none
  for at, reading in readings { letters[at].ruby = reading }
  write_letters(edit out, edit link, letters)
  out.text
}

fn write_part(
  edit out: Markup,
  blocks: [Block],
  kept: [OwnAttributes],
  levels: Levels,
  part: Part,
) {
  proved require suits(part, blocks, levels)
  proved require out.page().is_between_lines() and out.page().role() == :paragraph
  claim out.page() == (old out).page().with_lines(lines_for(blocks, levels, held_by(part)))

  match part {
    :paragraph(lines) => write_paragraph(edit out, blocks, kept, levels, lines)
    :heading(block, level) => write_heading(
      edit out,
      blocks[block],
      anchors_at(blocks, block),
      level,
      line_attributes(kept, [block]),
    )
    :quotation(paragraphs) => write_quotation(edit out, blocks, kept, levels, paragraphs)
    :list(items) => write_list(edit out, blocks, kept, levels, items, 0)
  }
}

// Lines that share an element give it the attributes of the first that has any.
fn line_attributes(kept: [OwnAttributes], lines: [Int]) -> List<Attribute> {
  lines.filter_map(line => kept.get(line)?.line).first_where(it => not it.is_empty()) else []
}

fn holder_attributes(kept: [OwnAttributes], lines: [Int]) -> List<Attribute> {
  lines.filter_map(line => kept.get(line)?.holder).first() else []
}

fn write_heading(edit out: Markup, block: Block, anchors: [Text], level: Int, kept: [Attribute]) {
  proved require out.page().is_between_lines() and 1 <= level <= 6 and not block.is_blank()
  claim out.page() == (old out).page()
    .with_lines([ShownLine { role: :heading(level), signs: signs_in(block.letters) }])

  tag = "h{level}"
  out.open(tag, kept: kept)
  write_line(edit out, block, anchors)
  out.close(tag)
}

fn write_quotation(
  edit out: Markup,
  blocks: [Block],
  kept: [OwnAttributes],
  levels: Levels,
  paragraphs: [List<Int>],
) {
  proved require out.page().is_between_lines()
    and every lines in paragraphs { are_all(lines, blocks, :quote) }
  claim out.page()
    == (old out).page().with_lines(lines_for(blocks, levels, paragraphs.flat_map(it => it)))

  out.open("blockquote", kept: holder_attributes(kept, paragraphs.flatten()))
  spec inside = out.page()
  for at, lines in paragraphs {
    invariant out.page()
      == inside.with_lines(lines_for(blocks, levels, paragraphs[..at].flat_map(it => it)))

    if at > 0 { write_more_above(edit out, blocks, lines[0], 2) }
    out.new_line(margin: 2)
    write_paragraph(edit out, blocks, kept, levels, lines)
  }

  out.new_line()
  out.close("blockquote")
}

fn write_paragraph(
  edit out: Markup,
  blocks: [Block],
  kept: [OwnAttributes],
  levels: Levels,
  lines: [Int],
) {
  proved require out.page().is_between_lines()
  proved require out.page().role() == :paragraph and are_all(lines, blocks, :paragraph)
    or out.page().role() == :quote and are_all(lines, blocks, :quote)
  claim out.page() == (old out).page().with_lines(lines_for(blocks, levels, lines))

  tag = if is_prose(blocks, lines) { "p" } else { "div" }
  indent = blocks[lines[0]].indent
  own = line_attributes(kept, lines)
  if tag == "p" and indent > 0 {
    alignment = own.filter(it => it.name == "style").map(it => "; {it.value}").join("")
    out.open_with(
      tag,
      "style",
      "margin-left: {indent * 2}em{alignment}",
      kept: own.filter(it => it.name != "style"),
    )
  } else {
    out.open(tag, kept: own)
  }

  write_lines(edit out, blocks, levels, lines)
  out.close(tag)
}

// A link with a line break in it stays one link.
fn write_lines(edit out: Markup, blocks: [Block], levels: Levels, lines: [Int]) {
  proved require out.page().is_between_lines()
  proved require out.page().role() == :paragraph and are_all(lines, blocks, :paragraph)
    or out.page().role() == :quote and are_all(lines, blocks, :quote)
  claim out.page().ending_line() == (old out).page().with_lines(lines_for(blocks, levels, lines))

  var link: Link? = none
  for at, line in lines {
    invariant out.page().ending_line()
      == (old out).page()
        .with_lines(lines_for(blocks, levels, lines[..at]))
        .in_link(link?.destination)
    invariant at > 0 or out.page().is_between_lines()

    if link != blocks[line].letters[0].link { follow_link(edit out, edit link, none) }
    if at > 0 { out.open("br") }
    write_anchors(edit out, anchors_at(blocks, line))
    write_letters(edit out, edit link, blocks[line].letters)
    prove signs_in(blocks[line].letters).size > 0
  }

  follow_link(edit out, edit link, none)
}

// HTML doesn't allow a table or the like inside a <p>, and a player by itself is no paragraph.
pub fn is_prose(blocks: [Block], lines: [Int]) -> Bool {
  lines.any(line => blocks[line].letters.any(it => not it.is_space() and it.embed?.kind != :media))
    and not lines.any(
      line => blocks[line].letters.any(
        it => it.embed is some(embed) and embeds.ends_paragraph(embed)
      )
    )
}

fn write_list(
  edit out: Markup,
  blocks: [Block],
  kept: [OwnAttributes],
  levels: Levels,
  items: [Item],
  margin: Int,
) {
  proved require out.page().link is none and is_one_list(items, blocks)
  claim out.page()
    == (old out).page().ending_line().with_lines(lines_for(blocks, levels, held_by_list(items)))

  kind = blocks[items[0].block].kind
  tag = if kind == :bullet { "ul" } else { "ol" }
  own = holder_attributes(kept, items.map(it => it.block))
  if kind is :numbered(start, counting) {
    open_numbered_list(edit out, start, counting, own)
  } else {
    out.open(tag, kept: own)
  }

  spec outside = (old out).page().ending_line()
  for at, item in items {
    spec latest = if kind is :numbered(first, counting) {
      Role.numbered(if counting.is_reversed { first - at + 1 } else { first + at - 1 }, counting)
    } else {
      Role.bullet
    }

    invariant out.page() == Page {
      ..outside.with_lines(lines_for(blocks, levels, held_by_list(items[..at]))),
      open: outside.open + [latest],
    }

    if at > 0 or margin > 0 { write_more_above(edit out, blocks, item.block, margin + 2) }
    write_item(edit out, blocks, kept, levels, item, margin + 2)
  }

  out.new_line(margin: margin)
  out.close(tag)
}

fn open_numbered_list(edit out: Markup, start: Int, counting: Counting, kept: [Attribute]) {
  spec before_first = if counting.is_reversed { start + 1 } else { start - 1 }
  claim out.page() == Page {
    ..(old out).page().ending_line(),
    open: (old out).page().open + [Role.numbered(before_first, counting)],
  }

  numerals = counting.numerals
  if start != 1 or counting.is_reversed {
    lettering: Text = if numerals == :digits { "" } else { " type=\"{numerals.attribute}\"" }
    direction = if counting.is_reversed { " reversed" } else { "" }
    out.open_with("ol", "start", "{start}", more: "{lettering}{direction}", kept: kept)
  } else if numerals != :digits {
    out.open_with("ol", "type", numerals.attribute, kept: kept)
  } else {
    out.open("ol", kept: kept)
  }
}

fn write_item(
  edit out: Markup,
  blocks: [Block],
  kept: [OwnAttributes],
  levels: Levels,
  item: Item,
  margin: Int,
) {
  spec inside = (old out).page().ending_line().at_next_item()
  proved require inside.link is none and inside.role() == line_for(blocks, levels, item.block).role
  proved require blocks.get(item.block)?.is_blank() == false
  proved require every inner in item.sublists { is_one_list(inner, blocks) }
  claim out.page() == inside.with_lines(
    lines_for(blocks, levels, [item.block] + item.sublists.flat_map(it => held_by_list(it)))
  )

  out.new_line(margin: margin)
  out.open("li", kept: line_attributes(kept, [item.block]))
  write_line(edit out, blocks[item.block], anchors_at(blocks, item.block))
  for at, inner in item.sublists {
    invariant out.page().ending_line() == inside.with_lines(
      lines_for(blocks, levels, [item.block] + item.sublists[..at].flat_map(it => held_by_list(it)))
    )

    out.new_line(margin: margin + 2)
    write_list(edit out, blocks, kept, levels, inner, margin + 2)
  }

  if not item.sublists.is_empty() { out.new_line(margin: margin) }
  out.close("li")
}

// A "more" mark on a line of its own goes between the elements, so that it ends no list or
// quotation.
fn write_more_above(edit out: Markup, blocks: [Block], index: Int, margin: Int) {
  proved require out.page().is_between_lines()
  claim out.page() == (old out).page()

  for block in blocks[(written_before(blocks, index) else -1) + 1..index] {
    for letter in block.letters {
      if letter.embed is some(embed) and embed.kind == :more {
        if not out.text.is_empty() { out.new_line(margin: margin) }
        out.add_comment(embed)
      }
    }
  }
}

// A blank line isn't written, so its anchors go to the next line that is, or else the last.
fn anchors_at(blocks: [Block], index: Int) -> List<Text> {
  from = (written_before(blocks, index) else -1) + 1
  to = if written_after(blocks, index) is none { blocks.size } else { index + 1 }
  blocks[from..to].flat_map(block => block.anchors)
}

fn write_line(edit out: Markup, block: Block, anchors: [Text]) {
  proved require out.page().is_between_lines() and not block.is_blank()
  claim out.page() == (old out).page().showing(signs_in(block.letters))
  claim out.page().line.size > 0

  var link: Link? = none
  write_anchors(edit out, anchors)
  write_letters(edit out, edit link, block.letters)
  follow_link(edit out, edit link, none)
}

fn write_anchors(edit out: Markup, anchors: [Text]) {
  claim out.page() == (old out).page()

  for anchor in anchors {
    out.open_with("span", "id", anchor)
    out.close("span")
  }
}

// `link` is the one whose <a> is open, and this leaves just `next` open. A link stays one, however
// many styles are in it.
fn follow_link(edit out: Markup, edit link: Link?, next: read Link?) {
  proved require out.page().link == as_written(link)
  claim out.page() == (old out).page().in_link(next?.destination) and link == next

  if link == next { return }
  if link is not none { out.close("a") }
  if next is some(opened) {
    out.open_with("a", "href", opened.destination, kept: opened.attributes)
  }

  link = next
}

// The last link is left open, since it may go on in the next line.
fn write_letters(edit out: Markup, edit link: Link?, letters: [Letter]) {
  proved require not out.page().has_gap and out.page().link == as_written(link)
  claim out.page() == (old out).page().showing(signs_in(letters)).in_link(link?.destination)

  is_clean = out.is_clean
  var done = 0
  while done < letters.size {
    invariant out.page()
      == (old out).page().showing(signs_in(letters[..done])).in_link(link?.destination)

    end = ruby.stretch_end(letters, done)
    stretch = letters[done..end].map(it => Letter {
      ..it,
      lang: if is_clean { none } else { it.lang },
      is_from_q: false,
      ruby: none,
    })

    prove signs_in(stretch) == signs_in(letters[done..end])
    if ruby.reading_on(letters[done]) is some(reading) {
      write_ruby(edit out, edit link, stretch, reading)
    } else {
      write_runs(edit out, edit link, stretch)
    }

    done = end
  }
}

// A link goes round a word and its reading, unless it has only a part of the word.
fn write_ruby(edit out: Markup, edit link: Link?, word: [Letter], reading: Str) {
  proved require not out.page().has_gap and out.page().link == as_written(link)
  claim out.page() == (old out).page().showing(signs_in(word)).in_link(link?.destination)

  is_in_link = word.all(it => it.shares_link(word[0]))
  follow_link(edit out, edit link, if is_in_link { word.first()?.link } else { none })
  out.open("ruby")
  write_runs(edit out, edit link, word)
  if not is_in_link { follow_link(edit out, edit link, none) }
  out.add_reading(reading)
  out.close("ruby")
}

fn write_runs(edit out: Markup, edit link: Link?, letters: [Letter]) {
  proved require not out.page().has_gap and out.page().link == as_written(link)
  claim out.page() == (old out).page().showing(signs_in(letters)).in_link(link?.destination)

  runs = runs_of(letters)
  for at, run in runs {
    invariant out.page()
      == (old out).page()
        .showing(signs_in(runs[..at].flat_map(it => it.spelled_out())))
        .in_link(link?.destination)

    follow_link(edit out, edit link, run.link)
    lang = run.lang else out.lang()
    is_foreign = lang != out.lang() and run.embed is none
    if is_foreign {
      out.open("span", kept: [Attribute { name: "lang", value: lang }])
    }

    write_run(edit out, run)
    if is_foreign { out.close("span") }
  }
}

fn write_run(edit out: Markup, run: Run) {
  proved require not out.page().has_gap and out.page().link == as_written(run.link)
  proved require run.embed is none or run.spelled_out().size == 1
  claim out.page() == (old out).page().showing(signs_in(run.spelled_out()))

  if run.embed is some(embed) { return out.add_embed(embed) }
  proof signs_of_run(run)
  (size, tags) = (run.style.size, tags_for(run.style))
  if size != :normal { out.open_with("span", "style", "font-size: {size.percent}%") }
  for tag in reverse tags {
    invariant out.page() == (old out).page()

    out.open(tag)
  }

  out.add_words(run.text)
  for tag in tags { out.close(tag) }

  if size != :normal { out.close("span") }
}

pub fn tags_for(style: Style) -> List<Text> {
  claim every tag in result { is_name(tag) and element_of(tag) == :look }

  tags = [
    ("code", style.is_code),
    ("sup", style.position == :raised),
    ("sub", style.position == :lowered),
    ("s", style.is_struck),
    ("u", style.is_underlined),
    ("em", style.is_italic),
    ("strong", style.is_bold),
  ]
  tags.filter(it => it.1).map(it => "{it.0}")
}
