// Finds where each element and each run of words is, in the bytes of the author's own HTML.
import html { Tag }
import ../formats/context {
  ends, is_block_tag, is_empty_element, is_formatting_tag, is_heading_tag,
}
import ../formats/steps { Cutting }
import ../rules/characters { is_space }
import ../rules/post { Span }

// `start` and `end` are its tags. If it has no end tag, `end` is empty, and is where it stops.
// A stretch is what's between one block's tag and the next.
pub data Element {
  tag: Tag,
  parent: Int?,
  start: Span,
  end: Span,
  first_stretch: Int,
  last_stretch: Int,
}

// Something sealed, or some text with no tag or newline in it. `count` leaves out its spaces.
pub data Scrap { span: Span, count: Int, parent: Int?, link: Int?, stretch: Int }

pub data Tree { elements: List<Element> = [], scraps: List<Scrap> = [] }

pub fn Element.span(self) -> Span { Span { from: @start.from, to: @end.to } }

pub fn Element.is_closed(self) -> Bool { @end.size() > 0 }

pub fn Element.is_block(self) -> Bool { is_block_tag(@tag.name) }

// An element and all that are round it, from the outermost.
pub fn Tree.path_to(self, innermost: Int?) -> List<Int> {
  var path = List<Int>(), next = innermost
  while next is some(at) {
    path.push(at)
    next = @elements[at].parent
  }

  path.reversed()
}

type Builder {
  tree: Tree = Tree {},
  open: List<Int> = [],
  // Formatting that was cut off by another element's end may still get its own end tag.
  adrift: List<Int> = [],
  link: Int? = none,
  stretch: Int = 0,
}

pub fn tree_of(source: Str, cutting: Cutting) -> Tree {
  var builder = Builder {}
  for at, step in cutting.steps {
    span = cutting.spans[at]
    match step {
      :start(tag) => builder.open_element(tag, span)
      :end(name) => builder.close_element(name, span)
      :text(text) => builder.add_text(text, source, span)
      :embed(embed) => {
        if embed.kind.has_own_line() { builder.end_paragraph(span.from) }
        builder.add_scrap(span, 1)
      }
      :quote_mark(_) => builder.add_scrap(span, 1)
      :reading_end => if edit builder.tree.scraps.last() is some(word) { word.span.to = span.to }
      :shown_newlines => builder.open_element(Tag { name: "div" }, span)
      :css(_) | :reading(_) => {}
    }
  }

  builder.close_element("a", Span.empty_at(source.size))
  builder.cut_off(0, source.size)
  builder.tree
}

fn Builder.name_at(self, element: Int) -> Str { @tree.elements[element].tag.name }

fn Builder.open_element(edit self, tag: Tag, span: Span) {
  if is_empty_element(tag) { return }
  before = Span.empty_at(span.from)
  if tag.name == "a" { @close_element("a", before) }
  if is_block_tag(tag.name) {
    @end_paragraph(span.from)
    if @open.last() is some(top)
        and (tag.name == "li" or is_heading_tag(tag.name))
        and ends(tag.name, @name_at(top)) {
      @close_element(tag.name, before)
    }

    @stretch += 1
  }

  index = @tree.elements.size
  @tree.elements.push(Element {
    tag,
    parent: @open.last(),
    start: span,
    end: Span.empty_at(span.to),
    first_stretch: @stretch,
    last_stretch: @stretch,
  })

  @open.push(index)
  if tag.name == "a" { @link = index }
}

fn Builder.end_paragraph(edit self, at: Int) {
  if @open.any(it => @name_at(it) == "p") { @close_element("p", Span.empty_at(at)) }
}

fn Builder.close_element(edit self, name: Str, span: Span) {
  if name == "a" { @link = none }
  if @open.find_last_where(it => ends(name, @name_at(it))) is some(at) {
    // The likes of </b> end the <div>s that are open in them, as they do for Open, but no other
    // block.
    inner = @open[at + 1..].filter(it => @name_at(it) != "div")
    if is_block_tag(name) or not inner.any(it => is_block_tag(@name_at(it))) {
      @cut_off(at + 1, span.from)
    } else {
      for element in @open.split_off(at + 1) {
        if @name_at(element) == "div" {
          @end(element, Span.empty_at(span.from))
        } else {
          @open.push(element)
        }
      }
    }

    @end(@open.remove(at), span)
  } else if @adrift.find_last_where(it => @name_at(it) == name) is some(at) {
    @end(@adrift.remove(at), span)
  }

  if is_block_tag(name) { @stretch += 1 }
}

fn Builder.cut_off(edit self, depth: Int, at: Int) {
  for element in @open.split_off(depth) {
    @end(element, Span.empty_at(at))
    if is_formatting_tag(@name_at(element)) { @adrift.push(element) }
  }
}

fn Builder.end(edit self, element: Int, span: Span) {
  @tree.elements[element].end = span
  @tree.elements[element].last_stretch = @stretch
}

// A newline may end a line, so the text is cut at each.
fn Builder.add_text(edit self, text: Str, source: Str, span: Span) {
  (lines, written) = (text.split('\n').list(), source[span.from..span.to].split('\n').list())
  if lines.size != written.size { return @add_scrap(span, count_in(text)) }
  var from = span.from
  for at, line in written {
    start = from + line.size - line.trim_start().size
    @add_scrap(Span { from: start, to: start + line.trim().size }, count_in(lines[at]))
    from += line.size + 1
  }
}

fn count_in(text: Str) -> Int { text.char_list().count(char => not is_space(char)) }

fn Builder.add_scrap(edit self, span: Span, count: Int) {
  if count == 0 { return }
  link = if @link is some(at) and @tree.elements[at].tag.get("href") is not none {
    some(at)
  } else {
    none
  }

  @tree.scraps.push(Scrap { span, count, parent: @open.last(), link, stretch: @stretch })
}
