// Cuts the HTML that a post was opened from into pieces: paragraphs, headings, captions, sealed
// things on their own, and whole lists and quotations.
import html { Tag }
import ../formats/context { is_heading_tag }
import ../formats/newlines { Newlines }
import ../formats/parser { Parsed }
import ../formats/parsing
import ../formats/source { Source }
import ../formats/steps { Cutting }
import ../rules/characters { is_all_space }
import ../rules/post { Block, Span, are_joined }
import ./elements { Element, Scrap, Tree }
import ./wordpress { Pair }

// `span` is in bytes. Loose text has no element. `link` is an <a> that was open before it began.
pub data Piece { lines: Span, span: Span, element: Int?, link: Int? }

// A line as it was opened, with its piece, the element that it begins in, and the bytes of its
// words and its pictures.
pub data OpenedLine { block: Block, piece: Int, parent: Int?, span: Span, pictures: List<Span> }

// The title is one of the lines, and a line only follows a break if it's joined to the one above.
pub data Original {
  source: Text,
  tree: Tree,
  comments: List<Span>,
  quoted_together: List<List<Int>>,
  pairs: List<Pair>,
  is_wordpress: Bool,
  lines: List<OpenedLine>,
  pieces: List<Piece>,
  newlines: Newlines,
  body_pixels: F64,
}

pub fn Original.of(text: Str) -> Original { Original.from_source(Source.of(text)) }

pub fn Original.from_source(source: Source) -> Original {
  (text, cutting) = (source.text, source.cutting())
  opened = parser.from_steps(cutting.steps, source.newlines)
  tree = elements.tree_of(text, cutting)
  blocks = with_real_breaks(opened.blocks)
  ends = ends_of(opened, tree.scraps)
  pieces = pieces_in(tree, blocks, ends)
  picture_spans = pictures_in(cutting)
  var lines = List<OpenedLine>(), done = 0
  for index, piece in pieces {
    for at in piece.lines.from..piece.lines.to {
      pictures = picture_spans[done..done + blocks[at].pictures().size]
      Ends { first, last } = ends[at]
      span = Span { from: first.span.from, to: last.span.to }
      lines.push(OpenedLine {
        block: blocks[at],
        piece: index,
        parent: first.parent,
        span,
        pictures,
      })

      done += pictures.size
    }
  }

  Original {
    source: text,
    tree,
    comments: cutting.comments,
    quoted_together: quoted_together(cutting, pieces),
    pairs: wordpress.pairs_in(text, cutting.comments),
    is_wordpress: cutting.comments.any(it => wordpress.is_block_comment(text[it.from..it.to])),
    lines,
    pieces,
    newlines: source.newlines,
    body_pixels: opened.body_pixels,
  }
}

fn pictures_in(cutting: Cutting) -> List<Span> {
  var spans = List<Span>()
  for at, step in cutting.steps {
    if step is :embed(embed) and embed.kind == :picture { spans.push(cutting.spans[at]) }
  }

  spans
}

// Gathers the pieces whose marks come from the same <q>, or from one inside another.
fn quoted_together(cutting: Cutting, pieces: [Piece]) -> List<List<Int>> {
  var groups = List<List<Int>>(), depth = 0
  for at, step in cutting.steps {
    if step is not :quote_mark(_) { continue }
    piece = pieces.partition_point(it => it.span.from < cutting.spans[at].to) - 1
    if depth == 0 and groups.last()?.last() != piece { groups.push([]) }
    groups[groups.size - 1].push(piece)
    is_opening = cutting.steps[at - 1] is :start(_) and cutting.spans[at - 1] == cutting.spans[at]
    depth += if is_opening { 1 } else { -1 }
  }

  groups
}

pub fn with_real_breaks(blocks: [Block]) -> List<Block> {
  List.filled_by(blocks.size, at => {
    Block { ..blocks[at], follows_break: at > 0 and are_joined(blocks[at - 1], blocks[at]) }
  })
}

data Ends { first: Scrap, last: Scrap }

// Parsing keeps every character but the spaces, in order, so counting them finds each line's ends.
fn ends_of(opened: Parsed, scraps: [Scrap]) -> List<Ends> {
  var found = List<Ends>(), at = 0, used = 0
  for index, block in opened.blocks {
    if used == scraps[at].count { (at, used) = (at + 1, 0) }
    first = scraps[at]
    used += block.letters[opened.gained[index]..].count(it => not it.is_space())
    while used > scraps[at].count { (at, used) = (at + 1, used - scraps[at].count) }
    found.push(Ends { first, last: scraps[at] })
  }

  found
}

fn pieces_in(tree: Tree, blocks: [Block], ends: [Ends]) -> List<Piece> {
  owners =
    ends.map(it => tree.path_to(it.first.parent).first_where(at => is_piece(tree.elements[at])))
  var pieces = List<Piece>(), from = 0
  for to in 1..=blocks.size {
    owner = owners[from]
    if to < blocks.size
        and owners[to] == owner
        and (owner is not none or blocks[to].follows_break) {
      continue
    }

    room = Span {
      from: ends.get(from - 1)?.last.span.to else 0,
      to: ends.get(to)?.first.span.from else Int.max_value(),
    }

    whole = Ends { first: ends[from].first, last: ends[to - 1].last }
    span = if owner is some(at) {
      span_of(tree, tree.elements[at], whole)
    } else {
      span_of_loose(tree, whole, room)
    }

    if edit pieces.last() is some(above) and span.from < above.span.to {
      (above.lines.to, above.span.to) = (to, max(above.span.to, span.to))
    } else {
      link = if whole.first.link is some(at) and tree.elements[at].start.from < span.from {
        some(at)
      } else {
        none
      }

      pieces.push(Piece { lines: Span { from, to }, span, element: owner, link })
    }

    from = to
  }

  pieces
}

fn is_piece(element: Element) -> Bool {
  name = element.tag.name
  name is "p" | "ul" | "ol" | "li" | "blockquote" | "figcaption" or is_heading_tag(name)
}

// One with no end tag stops after its last words, and the end tags that those have.
fn span_of(tree: Tree, owner: Element, ends: Ends) -> Span {
  var span = Span { from: owner.start.from, to: ends.last.span.to }
  for at in tree.path_to(ends.last.parent) {
    inner = tree.elements[at]
    if inner.is_closed() and owner.span().holds(inner.span()) {
      span.to = max(span.to, inner.end.to)
    }
  }

  span
}

// Loose text takes in the formatting that's round it alone.
fn span_of_loose(tree: Tree, ends: Ends, room: Span) -> Span {
  var span = Span { from: ends.first.span.from, to: ends.last.span.to }
  for at in tree.path_to(ends.first.parent) + tree.path_to(ends.last.parent) {
    inner = tree.elements[at]
    is_own = not inner.is_block()
      and room.holds(inner.span())
      and inner.first_stretch == ends.first.stretch
      and inner.last_stretch == ends.last.stretch
    if is_own { span.from = min(span.from, inner.start.from) }
    if is_own and inner.is_closed() { span.to = max(span.to, inner.end.to) }
  }

  span
}

pub fn Original.text(self, span: Span) -> Str { @source[span.from..span.to] }

pub fn Original.element(self, at: Int) -> read Element { @tree.elements[at] }

pub fn Original.has_title(self) -> Bool {
  @lines.first() is some(top) and parsing.can_be_title(top.block)
}

// The name of a piece's own element, or "" for loose text.
pub fn Original.name_of(self, piece: Int) -> Text {
  @element(@pieces[piece].element else return "").tag.name
}

// The elements round a piece, from the outermost.
pub fn Original.wrappers_of(self, piece: Int) -> List<Int> {
  Piece { lines, span, .. } = @pieces[piece]
  @tree.path_to(@lines[lines.from].parent).filter(at => @element(at).start.to <= span.from)
}

// The innermost WordPress column that a line's piece is in, or is.
pub fn Original.column_of(self, line: Int) -> Int? {
  piece = @lines[line].piece
  path = @wrappers_of(piece) + [@pieces[piece].element].filter_map(it => it)
  path.last_where(
    at => (@element(at).tag.get("class") else "").words().list().has("wp-block-column")
  )
}

// The pieces that begin in some bytes.
pub fn Original.pieces_in(self, span: Span) -> Span {
  Span {
    from: @pieces.partition_point(it => it.span.from < span.from),
    to: @pieces.partition_point(it => it.span.from < span.to),
  }
}

pub fn Original.piece_at(self, byte: Int) -> Int? {
  at = @pieces.partition_point(it => it.span.to <= byte)
  if (try @pieces.get(at)).span.has(byte) { at } else { none }
}

pub fn Original.tags_of(self, path: [Int]) -> List<Tag> { path.map(at => @element(at).tag) }

// The innermost WordPress block that has the pieces in `span`, and no others.
pub fn Original.pair_round(self, span: Span) -> Pair? {
  pair = try @pairs.first_where(it => it.opener.to <= span.from and span.to <= it.closer.from)
  if @pieces_in(pair.span()) == @pieces_in(span) { pair } else { none }
}

// The pair of a piece or a figure. One that's round its wrapper or a script as well isn't its own.
pub fn Original.own_pair(self, span: Span, wrappers: [Int]) -> Pair? {
  pair = try @pair_round(span)
  if wrappers.any(at => @element(at).start.from >= pair.opener.to) { return none }
  is_tight =
    @source[pair.opener.to..span.from].is_blank() and @source[span.to..pair.closer.from].is_blank()
  if is_tight or pair.is_for_text() { pair } else { none }
}

pub fn Original.with_pair(self, span: Span, wrappers: [Int]) -> Span {
  @own_pair(span, wrappers)?.span() else span
}

// Whether a figure has lost all its pieces, and has nothing else, such as a script. `homes` are the
// pieces that are left.
pub fn Original.is_emptied(self, figure: Element, homes: Set<Int>) -> Bool {
  held = @pieces_in(figure.span())
  if held.size() == 0 or @piece_at(figure.start.from) is not none { return false }
  var wrappers = Set<Int>(), rest = "", done = figure.start.from
  for at in held.from..held.to {
    if homes.has(at) { return false }
    for wrapper in @wrappers_of(at) {
      if figure.span().has(@element(wrapper).start.from) { _ = wrappers.add(wrapper) }
    }

    rest.add(@source[done..@pieces[at].span.from])
    done = @pieces[at].span.to
  }

  tokens = html.tokens(rest + @source[min(done, figure.end.to)..figure.end.to])
  not tokens.any(it => it is :text(text) and not is_all_space(text))
    and tokens.count(it => it is :start(tag) and tag.name != "br") <= wrappers.size
}
