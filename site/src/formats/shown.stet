// What a browser makes of the HTML that this page writes, read a byte at a time. It's only for the
// claims about the export, and shares no code with writing.stet or parser.stet.
import ../rules/counting { Counting, Numerals }
import ../rules/post { Embed }

// A picture or a table is carried through sealed, so its own HTML isn't looked into. A comment
// is one that has a line to itself. A reading is above the line, and no part of it. Nor are the
// attributes looked into that a tag keeps from the author's own HTML. Clean HTML has none of those,
// and no bare quotation mark in its words.
pub spec type Piece =
  | byte(u8)
  | embed(Embed)
  | comment(Embed)
  | reading(List<u8>)
  | new_line(margin: Int)
  | attributes(List<u8>)
  | quotation_mark(u8)

pub spec fn spelled(piece: Piece) -> [u8] {
  match piece {
    :byte(byte) | :quotation_mark(byte) => [byte]
    :attributes(written) => written
    :embed(embed) | :comment(embed) => embed.source
    :reading(escaped) => "<rt>" + escaped + "</rt>"
    :new_line(margin) => "\n" + repeated_byte(' ', margin)
  }
}

pub spec fn pieces_of(bytes: [u8]) -> [Piece] { bytes.map(byte => Piece.byte(byte)) }

// Words and destinations are left escaped. Stet proves that escaping can be undone.
pub spec data Sign { piece: Piece, link: List<u8>? }

pub spec fn signs_of(bytes: [u8], link: List<u8>?) -> [Sign] {
  bytes.map(byte => Sign { piece: :byte(byte), link })
}

pub spec type Role =
  | paragraph
  | heading(level: Int)
  | bullet
  | numbered(number: Int, counting: Counting)
  | quote

pub spec data ShownLine { role: Role, signs: List<Sign> }

pub spec data Page {
  lines: List<ShownLine> = [],
  // The line that's being read, and whether white space has come since its last sign.
  line: List<Sign> = [],
  has_gap: Bool = false,
  link: List<u8>? = none,
  // The headings, quotations and lists that are open. A list has the role of its latest item.
  open: List<Role> = [],
  // What has been read of a tag, since its "<".
  tag: List<u8>? = none,
  // A tag or an attribute has come that isn't modeled here, or that closes the wrong thing.
  is_lost: Bool = false,
}

pub spec fn read(pieces: [Piece]) -> Page {
  last = pieces.last() else return Page {}
  read(pieces[..pieces.size - 1]).after(last)
}

pub spec fn Page.after(self, piece: Piece) -> Page {
  if @tag is some(inside) {
    if piece is :attributes(_) { return self }
    :byte(byte) = piece else return Page { ..self, is_lost: true }
    if byte == '>' { return Page { ..self, tag: none }.after_tag(inside) }
    return Page { ..self, tag: inside + [byte] }
  }

  match piece {
    :byte('<') => Page { ..self, tag: some([]) }
    :comment(_) | :reading(_) => self
    :attributes(_) => Page { ..self, is_lost: true }
    :quotation_mark(mark) => @showing(signs_of([mark].html_escaped(), @link))
    :new_line(_) => Page { ..self, has_gap: @line.size > 0 }
    else => @showing([Sign { piece, link: @link }])
  }
}

pub spec fn Page.showing(self, signs: [Sign]) -> Page {
  line = if @has_gap { @line + signs_of(" ", @link) } else { @line }
  Page { ..self, line: line + signs, has_gap: false }
}

// A tag is `/name`, `name` or `name attribute="value"`. Only an <ol> has more after that.
pub spec fn Page.after_tag(self, inside: [u8]) -> Page {
  if inside.first() == '/' { return @closing(element_of(inside[1..])) }
  (name, some(rest)) = inside.cut(' ') else return @opening(element_of(inside), "", "", "")
  (attribute, some(quoted)) = rest.cut('"') else return Page { ..self, is_lost: true }
  (value, some(more)) = quoted.cut('"') else return Page { ..self, is_lost: true }
  @opening(element_of(name), attribute, value, more)
}

pub spec type Element = look | link | edge | item | numbers | section(Role) | unknown

pub spec fn element_of(name: [u8]) -> Element {
  if name.size == 2 and name[0] == 'h' and '1' <= name[1] <= '6' {
    return :section(:heading(name[1] - '0'))
  }

  match name {
    "span" | "strong" | "em" | "u" | "s" | "code" | "sup" | "sub" | "ruby" => :look
    "a" => :link
    "p" | "div" | "br" => :edge
    "li" => :item
    "ol" => :numbers
    "ul" => :section(:bullet)
    "blockquote" => :section(:quote)
    else => :unknown
  }
}

pub spec fn Page.opening(self, element: Element, attribute: [u8], value: [u8], more: [u8]) -> Page {
  if element != :numbers and (attribute is not "" | "href=" | "id=" | "style=" or more.size > 0) {
    return Page { ..self, is_lost: true }
  }

  match element {
    :look => self
    :link => Page { ..self, link: if attribute == "href=" { some(value) } else { none } }
    :edge => @ending_line()
    :item => @ending_line().at_next_item()
    :numbers => {
      start = if attribute == "start=" { parsed_int(value) else 1 } else { 1 }
      counting = counting_in(attribute, value, more) else return Page { ..self, is_lost: true }
      before = if counting.is_reversed { start + 1 } else { start - 1 }
      Page { ..@ending_line(), open: @open + [Role.numbered(before, counting)] }
    }
    :section(role) => Page { ..@ending_line(), open: @open + [role] }
    :unknown => Page { ..self, is_lost: true }
  }
}

// A reversed list is only modeled if it says where it starts.
pub spec fn counting_in(attribute: [u8], value: [u8], more: [u8]) -> Counting? {
  match attribute {
    "" => Counting {}
    "type=" if more.size == 0 => Counting { numerals: try numerals_in(` type="` + value + `"`) }
    "start=" => if more.strip_suffix(" reversed") is some(rest) {
      Counting { numerals: try numerals_in(rest), is_reversed: true }
    } else {
      Counting { numerals: try numerals_in(more) }
    }
    else => none
  }
}

spec fn numerals_in(attribute: [u8]) -> Numerals? {
  match attribute {
    "" => :digits
    ` type="a"` => :small_letters
    ` type="A"` => :capital_letters
    ` type="i"` => :small_roman
    ` type="I"` => :capital_roman
    else => none
  }
}

pub spec fn Page.closing(self, element: Element) -> Page {
  match element {
    :look => self
    :link => Page { ..self, link: none }
    :edge | :item => @ending_line()
    :numbers if @open.last() is some(:numbered(_, _)) => @leaving()
    :section(role) if @open.last() == role => @leaving()
    else => Page { ..self, is_lost: true }
  }
}

pub spec fn Page.leaving(self) -> Page {
  Page { ..@ending_line(), open: @open[..max(@open.size - 1, 0)] }
}

pub spec fn Page.at_next_item(self) -> Page {
  match @open.last() {
    some(:bullet) => self
    some(:numbered(last, counting)) => Page {
      ..self,
      open: @open[..@open.size - 1]
        + [Role.numbered(if counting.is_reversed { last - 1 } else { last + 1 }, counting)],
    }
    else => Page { ..self, is_lost: true }
  }
}

pub spec fn Page.role(self) -> Role { @open.last() else :paragraph }

pub spec fn Page.ending_line(self) -> Page {
  lines = if @line.size == 0 {
    @lines
  } else {
    @lines + [ShownLine { role: @role(), signs: @line }]
  }

  Page { ..self, lines, line: [], has_gap: false }
}

pub spec fn Page.is_between_lines(self) -> Bool {
  @line.size == 0 and not @has_gap and @link is none
}

pub spec fn Page.in_link(self, link: Text?) -> Page {
  Page {
    ..self,
    link: if link is some(destination) { some(destination.html_escaped()) } else { none },
  }
}

pub spec fn Page.with_lines(self, more: [ShownLine]) -> Page {
  Page { ..self, lines: @lines + more }
}
