// A post is a list of blocks, and a block is a list of letters. Each letter carries its own style
// and link, so "the wording and the destinations are the same" can be said letter by letter.
import json { Json }
import ./characters
import ./counting { Counting }
import ./ruby { Ruby }

pub const max_indent = 4

// The character that stands in the text for a picture, a table or the like.
pub const embed_char: Char = '\u{fffc}'

pub table TextSize | percent: Int | label: Str {
  small            | 80           | "Small"
  normal           | 100          | "Normal"
  large            | 125          | "Large"
  larger           | 150          | "Larger"
  huge             | 200          | "Huge"
}

pub type Position = baseline | raised | lowered

pub data Style {
  is_bold: Bool = false,
  is_italic: Bool = false,
  is_underlined: Bool = false,
  is_struck: Bool = false,
  is_code: Bool = false,
  size: TextSize = :normal,
  position: Position = :baseline,
}

Style is Json { omits_defaults = true }

pub table EmbedKind | label: Str | announced: Str {
  picture           | "Picture"  | "graphic"
  grid              | "Table"    | "table"
  listing           | "Code"     | "code"
  media             | "Embedded" | "embedded object"
  divider           | "Divider"  | "separator"
  more              | "More"     | ""
  bare_link         | "Link"     | "link"
}

pub fn EmbedKind.has_own_line(self) -> Bool { self is :grid | :listing | :divider }

pub data EmbeddedLink { text: Text, destination: Text }

pub type EmbeddedLevel = Int where 1 <= it <= 6

// Something that can't be edited here. Its HTML is carried through just as it came, but for the alt
// and role of a picture that's described.
pub data Embed {
  kind: EmbedKind,
  description: Text,
  source: Text,
  links: List<EmbeddedLink> = [],
  last_heading: EmbeddedLevel? = none,
  // It's a picture that the author means a listener to hear nothing of.
  is_decoration: Bool = false,
  // It was described here, or called decoration, so its tag may not be the one that was opened.
  is_retagged: Bool = false,
}

pub fn Embed.label(self) -> Str {
  if @is_decoration { "Decoration" } else { @kind.label }
}

pub data Attribute { name: Text, value: Text }

// One <a>, which each of its letters carries. Its attributes besides the href are for the export.
// Its number tells it from one that it touches, which may have the same destination.
pub data Link { destination: Text, attributes: List<Attribute> = [], number: Int = 0 }

// The language is carried for the export.
pub data Letter {
  char: Char,
  style: Style = Style {},
  link: Link? = none,
  embed: Embed? = none,
  lang: Text? = none,
  // It's a quotation mark that a browser drew for a <q>.
  is_from_q: Bool = false,
  ruby: Ruby? = none,
}

// A heading has a rank and not a level. The rank says how prominent it is, with 1 the most, and
// outline.stet works out the levels from that.
pub type Kind =
  | paragraph
  | heading(rank: Int)
  | bullet
  | numbered(number: Int, counting: Counting)
  | quote

pub type Indent = Int where 0 <= it <= max_indent

// The line of the author's own HTML that a block came from, and the outermost figure round that.
pub data Origin { line: Int, figure: Int? = none, is_pasted: Bool = false }

pub data Block {
  kind: Kind = :paragraph,
  letters: List<Letter> = [],
  // For a list's item, this is how deeply it's nested.
  indent: Indent = 0,
  // Only a line break, and not a new paragraph, parts this from the block above.
  follows_break: Bool = false,
  // The author has turned down the repair that was offered here.
  is_left_alone: Bool = false,
  // The names by which a link such as "#method" leads here.
  anchors: List<Text> = [],
  // It's in a figure's caption, whatever kind of line it is.
  is_caption: Bool = false,
  origin: Origin? = none,
}

// `source` is the HTML that it was opened from, if it was.
pub data Post { title: Text = "", blocks: List<Block> = [Block {}], source: Text? = none }

// Some letters of one block, or some bytes or lines, up to but not including `to`.
pub data Span { from: Int, to: Int }

// Neighboring letters that look the same and lead to the same place. An embed is a run by itself.
pub data Run {
  text: Text,
  style: Style = Style {},
  link: Link? = none,
  embed: Embed? = none,
  lang: Text? = none,
  is_from_q: Bool = false,
  ruby: Ruby? = none,
}

pub fn Span.empty_at(at: Int) -> Span { Span { from: at, to: at } }

pub fn Span.has(self, at: Int) -> Bool { @from <= at < @to }

pub fn Span.size(self) -> Int { @to - @from }

pub fn Span.holds(self, other: Span) -> Bool { @from <= other.from and other.to <= @to }

pub fn Span.overlaps(self, other: Span) -> Bool { @from < other.to and other.from < @to }

pub fn Letter.is_space(self) -> Bool { characters.is_space(@char) }

// The <!--more--> at which a blog's front page cuts the post short. No reader sees or hears it.
pub fn Letter.is_more(self) -> Bool { @embed?.kind == :more }

pub fn Letter.is_decoration(self) -> Bool { @embed?.is_decoration == true }

pub fn Letter.unlinked(take self) -> Letter { Letter { ..self, link: none } }

pub fn Letter.shares_link(self, other: Letter) -> Bool { @link is not none and @link == other.link }

// Whether the letter at `at` is in one link with the letter before it.
pub fn goes_on_in_link(letters: [Letter], at: Int) -> Bool {
  0 < at < letters.size and letters[at].shares_link(letters[at - 1])
}

// Whether the line at `index` begins in the link that the line above ends in, after only a break.
pub fn begins_in_link(blocks: [Block], index: Int) -> Bool {
  if not (0 < index < blocks.size) { return false }
  are_joined(blocks[index - 1], blocks[index])
    and is_linked_across(blocks[index - 1], blocks[index])
}

pub fn is_linked_across(above: Block, below: Block) -> Bool {
  above.letters.last() is some(last) and below.letters.first()?.shares_link(last) == true
}

// A break only joins two written lines of a paragraph or a quotation.
pub fn are_joined(above: Block, below: Block) -> Bool {
  below.follows_break
    and below.kind is :paragraph | :quote
    and above.kind == below.kind
    and not above.is_blank()
    and not below.is_blank()
}

// No link has this number, or any higher one.
pub fn unused_link_number(blocks: [Block]) -> Int {
  1
    + (blocks.filter_map(block => block.letters.map(it => it.link?.number else 0).max()).max()
      else 0)
}

pub fn Letter.is_in_word(self) -> Bool { characters.is_in_word(@char) }

// An item of a list that counts up in digits.
pub fn plainly_numbered(number: Int) -> Kind { :numbered(number, Counting {}) }

pub fn Kind.counting_down(self) -> Kind {
  :numbered(number, counting) = self else return self
  :numbered(number, Counting { ..counting, is_reversed: true })
}

pub fn Kind.is_item(self) -> Bool { self is :bullet | :numbered(_, _) }

pub fn Block.text(self) -> Text { text_of(@letters) }

// A blank block is only spacing. It isn't announced, and only its "more" marks are published.
pub fn Block.is_blank(self) -> Bool {
  @letters.all(letter => letter.is_space() or letter.is_more())
}

pub fn Block.is_plain(self) -> Bool { @kind == :paragraph and @indent == 0 }

pub fn Block.without_more(self) -> Block { Block { ..self, letters: without_more(@letters) } }

pub fn Block.stand_in_for(edit self, other: Block) {
  (@is_caption, @origin) = (other.is_caption, other.origin)
}

pub fn Block.pictures(self) -> List<Embed> {
  @letters.filter_map(it => it.embed).filter(it => it.kind == :picture)
}

pub fn Block.word_count(self) -> Int { count_words(@letters) }

// Whether the block has words, and all of them have a style. Spaces and punctuation don't count,
// since nobody can see whether they were selected along with the words.
pub fn Block.is_all(self, has: fn(Style) -> Bool) -> Bool {
  @letters.all(letter => has(letter.style) or not letter.is_in_word())
    and @letters.any(letter => letter.is_in_word())
}

pub fn Block.first_char(self) -> Char? { @letters.first_where(it => not it.is_space())?.char }

pub fn Block.last_char(self) -> Char? { @letters.last_where(it => not it.is_space())?.char }

pub fn written_before(blocks: [Block], index: Int) -> Int? {
  blocks[..index].find_last_where(block => not block.is_blank())
}

pub fn written_after(blocks: [Block], index: Int) -> Int? {
  index + 1 + (try blocks[index + 1..].find_where(block => not block.is_blank()))
}

pub fn without_more(letters: [Letter]) -> List<Letter> { letters.filter(it => not it.is_more()) }

pub fn only_more(letters: [Letter]) -> List<Letter> { letters.filter(it => it.is_more()) }

pub fn text_of(letters: [Letter]) -> Text { Text.from_chars(letters.map(letter => letter.char)) }

pub fn count_words(letters: [Letter]) -> Int {
  letters.split_where(it => it.is_space()).count(word => word.any(it => it.is_in_word()))
}

fn Run.letter(self, char: Char) -> Letter {
  Letter {
    char,
    style: @style,
    link: @link,
    embed: @embed,
    lang: @lang,
    is_from_q: @is_from_q,
    ruby: @ruby,
  }
}

pub spec fn Run.spelled_out(self) -> [Letter] {
  @text.chars.remaining().map(char => Letter {
    char,
    style: @style,
    link: @link,
    embed: @embed,
    lang: @lang,
    is_from_q: @is_from_q,
    ruby: @ruby,
  })
}

pub fn Run.letters(self) -> List<Letter> {
  claim result == @spelled_out()

  @text.char_list().map(char => @letter(char))
}

pub fn runs_of(letters: [Letter]) -> List<Run> {
  claim result.flat_map(run => run.spelled_out()) == letters
  claim every run in result { run.embed is none or run.spelled_out().size == 1 }
  claim every run in result {
    any letter in letters { letter.link == run.link }
  }

  var runs = List<Run>()
  for at, letter in letters {
    invariant runs.flat_map(run => run.spelled_out()) == letters[..at]

    if edit runs.last() is some(run) and run.can_take(letter) {
      run.text.push_char(letter.char)
    } else {
      Letter { char, style, link, embed, lang, is_from_q, ruby } = letter
      runs.push(Run { text: Text.from_chars([char]), style, link, embed, lang, is_from_q, ruby })
    }
  }

  runs
}

fn Run.can_take(self, letter: Letter) -> Bool {
  @embed is none
    and letter.embed is none
    and @style == letter.style
    and @link == letter.link
    and @lang == letter.lang
    and @is_from_q == letter.is_from_q
    and @ruby == letter.ruby
}
