// Reads an export back, to see whether a reader would get what the editor shows.
import ../formats/newlines { Newlines }
import ../formats/parser
import ../formats/parsing
import ../formats/source { Source }
import ../formats/writing
import ../rules/post { Block, Letter }
import ../rules/ruby
import ./pieces { Original }
import ./planning { Plan, Slot }

// Where an export first goes wrong. If that's after its last slot, `slot` is how many there are.
// Any remedy can tip Open's guess about newlines, so the faults that depend on that come last.
pub data Fault { is_from_guess: Bool = false, slot: Int, sign: Int }
pub Fault is Ordered

type Role = paragraph | heading(level: Int) | item(indent: Int) | quote

type Gap = touching | space | new_line

// A character that isn't a space, and all about it that has to be kept.
data Sign { char: Char, reading: Text?, link: Text?, sealed: List<Text>, role: Role, gap: Gap }

pub fn first_fault(text: Str, plan: Plan, original: Original) -> Fault? {
  wanted = plan.slots.map(slot => signs_in(blocks_wanted(slot, plan)))
  reopened = Source.of(text)
  var faults = parses_of(reopened.with_newlines(original.newlines))
    .map(blocks => compare(blocks, wanted, plan.minds_lines))

  // With more or fewer tags, Open may take the newlines in its blocks another way. The words still
  // have to be the same.
  guessed = Newlines { ..original.newlines, are_shown: reopened.newlines.are_shown }
  if guessed != original.newlines {
    fault = compare(parsing.from_source(reopened.with_newlines(guessed)), wanted, false)
    faults.push(fault.map(it => Fault { ..it, is_from_guess: true }))
  }

  faults.filter_map(it => it).min()
}

fn compare(blocks: [Block], wanted: [List<Sign>], minds_lines: Bool) -> Fault? {
  if minds_lines { return fault_in(signs_in(blocks), wanted) }
  fault_in(in_one_line(signs_in(blocks)), wanted.map(it => in_one_line(it)))
}

// Only the words, destinations and heading levels.
fn in_one_line(signs: [Sign]) -> List<Sign> {
  signs.map(it => Sign {
    ..it,
    gap: if it.gap == :new_line { :space } else { it.gap },
    role: if it.role is :heading(_) { it.role } else { :paragraph },
  })
}

// The lines that Open finds, and those that a browser does if they may be others.
fn parses_of(source: Source) -> List<List<Block>> {
  (by_open, by_browser) = (source.steps(), source.steps_in_browser())
  var parses: List<List<Block>> = [parser.from_steps(by_open, source.newlines).blocks]
  if by_browser != by_open {
    parses.push(parser.from_steps(by_browser, source.newlines).blocks)
  }

  if not source.is_html { parses.push(parsing.from_text(source.text)) }
  parses
}

// What's written anew should read as it does in Clean.
fn blocks_wanted(slot: Slot, plan: Plan) -> List<Block> {
  slot.group.chunks.flat_map(chunk => {
    lines = plan.lines[chunk.from..chunk.to]
    var blocks = lines.map(it => it.block)
    if slot.is_anew { blocks = parsing.from_html(writing.to_html(blocks)) }
    for edit block in blocks {
      if block.kind is :heading(_) { block.kind = :heading(lines[0].level) }
    }

    blocks
  })
}

fn signs_in(blocks: [Block]) -> List<Sign> {
  var signs = List<Sign>()
  for block in blocks {
    role: Role = match block.kind {
      :paragraph => :paragraph
      :heading(level) => :heading(level)
      :bullet | :numbered(_, _) => :item(block.indent)
      :quote => :quote
    }

    var gap = Gap.new_line
    for letter in block.letters {
      if letter.is_space() and gap == :touching { gap = :space }
      if letter.is_space() or letter.is_more() { continue }
      signs.push(Sign {
        char: letter.char,
        reading: ruby.reading_on(letter),
        link: letter.link?.destination,
        sealed: sealed_in(letter),
        role,
        gap,
      })

      gap = :touching
    }
  }

  signs
}

// The words and destinations of something sealed.
fn sealed_in(letter: Letter) -> List<Text> {
  embed = letter.embed else return []
  [embed.description].list() + embed.links.map(it => it.destination)
}

fn fault_in(found: [Sign], wanted: [List<Sign>]) -> Fault? {
  var done = 0
  for slot, signs in wanted {
    same = signs.common_prefix(found[done..]).size
    if same < signs.size { return Fault { slot, sign: same } }
    done += same
  }

  if done < found.size { Fault { slot: wanted.size, sign: 0 } } else { none }
}
