import ../helpers { blocks_of, shore }
import ./repairs
import ./structure

table Dress  | tag: Str | word: Str {
  plain      | ""       | "Mix"
  bold       | "<b>"    | "Mix"
  large      | "<big>"  | "Mix"
  underlined | "<u>"    | "Mix"
  capitals   | ""       | "KNEAD"
}

type Number = Int where 1 <= it <= 3

// A line of a generated post, as its author would describe it.
type Row = prose | blank | dash | real_bullet | typed(Number, Dress) | real(Number, Dress)

fn Row.source(self) -> Text {
  match self {
    :prose => shore
    :blank => ""
    :dash => "- flour"
    :real_bullet => "<ul><li>salt"
    :typed(number, dress) => "{dress.tag}{number}. {dress.word}"
    :real(number, dress) => "<ol start={number}><li>{dress.tag}{dress.word}"
  }
}

fn Row.number(self) -> Int? {
  if self is :typed(number, _) | :real(number, _) { number } else { none }
}

fn Row.is_dressed(self) -> Bool {
  self is :typed(_, dress) | :real(_, dress) and dress != :plain
}

fn post_of(rows: [Row]) -> List<Block> { rows.flat_map(row => blocks_of([row.source()])) }

// Whether a step with this number is the first thing in `rows` that matters.
fn leads_to_step(rows: [Row], number: Int) -> Bool {
  written = rows.filter(row => row != :blank)
  other = written.first_where(row => row is not :dash | :real_bullet) else return false
  other.number() == number and (other == written[0] or not other.is_dressed())
}

fn should_be_title(rows: [Row], at: Int) -> Bool {
  rows[at] is :typed(number, _)
    and rows[at].is_dressed()
    and not leads_to_step(rows[..at].reversed(), number - 1)
    and not leads_to_step(rows[at + 1..], number + 1)
}

fn expect_titles_and_steps(rows: [Row]) {
  before = post_of(rows)
  after = repairs.repair(before, 0, rows.size)
  written = List.filled_by(rows.size, at => at).filter(at => rows[at] != :blank)
  for place, at in written {
    :typed(number, _) = rows[at] else continue
    near = written[max(place - 1, 0)..min(place + 2, written.size)]
    if should_be_title(rows, at) {
      // A last line has nothing to head.
      expect (after[at].kind is :heading(_)) == (at != written.last())
      expect after[at].text() == before[at].text()
    } else if near.count(it => rows[it] != :prose and not should_be_title(rows, it)) >= 2 {
      expect after[at].kind is :numbered(kept, _) and kept == number
    } else {
      expect after[at].kind == :paragraph
    }
  }
}

test "a dressed, numbered line is a title unless it's counted among steps" (rows: List<Row>) {
  expect_titles_and_steps(rows)
}

test "titles are told from steps, whichever two lines are above or below them" {
  var choices: List<Row> = [:prose, :blank, :dash, :real_bullet]
  for number in 1..=3 {
    for dress in [Dress.plain, :bold] {
      choices.extend([:typed(number, dress), :real(number, dress)])
    }
  }

  for near in choices {
    for far in choices {
      expect_titles_and_steps([far, near, :typed(2, :bold), :prose])
      expect_titles_and_steps([:typed(2, :bold), near, far])
    }
  }
}

fn offer_between(above: [Block], title: Str, below: [Block]) -> repairs.Intent? {
  repairs.intents(above + blocks_of([title]) + below)[above.size]
}

test "a numbered title gets the same offer whether the list beside it is typed, real or absent" (
  prose_dress: Dress,
  title_dress: Dress,
  item_dress: Dress,
  has_full_stop: Bool,
) {
  prose = blocks_of(["{prose_dress.tag}We walked."])
  ending = if has_full_stop { "." } else { "" }
  title = "{title_dress.tag}7. {title_dress.word} {title_dress.word}{ending}"
  alone = offer_between(prose, title, prose)
  starts = [
    ["- ", "- "],
    ["1. ", "2. "],
    ["<ul><li>", "<ul><li>"],
    ["<ol><li>", "<ol start=2><li>"],
  ]
  for pair in starts {
    list = pair.flat_map(start => blocks_of(["{item_dress.tag}{start}Take warm socks."]))
    for offer in [
      offer_between(prose + list, title, prose),
      offer_between(prose, title, list + prose),
    ] {
      // A line that's no title by itself joins the list.
      expect if alone is none { offer is some(:item(_)) } else { offer == alone }
    }
  }
}

test "typed dashes are nested just when they come straight after a step" (rows: List<Row>) {
  after = repairs.repair(post_of(rows), 0, rows.size)
  for at, row in rows {
    above = rows[..at].find_last_where(it => it is not :dash | :blank)
    if row == :dash
        and above is some(step)
        and rows[step].number() is not none
        and not should_be_title(rows, step) {
      expect after[step].kind is :numbered(_, _)
      expect after[at].kind == :bullet and after[at].indent == 1
    } else {
      expect after[at].indent == 0
    }
  }
}

test "typed numbers that fall by one are heard as one list" (
  top: Number,
  more: Number,
  is_spaced: Bool,
) {
  rows = List.filled_by(1 + more, at => "{top + more - at}. Mull").flat_map(line => {
    blocks_of([line]) + if is_spaced { blocks_of([""]) } else { [] }
  })

  expect structure.parts_of(repairs.repair(rows, 0, rows.size)) is [:list(items)]
    and items.size == 1 + more
}
