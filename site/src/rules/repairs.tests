import ../helpers { blocks_of }
import ./outline

// Repairs everything, and writes each block with its kind, and a dot for each step of its indent.
fn mended(lines: [Str]) -> List<Text> { described(repair(blocks_of(lines), 0, lines.size)) }

fn described(blocks: [Block]) -> List<Text> {
  levels = outline.levels(blocks)
  List.filled_by(blocks.size, i => {
    label: Text = match blocks[i].kind {
      :paragraph => return blocks[i].text()
      :heading(_) => "h{levels[i]}"
      :bullet => "bullet"
      :numbered(number) => "#{number}"
      :quote => "quote"
    }

    "{".".repeat(blocks[i].indent)}{label} {blocks[i].text()}"
  })
}

fn is_untouched(lines: [Str]) -> Bool {
  repair(blocks_of(lines), 0, lines.size) == blocks_of(lines)
}

test "typed dashes and numbers become lists, and keep their numbers" {
  expect mended(["- rye", "•salt", "* 2 eggs"]) == ["bullet rye", "bullet salt", "bullet 2 eggs"]
  expect mended(["9. Mix", "10) Rest", "12.Bake"]) == ["#9 Mix", "#10 Rest", "#12 Bake"]
  expect mended(["- rye", "", "- salt"]) == ["bullet rye", "", "bullet salt"]
  expect mended(["<ul><li>rye", "- salt"]) == ["bullet rye", "bullet salt"]
}

test "items that are pushed in, or come between two steps, are nested" {
  expect mended(["- a", "   - b", "      - c", " - d"])
    == ["bullet a", ".bullet b", "..bullet c", "bullet d"]
  expect mended(["1. Mix", "- rye", "2. Bake"]) == ["#1 Mix", ".bullet rye", "#2 Bake"]
}

test "signs and numbers that are part of the wording aren't markers" {
  expect is_untouched(["-5 at night", "-2 by day"])
  expect is_untouched(["1.5 kg of rye", "2.5 kg of wheat"])
  expect is_untouched(["1998. We moved.", "1999. We left."])
  expect is_untouched(["*sighs*", "*shrugs*", "* * *", "-----"])
  expect is_untouched(["Love,", "- Ann"])
  expect is_untouched(["<a href=#r1>1.</a> A note", "<a href=#r2>2.</a> Another"])
}

test "a quotation is known by its marks, its italics, its credit or its indent" {
  expect mended(["<i>“Don’t rush.”</i>"]) == ["quote “Don’t rush.”"]
  expect mended(["“Wait.”", "— Gran"]) == ["quote “Wait.”", "— Gran"]
  expect mended([`"Wait." - Gran`]) == [`quote "Wait." - Gran`]
  expect mended(["<p style='margin-left: 2em'>Wait.", "> Then bake."])
    == ["quote Wait.", "quote Then bake."]
}

test "dialogue and asides aren't quotations" {
  expect is_untouched([
    "“Is it done?”",
    "<i>“No,” she said, “not yet.”</i>",
    "<i>Updated in May.</i>",
  ])
}

test "a quotation loses the italics that stood in for it, and keeps its emphasis" {
  expect repair(blocks_of(["<i>“Wait.”</i>"]), 0, 0) == blocks_of(["<blockquote>“Wait.”"])
  expect repair(blocks_of(["“<i>Do</i> wait.” - Gran"]), 0, 0)
    == blocks_of(["<blockquote>“<i>Do</i> wait.” - Gran"])
}
