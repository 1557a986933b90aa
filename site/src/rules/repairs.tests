import ../helpers { blocks_of, shore }
import ./outline

// Repairs everything, and writes each block with its kind, and a dot for each step of its indent.
fn mended(lines: [Str]) -> List<Text> { described(repair(blocks_of(lines), 0, lines.size)) }

fn described(blocks: [Block]) -> List<Text> {
  levels = outline.levels(blocks)
  List.filled_by(blocks.size, i => {
    label: Text = match blocks[i].kind {
      :paragraph => return blocks[i].text()
      :heading(_) => "h{levels[i]}"
      :bullet => "bullet"
      :numbered(number, _) => "#{number}"
      :quote => "quote"
    }

    "{".".repeat(blocks[i].indent)}{label} {blocks[i].text()}"
  })
}

fn is_untouched(lines: [Str]) -> Bool {
  repair(blocks_of(lines), 0, lines.size) == blocks_of(lines)
}

test "typed dashes and numbers become lists, and keep their numbers" {
  expect mended(["- rye", "•salt", "* 2 eggs"]) == ["bullet rye", "bullet salt", "bullet 2 eggs"]
  expect mended(["9. Mix", "10) Rest", "12.Bake"]) == ["#9 Mix", "#10 Rest", "#12 Bake"]
  expect mended(["- rye", "", "- salt"]) == ["bullet rye", "", "bullet salt"]
  expect mended(["<ul><li>rye", "- salt"]) == ["bullet rye", "bullet salt"]
}

test "items that are pushed in, or come between two steps, are nested" {
  expect mended(["- a", "   - b", "      - c", " - d"])
    == ["bullet a", ".bullet b", "..bullet c", "bullet d"]
  expect mended(["1. Mix", "- rye", "2. Bake"]) == ["#1 Mix", ".bullet rye", "#2 Bake"]
}

test "signs and numbers that are part of the wording aren't markers" {
  expect is_untouched(["-5 at night", "-2 by day"])
  expect is_untouched(["1.5 kg of rye", "2.5 kg of wheat"])
  expect is_untouched(["1998. We moved.", "1999. We left."])
  expect is_untouched(["*sighs*", "*shrugs*", "* * *", "-----"])
  expect is_untouched(["Love,", "- Ann"])
  expect is_untouched(["<a href=#r1>1.</a> A note", "<a href=#r2>2.</a> Another"])
}

test "a sign that means more than, or is part of a name, isn't a marker" {
  expect is_untouched(["> 50% of the loaves failed."])
  expect is_untouched(["<code>-name</code> finds it", "<code>-print</code> shows it"])
  expect is_untouched(["-v says more", "-h gives help"])
  expect is_untouched(["2.x is old", "3.x is new"])
  expect mended(["-a hat", "-I pack", "- <code>x</code>"])
    == ["bullet a hat", "bullet I pack", "bullet x"]
}

test "a quotation is known by its marks, its italics, its credit or its indent" {
  expect mended(["<i>“Don’t rush.”</i>"]) == ["quote “Don’t rush.”"]
  expect mended(["“Wait.”", "— Gran"]) == ["quote “Wait.”", "— Gran"]
  expect mended([`"Wait." - Gran`]) == [`quote "Wait." - Gran`]
  expect mended(["<p style='margin-left: 2em'>Wait.", "> Then bake."])
    == ["quote Wait.", "quote Then bake."]
}

test "dialogue and asides aren't quotations" {
  expect is_untouched([
    "“Is it done?”",
    "<i>“No,” she said, “not yet.”</i>",
    "<i>Updated in May.</i>",
  ])
}

test "an indent that the whole post has is no sign of a quotation" {
  expect is_untouched(["<p style='padding-left: 2em'>One.", "<p style='padding-left: 2em'>Two."])
}

test "a quotation loses the italics that stood in for it, and keeps its emphasis" {
  expect repair(blocks_of(["<i>“Wait.”</i>"]), 0, 0) == blocks_of(["<blockquote>“Wait.”"])
  expect repair(blocks_of(["“<i>Do</i> wait.” - Gran"]), 0, 0)
    == blocks_of(["<blockquote>“<i>Do</i> wait.” - Gran"])
}

const prose = "Some words follow, and they come to an end."

test "size and emphasis decide which headings sit under which" {
  found = mended([
    "<font size=5>The dough</font>",
    "<b>Mixing</b>:",
    prose,
    "<u>By hand</u>",
    prose,
    "RESTING",
    prose,
    "<font size=5><b>The oven</b></font>",
    prose,
  ])
  expect found.filter(line => line != prose)
    == ["h2 The dough", "h3 Mixing:", "h4 By hand", "h3 RESTING", "h2 The oven"]
}

test "a small heading that comes first doesn't skip a level" {
  expect mended(["<b>Before</b>", prose, "<font size=7>After</font>", prose])
    == ["h2 Before", prose, "h2 After", prose]
}

test "headings end up the same whichever is repaired first" {
  blocks = blocks_of(["<font size=5>The dough</font>", "<b>Mixing</b>", prose])
  inner_first = repair(blocks, 1, 1)
  expect described(inner_first) == ["The dough", "h2 Mixing", prose]
  expect described(repair(inner_first, 0, 0)) == ["h2 The dough", "h3 Mixing", prose]
}

test "plain lines that repeat a pattern are headings, even once one has been repaired" {
  blocks = blocks_of(["Day 1: Oban", prose, "Day 2: Mull", prose])
  expect described(repair(repair(blocks, 0, 0), 2, 2))
    == ["h2 Day 1: Oban", prose, "h2 Day 2: Mull", prose]
  expect is_untouched(["Day 1: Oban", prose])
  expect is_untouched(["Day 1: Oban", "Day 2: Mull", prose])
}

test "numbered bold lines are headings if there's prose between them, and keep their numbers" {
  expect mended(["<b>1. Mix</b>", prose, "<b>2. Bake</b>", prose])
    == ["h2 1. Mix", prose, "h2 2. Bake", prose]
  expect mended(["<b>1. Mix</b>", "<b>2. Bake</b>", prose]) == ["#1 Mix", "#2 Bake", prose]
}

test "a bold phrase inside a sentence is never made a heading" {
  expect is_untouched(["Use <b>cold water</b> only", prose])
  expect is_untouched(["<b>Cold water</b> is best", prose])
  expect is_untouched(["<font size=5>Use <b>cold</b> water</font>", prose])
}

test "a bold phrase that a line break has left on a line of its own isn't made a heading" {
  expect is_untouched(["I bought it from", "<b>Marriage’s Mill</b>", prose])
  expect is_untouched([prose, "<b>Marriage’s Mill</b>", "", "sells the best."])
  expect is_untouched([prose, "<b>Marriage’s Mill</b>", "(in Essex) sells the best."])
  expect is_untouched(["I got it (at last)", "<b>From Marriage’s Mill</b>", prose])
  expect is_untouched(["<big>I bought it from", "<big><b>Marriage’s Mill</b>", "<big>{prose}"])
  expect is_untouched(["And the winner is:", "<b>Marriage’s Mill</b>", prose])
}

test "the second line of a bold phrase that was wrapped isn't made a heading" {
  expect is_untouched(["I bought it from", "<b>Marriage’s", "<b>Flour Mill", "Chelmsford, in May."])
  expect is_untouched(["I bought it from", "<b>Marriage’s", "", "<b>Flour", "<b>Mill", "Essex."])
  expect is_untouched(["<b>Strong flour,", "<b>Maldon salt and", "Essex water are all you need."])
}

test "a bold phrase after an abbreviation, or before the rest of its sentence, is no heading" {
  expect is_untouched(["I bought it from Mr.", "<b>Sam Marriage", "Junior, last week."])
  rest = each("“sells the best”, they say.", "’s flour is best.", "?", "!", ", in Essex, is best.")
  expect is_untouched([prose, "<b>Marriage’s Mill", rest])
}

test "the first line of a wrapped bold phrase that begins its sentence isn't made a heading" {
  expect is_untouched([prose, "<b>Marriage’s", "<b>Flour Mill", "sells the best."])
  expect is_untouched([prose, "<b>Maldon salt and", "Essex water are all you need."])
}

test "a bold phrase whose sentence goes on after a dash isn't made a heading" {
  expect is_untouched([prose, "<b>Marriage’s Mill", "— the one in Essex — sells the best."])
}

test "a bold phrase after a sign, a vowel mark, or a link that stops short isn't made a heading" {
  above = each("The loaf is 100%", "मैंने आटा खरीदा", "It rained. <a href=/s>Sam and</a>")
  expect is_untouched([above, "<b>Essex Rye", "Flour, and no more."])
}

test "a heading can still follow another, or a sentence that ends in one letter" {
  expect mended([prose, "<b>Dough", "<b>Mixing", prose])[1..3] == ["h2 Dough", "h2 Mixing"]
  expect mended(["No full stop", "<big><b>Dough", "<b>Mixing", prose])[2] == "h2 Mixing"
  expect mended(["It has vitamin B.", "<b>Mixing", "“Gently,” she said."])[1] == "h2 Mixing"
}

test "a link at the end of a paragraph doesn't run on into the heading below" {
  expect mended(["It rained. <a href=/a>Read more</a>", "<b>Iona</b>", prose])[1] == "h2 Iona"
}

test "warnings, sign-offs and buttons aren't headings" {
  expect is_untouched([
    "<b>Don’t skip this!</b>",
    prose,
    "<b><a href=/buy>Buy the book</a></b>",
    prose,
    "<b>Happy baking</b>",
  ])
}

test "a look that the whole post has is no sign of a heading" {
  expect is_untouched(["<b>A thought</b>", "<b>{prose}</b>"])
  expect is_untouched(["<big>A thought</big>", "<big>{prose}</big>"])
}

test "a repaired heading loses its bold and its size, and keeps its italics and its links" {
  blocks = blocks_of(["<big><b>On <i>rye</i> from <a href=/m>Mull</a></b></big>", prose])
  expect repair(blocks, 0, 0) == blocks_of(["<h3>On <i>rye</i> from <a href=/m>Mull</a>", prose])
}

// Like `mended`, for a longer post. A slash parts its lines, and P stands for a paragraph.
fn mended_post(source: Str) -> Text {
  lines = source.split_text(" / ").list().map(line => if line == "P" { shore } else { line })
  mended(lines).join(" / ").replace(shore, "P")
}

test "a bold or large numbered title is a heading, under a typed list or a real one" {
  look = each("<b>", "<big>")
  dash = each("- ", "<ul><li>")
  clothes = "{look}1. Clothes / P / {dash}socks / {dash}hat"
  food = "{look}2. Food / P / {dash}bread / {dash}jam"
  expect mended_post("P / {clothes} / {food} / {look}3. Maps / P")
    == "P / h2 1. Clothes / P / bullet socks / bullet hat"
      + " / h2 2. Food / P / bullet bread / bullet jam / h2 3. Maps / P"
}

test "a numbered title is a heading when a list starts straight under it" {
  expect mended_post("P / <b>1. Clothes / - socks / - hat / <b>2. Food / - bread / - jam / P")
    == "P / h2 1. Clothes / bullet socks / bullet hat / h2 2. Food / bullet bread / bullet jam / P"
  expect mended_post("P / <b>1. Dough / 1. Mix / 2. Knead / <b>2. Baking / 1. Heat / 2. Bake")
    == "P / h2 1. Dough / #1 Mix / #2 Knead / h2 2. Baking / #1 Heat / #2 Bake"
}

test "a bold line that's counted among steps stays an item" {
  expect mended_post("P / <b>1. Mix / <b>2. Bake / <b>3. Eat / P")
    == "P / #1 Mix / #2 Bake / #3 Eat / P"
  expect mended_post("P / 1. Mix / 2. Bake / <b>3. Wait / P")
    == "P / #1 Mix / #2 Bake / #3 Wait / P"
  expect mended_post("P / 1. Mix / - flour / <b>2. Wait / - an hour / 3. Eat / P")
    == "P / #1 Mix / .bullet flour / #2 Wait / .bullet an hour / #3 Eat / P"
}

test "a numbered title that's in doubt isn't made an item, and the next is still a heading" {
  expect mended_post("We took / <b>1. Clothes / - socks / - hat / <b>2. Food / P")
    == "We took / 1. Clothes / bullet socks / bullet hat / h2 2. Food / P"
}

test "a numbered line with only a bold phrase is an item" {
  expect mended_post("- socks / - hat / <big>2. Pack <b>food</b> / P")
    == "bullet socks / bullet hat / #2 Pack food / P"
}

test "a bold typed list doesn't make a bold numbered title look ordinary" {
  (socks, hat) = ("Take warm socks for the evenings.", "Take a hat for the boat.")
  expect mended_post("P / <b>1. Clothes / <b>- {socks} / <b>- {hat}")
    == "P / h2 1. Clothes / bullet {socks} / bullet {hat}"
}

test "dashes under the last step belong to it" {
  expect mended_post("P / 1. Mix / - flour / - salt / 2. Add / - water / - oil / P")
    == "P / #1 Mix / .bullet flour / .bullet salt / #2 Add / .bullet water / .bullet oil / P"
}

test "dashes belong to a step that follows a bullet, or is pushed in further than they are" {
  expect mended_post("- bowl / 1. Mix / - flour / 2. Bake")
    == "bullet bowl / #1 Mix / .bullet flour / #2 Bake"
  expect mended_post("  1. Mix / - flour /   2. Bake") == "#1 Mix / .bullet flour / #2 Bake"
}

test "a dash that lines up with an outer or a real bullet stays beside it" {
  expect mended_post("- bread /    1. Mix /    2. Bake / - jam")
    == "bullet bread / .#1 Mix / .#2 Bake / bullet jam"
  expect mended_post("1. Mix / 2. Bake / <ul><li>bread / - jam")
    == "#1 Mix / #2 Bake / bullet bread / bullet jam"
}

test "dashes belong to a real step that has been indented" {
  var blocks = blocks_of(["<ol><li>Mix", "- flour"])
  blocks[0].indent = 1
  expect described(repair(blocks, 0, 1)) == [".#1 Mix", "..bullet flour"]
}
