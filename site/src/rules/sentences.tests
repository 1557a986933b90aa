import ../formats/parsing
import ../helpers { blocks_of }
import ./repairs

const prose = "Some words follow, and they come to an end."

fn headings_made(lines: [Str]) -> List<Text> {
  blocks = repairs.repair(blocks_of(lines), 0, lines.size)
  blocks.filter(it => it.kind is :heading(_)).map(it => it.text())
}

// Ways for a sentence to lead up to a bold phrase, and to go on from one.
const leads: List<Text> = [
  "I bought it from",
  "The loaf is 100%",
  "It costs £",
  "I like rye/",
  "I bought the millers'",
  "I bought it from...",
  "I asked Mr.",
  "I went to the cafe\u{301}",
  "I saw <img alt=logo>",
  "It rained. <a href=/s>Sam and</a>",
  "- I bought it from",
  "> I like spelt,",
  "<ul><li>I bought the",
  "<u>Maldon salt and",
]

const sequels: List<Text> = [
  "sells the best.",
  ", in Essex, is best.",
  "& Sons sell the best.",
  ": the best in Essex.",
  "— the one in Essex —",
  "– Essex’s oldest – is best.",
  "- the one in Essex - is best.",
]

test "no line of a bold phrase becomes a heading, however its sentence is wrapped" {
  phrase = List.filled(each(1, 2, 3, 8, 9, 20), "<b>Flour Mill"[..])
  for lead in leads {
    expect headings_made([prose, lead].list() + phrase + ["Ltd, in May."]) == []
  }

  for sequel in sequels {
    expect headings_made([prose].list() + phrase + [sequel, prose]) == []
  }

  for last in ["<b>Salt and", "<b>Salt &", "<b>Salt,", "<b>Salt of the"] {
    expect headings_made([prose].list() + phrase + [last, "Essex water will do."]) == []
  }
}

test "a line that stops on any dash is no heading" {
  expect headings_made(["<b>Maldon salt {each("-", "–", "—")}", "Essex’s best – will do."]) == []
}

test "a heading is still found beside a list, a picture or an emoji" {
  above = each(prose, "- sea salt", "<img alt=Loaf>", "It was lovely ❤️", "She said 'Go.'")
  title = each("What to look for", "Plan A")
  for below in [[prose, prose], ["- a tin", prose], ["— mix it.", "— bake it."]] {
    expect headings_made([above, "<b>{title}", below[0], below[1]]) == [title]
  }
}

test "a bold phrase after a Chinese, Japanese or Arabic comma gets no offer" {
  source = each(
    "<p>如果明天下雨，<br><b>比赛就会取消，</b><br>请大家留意通知。</p>",
    "<p>私が一番好きなパンは、<br><b>ライ麦パン</b><br>です。</p>",
    "<p>إذا أمطرت غدا،<br><b>سنلغي الرحلة</b><br>ونبقى في البيت.</p>",
  )
  expect repairs.intents(parsing.from_html(source)).all(it => it is none)
  expect headings_made(["我们沿着海岸走了一个小时。", "<b>做法</b>", "先把面粉和水混合。"])
    == ["做法"]
}

// Each @ is where a mark could decide an offer.
table Marked | source: Str {
  plain      | "Some words."
  bold       | "<b>Flour Mill"
  stops      | "I like rye@"
  quoted     | "I like “rye@”"
  starts     | "@ In Essex."
  bold_stops | "<b>Salt@"
  large      | "<big><big>Salt@"
  underlined | "<u>Salt@"
  item       | "- Salt@"
  heading    | "<h2>Salt@"
}

fn offers_with(lines: [Marked], mark: Str) -> List<repairs.Intent?> {
  sources = lines.map(it => it.source.replace("@", mark))
  repairs.intents(blocks_of(sources.map(it => it[..])))
}

test "a post gets the same offers, whichever script its commas, semicolons and colons are in" (
  lines: List<Marked>,
) {
  for (other, plain) in [
    ("，", ","), ("、", ","), ("،", ","), ("；", ";"), ("؛", ";"), ("：", ":"),
  ] {
    expect offers_with(lines, other) == offers_with(lines, plain)
  }
}

fn sentences_in(line: Str) -> List<Text> {
  letters = blocks_of([line])[0].letters
  all_in(letters).map(span => text_of(letters[span.from..span.to]))
}

test "a sentence ends at any stop, whatever closes it" {
  for stop in ["best.", "best!", "best?", "best…", "best...", "vitamin B.", "as I.", "अच्छा।"] {
    for closing in ["", "”", "'", ")", "]", "*", "[12]", "<sup>1</sup>", "”<sup>[a]</sup>"] {
      found = sentences_in("Rye is {stop}{closing} Click here.")
      expect found.size == 2 and found[1] == "Click here."
    }
  }
}

test "a sentence goes on past an initial, an abbreviation, a decimal or a pause" {
  middle =
    each("J. Okafor", "J. A. Okafor", "Dr. Who", "2.5 kg", "well… maybe", "x<sup>2</sup> [sic]")
  expect sentences_in("The rye of {middle} is here.").size == 1
}
