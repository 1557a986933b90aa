// A reader still sees a <q>'s marks and a <ruby>'s reading, whatever is mended.
import html
import ../editing/draft { Draft }
import ../editing/formatting
import ../editing/mending
import ../formats/saved { SavedPost }
import ../formats/writing
import ../helpers as shared { shore_html }
import ../rules/findings
import ../rules/links
import ../rules/speech { Frame }
import ./as_it_came
import ./helpers { opened, text_of, typed }

// What a browser shows of some well-formed HTML in English, with "[word^reading]" for a ruby. It
// leaves out the spaces and the typed markers.
fn seen(source: Str) -> Text {
  var shown = "", depth = 0, is_hidden = false
  for token in html.tokens(source) {
    match token {
      :start(tag) if tag.name == "q" => {
        shown.add(if depth == 0 { "“" } else { "‘" })
        depth += 1
      }
      :end("q") => {
        depth -= 1
        shown.add(if depth == 0 { "”" } else { "’" })
      }
      :start(tag) if tag.name == "ruby" => shown.add("[")
      :start(tag) if tag.name == "rt" => shown.add("^")
      :end("rt") => shown.add("][")
      :end("ruby") => shown.truncate(shown.size - 1)
      :start(tag) if tag.name == "rp" => is_hidden = true
      :end("rp") => is_hidden = false
      :text(text) if not is_hidden =>
        shown.add(text.words().list().filter(it => it is not "-" | ">").join(""))
      else => {}
    }
  }

  shown
}

fn exports(draft: Draft) -> List<Text> {
  reloaded = Draft.of(SavedPost.of(draft.post()).opened())
  [text_of(reloaded), writing.to_html(reloaded.blocks)]
}

fn move_first_link(edit draft: Draft) {
  flags = findings.flags_in(draft.blocks, links.check(draft.blocks))
  if flags.first_where(it => not it.proposals.is_empty()) is some(flag) {
    mending.accept(edit draft, :flag(flag))
  }
}

test "a repaired heading keeps its quotation marks and its reading" {
  var draft = opened(
    "{shore_html}<p><b>Why I said <q>never</q></b></p>{shore_html}<p><b><ruby>東京<rt>とうきょう</rt></ruby>の旅</b></p>{shore_html}"
  )
  mending.repair_all(edit draft, 0)
  for text in exports(draft) {
    expect text.contains("<h2>Why I said “never”</h2>")
    expect text.contains("<h2><ruby>東京<rt>とうきょう</rt></ruby>の旅</h2>")
  }

  expect speech.script(speech.announce(draft.blocks[3], Frame {})) == "東京の旅"
}

test "a repaired heading keeps the quotation marks of its language" {
  var draft = opened("{shore_html}<p lang=\"fr\"><b>Il a dit <q>non</q></b></p>{shore_html}")
  mending.repair_all(edit draft, 0)
  expect exports(draft) == [
    "{shore_html}<h2 lang=\"fr\">Il a dit «non»</h2>{shore_html}",
    "{shore_html}\n<h2>Il a dit «non»</h2>\n{shore_html}",
  ]
}

test "a line whose link is moved keeps its quotation marks" {
  var draft = opened(`<p>She said <q>go</q> and the timetable is <a href="/f">here</a>.</p>`)
  move_first_link(edit draft)
  for text in exports(draft) {
    expect seen(text) == "Shesaid“go”andthetimetableishere." and not text.contains(">here<")
  }
}

fn texts(source: Str) -> List<Text> { opened(source).blocks.map(it => it.text()) }

test "a <q> has the marks of the language round it, and one that's left open is closed" {
  expect texts("<p lang=de-AT><q lang=fr>a <q>b</q></q><p lang=JA><q>c") == ["„a «b»“", "「c」"]
  expect texts("<ul><li><q>a<li><b><q>b</b>c</q></ul><p><q>d<hr>")
    == ["“a”", "“b”c", "“d”", "\u{fffc}"]
}

test "a <q>'s marks take no offer from a line, and give none to a phrase in mid-sentence" {
  expect findings.offers_in(opened("<p><b><q>Why not?</q></b></p>{shore_html}").blocks).size == 1
  expect findings.offers_in(
    opened("<p lang=ja>彼は<q>はい</q><br><b>と小声で</b><br>言った。").blocks
  ) == []
}

fn clean(source: Str) -> Text { writing.to_html(opened(source).blocks) }

test "a reading is found without its end tag, and one that has no word or has a link is just words" {
  expect clean("<p><ruby><rb>東<rp>(<rt>とう<rp>)<rb>京<rt>きょう</p>x")
    == "<p><ruby>東<rt>とう</rt></ruby><ruby>京<rt>きょう</rt></ruby></p>\n<p>x</p>"
  expect clean("<p><ruby><ruby>a<rt>b</rt></ruby><rt>c</rt></ruby>")
    == "<p><ruby>a<rt>b c</rt></ruby></p>"
  expect clean("<p><rt>a</rt><ruby><rt>b</rt>c<rt><a href=/d>d</a></ruby>")
    == `<p>abc<a href="/d">d</a></p>`
}

const tokyo = "<ruby>東京<rt>とうきょう</rt></ruby>"

test "a reading isn't heard in a table or a link, and a word that has one is no typed marker" {
  twins =
    opened("<table><td><a href=/a>{tokyo}</a></table><p><a href=/b>{tokyo}</a><a href=/c>東京</a>")
  expect links.check(twins.blocks).map(it => (it.link.text, it.is_flagged()))
    == List.filled(3, ("東京", true))
  expect twins.blocks[0].letters[0].embed?.description == "東京"
  expect findings.offers_in(opened("<p><ruby>1<rt>いち</rt></ruby>. Mix<p>2. Bake").blocks) == []
}

test "typing in a word stays under its reading, and cutting it in two doesn't double that" {
  marked = "<p>{tokyo.replace("東", "東|")}</p>"
  expect typed(marked, "x") == "<p>{tokyo.replace("東", "東x")}</p>"
  expect typed(marked, "\n") == "<p>{tokyo.replace("京", "")}</p>\n<p>京</p>"
  expect typed("<p>{tokyo}|</p>", "x") == "<p>{tokyo}x</p>"
}

test "the link dialog links the whole of a word that has a reading" {
  var draft = opened("<p>{tokyo.replace("東", "東|")}x|</p>")
  draft.select(formatting.words_to_link(draft) else panic("words are selected"))
  formatting.set_link(edit draft, "/a")
  expect text_of(draft) == `<p><a href="/a">` + "{tokyo}x</a></p>"
}

test "the title has its quotation marks and its reading in both exports" {
  var draft = opened("<h1><q>{tokyo}</q></h1>{shore_html}")
  expect draft.title == "“東京”"
  draft.title.add("!")
  download = writing.to_document(draft.post(), as_it_came.title_readings(draft.post()))
  for text in [text_of(draft), download] { expect text.contains("<h1>“{tokyo}”!</h1>") }
}

table Phrase   | source: Str {
  word         | "rye"
  space        | " "
  vague        | " <a href=/rye>here</a> "
  quoted       | "<q>dark <i>rye</i></q>"
  nested       | "<q>a <q>loaf</q></q>"
  quoted_link  | "<q><a href=/q>here</a></q>"
  broken_quote | "<q>mix<br>bake</q>"
  long_quote   | "<q>mix<br><br>bake</q>"
  ruby         | "<ruby>東京<rt>とうきょう</rt></ruby>"
  two_rubies   | "<ruby>人<rp>(</rp><rt>ひと</rt><rp>)</rp>人<rt>ひと</rt></ruby>"
  spaced_ruby  | "<ruby>the <i>ferry</i><rt>a&lt;b</rt></ruby>"
  linked_ruby  | "<a href=/r><ruby>here<rt>now</rt></ruby></a>"
  link_in_ruby | "<ruby>go <a href=/s>there</a><rt>now</rt></ruby>"
}

table Dress | opening: Str | closing: Str {
  prose     | "<p>"        | ".</p>"
  bold      | "<p><b>"     | "</b></p>"
  dash      | "<p>- "      | "</p>"
  quotation | "<p>&gt; "   | "</p>"
  item      | "<ul><li>"   | "</li></ul>"
  loose     | ""           | ".\n\n"
}

data DrawnLine { dress: Dress, phrases: List<Phrase> } where phrases.size <= 4

test "whatever is repaired or moved, a reader of either export sees the same wording" (
  lines: List<DrawnLine>,
  moves: u8,
) {
  set_time_limit(3m)
  written = lines.first_items(6).map(line => {
    line.dress.opening + line.phrases.map(it => "{it.source}").join("") + line.dress.closing
  })

  source = "{shore_html}<!-- a -->{written.join("")}{shore_html}"
  var draft = opened(source)
  expect text_of(draft) == source
  mending.repair_all(edit draft, 0)
  for _ in 0..moves % 3 { move_first_link(edit draft) }
  for text in exports(draft) { expect seen(text) == seen(source) }
  expect text_of(draft).contains("<!-- a -->")
}
