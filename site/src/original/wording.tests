// A reader still sees a <q>'s marks and a <ruby>'s reading, whatever is mended.
import html
import ../editing/draft { Draft }
import ../editing/mending
import ../formats/saved { SavedPost }
import ../formats/writing
import ../rules/findings
import ../rules/links
import ../rules/speech { Frame }
import ./helpers { opened, shore, text_of }

// What a browser shows of some well-formed HTML in English, with "[word^reading]" for a ruby. It
// leaves out the spaces and the typed markers.
fn seen(source: Str) -> Text {
  var shown = "", depth = 0, is_hidden = false
  for token in html.tokens(source) {
    match token {
      :start(tag) if tag.name == "q" => {
        shown.add(if depth == 0 { "“" } else { "‘" })
        depth += 1
      }
      :end("q") => {
        depth -= 1
        shown.add(if depth == 0 { "”" } else { "’" })
      }
      :start(tag) if tag.name == "ruby" => shown.add("[")
      :start(tag) if tag.name == "rt" => shown.add("^")
      :end("rt") => shown.add("][")
      :end("ruby") => shown.truncate(shown.size - 1)
      :start(tag) if tag.name == "rp" => is_hidden = true
      :end("rp") => is_hidden = false
      :text(text) if not is_hidden =>
        shown.add(text.words().list().filter(it => it is not "-" | ">").join(""))
      else => {}
    }
  }

  shown
}

fn exports(draft: Draft) -> List<Text> {
  reloaded = Draft.of(SavedPost.of(draft.post()).opened())
  [text_of(reloaded), writing.to_html(reloaded.blocks)]
}

fn move_first_link(edit draft: Draft) {
  flags = findings.flags_in(draft.blocks, links.check(draft.blocks))
  if flags.first_where(it => not it.proposals.is_empty()) is some(flag) {
    mending.accept(edit draft, :flag(flag))
  }
}

test "a repaired heading keeps its quotation marks and its reading" {
  var draft = opened(
    "{shore}<p><b>Why I said <q>never</q></b></p>{shore}<p><b><ruby>東京<rt>とうきょう</rt></ruby>の旅</b></p>{shore}"
  )
  mending.repair_all(edit draft, 0)
  for text in exports(draft) {
    expect text.contains("<h2>Why I said “never”</h2>")
    expect text.contains("<h2><ruby>東京<rt>とうきょう</rt></ruby>の旅</h2>")
  }

  expect speech.script(speech.announce(draft.blocks[3], Frame {})) == "東京の旅"
}

test "so does a line whose link is moved" {
  var draft = opened(`<p>She said <q>go</q> and the timetable is <a href="/f">here</a>.</p>`)
  move_first_link(edit draft)
  for text in exports(draft) {
    expect seen(text) == "Shesaid“go”andthetimetableishere." and not text.contains(">here<")
  }
}

fn texts(source: Str) -> List<Text> { opened(source).blocks.map(it => it.text()) }

test "a <q> has the marks of the language round it, and one that's left open is closed" {
  expect texts("<p lang=de-AT><q lang=fr>a <q>b</q></q><p lang=JA><q>c") == ["„a «b»“", "「c」"]
  expect texts("<ul><li><q>a<li><b><q>b</b>c</q></ul><p><q>d<hr>")
    == ["“a”", "“b”c", "“d”", "\u{fffc}"]
}

test "its marks take no offer from a line, and give none to a phrase in mid-sentence" {
  expect findings.offers_in(opened("<p><b><q>Why not?</q></b></p>{shore}").blocks).size == 1
  expect findings.offers_in(
    opened("<p lang=ja>彼は<q>はい</q><br><b>と小声で</b><br>言った。").blocks
  ) == []
}

table Phrase   | source: Str {
  word         | "rye"
  space        | " "
  vague        | " <a href=/rye>here</a> "
  quoted       | "<q>dark <i>rye</i></q>"
  nested       | "<q>a <q>loaf</q></q>"
  quoted_link  | "<q><a href=/q>here</a></q>"
  broken_quote | "<q>mix<br>bake</q>"
  long_quote   | "<q>mix<br><br>bake</q>"
  ruby         | "<ruby>東京<rt>とうきょう</rt></ruby>"
  two_rubies   | "<ruby>人<rp>(</rp><rt>ひと</rt><rp>)</rp>人<rt>ひと</rt></ruby>"
  spaced_ruby  | "<ruby>the <i>ferry</i><rt>a&lt;b</rt></ruby>"
  linked_ruby  | "<a href=/r><ruby>here<rt>now</rt></ruby></a>"
  link_in_ruby | "<ruby>go <a href=/s>there</a><rt>now</rt></ruby>"
}

table Dress | opening: Str | closing: Str {
  prose     | "<p>"        | ".</p>"
  bold      | "<p><b>"     | "</b></p>"
  dash      | "<p>- "      | "</p>"
  quotation | "<p>&gt; "   | "</p>"
  item      | "<ul><li>"   | "</li></ul>"
  loose     | ""           | ".\n\n"
}

data DrawnLine { dress: Dress, phrases: List<Phrase> } where phrases.size <= 4

test "whatever is repaired or moved, a reader of either export sees the same wording" (
  lines: List<DrawnLine>,
  moves: u8,
) {
  set_time_limit(3m)
  written = lines.first_items(6).map(line => {
    line.dress.opening + line.phrases.map(it => "{it.source}").join("") + line.dress.closing
  })

  source = "{shore}<!-- a -->{written.join("")}{shore}"
  var draft = opened(source)
  expect text_of(draft) == source
  mending.repair_all(edit draft, 0)
  for _ in 0..moves % 3 { move_first_link(edit draft) }
  for text in exports(draft) { expect seen(text) == seen(source) }
  expect text_of(draft).contains("<!-- a -->")
}
