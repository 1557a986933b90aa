import ../formats/parsing
import ../formats/writing
import ../rules/links
import ../rules/post { Post, Span }
import ./catching_up { catch_up }
import ./deleting
import ./draft { Draft }
import ./formatting
import ./helpers { press }
import ./inserting
import ./selection { across }
import ./splitting

fn begun(source: Str) -> Draft {
  var draft = Draft.of(Post { blocks: parsing.from_html(source) })
  draft.type_over(
    links.all_in(draft.blocks).first_where(it => it.destination == "/rye") else panic("it's there")
  )
  draft
}

// What an input method does, by changing the text that's shown.
fn compose(edit draft: Draft, text: Str) {
  var shown = copy draft
  inserting.type_text(edit shown, text)
  catch_up(edit draft, shown.blocks.map(it => it.text()))
}

const click = "<p>Click <a href=/rye>here</a>.</p>"

// The HTML after "here" is typed over with "rye", and then a change.
fn after_rye(change: fn(edit Draft)) -> Text {
  var draft = begun(click)
  inserting.type_text(edit draft, "rye")
  change(edit draft)
  writing.to_html(draft.blocks)
    .replace(`<a href="/rye">`, "[")
    .replace("</a>", "]")
    .replace("\n", "")
}

test "in a link that's typed over, an accent from a dead key is linked, and so is what follows" {
  expect after_rye(it => {
    inserting.type_text(edit it, " caf")
    compose(edit it, "é")
    inserting.type_text(edit it, " guide")
  }) == "<p>Click [rye café guide].</p>"
}

test "in a link that's typed over, a word that the browser corrects is linked" {
  expect after_rye(it => {
    it.aim(across(0, Span { from: 6, to: 9 }))
    inserting.type_text(edit it, "Rye")
    press(edit it, "⌫")
    inserting.type_text(edit it, "e")
  }) == "<p>Click [Rye].</p>"
}

test "a new line ends typing over a link, but a paste's first line is in the link" {
  expect after_rye(it => {
    splitting.split(edit it, is_line_break: true)
    inserting.type_text(edit it, "x")
  }) == "<p>Click [rye]<br>x.</p>"

  expect after_rye(it => {
    inserting.insert(edit it, parsing.from_text("s\ny"))
    inserting.type_text(edit it, "x")
  }) == "<p>Click [ryes]</p><p>yx.</p>"

  expect after_rye(it => {
    inserting.insert_with_breaks(edit it, parsing.from_text("s"), false, true)
    inserting.type_text(edit it, "x")
  }) == "<p>Click [ryes]</p><p>x.</p>"
}

test "deleting on either side of a link ends typing over it" {
  expect after_rye(it => {
    deleting.delete(edit it, across(0, Span { from: 9, to: 10 }), false)
    inserting.type_text(edit it, "x")
  }) == "<p>Click [rye]x</p>"

  expect after_rye(it => {
    press(edit it, "⌫⌫⌫⌫")
    inserting.type_text(edit it, "x")
  }) == "<p>Clickx.</p>"
}

test "an address that's given to a link while it's typed over isn't typed away" {
  var draft = begun(click)
  formatting.set_link(edit draft, "/spelt")
  inserting.type_text(edit draft, "spelt")
  expect links.all_in(draft.blocks).map(it => it.destination) == ["/spelt"]
}

table Entry   | text: Str {
  letter      | "r"
  space       | " "
  composed    | "é"
  pasted      | "<span style='color: red'>ye</span>"
  pasted_link | "<a href=/other>ye</a>"
  backspace   | ""
}

table Place  | before: Str             | link: Str       | after: Str {
  mid_line   | "Click "                | "here"          | "."
  whole_line | ""                      | "here"          | ""
  broken     | "Do "                   | "click<br>here" | " now"
  touching   | `<a href="/a">Oban</a>` | "here"          | `<a href="/rye">Mull</a>`
}

test "whatever is entered over a link is that link, unless it's only spaces" (
  place: Place,
  entries: List<Entry>,
) {
  opening = `<a href="/rye" rel="sponsored">`
  var draft = begun("<p>{place.before}{opening}{place.link}</a>{place.after}</p>")
  var words = List<Char>()
  for at, entry in entries {
    match entry {
      :letter | :space => inserting.type_text(edit draft, entry.text)
      :composed => compose(edit draft, entry.text)
      :pasted | :pasted_link =>
        inserting.insert_foreign(edit draft, parsing.from_pasted(entry.text))

      // One more would delete outside the link.
      :backspace => if at == 0 or words.pop() is not none { press(edit draft, "⌫") }
    }

    words.extend((if entry is :pasted | :pasted_link { "ye" } else { entry.text }).char_list())
    text = Text.from_chars(words)
    line = if text.is_blank() {
      "{place.before}{text}{place.after}"
    } else {
      "{place.before}{opening}{text}</a>{place.after}"
    }

    expect writing.to_piece(draft.blocks, [], "")
      == if line.is_blank() { "" } else { "<p>{line}</p>" }
  }
}
