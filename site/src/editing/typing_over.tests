import ../formats/reading
import ../formats/writing
import ../rules/post { Post, Span }
import ./catching_up { catch_up }
import ./selection { across, caret }

fn begun(source: Str) -> Draft {
  var draft = Draft.of(Post { blocks: reading.from_html(source) })
  begin(
    edit draft,
    links.all_in(draft.blocks).first_where(it => it.destination == "/rye") else panic("it's there"),
  )
  draft
}

fn backspace(edit draft: Draft) {
  at = draft.selection.focus
  draft.delete(across(at.block, Span { from: at.offset - 1, to: at.offset }), true)
}

// What an input method does, by changing the text that's shown.
fn compose(edit draft: Draft, text: Str) {
  var shown = copy draft
  shown.type_text(text)
  catch_up(edit draft, shown.blocks.map(it => it.text()))
}

table Entry   | text: Str {
  letter      | "r"
  space       | " "
  composed    | "é"
  pasted      | "<span style='color: red'>ye</span>"
  pasted_link | "<a href=/other>ye</a>"
  backspace   | ""
}

table Place  | before: Str             | link: Str       | after: Str {
  mid_line   | "Click "                | "here"          | "."
  whole_line | ""                      | "here"          | ""
  broken     | "Do "                   | "click<br>here" | " now"
  touching   | `<a href="/a">Oban</a>` | "here"          | `<a href="/rye">Mull</a>`
}

test "whatever is entered over a link is that link, unless it's only spaces" (
  place: Place,
  entries: List<Entry>,
) {
  opening = `<a href="/rye" rel="sponsored">`
  var draft = begun("<p>{place.before}{opening}{place.link}</a>{place.after}</p>")
  var words = List<Char>()
  for at, entry in entries {
    match entry {
      :letter | :space => draft.type_text(entry.text)
      :composed => compose(edit draft, entry.text)
      :pasted | :pasted_link => draft.insert_foreign(reading.from_pasted(entry.text))

      // One more would delete outside the link.
      :backspace => if at == 0 or words.pop() is not none { backspace(edit draft) }
    }

    words.extend((if entry is :pasted | :pasted_link { "ye" } else { entry.text }).char_list())
    text = Text.from_chars(words)
    line = if text.is_blank() {
      "{place.before}{text}{place.after}"
    } else {
      "{place.before}{opening}{text}</a>{place.after}"
    }

    expect writing.to_piece(draft.blocks, [], "")
      == if line.is_blank() { "" } else { "<p>{line}</p>" }
  }
}
