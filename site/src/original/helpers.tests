import ../editing/deleting
import ../editing/draft { Draft }
import ../editing/helpers as editing { marked_selection, press }
import ../editing/inserting
import ../editing/mending
import ../editing/selection { caret }
import ./as_it_came
import ./origins

// Opens some HTML in which one | marks the cursor, or two mark a selection.
pub fn opened(marked: Str) -> Draft {
  var draft = Draft.of(origins.open_post(marked.replace("|", "")))
  if marked_selection(origins.open_post(marked).blocks) is some(found) { draft.select(found) }
  draft
}

// Cuts what's selected, and pastes it on a new last line.
pub fn move_to_end(edit draft: Draft) {
  cut = origins.as_pasted(draft.selected(), true)
  deleting.delete_selection(edit draft)
  draft.select(caret(99, 99))
  press(edit draft, "\n")
  inserting.insert(edit draft, cut)
}

// What drawn HTML is made of. Each @ becomes a number of its own.
pub table Part   | source: Str {
  word           | "w@"
  spaced_word    | " w@ "
  paragraph      | "<p class=c@>w@.</p>"
  open_paragraph | "<p>w@"
  paragraph_end  | "</p>"
  fake_heading   | "<p><b>W@</b></p>"
  typed_items    | "<p>- w@<br>- w@</p>"
  title          | "<h1>w@</h1>"
  heading        | "<h2>w@</h2>"
  open_heading   | "<h4>w@"
  list           | "<ul><li>w@<li>w@</ul>"
  open_item      | "<ol><li>"
  list_end       | "</ol>"
  quotation      | "<blockquote>w@</blockquote>"
  wrapper        | "<div lang=fr>"
  wrapper_end    | "</div>"
  figure         | "<figure><img src=@.png><figcaption>w@</figcaption></figure>"
  link           | "<a href=/@ rel=me>"
  link_end       | "</a>"
  bold           | "<b>"
  bold_end       | "</b>"
  quote          | "<q>"
  quote_end      | "</q>"
  ruby           | "<ruby>w@<rt>r@</rt></ruby>"
  open_reading   | "<ruby>w@<rt>"
  line_break     | "<br>"
  blank_line     | "\r\n\r\n"
  comment        | "<!-- note -->"
  more           | "<!--more-->"
  block          | "<!-- wp:paragraph --><p>w@</p><!-- /wp:paragraph -->"
  script         | "<script>s@</script>"
  hidden         | "<span hidden>h@</span>"
  grid           | "<table><td>t@</table>"
  picture        | "<img\r\nsrc=@.png alt=p@ role=none>"
}

pub fn source_of(parts: [Part]) -> Text {
  var source = ""
  for at, text in parts.map(it => "{it.source}").join("").split('@').list() {
    source.add(if at == 0 { "{text}" } else { "{at}{text}" })
  }

  source
}

pub fn text_of(draft: Draft) -> Text { as_it_came.export(draft.post())?.text else "" }

// The export of some marked HTML, after a change.
pub fn changed(marked: Str, change: fn(edit Draft)) -> Text {
  var draft = opened(marked)
  change(edit draft)
  text_of(draft)
}

pub fn typed(marked: Str, text: Str) -> Text { changed(marked, it => press(edit it, text)) }

pub fn repaired(source: Str) -> Text { changed(source, it => mending.repair_all(edit it, 0)) }

// HTML without the spacing that Clean lays it out with.
pub fn tight(text: Str) -> Text { text.lines().map(line => "{line.trim_start()}").join("") }
