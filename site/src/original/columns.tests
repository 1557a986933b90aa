// A repair leaves words in their own WordPress column.
import html
import ../editing/helpers as editing { press }
import ../editing/mending
import ../editing/selection { caret }
import ../formats/writing
import ../helpers as shared { shore_html }
import ./helpers { opened, repaired, text_of, tight }

fn in_columns(columns: [Str]) -> Text {
  inside = columns.map(it => `<div class="wp-block-column">` + "{it}</div>")
  `<div class="wp-block-columns">` + inside.join("") + "</div>"
}

test "a typed list in each of two columns becomes a list in each" {
  expect tight(
    repaired(shore_html + in_columns(["<p>- Tent</p><p>- Stove</p>", "<p>- Rice</p><p>- Tea</p>"]))
  )
    == shore_html
      + in_columns(["<ul><li>Tent</li><li>Stove</li></ul>", "<ul><li>Rice</li><li>Tea</li></ul>"])
}

test "typed items in wrappers that aren't columns become one list" {
  expect tight(repaired("{shore_html}<div>- Tent</div><div>- Stove</div>"))
    == "{shore_html}<div><ul><li>Tent</li><li>Stove</li></ul></div><div></div>"
}

test "a repaired list's numbers count on into the next column" {
  expect tight(repaired(in_columns(["<p>1. Mix</p>", "<p>2. Bake</p>"])))
    == in_columns(["<ol><li>Mix</li></ol>", `<ol start="2"><li>Bake</li></ol>`])
}

test "a list that runs across columns has a pair of comments in each, and is one list in Clean" {
  steps = ["1. Mix", "2. Bake"].map(it => "<!-- wp:paragraph --><p>{it}</p><!-- /wp:paragraph -->")
  lists = ["<ol><li>Mix</li></ol>", `<ol start="2"><li>Bake</li></ol>`].map(
    it => `<!-- wp:list {"ordered":true} -->` + "{it}<!-- /wp:list -->"
  )
  var draft = opened(in_columns([steps[0], steps[1]]))
  mending.repair_all(edit draft, 0)
  expect tight(text_of(draft)) == in_columns([lists[0], lists[1]])
  expect tight(writing.to_html(draft.blocks)) == "<ol><li>Mix</li><li>Bake</li></ol>"
}

test "a new first item goes in its list's column" {
  var draft = opened(in_columns([shore_html, "<ul><li>|Tea</li></ul>"]))
  press(edit draft, "\n")
  draft.select(caret(1, 0))
  press(edit draft, "Rice")
  expect tight(text_of(draft)) == in_columns([shore_html, "<ul><li>Rice</li><li>Tea</li></ul>"])
}

// Each @ becomes a number of its own.
table Content | source: Str {
  column      | "<div id=c@ class='wide wp-block-column'>"
  wrapper     | "<div class=wp-block-columns>"
  end         | "</div>"
  prose       | "<p>It is w@ now.</p>"
  dash        | "<p>- w@ </p>"
  loose_dash  | "<div>- w@ <br>- w@ </div>"
  step        | "<p>1. w@ </p>"
  inner_dash  | "<p>&nbsp;&nbsp;* w@ </p>"
  quoted      | "<p>&gt; w@ </p>"
  bold        | "<p><b> w@ </b></p>"
  list        | "<ul><li>w@ </li></ul>"
  quotation   | "<blockquote>w@ </blockquote>"
}

// Each numbered word, with the column that it's in.
fn columns_of_words(source: Str) -> List<(Text, Text?)> {
  var found = List<(Text, Text?)>(), open = List<Text?>()
  for token in html.tokens(source) {
    match token {
      :start(tag) if tag.name == "div" => open.push(tag.get("id").map(it => "{it}"))
      :end("div") => _ = open.pop()
      :text(text) => for word in text.words() {
        if word.starts_with("w") { found.push((word, open.filter_map(it => it).last())) }
      }
      else => {}
    }
  }

  found
}

test "whatever is repaired, each word stays in its column, or out of them all" (
  contents: List<Content>,
  typed_after: u8?,
) {
  set_time_limit(3m)
  parts = List.filled_by(contents.size, at => contents[at].source.replace("@", "{at}"))
  var draft = opened(shore_html + parts.join(""))
  if typed_after is some(chosen) {
    line = Int(chosen) % draft.blocks.size
    draft.select(caret(line, draft.blocks[line].letters.size))
    press(edit draft, "\nAnd.\n- wool")

    // Just above a real list, it couldn't be told from that list's new first item.
    if draft.blocks.get(line + 3)?.kind.is_item() == true { press(edit draft, "\nAnd.") }
  }

  before = columns_of_words(text_of(draft))
  mending.repair_all(edit draft, 0)
  expect columns_of_words(text_of(draft)) == before
}
