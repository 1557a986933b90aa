// What drawn HTML is made of. Each @ becomes a number of its own.
pub table Part   | source: Str {
  word           | "w@"
  spaced_word    | " w@ "
  paragraph      | "<p class=c@>w@.</p>"
  open_paragraph | "<p>w@"
  paragraph_end  | "</p>"
  fake_heading   | "<p><b>W@</b></p>"
  typed_items    | "<p>- w@<br>- w@</p>"
  title          | "<h1>w@</h1>"
  heading        | "<h2>w@</h2>"
  open_heading   | "<h4>w@"
  list           | "<ul><li>w@<li>w@</ul>"
  open_item      | "<ol><li>"
  list_end       | "</ol>"
  quotation      | "<blockquote>w@</blockquote>"
  wrapper        | "<div lang=fr>"
  wrapper_end    | "</div>"
  figure         | "<figure><img src=@.png><figcaption>w@</figcaption></figure>"
  link           | "<a href=/@ rel=me>"
  link_end       | "</a>"
  bold           | "<b>"
  bold_end       | "</b>"
  line_break     | "<br>"
  blank_line     | "\r\n\r\n"
  comment        | "<!-- note -->"
  more           | "<!--more-->"
  block          | "<!-- wp:paragraph --><p>w@</p><!-- /wp:paragraph -->"
  script         | "<script>s@</script>"
  hidden         | "<span hidden>h@</span>"
  grid           | "<table><td>t@</table>"
}

pub fn source_of(parts: [Part]) -> Text {
  var source = ""
  for at, text in parts.map(it => "{it.source}").join("").split('@').list() {
    source.add(if at == 0 { "{text}" } else { "{at}{text}" })
  }

  source
}
