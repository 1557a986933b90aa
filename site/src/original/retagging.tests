import ../editing/describing { set_alt }
import ../editing/helpers as editing { press }
import ../editing/selection { Point }
import ../helpers as shared { shore_html }
import ./as_it_came
import ./helpers { changed, move_to_end, opened, text_of }

// Gives each of these alts to the picture that's at the start of the selection.
fn described(marked: Str, alts: [Str]) -> Text {
  var draft = opened(marked)
  at = draft.selection.start()
  for alt in alts { set_alt(edit draft, at, alt) }
  expect as_it_came.export(draft.post())?.rewritten.is_empty() == true
  text_of(draft)
}

test "describing a picture changes only its tag, whatever it's in" {
  for around in [
    "@",
    "\u{feff}@{shore_html}",
    "<P title=a><abbr>b</abbr><!-- c --> <img src=a alt=''><svg></svg>@<img src=a alt=''>",
    "<p hidden><img></p><table><td><img></table><ol><li>a<li><figure>@<figcaption>b</figure></ol>",
    "<h1>a</h1><ol><li><h2 title=b>c @</h2></ol>",
    "<blockquote cite=a>b<br><img alt=c><br>@</blockquote>",
    "<!-- wp:image --><figure><picture><source srcset=a>@</picture></figure><!-- /wp:image -->",
    "<a href=a><p>b</p><p>@</p></a>",
    "a\r\n\r\n[caption]@ b[/caption]\r\n\r\nc",
  ] {
    marked = around.replace("@", "<IMG\r\nsrc=a alt=''>")
    var draft = opened(marked)
    for block, line in copy draft.blocks {
      offset =
        line.letters.find_where(it => it.embed?.source.contains("<IMG") == true) else continue
      set_alt(edit draft, Point { block, offset }, "Bay")
    }

    expect text_of(draft) == around.replace("@", "<IMG\r\nsrc=a alt=\"Bay\">")
  }
}

test "a picture's last description counts, and a role that was removed doesn't come back" {
  expect described("<p title=a>|<img alt='b'>", ["c", "b"]) == "<p title=a><img alt='b'>"
  expect described("<p title=a>|<img alt=''>", [""]) == "<p title=a><img alt=''>"
  expect described("<p title=a>|<img alt=b role=none>", [""]) == `<p title=a><img alt="" role=none>`
  expect described("<p title=a>|<img alt='' role=none>", ["b", ""]) == "<p title=a><img alt=''>"
}

test "a piece with a new description and new words is written anew, with the description" {
  var draft = opened("<p title=a><abbr>b</abbr>|<img src=c></p>")
  set_alt(edit draft, draft.selection.focus, "Bay")
  press(edit draft, "x")
  expect text_of(draft) == `<p>b<img alt="Bay" src=c>x</p>`
  press(edit draft, "⌫")
  expect text_of(draft) == `<p title=a><abbr>b</abbr><img alt="Bay" src=c></p>`
}

test "a figure that's moved and described keeps the rest of its HTML" {
  expect changed("<figure id=a>|<img src=b><figcaption>c|</figcaption></figure><p>d</p>", it => {
    move_to_end(edit it)
    set_alt(edit it, Point { block: it.blocks.size - 2 }, "Bay")
  }) == "<p>d</p>\n" + `<figure id=a><img alt="Bay" src=b><figcaption>c</figcaption></figure>`
}

test "decoration in a link that has a label costs nothing else, though Open would seal the two" {
  source =
    `<!-- a --><p title=b><a href="/c" aria-label="Home">|<img alt=d.png></a></p>` + shore_html
  source_after = source.replace("|<img alt=d.png>", `<img alt="">`)
  expect described(source, [""]) == source_after
  expect changed(source, it => {
    set_alt(edit it, Point {}, "")
    press(edit it, "x")
  }) == source_after.replace(" title=b", "").replace("</a>", "</a>x")
}
