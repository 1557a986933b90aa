import ../formats/parsing
import ./helpers { clean_after, draft_of }

const first = Point {}

test "a description is trimmed and squeezed, and a blank one is refused" {
  expect description_from("  Boats at   low\ttide ") == "Boats at low tide"
  expect description_from("\u{a0}Quoi\u{a0}? \u{a0}Rien\u{0}") == "Quoi\u{a0}? Rien"
  for blank in ["", "   ", "\u{a0}\n\u{200b}\u{3000}"] { expect description_from(blank) is none }
}

test "describing a picture removes its silent role, and decoration adds none" {
  line = "|<a href=/a><img src=a alt='' role=none></a><img src=a>"
  expect clean_after([line], it => set_alt(edit it, first, "Shells"))
    == `<p><a href="/a"><img src=a alt="Shells"></a><img src=a></p>`
  expect clean_after([line], it => set_alt(edit it, Point { offset: 1 }, ""))
    == `<p><a href="/a"><img src=a alt='' role=none></a><img alt="" src=a></p>`
}

test "decoration that's described is an ordinary picture" {
  var draft = draft_of(["|<img alt=a.png role=none>"])
  set_alt(edit draft, first, "")
  expect draft.blocks[0].letters[0].embed?.source == `<img alt="" role=none>`
  expect draft.blocks[0].letters[0].embed?.label() == "Decoration"
  set_alt(edit draft, first, "Shells")
  expect draft.blocks[0].letters[0].embed?.label() == "Picture"
}

test "whatever is typed, Clean reads back with just the description that was saved" (typed: Text) {
  description = description_from(typed) else return
  html = clean_after(["|<img src=a title=b>"], it => set_alt(edit it, first, description))
  expect parsing.from_html(html).map(it => it.letters.map(letter => letter.embed?.description))
    == [[some(description)]]
}

test "the toolbar takes the first <img> that's selected, or one that the cursor touches" {
  expect selected_picture(draft_of(["<img>|a", "b<svg></svg><img><img>|"]))
    == Point { block: 1, offset: 2 }
  for line in ["a|<img>", "a<img>|b"] {
    expect selected_picture(draft_of([line])) == Point { offset: 1 }
  }

  for line in ["|a<img>", "<img>|a|<img>", "|<svg></svg>|", "|<table><td><img></table>|"] {
    expect selected_picture(draft_of([line])) is none
  }
}
