// Links that a browser finds with one name and different destinations are flagged.
import ../rules/links
import ./helpers { opened }

fn flagged(source: Str) -> List<Text> {
  links.check(opened(source).blocks).filter(it => it.is_flagged()).map(it => it.link.text)
}

test "a link with a line break in it is one link" {
  broken = `<p>Read the <a href="/2025">annual<br>report</a> today.</p>`
  expect flagged(broken + `<p>Or the <a href="/2026">annual report</a> instead.</p>`)
    == ["annual report", "annual report"]
  for first in [broken, broken.replace("<br>report", " <b>report</b>")] {
    expect flagged(first + `<p><a href="/2026">report</a></p>`) == []
  }
}

test "two links that touch are two, even with one destination" {
  rye = `<p><a href="/rye"><img src="rye.jpg" alt="Rye loaf"></a><a href="/rye">Recipe</a></p>`
  expect flagged(rye + rye.replace("rye", "spelt").replace("Rye", "Spelt")) == ["Recipe", "Recipe"]
  expect flagged(rye.replace("Recipe", "here")) == ["here"]
}

test "a picture's description is apart from the word that it touches" {
  pair = `<a href="/a">Annual report <img src=pdf.png alt="PDF"></a> and <a href="/b">Annual report<img src=pdf.png alt="PDF"></a>`
  expect flagged(each("<p>", "<table><td>") + pair) == ["Annual report PDF", "Annual report PDF"]
}

test "an icon's style sheet, or a title that's hidden from a listener, hides no twin" {
  icon = each(
    "<svg><style>.a\{fill:red}</style></svg>",
    "<svg aria-hidden=true><title>PDF</title></svg>",
  )
  expect flagged("<p><a href=/a>annual report{icon}</a> or <a href=/b>annual report</a>")
    == ["annual report", "annual report"]
}
