import ./helpers { Part, source_of }

// The HTML, with square brackets round each piece.
fn marked(source: Str) -> Text {
  original = Original.of(source)
  var out = "", done = 0
  for piece in original.pieces {
    out.add("{source[done..piece.span.from]}[{original.text(piece.span)}]")
    done = piece.span.to
  }

  out + source[done..]
}

fn is_cut_as(pieces: Str) -> Bool { marked(pieces.replace("[", "").replace("]", "")) == pieces }

test "a piece is a whole element, and wrappers, comments and scripts are between pieces" {
  expect is_cut_as(
    "[<h1>a</h1>]<!-- b --><div>[<p>c<br><br>d</p>] <p> </p></div><script>e</script>"
  )
  expect is_cut_as("[<ol><li><h3>a</h3><ul><li>b</ul>c</ol>][<blockquote><p>d<p>e</blockquote>]")
  expect is_cut_as(
    "<figure>[<a href=/a><img></a>][<figcaption>b</figcaption>]</figure>[<!--more-->]"
  )
  expect is_cut_as("<a href=/a>[<h4>b</h4>]<div>[c]</div></a>")
}

test "a piece with no end tag stops after its last words" {
  expect is_cut_as("[<p><a href=/x>a] [<p>b]</a><!-- c -->[<p><b>d</b>]\n[<hr>][<ul><li>e</li>] ")
}

test "a stray end tag ends what it does for Open, but never a piece" {
  expect is_cut_as("<b><div></b>[<ol><li></div><h2>a</h2>]")
  expect is_cut_as("<b>[<p>a</b>b</p>]")
}

test "loose text is cut into paragraphs as it's opened" {
  expect is_cut_as("<div> [<b>a</b><br>b]<br><br>[<i>c<br><br></i>][d &amp; e] </div>")
  expect is_cut_as("<font>[a]<br><br>[b]</font>")
  expect is_cut_as(
    "[<b>é</b>]\r\n\r\n[- b\r\n- c]\r\n\r\n\r\n[<pre>\r\n<!-- d</pre>]\r\n[&nbsp;e]\r\n"
  )
}

test "every word of any HTML is in a piece, and they don't overlap" (parts: List<Part>) {
  source = source_of(parts)
  original = Original.of(source)
  var done = 0
  for piece in original.pieces {
    expect done <= piece.span.from < piece.span.to <= source.size
    done = piece.span.to
    for line in original.lines[piece.lines.from..piece.lines.to] {
      written = Text.from_chars(
        line.block.letters.map(it => if it.is_from_q or it.embed is not none {
          ' '
        } else {
          it.char
        })
      )
      for word in written.words() {
        expect not word.starts_with("w")
          or word.split('w').all(it => original.text(piece.span).contains(it))
      }
    }
  }
}
