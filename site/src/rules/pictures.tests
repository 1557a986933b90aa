import ../helpers { blocks_of }
import ./findings
import ./links

test "a file name has no spaces, and has a picture's ending or is a camera's name for it" {
  for name in [
    "a.jpg", "harbour-2.JPG", "a.jpeg", "é.Png", "a.gif", "a.webp", "IMG_2041", "dsc00412",
    "PXL_20240101-1",
  ] {
    expect is_file_name(name)
  }

  for words in [
    "Harbour", "Route 66", "IMG_2041 from the pier", "my harbour.jpg", "my\u{a0}harbour.jpg",
    "IMG_2041a", "DSCN0412", "Imgur", "2041", "a.jpg.txt", "jpg", "a.svg",
  ] {
    expect not is_file_name(words)
  }
}

// Each note for a line, with the place of its picture.
fn notes(line: Str) -> List<Text> {
  blocks = blocks_of([line])
  flags = findings.flags_in(blocks, links.check(blocks))
  flags.map(flag => "link {flag.picture?.offset else -1}")
    + findings.undescribed_in(blocks, flags).map(picture => "picture {picture.offset}")
}

test "each <img> that's a label of its own gets a note, unless it's described or decoration" {
  expect notes("<img><img alt=Bay><IMG alt='&nbsp;'><img alt role=none><img title=a.png>")
    == ["picture 0", "picture 2", "picture 4"]
  for left_alone in [
    "<svg></svg>",
    "<table><td><img></table>",
    "<video><img></video>",
    "<a href=/a aria-label=Ferries><img></a>",
    "<img hidden>",
    "<img title=Bay>",
  ] {
    expect notes(left_alone) == []
  }
}

test "a link that's only a picture has just one note" {
  expect notes("<a href=/a> <img><!--more--></a>") == ["link 1"]
  expect notes("<a href=/a><img alt=IMG_1></a>") == ["picture 0"]
  expect notes("<a href=/a><img alt=IMG_1></a><a href=/b><img alt=IMG_1></a>")
    == ["link 0", "link 1"]
}

test "a picture in a link that has more to it gets a note of its own" {
  expect notes("<a href=/a><img> here</a>") == ["link -1", "picture 0"]
  expect notes("<a href=/a><img><img></a>") == ["link -1", "picture 0", "picture 1"]
  expect notes("<a href=/a><img> Ferries</a>") == ["picture 0"]
}
