test "letters come back from their runs" (letters: List<Letter>) {
  expect runs_of(letters).flat_map(run => run.letters()) == letters
}

test "a run ends where the style or the link changes" {
  runs = [
    Run { text: "a " },
    Run { text: "bold", style: Style { is_bold: true } },
    Run { text: "link", style: Style { is_bold: true }, link: Link { destination: "/x" } },
  ]
  expect runs_of(runs.flat_map(run => run.letters())) == runs
}

test "a plain colon doesn't stop a line from being all bold, but a plain word does" {
  bold = Run { text: "Method", style: Style { is_bold: true } }.letters()
  expect Block { letters: bold + Run { text: ": " }.letters() }.is_all(it => it.is_bold)
  expect not Block { letters: bold + Run { text: " 2" }.letters() }.is_all(it => it.is_bold)
  expect not Block {}.is_all(it => it.is_bold)
}

expect count_words(Run { text: "- don’t over-prove  it — 2 h" }.letters()) == 5
