import test_tabs { css, open_tab }
import ../helpers as shared { shore }
import ./helpers { lines, paste_html }

with test_tabs

test "repairing all of the sample leaves just its links, and the bold phrases as they were" {
  tab = open_tab("/")
  expect tab.texts(css(".to-do p")) == ["8 repairs 3 links"]
  tab.click("Repair all")
  expect tab.is_visible("Made 8 repairs, without changing a word.")
  expect tab.texts(css(".to-do p")) == ["3 links"]
  expect tab.texts(css(".tally dd")) == ["5", "2", "1", "0 of 3"]
  expect tab.texts(css("#post h2")) == ["What you’ll need", "How to make it", "What to bake next"]
  expect tab.texts(css("#post h3")) == ["The night before", "In the morning"]
  expect tab.texts(css("#post .strong")) == ["three ruined loaves", "leave it alone"]
  for heard in ["spelt link recipe", "cream link recipe", "link here"] {
    tab.click("Next link")
    expect tab.has_text(css(".strip"), heard)
  }

  tab.click("Undo")
  expect tab.texts(css(".to-do p")) == ["8 repairs 3 links"]
}

test "a repair that was turned down is left out of Repair all, until it's reviewed" {
  tab = paste_html("<p><b>Method</b></p><p>1. Mix<br>2. Bake</p>")
  tab.click(css("[aria-label='Repair for Method'] button", text: "Leave it"))
  tab.click("Repair all")
  expect tab.count(css("#post h2")) == 0 and tab.is_visible("Nothing left to mend")
  tab.click("Review 1 left")
  expect tab.texts(css(".offered")) == ["Method"]
}

test "numbered titles all become headings, and the last step keeps its dashes" {
  tab = paste_html("""
    <p><b>1. Clothes</b><p>- socks<p>- hat
    <p><b>2. Food</b><p>1. Mix<p>- flour<p>2. Add<p>- water<p>- oil
    """)
  expect tab.texts(css(".note .accept"))
    == ["Make a heading", "Make a list", "Make a heading", "Make a list"]
  tab.click("Repair all")
  expect tab.texts(css("#post h2")) == ["1. Clothes", "2. Food"]
  expect tab.texts(css("#post .item")) == ["socks", "hat", "Mix", "flour", "Add", "water", "oil"]
  expect tab.texts(css(".tally dd"))[..2] == ["2", "2"]
  expect tab.is_visible("Nothing left to mend")
}

test "Repair all leaves a list whose markers are all unclear, and its note still works" {
  source = "P/-ing/-ed/P/— Where are you going?/— Home./P/1.e4 e5/2.Nf3 Nc6/P/- socks/-hat/P"
  typed = source.replace("P", shore).split('/').list().map(line => "{line}")
  tab = paste_html("<p>{typed.join("<p>")}")
  expect tab.count(css(".note")) == 4
  tab.click("Repair all")
  expect tab.is_visible("Made 1 repair, without changing a word.")
  expect tab.texts(css("#post .item")) == ["socks", "hat"] and lines(tab)[..10] == typed[..10]
  expect tab.count(css(".to-do button")) == 0 and tab.texts(css(".to-do p")) == ["3 repairs"]
  note = "2 typed items, but no list is heard. The markers may be wording, so Repair all leaves it to you."
  expect tab.texts(css(".note p")) == [note, note, note]
  tab.click(css("[aria-label='Repair for -ing'] button", text: "Make a list"))
  expect tab.texts(css("#post .item")) == ["ing", "ed", "socks", "hat"]
}

test "Next link passes over the lists that Repair all has left" {
  tab = paste_html("<p>-ing<p>-ed<p>Times are <a href=/t>here</a>.")
  tab.click("Next link")
  expect tab.has_text(css(".strip"), "link here")
}
