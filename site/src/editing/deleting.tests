import ./helpers { clean_after }

test "Backspace unmakes an item, and then joins it to the line above" {
  expect clean_after(["a", "<ul><li>|b"], it => backspace_at_start(edit it)) == "<p>a</p><p>b</p>"
  expect clean_after(["a", "|b"], it => backspace_at_start(edit it)) == "<p>ab</p>"
  expect clean_after(["", "<h2>|b"], it => backspace_at_start(edit it)) == "<h2>b</h2>"
}
