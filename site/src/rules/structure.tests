import ../helpers { blocks_of }

fn item(block: Int, sublists: List<List<Item>> = []) -> Item { Item { block, sublists } }

expect parts_of([]) == []
expect parts_of(blocks_of(["", ""])) == []

test "blank lines are passed over, even in a list or a quotation" {
  lines = ["", "<h4>a", "<ul><li>b", "", "<ul><li>c", "<blockquote>d", "", "<blockquote>e", ""]
  expect parts_of(blocks_of(lines))
    == [:heading(1, 2), :list([item(2), item(4)]), :quotation([[5], [7]])]
}

test "an item that's nested too deeply, or in nothing, is still in a list" {
  var blocks = blocks_of(["<ul><li>a", "<ul><li>b", "<ul><li>c", "<ul><li>d"])
  (blocks[0].indent, blocks[2].indent, blocks[3].indent) = (2, 3, 1)
  expect parts_of(blocks) == [:list([item(0)]), :list([item(1, sublists: [[item(2)], [item(3)]])])]
}
