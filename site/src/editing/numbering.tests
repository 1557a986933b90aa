import ../formats/parsing
import ../rules/counting { Counting }
import ../rules/post { plainly_numbered }
import ./deleting
import ./draft { Draft }
import ./helpers { Edit, Place, block_of, clean_after, clean_after_keys, draft_from, make }
import ./inserting
import ./selection { Point, Selection }

test "deleting an item renumbers the rest" {
  lines = ["<ol><li>|a", "<ol start=2><li>|b", "<ol start=3><li>c"]
  expect clean_after(lines, it => deleting.delete_selection(edit it))
    == "<ol><li>b</li><li>c</li></ol>"
}

test "a countdown keeps its numbers when Enter is pressed above it" {
  lines = ["Top|", "<ol start=2><li>a", "<ol><li>b"]
  expect clean_after_keys(lines, "\n")
    == `<p>Top</p><ol start="2"><li>a</li></ol><ol><li>b</li></ol>`
}

test "a new item doesn't renumber the next list" {
  expect clean_after_keys(["<ol><li>a|", "<ol><li>c"], "\nb")
    == "<ol><li>a</li><li>b</li></ol><ol><li>c</li></ol>"
}

type Number = Int where 1 <= it <= 4

test "below any edit, an item that counted on still does, and any other keeps its number" (
  edited: (Number?, Number?),
  below: List<Number>,
  anchor: (Bool, Bool),
  focus: (Bool, Bool),
  change: Edit,
) {
  top = [edited.0, edited.1].map(
    it => block_of(if it is some(n) { plainly_numbered(n) } else { :paragraph })
  )
  points = [anchor, focus].map(((is_second, is_at_end)) => {
    Point { block: if is_second { 1 } else { 0 }, offset: if is_at_end { 3 } else { 0 } }
  })

  var changed = Draft {
    blocks: top + below.map(number => block_of(plainly_numbered(number))),
    selection: Selection { anchor: points[0], focus: points[1] },
  }

  make(edit changed, change)
  after = changed.blocks[changed.blocks.size - below.size..].map(it => it.kind)
  for at, number in below {
    above: Number? = if at == 0 { edited.1 } else { below[at - 1] }
    if above is some(previous) and number != previous + 1 {
      expect after[at] == plainly_numbered(number)
    } else if at > 0 {
      expect after[at - 1] is :numbered(now, _) and after[at] == plainly_numbered(now + 1)
    }
  }
}

// Opens some HTML in which a | marks the cursor, or two a selection, and gives each line's label
// after an edit.
fn labels_after(source: Str, changes: [Edit]) -> Text {
  var changed = draft_from(parsing.from_html(source))
  for change in changes { make(edit changed, change) }
  changed.blocks
    .map(it => match it.kind {
      :numbered(number, counting) => "{".".repeat(it.indent)}{counting.label(number)}"
      else => "-"
    })
    .join(" ")
}

test "a new item follows its list, however it comes there" {
  expect labels_after("<ol type=I><li>x|<li>y", [:enter]) == "I II III"
  expect labels_after("<ol type=a><li>x</ol>|y", [:make_item]) == "a b"
  expect labels_after("|x<ol type=a><li>y<li>z", [:make_item]) == "a b c"
  expect labels_after("<ol type=a><li>x<ol><li>|y</ol><li>z", [each(Edit.outdent, :backspace)])
    == "a b c"
  expect labels_after("<ol><li>x<ol type=i><li>y</ol><li>|z", [:indent]) == "1 .i .ii"
  expect labels_after("<ol reversed start=10><li>x<li>y|", [:enter]) == "10 9 8"
}

test "a list keeps its labels when it's indented, numbered again, or brought up to another" {
  expect labels_after("<ol type=a><li>|x<li>y|", [:indent]) == ".a .b"
  expect labels_after("<ol reversed><li>|x<li>y|", [:indent]) == ".2 .1"
  expect labels_after("<ol reversed type=a><li>|x<li>y|", [:make_item]) == "b a"
  expect labels_after("<ol><li>x|</ol>y|<ol type=a><li>z", [:delete]) == "1 a"
  expect labels_after("<ol><li>x|</ol>y|<ol reversed><li>z<li>z", [:delete]) == "1 2 1"
}

test "a countdown to 1 grows and shrinks at the top" {
  expect labels_after("<ol reversed><li>x<li>y|<li>z", [:enter]) == "4 3 2 1"
  expect labels_after("<ol reversed type=a><li>x<li>y|", [:enter]) == "c b a"
  expect labels_after("<ol reversed><li>x<li>y|", [:enter, :enter]) == "2 1 -"
  expect labels_after("<ol reversed><li>x|<li>y|<li>z", [:delete]) == "2 1"
  expect labels_after("<ol reversed><li>x<li>|y<li>z", [:indent]) == "2 .1 1"
  expect labels_after("<ol reversed><li>x<ol><li>|y", [:outdent]) == "2 1"
  expect labels_after("<ol reversed><li>x</ol>|y", [:make_item]) == "2 1"
  expect labels_after("<p>|x<p>y|<ol reversed><li>z", [:make_item]) == "3 2 1"
}

test "a countdown keeps its start unless it ends at 1, and editing it changes no other list" {
  expect labels_after("<ol reversed start=2><li>x|<li>y<li>z", [:enter]) == "2 1 0 -1"
  expect labels_after("<ol reversed><li>x<li>|y<li>z", [:make_paragraph]) == "3 - 1"
  (short, long) = ("<ol reversed><li>x<li>y</ol>", "<ol reversed start=9><li>z|</ol>")
  expect labels_after(short + long, [:enter]) == "2 1 9 8"
  expect labels_after(long + short, [:enter]) == "9 8 2 1"
  expect clean_after(
    ["<ol reversed><li>|x|"],
    it => inserting.insert(edit it, parsing.from_html("<ol reversed start=9><li>y<li>z")),
  ) == `<ol start="9" reversed><li>y</li><li>z</li></ol>`
}

type ItemEdit = Edit where it is :enter | :delete | :make_item

test "as items come and go, a list stays one list, with its labels, and starts or ends at 1" (
  counting: Counting,
  changes: List<(ItemEdit, (Place, Place), (Place, Place))>,
) {
  var changed = Draft {
    blocks: List.filled_by(
      4,
      at => block_of(:numbered(if counting.is_reversed { 4 - at } else { at + 1 }, counting)),
    ),
  }

  for (change, anchor, focus) in changes {
    changed.select(Selection {
      anchor: Point { block: anchor.0, offset: anchor.1 },
      focus: Point { block: focus.0, offset: focus.1 },
    })

    // Enter on an empty item would leave the list.
    if change == :enter { inserting.type_text(edit changed, "x") }
    make(edit changed, change)
    size = changed.blocks.size
    for at, block in changed.blocks {
      expect block.kind
        == :numbered(if counting.is_reversed { size - at } else { at + 1 }, counting)
    }
  }
}
