import ../formats/parsing
import ../rules/counting { Counting }
import ../rules/post { Attribute, Kind, Letter, Run, plainly_numbered, text_of }
import ./deleting
import ./formatting
import ./helpers { clean_after, press }
import ./inserting
import ./selection { caret }
import ./splitting

fn clean_after_keys(lines: [Str], keys: Str) -> Text {
  clean_after(lines, it => press(edit it, keys))
}

test "typing carries on the style before it, and a link only from inside" {
  expect clean_after_keys(["<b>a</b>|b"], "x") == "<p><strong>ax</strong>b</p>"
  expect clean_after_keys(["<a href=/a>a|b</a>"], "x") == `<p><a href="/a">axb</a></p>`
  expect clean_after_keys(["<a href=/a>ab</a>|"], "x") == `<p><a href="/a">ab</a>x</p>`
}

test "typing over a whole link rewords it and keeps its destination" {
  expect clean_after_keys(["|<a href=/a>here</a>|."], "my rye") == `<p><a href="/a">my rye</a>.</p>`
}

test "typing over a triple-clicked line leaves the next line alone" {
  expect clean_after_keys(["|a", "<h2>|b"], "x") == "<p>x</p><h2>b</h2>"
}

test "Enter ends a heading, continues a list, and leaves it when pressed twice" {
  expect clean_after_keys(["<h2>a|"], "\nb") == "<h2>a</h2><p>b</p>"
  expect clean_after_keys(["<ol><li>a|", "<ol start=2><li>c"], "\nb")
    == "<ol><li>a</li><li>b</li><li>c</li></ol>"
  expect clean_after_keys(["<ul><li>a|"], "\n\nb") == "<ul><li>a</li></ul><p>b</p>"
}

test "deleting an item renumbers the rest" {
  lines = ["<ol><li>|a", "<ol start=2><li>|b", "<ol start=3><li>c"]
  expect clean_after(lines, it => deleting.delete_selection(edit it))
    == "<ol><li>b</li><li>c</li></ol>"
}

test "a countdown keeps its numbers when Enter is pressed above it" {
  lines = ["Top|", "<ol start=2><li>a", "<ol><li>b"]
  expect clean_after_keys(lines, "\n")
    == `<p>Top</p><ol start="2"><li>a</li></ol><ol><li>b</li></ol>`
}

test "a new item doesn't renumber the next list" {
  expect clean_after_keys(["<ol><li>a|", "<ol><li>c"], "\nb")
    == "<ol><li>a</li><li>b</li></ol><ol><li>c</li></ol>"
}

test "Backspace unmakes an item, and then joins it to the line above" {
  expect clean_after(["a", "<ul><li>|b"], it => deleting.backspace_at_start(edit it))
    == "<p>a</p><p>b</p>"
  expect clean_after(["a", "|b"], it => deleting.backspace_at_start(edit it)) == "<p>ab</p>"
  expect clean_after(["", "<h2>|b"], it => deleting.backspace_at_start(edit it)) == "<h2>b</h2>"
}

test "pasted paragraphs join the words on either side, and headings and items keep their kind" {
  expect clean_after(["a|b"], it => inserting.insert(edit it, parsing.from_text("x\ny")))
    == "<p>ax</p><p>yb</p>"
  pasted = parsing.from_html("<h2>x</h2><ul><li>y")
  expect clean_after(["a|b"], it => inserting.insert(edit it, pasted))
    == "<p>a</p><h2>x</h2><ul><li>y</li></ul><p>b</p>"
  expect clean_after(["|b"], it => inserting.insert(edit it, pasted))
    == "<h2>x</h2><ul><li>y</li></ul><p>b</p>"
  expect clean_after(["|"], it => inserting.insert(edit it, pasted))
    == "<h2>x</h2><ul><li>y</li></ul>"
}

test "what replaces a whole post doesn't inherit its first heading" {
  expect clean_after_keys(["<h2>|a", "b|"], "x") == "<p>x</p>"
}

test "a line keeps its anchor when it's joined to another, or pasted" {
  expect clean_after(["a", "<p id=x>|b"], it => deleting.backspace_at_start(edit it))
    == `<p><span id="x"></span>ab</p>`
  expect clean_after(["|"], it => inserting.insert(edit it, parsing.from_html("<p id=x>b")))
    == `<p><span id="x"></span>b</p>`
}

type Number = Int where 1 <= it <= 4
type Edit = enter | backspace | delete | paste | indent | outdent | make_item | make_paragraph

fn block_of(kind: Kind) -> Block { Block { kind, letters: Run { text: "rye" }.letters() } }

fn make(edit draft: Draft, change: Edit) {
  match change {
    :enter => splitting.split(edit draft)
    :backspace => deleting.backspace_at_start(edit draft)
    :delete => deleting.delete_selection(edit draft)
    :paste => inserting.insert(edit draft, [block_of(:paragraph), block_of(plainly_numbered(7))])
    :indent => formatting.indent(edit draft, 1)
    :outdent => formatting.indent(edit draft, -1)
    :make_item => formatting.set_kind(edit draft, plainly_numbered(1))
    :make_paragraph => formatting.set_kind(edit draft, :paragraph)
  }
}

test "below any edit, an item that counted on still does, and any other keeps its number" (
  edited: (Number?, Number?),
  below: List<Number>,
  anchor: (Bool, Bool),
  focus: (Bool, Bool),
  change: Edit,
) {
  top = [edited.0, edited.1].map(
    it => block_of(if it is some(n) { plainly_numbered(n) } else { :paragraph })
  )
  points = [anchor, focus].map(((is_second, is_at_end)) => {
    Point { block: if is_second { 1 } else { 0 }, offset: if is_at_end { 3 } else { 0 } }
  })

  var changed = Draft {
    blocks: top + below.map(number => block_of(plainly_numbered(number))),
    selection: Selection { anchor: points[0], focus: points[1] },
  }

  make(edit changed, change)
  after = changed.blocks[changed.blocks.size - below.size..].map(it => it.kind)
  for at, number in below {
    above: Number? = if at == 0 { edited.1 } else { below[at - 1] }
    if above is some(previous) and number != previous + 1 {
      expect after[at] == plainly_numbered(number)
    } else if at > 0 {
      expect after[at - 1] is :numbered(now, _) and after[at] == plainly_numbered(now + 1)
    }
  }
}

type Place = Int where 0 <= it <= 3

test "after any edit, a line that still has a letter has its anchor, and no anchor comes twice" (
  anchor: (Place, Place),
  focus: (Place, Place),
  change: Edit?,
) {
  blocks = List.filled_by(4, at => Block { ..block_of(:paragraph), anchors: ["a{at}"] })
  var changed = Draft { blocks }
  changed.select(Selection {
    anchor: Point { block: anchor.0, offset: anchor.1 },
    focus: Point { block: focus.0, offset: focus.1 },
  })

  if change == :backspace { changed.select(caret(focus.0, 0)) }
  replaced = changed.selected().filter(it => it.letters.size == 3)
  if change is some(known) {
    make(edit changed, known)
  } else {
    inserting.insert(edit changed, blocks)
  }

  found = changed.blocks.flat_map(it => it.anchors)
  for block in blocks {
    count = found.count(it => it == block.anchors[0])
    expect count == 1 or count == 0 and change is not none and replaced.has(block)
  }
}

// Opens some HTML in which a | marks the cursor, or two a selection, and gives each line's label
// after an edit.
fn labels_after(source: Str, changes: [Edit]) -> Text {
  var changed = helpers.draft_from(parsing.from_html(source))
  for change in changes { make(edit changed, change) }
  changed.blocks
    .map(it => match it.kind {
      :numbered(number, counting) => "{".".repeat(it.indent)}{counting.label(number)}"
      else => "-"
    })
    .join(" ")
}

test "a new item follows its list, however it comes there" {
  expect labels_after("<ol type=I><li>x|<li>y", [:enter]) == "I II III"
  expect labels_after("<ol type=a><li>x</ol>|y", [:make_item]) == "a b"
  expect labels_after("|x<ol type=a><li>y<li>z", [:make_item]) == "a b c"
  expect labels_after("<ol type=a><li>x<ol><li>|y</ol><li>z", [each(Edit.outdent, :backspace)])
    == "a b c"
  expect labels_after("<ol><li>x<ol type=i><li>y</ol><li>|z", [:indent]) == "1 .i .ii"
  expect labels_after("<ol reversed start=10><li>x<li>y|", [:enter]) == "10 9 8"
}

test "a list keeps its labels when it's indented, numbered again, or brought up to another" {
  expect labels_after("<ol type=a><li>|x<li>y|", [:indent]) == ".a .b"
  expect labels_after("<ol reversed><li>|x<li>y|", [:indent]) == ".2 .1"
  expect labels_after("<ol reversed type=a><li>|x<li>y|", [:make_item]) == "b a"
  expect labels_after("<ol><li>x|</ol>y|<ol type=a><li>z", [:delete]) == "1 a"
  expect labels_after("<ol><li>x|</ol>y|<ol reversed><li>z<li>z", [:delete]) == "1 2 1"
}

test "a countdown to 1 grows and shrinks at the top" {
  expect labels_after("<ol reversed><li>x<li>y|<li>z", [:enter]) == "4 3 2 1"
  expect labels_after("<ol reversed type=a><li>x<li>y|", [:enter]) == "c b a"
  expect labels_after("<ol reversed><li>x<li>y|", [:enter, :enter]) == "2 1 -"
  expect labels_after("<ol reversed><li>x|<li>y|<li>z", [:delete]) == "2 1"
  expect labels_after("<ol reversed><li>x<li>|y<li>z", [:indent]) == "2 .1 1"
  expect labels_after("<ol reversed><li>x<ol><li>|y", [:outdent]) == "2 1"
  expect labels_after("<ol reversed><li>x</ol>|y", [:make_item]) == "2 1"
  expect labels_after("<p>|x<p>y|<ol reversed><li>z", [:make_item]) == "3 2 1"
}

test "no other numbers change with it" {
  expect labels_after("<ol reversed start=2><li>x|<li>y<li>z", [:enter]) == "2 1 0 -1"
  expect labels_after("<ol reversed><li>x<li>|y<li>z", [:make_paragraph]) == "3 - 1"
  (short, long) = ("<ol reversed><li>x<li>y</ol>", "<ol reversed start=9><li>z|</ol>")
  expect labels_after(short + long, [:enter]) == "2 1 9 8"
  expect labels_after(long + short, [:enter]) == "9 8 2 1"
  expect clean_after(
    ["<ol reversed><li>|x|"],
    it => inserting.insert(edit it, parsing.from_html("<ol reversed start=9><li>y<li>z")),
  ) == `<ol start="9" reversed><li>y</li><li>z</li></ol>`
}

type ItemEdit = Edit where it is :enter | :delete | :make_item

test "as items come and go, a list stays one list, with its labels, and starts or ends at 1" (
  counting: Counting,
  changes: List<(ItemEdit, (Place, Place), (Place, Place))>,
) {
  var changed = Draft {
    blocks: List.filled_by(
      4,
      at => block_of(:numbered(if counting.is_reversed { 4 - at } else { at + 1 }, counting)),
    ),
  }

  for (change, anchor, focus) in changes {
    changed.select(Selection {
      anchor: Point { block: anchor.0, offset: anchor.1 },
      focus: Point { block: focus.0, offset: focus.1 },
    })

    // Enter on an empty item would leave the list.
    if change == :enter { inserting.type_text(edit changed, "x") }
    make(edit changed, change)
    size = changed.blocks.size
    for at, block in changed.blocks {
      expect block.kind
        == :numbered(if counting.is_reversed { size - at } else { at + 1 }, counting)
    }
  }
}

fn pasted_with_breaks(lines: [Str], before: Bool, is_after: Bool) -> Text {
  clean_after(
    lines,
    it => inserting.insert_with_breaks(edit it, parsing.from_text("x"), before, is_after),
  )
}

test "plain text with a break is a new item in a list, and leaves a heading as it was" {
  expect pasted_with_breaks(["<ol><li>a|", "<ol start=2><li>b"], true, false)
    == "<ol><li>a</li><li>x</li><li>b</li></ol>"
  expect pasted_with_breaks(["<ul><li>|a"], false, true) == "<ul><li>x</li><li>a</li></ul>"
  expect pasted_with_breaks(["<h2>|a"], false, true) == "<p>x</p><h2>a</h2>"
  expect pasted_with_breaks(["<h2>a|"], true, false) == "<h2>a</h2><p>x</p>"
  expect pasted_with_breaks(["|a", "<h2>|b"], false, true) == "<p>x</p><h2>b</h2>"
}

test "an item that's copied with its break follows the list that it's pasted in" {
  (item, edge) = (block_of(plainly_numbered(7)), Block { kind: plainly_numbered(8) })
  expect clean_after(["<ol><li>|a", "<ol start=2><li>b"], it => inserting.insert(edit it, [
    item,
    edge,
  ])) == "<ol><li>rye</li><li>a</li><li>b</li></ol>"
  expect clean_after(["<ol><li>a|", "<ol start=2><li>b"], it => inserting.insert(edit it, [
    edge,
    item,
  ])) == "<ol><li>a</li><li>rye</li><li>b</li></ol>"
}

test "a heading stays one when a copied break is pasted in front of it" {
  expect clean_after(["<h2>|a"], it => inserting.insert(edit it, [Block {}, block_of(:paragraph)]))
    == "<h2>ryea</h2>"
  expect clean_after(["<h2>|a"], it => inserting.insert(edit it, [block_of(:paragraph), Block {}]))
    == "<p>rye</p><h2>a</h2>"
}

// The lines that are in a caption after a change.
fn captions_after(caption: Str, change: fn(edit Draft)) -> List<Text> {
  var changed = helpers.draft_from(parsing.from_html("<figcaption>{caption}</figcaption>"))
  change(edit changed)
  changed.blocks.filter(it => it.is_caption).map(it => it.text())
}

test "a caption is edited in place, and Enter at its end leaves it" {
  expect captions_after("|a|", it => press(edit it, "b\nc")) == ["b"]
  expect captions_after("a|b", it => press(edit it, "\nc")) == ["a", "cb"]
  expect captions_after("a|b", it => inserting.insert(edit it, parsing.from_text("x\ny\nz")))
    == ["ax", "y", "zb"]
  expect captions_after("a|", it => inserting.insert(edit it, parsing.from_text("x\ny"))) == ["ax"]
}

// The letters that something is true of, after a change to a line.
fn letters_after(line: Str, change: fn(edit Draft), has: fn(Letter) -> Bool) -> Text {
  var changed = helpers.draft_of([line])
  change(edit changed)
  text_of(changed.blocks[0].letters.filter(has))
}

fn french_after(line: Str, keys: Str) -> Text {
  letters_after(line, it => press(edit it, keys), it => it.lang == "fr")
}

test "typing carries on a language inside its phrase or line, and to the end of its word" {
  expect french_after("Say <i lang=fr>au |revoir</i>.", "re ") == "au re revoir"
  expect french_after("Say <i lang=fr>|merci|</i>.", "au revoir") == "au revoir"
  expect french_after("Say <i lang=fr>merc|</i>", "i to her") == "merci"
  expect french_after("<i lang=fr>Merci.|</i>", " Au revoir.") == "Merci. Au revoir."
}

const sponsored: List<Attribute> = [Attribute { name: "rel", value: "ad" }]

fn sponsored_after(line: Str, change: fn(edit Draft)) -> Text {
  letters_after(line, change, it => it.link?.attributes == some(sponsored))
}

test "a link keeps its attributes when it's reworded, readdressed or made longer" {
  link = "<a href=/f rel=ad>here</a>"
  expect sponsored_after("|{link}|.", it => press(edit it, "the ferry")) == "the ferry"
  expect sponsored_after("{link}|", it => press(edit it, "x")) == "here"
  expect sponsored_after("a |go {link}|.", it => formatting.set_link(edit it, "/g")) == "go here"
  expect sponsored_after("|{link}|.", it => formatting.set_link(edit it, none)) == ""
}
