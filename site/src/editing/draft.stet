// A post with a cursor in it. The other files here change one as keys and buttons do.
import ../rules/links { WholeLink }
import ../rules/post { Block, Post }
import ./numbering { Jumps, Recount }
import ./pen { Pen }
import ./selection { Point, Selection, over }
import ./typing_over { TypedOver }

pub data Draft {
  title: Text = "",
  blocks: List<Block> = [Block {}],
  source: Text? = none,
  selection: Selection = Selection {},
  // This overrides the letters round the cursor, until the cursor is moved.
  held_pen: Pen? = none,
  // So does this link, which gets all that's entered.
  typed_over: TypedOver? = none,
}

pub fn Draft.of(post: Post) -> Draft {
  if post.blocks.is_empty() { return Draft { title: post.title, source: post.source } }
  Draft { title: post.title, blocks: post.blocks, source: post.source }
}

pub fn Draft.post(self) -> Post { Post { title: @title, blocks: @blocks, source: @source } }

// The browser's positions can be past the end while it shows letters that aren't in the post yet.
pub fn Draft.select(edit self, wanted: Selection) {
  within = Selection { anchor: @nearest(wanted.anchor), focus: @nearest(wanted.focus) }
  if within == @selection { return }
  @selection = within
  @drop_pen()
}

// What's typed next goes by the letters round the cursor again.
pub fn Draft.drop_pen(edit self) { (@held_pen, @typed_over) = (none, none) }

// Selects the letters that a key or an input method means. Inside a link that's being typed over,
// that isn't moving the cursor.
pub fn Draft.aim(edit self, target: Selection) {
  if @is_typing_over(target) { @keeping_link(it => it.select(target)) } else { @select(target) }
}

pub fn Draft.type_over(edit self, link: WholeLink) {
  @select(over(link))
  @typed_over = TypedOver.of(@blocks, @selection)
}

fn Draft.is_typing_over(self, selection: Selection) -> Bool {
  @typed_over?.holds(@blocks, selection) == true
}

// An edit moves the cursor, which would end the typing over of a link. This makes one that doesn't,
// if the selection is inside that link.
pub fn Draft.keeping_link(edit self, change: fn(edit Draft)) {
  if not @is_typing_over(@selection) { return change(edit self) }
  (typed_over, pen) = (@typed_over else panic("it's being typed over"), @pen())
  change(edit self)
  typed_over.relink(edit @blocks)
  (@typed_over, @held_pen) = (typed_over, pen)
}

fn Draft.nearest(self, point: Point) -> Point {
  block = point.block.clamp(0, @blocks.size - 1)
  Point { block, offset: point.offset.clamp(0, @blocks[block].letters.size) }
}

// The selected blocks, with just their selected letters.
pub fn Draft.selected(self) -> List<Block> {
  first = @selection.start().block
  List.filled_by(@selection.end().block - first + 1, i => {
    span = @selection.span_in(@blocks, first + i)
    Block { ..@blocks[first + i], letters: @blocks[first + i].letters[span.from..span.to] }
  })
}

pub fn Draft.pen(self) -> Pen { @held_pen else Pen.at(@blocks, @selection) }

// Makes a change that goes no further down than the line at `last`, and renumbers the lists after
// it. The change says where that's to start, or gives none if it has moved no item.
pub fn Draft.renumbering(edit self, last: Int, change: fn(edit Draft) -> Recount?) {
  jumps = Jumps.round(@blocks, @selection.start().block, last)
  if change(edit self) is some(recount) { jumps.renumber(edit @blocks, recount) }
}
