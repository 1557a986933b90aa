// Finds the caption that a picture has now.
import ../rules/links { wording }
import ../rules/post { Block, Post }
import ./pieces { Original }

// The caption's words for the line at `index`, or "" if it has none.
pub fn caption_for(post: Post, index: Int) -> Text {
  if not post.blocks.any(it => it.is_caption) { return "" }
  lines = in_own_figure(post, index) else just_below(post.blocks, index)
  lines.map(it => wording(it.letters)).join(" ").trim()
}

// A gallery is a figure of figures, so this goes by the innermost that has a caption.
fn in_own_figure(post: Post, index: Int) -> List<Block>? {
  original = Original.of(try post.source)
  for figure in reverse try figures_round(post.blocks[index], original) {
    found =
      post.blocks.filter(it => it.is_caption and figures_round(it, original)?.last() == figure)
    if not found.is_empty() { return found }
  }

  some([])
}

// This is none for a line that was typed or pasted.
fn figures_round(block: Block, original: Original) -> List<Int>? {
  origin = try block.origin
  if origin.is_pasted { return none }
  path = original.tree.path_to((try original.lines.get(origin.line)).parent)
  path.filter(it => original.element(it).tag.name == "figure")
}

fn just_below(blocks: [Block], index: Int) -> List<Block> {
  below = blocks[index + 1..]
  below[..below.find_where(it => not it.is_caption) else below.size]
}
