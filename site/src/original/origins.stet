// Marks each block of a post with where it came from in the author's own HTML.
import ../formats/parsing
import ../formats/source { Source }
import ../rules/post { Block, Origin, Post }
import ./pieces { Original }

// Like `parsing.post_from`, but a post that's HTML remembers it.
pub fn open_post(text: Str) -> Post {
  source = Source.of(text)
  var opened = parsing.post_from(source)
  if not source.is_html { return opened }
  original = Original.from_source(source)
  first = if original.has_title() { 1 } else { 0 }
  has_langs = opened.blocks.any(block => block.letters.any(it => it.lang is not none))
  for at, edit block in opened.blocks {
    path = original.wrappers_of(original.lines[first + at].piece)
    block.origin = Origin {
      line: first + at,
      figure: path.first_where(it => original.element(it).tag.name == "figure"),
    }

    // Words that came with no language don't gain one by joining a line that has one.
    if has_langs {
      for edit letter in block.letters { letter.lang = letter.lang else "" }
    }
  }

  Post { ..opened, source: text }
}

// Lines that were copied here, as they're pasted. Their origins mean nothing in another post.
pub fn as_pasted(blocks: [Block], is_same_post: Bool) -> List<Block> {
  blocks.map(block => Block {
    ..block,
    origin: if is_same_post {
      block.origin.map(it => Origin { ..it, is_pasted: true })
    } else {
      none
    },
  })
}
