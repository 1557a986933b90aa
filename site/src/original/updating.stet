// Brings a post that an earlier edition saved up to date.
import ../formats/closing
import ../formats/picture_tags { is_marked_decoration, tag_of }
import ../formats/source { Source }
import ../rules/lists
import ../rules/pictures { is_img }
import ../rules/post { Block, Embed, Letter, Origin, Post }
import ./origins
import ./pieces { Original }

// The post goes through each edition after its own, in turn.
pub fn up_to_date(take post: Post, edition: Int) -> Post {
  if edition < 2 { to_second_edition(edit post) }
  if edition < 3 { to_third_edition(edit post) }
  to_fourth_edition(post)
}

// The first kept a countdown as lists of one item, and closed nothing inside a sealed label.
fn to_second_edition(edit post: Post) {
  post.blocks = lists.with_countdowns(post.blocks)
  change_embeds(edit post, embed => {
    embed.source = closing.with_links_closed(closing.with_comments_closed(embed.source))
  })
}

// The second took no picture for decoration.
fn to_third_edition(edit post: Post) {
  change_embeds(edit post, embed => {
    embed.is_decoration = is_img(embed) and is_marked_decoration(tag_of(embed.source))
  })
}

fn change_embeds(edit post: Post, change: fn(edit Embed)) {
  for edit block in post.blocks {
    for edit letter in block.letters {
      if edit letter.embed is some(embed) { change(edit embed) }
    }
  }
}

// The third had no <q> marks, readings or link numbers, and may have run loose paragraphs together.
// A post's lines and its HTML have to agree again, or "As it came" would take all that for the
// author's changes. So a line that she hadn't changed is parsed afresh, and any other stays.
fn to_fourth_edition(take post: Post) -> Post {
  source = copy (post.source else return post)
  earlier = Original.from_source(Source.of(source).before_fourth_edition())
  fresh = origins.open_post(source)
  if earlier.has_title() and post.title == earlier.lines[0].block.text() {
    post.title = fresh.title
  }

  stretches = stretches_of(earlier, Original.of(source), fresh.blocks)
  var blocks = List<Block>(), at = 0
  while at < post.blocks.size {
    saved = post.blocks[at]
    stretch: read Stretch? = stretches.get(saved.origin?.line else -1)
    if stretch is some(known) and is_unchanged(post.blocks[at..], known) {
      blocks.append(replaced(post.blocks[at..at + known.was.size], known))
      at += known.was.size
    } else {
      blocks.push(Block { ..saved, origin: stretch.map(it => origin_for(it.now[0], saved)) })
      at += 1
    }
  }

  Post { ..post, blocks }
}

// The lines that some bytes were read as, and those that they're read as now. Mostly it's one each.
data Stretch { was: List<Block>, now: List<Block> }

// They go by the first of their earlier lines.
fn stretches_of(earlier: Original, now: Original, fresh: [Block]) -> Map<Int, Stretch> {
  if earlier.lines.is_empty() { return Map() }
  heirs = fresh.group_by(block => {
    start = now.lines[block.origin?.line else panic("it was just opened")].span.from
    min(earlier.lines.partition_point(it => it.span.to <= start), earlier.lines.size - 1)
  })

  var stretches = Map<Int, Stretch>()
  for first, lines in heirs {
    var end = first + 1
    while end < earlier.lines.size and not heirs.has(end) { end += 1 }
    stretches[first] = Stretch { was: earlier.lines[first..end].map(it => it.block), now: lines }
  }

  stretches
}

// One line can have become a heading or the like, and still be parsed afresh.
fn is_unchanged(saved: [Block], stretch: Stretch) -> Bool {
  is_one_line = stretch.was.size == 1 and stretch.now.size == 1
  saved.size >= stretch.was.size and every at, was in stretch.was {
    (is_one_line or saved[at].kind == was.kind and saved[at].indent == was.indent)
      and are_same(saved[at].letters, was.letters)
  }
}

// Describing a picture doesn't count.
fn are_same(saved: [Letter], opened: [Letter]) -> Bool {
  saved.size == opened.size and every at, it in saved {
    was = opened[at]
    (it.char, it.link?.destination, it.style) == (was.char, was.link?.destination, was.style)
      and (it.embed?.source == was.embed?.source
        or it.embed?.is_retagged == true and was.embed?.kind == :picture)
  }
}

fn replaced(saved: [Block], stretch: Stretch) -> List<Block> {
  (top, was) = (saved[0], stretch.was[0])
  var lines = stretch.now.map(it => Block {
    ..it,
    is_caption: it.is_caption and (top.is_caption or not was.is_caption),
    origin: origin_for(it, top),
  })

  var pictures = saved.flat_map(it => it.pictures()).reversed()
  for edit line in lines {
    for edit letter in line.letters {
      if letter.embed?.kind == :picture and pictures.pop() is some(own) and own.is_retagged {
        letter.embed = own
      }
    }
  }

  anchors = saved
    .flat_map(it => it.anchors)
    .filter(anchor => not lines[1..].any(it => it.anchors.has(anchor)))
  edit first = lines[0]
  (first.anchors, first.is_left_alone) = (anchors, top.is_left_alone)
  if (top.kind, top.indent) != (was.kind, was.indent) {
    (first.kind, first.indent) = (top.kind, top.indent)
  }

  if top.follows_break != was.follows_break { first.follows_break = top.follows_break }
  lines
}

fn origin_for(fresh: Block, saved: Block) -> Origin {
  Origin {
    ..fresh.origin else panic("it was just opened"),
    is_pasted: saved.origin?.is_pasted == true,
  }
}
