// Turns the structure that an author showed by eye into the real thing.
import ./headings { FakeHeading, Habits }
import ./lists { TypedItem }
import ./markers { is_wording, only_marks, typed_marker }
import ./post { Block, Letter, Style, only_more }
import ./quotations
import ./sentences

pub type Intent = heading(FakeHeading) | item(TypedItem) | quotation

// What each block was meant to be, where that isn't what it is.
pub fn intents(blocks: [Block]) -> List<Intent?> {
  claim result.size == blocks.size
  claim every i in 0..blocks.size {
    if result[i] is some(intent) { can_become(blocks[i].without_more(), intent) }
  }

  if blocks.any(block => block.letters.any(it => it.is_more())) {
    return intents_in(as_seen(blocks))
  }

  // This runs at every key, so a post with no marks isn't copied.
  prove every block in blocks { block.without_more() == block }
  prove as_seen(blocks) == blocks
  intents_in(blocks)
}

// Repairs are judged on this, so that a "more" mark can sway none of them.
fn as_seen(blocks: [Block]) -> List<Block> { blocks.map(block => block.without_more()) }

fn intents_in(blocks: [Block]) -> List<Intent?> {
  proved require every block in blocks { not block.letters.any(it => it.is_more()) }
  claim result.size == blocks.size
  claim every i in 0..blocks.size {
    if result[i] is some(intent) { can_become(blocks[i], intent) }
  }

  habits = headings.habits_of(blocks)
  outside_lists = habits_outside_lists(blocks)
  items = lists.typed_items(blocks, outside_lists)
  List.filled_by(blocks.size, index => {
    is_marked = typed_marker(blocks[index].letters) is not none
    intent_at(blocks, index, items[index], if is_marked { outside_lists } else { habits })
  })
}

// A numbered title is judged by these, so that a typed list sways its offer no more than a real
// one does. Finding the lists takes some habits to start from, and an empty post's will do.
fn habits_outside_lists(blocks: [Block]) -> Habits {
  items = lists.typed_items(blocks, headings.habits_of([]))
  headings.look_of(blocks, index => items[index] is none)
}

fn intent_at(blocks: [Block], index: Int, item: TypedItem?, habits: Habits) -> Intent? {
  if blocks[index].kind != :paragraph or blocks[index].is_left_alone { return none }
  if blocks[index].is_caption { return none }
  if item is some(known) { return :item(known) }
  if headings.fake_heading(blocks, index, habits) is some(fake) { return :heading(fake) }
  if quotations.is_fake_quotation(blocks, index) { :quotation } else { none }
}

// Only a written paragraph is offered a repair, and never a caption. Only one with a typed marker
// can be an item.
spec fn can_become(block: Block, intent: Intent) -> Bool {
  block.kind == :paragraph
    and not block.is_blank()
    and not block.is_left_alone
    and not block.is_caption
    and if intent is :item(_) { lists.has_item_marker(block) }
}

// Whether a block is the real thing that was offered. A blank one wouldn't be published.
pub spec fn is_made(block: Block, intent: Intent) -> Bool {
  not block.is_blank() and match intent {
    :heading(fake) => block.kind == :heading(fake.rank) and block.indent == 0
    :item(item) => block.indent == item.depth
      and (block.kind == :bullet
        or block.kind is :numbered(_, counting) and counting.is_reversed == item.counts_down)
    :quotation => block.kind == :quote and block.indent == 0
  }
}

// `after` has every character, reading, link and picture of `before`, in order. All that it may
// lack is a typed marker at the start, which says only what its new kind says, and has no link of
// its own.
spec fn keeps_wording(before: Block, after: Block) -> Bool {
  differ_only_in_style(before.letters, after.letters)
    or lacks_only_marker(before.without_more(), after.without_more())
      and only_more(before.letters) == only_more(after.letters)
}

spec fn lacks_only_marker(before: Block, after: Block) -> Bool {
  dropped = before.letters.size - after.letters.size
  0 < dropped < before.letters.size
    and differ_only_in_style(before.letters[dropped..], after.letters)
    and only_marks(before.letters[..dropped], after.kind)
    and not is_wording(before.letters[..dropped], before.letters[dropped])
    and every it in before.letters[..dropped] {
      it.link is none or it.link?.destination == after.letters[0].link?.destination
    }
}

pub spec fn differ_only_in_style(a: [Letter], b: [Letter]) -> Bool {
  a.size == b.size and every i in 0..a.size {
    a[i].char == b[i].char
      and a[i].link == b[i].link
      and a[i].embed == b[i].embed
      and a[i].lang == b[i].lang
      and a[i].ruby == b[i].ruby
  }
}

spec fn is_evenly_bold(letters: [Letter]) -> Bool {
  every a in letters {
    every b in letters {
      if a.is_in_word() and b.is_in_word() { a.style.is_bold == b.style.is_bold }
    }
  }
}

// Makes every repair that's on offer in the blocks from `first` to `last`.
pub fn repair(blocks: [Block], first: Int, last: Int) -> List<Block> {
  // No repair changes the wording or a link's destination, or cuts a phrase out of its line.
  claim result.size == blocks.size
  claim every i in 0..blocks.size { keeps_wording(blocks[i], result[i]) }
  claim every i in 0..blocks.size {
    if i < first or i > last or blocks[i].is_left_alone { identical(result[i], blocks[i]) }
  }

  claim every i in 0..blocks.size {
    if blocks[i].is_caption { identical(result[i], blocks[i]) }
  }

  // A line still comes from where it did, which is how it keeps its class and the like.
  claim every i in 0..blocks.size { result[i].origin == blocks[i].origin }

  // Each repair that's on offer is made, and no other.
  claim every i, offered in intents(blocks) {
    if first <= i <= last and offered is some(intent) {
      is_made(result[i], intent)
    } else {
      identical(result[i], blocks[i])
    }
  }

  // A bold phrase inside a sentence is never made a heading.
  claim every i in 0..blocks.size {
    if result[i].kind is :heading(_) and blocks[i].kind is not :heading(_) {
      is_evenly_bold(blocks[i].without_more().letters)
        and not sentences.is_mid_sentence(as_seen(blocks), i)
        and not sentences.is_plainly_mid_sentence(as_seen(blocks), i)
    }
  }

  meant = intents(blocks)
  List.filled_by(blocks.size, index => {
    if first <= index <= last and meant[index] is some(intent) {
      repaired(blocks[index], intent)
    } else {
      blocks[index]
    }
  })
}

fn repaired(block: Block, intent: Intent) -> Block {
  claim keeps_wording(block, result) and result.origin == block.origin
  claim if can_become(block.without_more(), intent) { is_made(result, intent) }

  match intent {
    :heading(fake) => as_heading(block, fake.rank)
    :item(item) => as_item(block, item)
    :quotation => as_quotation(block)
  }
}

// The blog's theme will make it big and bold, so the formatting that stood in for that goes.
pub fn as_heading(block: Block, rank: Int) -> Block {
  letters = block.letters.map(it => Letter {
    ..it,
    style: Style { ..it.style, is_bold: false, is_underlined: false, size: :normal },
  })

  Block { ..block, kind: :heading(rank), letters, indent: 0 }
}

fn without_marker(block: Block) -> Block {
  marker = typed_marker(block.without_more().letters) else return block
  Block { ..block, kind: marker.kind, letters: without_first(block.letters, marker.size) }
}

// Drops so many letters from the start, and keeps any "more" mark that's among them.
fn without_first(letters: [Letter], count: Int) -> List<Letter> {
  proved require 0 <= count <= post.without_more(letters).size
  claim post.without_more(result) == post.without_more(letters)[count..]
  claim only_more(result) == only_more(letters)

  var kept = List<Letter>(), left = count
  for at, letter in letters {
    spec seen = post.without_more(letters[..at])

    invariant left == max(count - seen.size, 0) and post.without_more(kept) == seen[count - left..]

    if left > 0 and not letter.is_more() { left -= 1 } else { kept.push(letter) }
  }

  kept
}

fn as_item(block: Block, item: TypedItem) -> Block {
  bare = without_marker(block)
  kind = if item.counts_down { bare.kind.counting_down() } else { bare.kind }
  Block { ..bare, kind, indent: item.depth }
}

fn as_quotation(block: Block) -> Block {
  unmarked = without_marker(block)
  if unmarked.kind == :quote { return Block { ..unmarked, indent: 0 } }

  // Italics on a word or two are emphasis, which stays.
  keeps_italics = not block.is_all(style => style.is_italic)
  letters = block.letters.map(it => Letter {
    ..it,
    style: Style { ..it.style, is_italic: it.style.is_italic and keeps_italics, size: :normal },
  })

  Block { ..block, kind: :quote, letters, indent: 0 }
}
