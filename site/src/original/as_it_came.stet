// Exports a post as the HTML that it was opened from, with only the author's changes.
import ../rules/links { wording }
import ../rules/post { Block, Post }
import ./assembling
import ./pieces { Original }
import ./placing { has_old_sort }
import ./planning { Plan }
import ./splicing { spliced }

const first_word_count = 6

// `rewritten` has the first words of each piece that was written anew.
pub data Export { text: Text, rewritten: List<Text> }

pub fn export(post: Post) -> Export? {
  claim (result is none) == (post.source is none)

  original = Original.of(try post.source)
  plan = planning.plan_for(post, original)
  Export {
    text: spliced(original.source, assembling.edits_for(plan, original)),
    rewritten: rewritten_in(plan, original),
  }
}

// A list that Clean writes in several parts is still one piece.
fn rewritten_in(plan: Plan, original: Original) -> List<Text> {
  var found = List<Text>()
  for slot in plan.slots {
    if not slot.is_anew { continue }
    is_whole = slot.group.home is some(home)
      and original.name_of(home) is "ul" | "ol" | "blockquote" | "figcaption"
    for at, chunk in slot.group.chunks {
      line = plan.lines[chunk.from]
      if at == 0 or not (is_whole and has_old_sort(line, original)) {
        found.push(first_words(line.block))
      }
    }
  }

  found
}

fn first_words(block: Block) -> Text {
  all = wording(block.letters)
  words = all.words().list().map(it => "{it}")
  if words.is_empty() {
    return block.letters.filter_map(it => it.embed?.kind.label).join(" ")
  }

  words.first_items(first_word_count).join(" ")
    + if words.size > first_word_count { "…" } else { "" }
}
