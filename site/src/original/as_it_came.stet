// Exports a post as the HTML that it was opened from, with only the author's changes.
import ../editing/describing
import ../rules/links { wording }
import ../rules/post { Block, Letter, Post }
import ../rules/ruby { Ruby }
import ./assembling
import ./checking { Fault }
import ./moving
import ./open_tags
import ./pieces { Original }
import ./placing { has_old_sort }
import ./planning { Plan }
import ./remedies { Remedy }
import ./rewriting
import ./splicing { spliced }

const first_word_count = 6

// `rewritten` has the first words of each piece that was written anew.
pub data Export { text: Text, rewritten: List<Text> }

pub fn export(post: Post) -> Export? {
  claim (result is none) == (post.source is none)

  original = Original.of(try post.source)
  var plan = moving.with_moves(planning.plan_for(post, original), original)
  var latest = attempt(plan, original)
  while latest.fault is some(fault) {
    (plan, latest) = past(fault, plan, original) else return all_anew(plan, original)
  }

  latest.export
}

// What's above each letter of the title, which only the author's own HTML has.
pub fn title_readings(post: Post) -> List<Ruby?> {
  title = placing.title_of(post, Original.of(post.source else return [])) else return []
  title.letters.map(it => it.ruby)
}

data Attempt { export: Export, fault: Fault? }

fn attempt(plan: Plan, original: Original) -> Attempt {
  mended = open_tags.with_quotes_mended(open_tags.with_links_mended(plan, original), original)
  text = spliced(original.source, assembling.edits_for(mended, original))
  fault = if with_stand_ins(mended) is some(checked) {
    stand_in = spliced(original.source, assembling.edits_for(checked, original))
    checking.first_fault(stand_in, checked, original)
  } else {
    checking.first_fault(text, mended, original)
  }

  Attempt { export: Export { text, rewritten: rewritten_in(mended, original) }, fault }
}

// Open seals a labeled link whose picture has become decoration. That's no fault of the export, so
// if there's such a picture, it's given a description just for reading back.
fn with_stand_ins(plan: Plan) -> Plan? {
  if not plan.lines.any(line => line.block.letters.any(needs_stand_in)) { return none }
  var checked = copy plan
  for edit line in checked.lines {
    for edit letter in line.block.letters {
      if needs_stand_in(letter) and letter.embed is some(picture) {
        letter.embed = describing.with_alt(picture, picture.label())
      }
    }
  }

  checked
}

fn needs_stand_in(letter: Letter) -> Bool {
  letter.is_decoration() and letter.link?.attributes.any(it => it.name == "aria-label") == true
}

// The least change to a plan that makes its export read back further than a fault.
fn past(fault: Fault, plan: Plan, original: Original) -> (Plan, Attempt)? {
  for remedy in Remedy.all {
    changed = remedies.with_remedy(plan, remedy, fault.slot, original)
    if changed == plan { continue }
    tried = attempt(changed, original)
    if tried.fault is not some(next) or next > fault { return (changed, tried) }
  }

  none
}

// The last resort has nothing from between the pieces.
fn all_anew(plan: Plan, original: Original) -> Export {
  chunks = plan.slots.flat_map(it => it.group.chunks)
  Export {
    text: chunks.map(it => rewriting.written(plan.lines[it.from..it.to], original, [])).join("\n"),
    rewritten: chunks.map(it => first_words(plan.lines[it.from].block)),
  }
}

// A list that Clean writes in several parts is still one piece.
fn rewritten_in(plan: Plan, original: Original) -> List<Text> {
  var found = List<Text>()
  for slot in plan.slots {
    if not slot.is_anew { continue }
    is_whole = slot.group.home is some(home)
      and original.name_of(home) is "ul" | "ol" | "blockquote" | "figcaption"
    for at, chunk in slot.group.chunks {
      line = plan.lines[chunk.from]
      if at == 0 or not (is_whole and has_old_sort(line, original)) {
        found.push(first_words(line.block))
      }
    }
  }

  found
}

fn first_words(block: Block) -> Text {
  all = wording(block.letters)
  words = all.words().list().map(it => "{it}")
  if words.is_empty() {
    return block.letters.filter_map(it => it.embed?.label()).join(" ")
  }

  words.first_items(first_word_count).join(" ")
    + if words.size > first_word_count { "…" } else { "" }
}
