// A numbered item that starts with a heading becomes a heading that begins with the item's label.
import ../rules/counting { Counting }
import ../rules/post { Block, Letter }
import ./steps { Step, starts_with_heading }

// What a list calls one of its items. `step` is where that item's start tag is.
pub data Label { number: Int, counting: Counting, step: Int }

pub spec fn is_from_item(label: Label, steps: [Step]) -> Bool {
  steps.get(label.step) is some(:start(tag))
    and tag.name == "li"
    and starts_with_heading(steps[label.step + 1..])
}

pub spec fn is_labeled(heading: Block, label: Label, labeled: Block) -> Bool {
  gained = label.counting.label(label.number).chars.remaining() + ['.', ' ']
  heading.kind is :heading(_)
    and labeled == Block { ..heading, letters: labeled.letters }
    and labeled.letters == gained.map(char => Letter { char }) + heading.letters
}

pub fn with_label(block: Block, label: Label?) -> Block {
  claim result == block or label is some(known) and is_labeled(block, known, result)

  Label { number, counting, .. } = label else return block
  if block.kind is not :heading(_) { return block }
  gained = counting.label(number).char_list() + ['.', ' ']
  Block { ..block, letters: gained.map(char => Letter { char }) + block.letters }
}
