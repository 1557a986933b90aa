// What can be tried where an export doesn't read back as it should.
import html/editing
import ../formats/context { is_block_tag }
import ../rules/post { Span }
import ./pieces { Original }
import ./planning { Plan }
import ./splicing { Edit }

// These go from the one that changes least to the one that changes most.
pub type Remedy =
  | part_lines
  | add_tag
  | rewrite_last
  | rewrite_above
  | end_link
  | rewrite_here
  | rewrite_both
  | rewrite_quotes
  | overlook_lines
  | clear_between

// `here` is the slot that's wrong, or is past the last if there's too much after that.
pub fn with_remedy(take plan: Plan, remedy: Remedy, here: Int, original: Original) -> Plan {
  above = plan.slots[..here].find_last_where(
    slot => plan.lines_in(slot).any(it => not it.block.is_blank())
  )
  between = Span {
    from: if above is some(at) { plan.slots[at].at.to } else { 0 },
    to: plan.slots.get(here)?.at.from else original.source.size,
  }

  // Loose text runs together when the piece that parted it is deleted.
  if remedy == :part_lines and here < plan.slots.size and original.pieces_in(between).size() > 0 {
    plan.slots[here].lead.add("<br><br>")
  }

  // Open takes text that has no tag left in it for plain text.
  if remedy == :add_tag {
    plan.edits.push(Edit { span: Span.empty_at(0), text: "<p></p>" })
  }

  if remedy == :end_link and here < plan.slots.size { plan.slots[here].lead.add("</a>") }

  // A list that's left open may hold just a "more" mark.
  if remedy == :rewrite_last and here > 0 { plan.slots[here - 1].is_anew = true }
  if remedy is :rewrite_above | :rewrite_both | :clear_between and above is some(at) {
    plan.slots[at].is_anew = true
  }

  if remedy is :rewrite_here | :rewrite_both | :clear_between and here < plan.slots.size {
    plan.slots[here].is_anew = true
  }

  if remedy == :clear_between and between.size() > 0 {
    plan.edits.append(cleared(between, original))
  }

  // Where a <q> that's left open ends, and so where its mark is, depends on the tags after it.
  if remedy == :rewrite_quotes {
    quoted = Set.of(original.quoted_together.filter(it => it.first() != it.last()).flatten())
    plan.write_anew(quoted)
  }

  // The kind of a line isn't worth losing what's between the pieces for.
  if remedy == :overlook_lines { plan.minds_lines = false }
  plan
}

// Takes out all but the comments and the blocks' own tags.
fn cleared(between: Span, original: Original) -> List<Edit> {
  editing.spans_of(original.text(between))
    .filter(it => match it.token {
      :start(tag) => not is_block_tag(tag.name)
      :end(name) => not is_block_tag(name)
      :text(text) => not text.is_blank()
      :comment(_) => false
    })
    .map(it => Edit { span: Span { from: between.from + it.lo, to: between.from + it.hi } })
}
