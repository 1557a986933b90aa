// The notes beside the post, each level with the line that it's about.
import icons { Icon }
import ../editing/mending
import ../editing/selection { across }
import ../rules/findings { LinkFlag, Offer }
import ../rules/links { CheckedLink }
import ../rules/words
import ./surface { row_of }
import ./workspace

var has_just_chosen = false

pub view Margin() {
  live by_block = workspace.notes.group_by(it => it.block())
  live starts = @by_block.keys()

  for at, block in @starts key block {
    // A line's notes may run on down the margin, as far as the next line that has any.
    next = @starts.get(at + 1) else (workspace.blocks.size + 1)
    <div class="notes" style.--row={row_of(block)} style.--next-row={row_of(next) - 1}>
      for i, finding in @by_block.get(block) else [] key i {
        match finding {
          :offer(offer) => <OfferNote offer={offer}/>
          :flag(flag) => <LinkNote flag={flag}/>
        }
      }
    </div>
  }
}

// By a double click's second half, another note may be here.
view Choice(children: view(), on.choose, ...button) {
  fn click(event: PointerEvent) {
    if event.click_count > 1 { return }
    @has_just_chosen = true
    on.choose()
  }

  <button on.click={click(event)} ...>children()</button>
}

// Nor does that half take the focus or move the cursor, whatever it lands on.
pub fn press(event: PointerEvent) {
  if event.click_count <= 1 { @has_just_chosen = false }
  if @has_just_chosen { event.prevent_default() }
}

view OfferNote(offer: Offer) {
  opening = workspace.blocks.get(offer.first)?.text() else ""

  <div class="note offer" role="group" aria-label="Repair for {opening.first_chars(40)}">
    <p>
      {reason_for(offer)}
      if offer.is_unclear {
        " The markers may be wording, so Repair all leaves it to you."
      }
    </p>
    <div class="choices">
      <Choice
        class="small accept"
        on.choose={workspace.change(it => mending.repair(edit it, offer.first, offer.last))}
      >
        match offer.intent {
          :heading(_) => { <Icon name={icons.heading}/> "Make a heading" }
          :item(_) => { <Icon name={icons.list}/> "Make a list" }
          :quotation => { <Icon name={icons.quote}/> "Make a quotation" }
        }
      </Choice>
      <Choice
        class="small ghost"
        on.choose={workspace.change(it => mending.leave_alone(edit it, offer))}
      >
        "Leave it"
      </Choice>
    </div>
  </div>
}

fn reason_for(offer: Offer) -> Text {
  match offer.intent {
    :heading(fake) => "It’s {fake.cues.map(cue => "{cue.label}").join(" and ")}, but sounds plain."
    :item(_) => "{offer.lines.with_noun("typed item", "typed items")}, but no list is heard."
    :quotation => "It’s set apart, but only for the eye."
  }
}

view LinkNote(flag: LinkFlag) {
  link = flag.checked.link

  <div class="note flag" role="group" aria-label="Link to {link.destination}">
    <p>{complaint_about(flag.checked)} " " {advice_for(flag)}</p>
    <div class="choices">
      for i, proposal in flag.proposals key i {
        <Choice
          class="small accept"
          aria-label="Link “{proposal.text}” instead"
          on.choose={workspace.change(it => mending.move_link(edit it, link, proposal.span))}
          on.pointerenter={surface.preview(across(link.block, proposal.span))}
          on.focus={surface.preview(across(link.block, proposal.span))}
          on.pointerleave={surface.preview(none)}
          on.blur={surface.preview(none)}
        >
          <Icon name={icons.link}/>
          {proposal.text}
        </Choice>
      }
      if flag.proposals.is_empty() and not link.is_embedded {
        <Choice class="small accept" on.choose={workspace.go_to(across(link.block, link.span))}>
          <Icon name={icons.pencil}/>
          "Type over it"
        </Choice>
      }
    </div>
  </div>
}

fn complaint_about(checked: CheckedLink) -> Text {
  text = checked.link.text.trim()
  name: Text = if text.is_empty() {
    "A link with no words"
  } else if words.is_address(text) {
    "A bare address"
  } else {
    "“{text}”"
  }

  fault = if words.is_address(text) { "is read out in full" } else { "could lead anywhere" }
  rival = checked.rival else return "{name} {fault}."
  clash = "also links to {short_address(rival)}"
  if checked.is_vague { "{name} {fault}, and {clash}." } else { "{name} {clash}." }
}

fn advice_for(flag: LinkFlag) -> Text {
  if flag.checked.link.is_embedded { return "Reword it where the post came from." }
  if flag.proposals.is_empty() {
    "Its sentence has no better words."
  } else {
    "Link these words instead:"
  }
}

pub fn short_address(destination: Str) -> Str { destination.trim_prefix("https://") }
