// The notes beside the post, each level with the line that it's about.
import icons { Icon }
import ../editing/describing
import ../editing/mending
import ../editing/selection { across, over }
import ../formats/picture_tags
import ../rules/characters { is_all_space }
import ../rules/findings { LinkFlag, Offer, Picture }
import ../rules/links { CheckedLink, WholeLink }
import ../rules/words
import ./picture_dialog
import ./surface { row_of }
import ./workspace

var has_just_chosen = false

pub view Margin() {
  live by_block = workspace.notes.group_by(it => it.block())
  live starts = @by_block.keys()

  for at, block in @starts key block {
    // A line's notes may run on down the margin, as far as the next line that has any.
    next = @starts.get(at + 1) else (workspace.blocks.size + 1)
    <div class="notes" style.--row={row_of(block)} style.--next-row={row_of(next) - 1}>
      for i, finding in @by_block.get(block) else [] key i {
        match finding {
          :offer(offer) => <OfferNote offer={offer}/>
          :flag(flag) => <LinkNote flag={flag}/>
          :undescribed(picture) => <PictureNote picture={picture}/>
        }
      }
    </div>
  }
}

// By a double click's second half, another note may be here.
view Choice(children: view(), on.choose, ...button) {
  fn click(event: PointerEvent) {
    if event.click_count > 1 { return }
    @has_just_chosen = true
    on.choose()
  }

  <button on.click={click(event)} ...>children()</button>
}

// Nor does that half take the focus or move the cursor, whatever it lands on.
pub fn press(event: PointerEvent) {
  if event.click_count <= 1 { @has_just_chosen = false }
  if @has_just_chosen { event.prevent_default() }
}

view OfferNote(offer: Offer) {
  opening = workspace.blocks.get(offer.first)?.text() else ""

  <div class="note offer" role="group" aria-label="Repair for {opening.first_chars(40)}">
    <p>
      {reason_for(offer)}
      if offer.is_unclear {
        " The markers may be wording, so Repair all leaves it to you."
      }
    </p>
    <div class="choices">
      <Choice
        class="small accept"
        on.choose={workspace.change(it => mending.repair(edit it, offer.first, offer.last))}
      >
        match offer.intent {
          :heading(_) => { <Icon name={icons.heading}/> "Make a heading" }
          :item(_) => { <Icon name={icons.list}/> "Make a list" }
          :quotation => { <Icon name={icons.quote}/> "Make a quotation" }
        }
      </Choice>
      <Choice
        class="small ghost"
        on.choose={workspace.change(it => mending.leave_alone(edit it, offer))}
      >
        "Leave it"
      </Choice>
    </div>
  </div>
}

fn reason_for(offer: Offer) -> Text {
  match offer.intent {
    :heading(fake) => "It’s {fake.cues.map(cue => "{cue.label}").join(" and ")}, but sounds plain."
    :item(_) => "{offer.lines.with_noun("typed item", "typed items")}, but no list is heard."
    :quotation => "It’s set apart, but only for the eye."
  }
}

view LinkNote(flag: LinkFlag) {
  link = flag.checked.link

  <div class="note flag" role="group" aria-label="Link to {link.destination}">
    <p>{complaint_about(flag.checked)} " " {advice_for(flag)}</p>
    <div class="choices">
      for i, proposal in flag.proposals key i {
        <Choice
          class="small accept"
          aria-label="Link “{proposal.text}” instead"
          on.choose={workspace.change(it => mending.move_link(edit it, link, proposal))}
          on.pointerenter={surface.preview(across(proposal.block, proposal.span))}
          on.focus={surface.preview(across(proposal.block, proposal.span))}
          on.pointerleave={surface.preview(none)}
          on.blur={surface.preview(none)}
        >
          <Icon name={icons.link}/>
          {proposal.text}
        </Choice>
      }
      if flag.picture is some(picture) {
        <Describe picture={picture}/>
      } else if flag.proposals.is_empty() and not link.is_embedded {
        <Choice class="small accept" on.choose={type_over(link)}>
          <Icon name={icons.pencil}/>
          "Type over it"
        </Choice>
      }
    </div>
  </div>
}

fn type_over(link: WholeLink) {
  workspace.follow(over(link))
  workspace.change(it => it.type_over(link))
}

fn complaint_about(checked: CheckedLink) -> Text {
  text = checked.link.text.trim()
  name: Text = if text.is_empty() {
    "A link with no words"
  } else if words.is_address(text) {
    "A bare address"
  } else {
    "“{text}”"
  }

  fault = if words.is_address(text) { "is read out in full" } else { "could lead anywhere" }
  rival = checked.rival else return "{name} {fault}."
  clash = "also links to {short_address(rival)}"
  if checked.is_vague { "{name} {fault}, and {clash}." } else { "{name} {clash}." }
}

fn advice_for(flag: LinkFlag) -> Text {
  if flag.checked.link.is_embedded { return "Reword it where the post came from." }
  match (flag.picture?.embed.is_decoration, flag.proposals.is_empty()) {
    (some(false), true) => "Describe its picture."
    (some(_), false) => "Describe its picture, or link these words instead:"
    (some(true), true) => "Its picture is decoration, so describe it, or remove the link."
    (none, true) => "Its sentence has no better words."
    (none, false) => "Link these words instead:"
  }
}

view PictureNote(picture: Picture) {
  name = picture_tags.file_name(picture.embed.source) else "A picture"
  at = mending.point_of(picture)

  <div class="note picture" role="group" aria-label="Description for {name}">
    <p>
      if is_all_space(picture.embed.description) {
        "{name} has no description."
      } else {
        "“{picture.embed.description}” is only a file name."
      }
    </p>
    <div class="choices">
      <Describe picture={picture}/>
      <Choice
        class="small ghost"
        on.choose={workspace.change(it => describing.set_alt(edit it, at, ""))}
      >
        "It's decoration"
      </Choice>
    </div>
  </div>
}

view Describe(picture: Picture) {
  <Choice class="small accept" on.choose={picture_dialog.open(mending.point_of(picture))}>
    <Icon name={icons.image}/>
    "Describe it"
  </Choice>
}

pub fn short_address(destination: Str) -> Str { destination.trim_prefix("https://") }
