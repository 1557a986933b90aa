// How much is left to mend, and the button that makes every repair at once.
import icons { Icon }
import widgets/toasts
import ../editing/mending
import ./commands
import ./workspace

pub view Progress() {
  live offers = workspace.offers.size
  live flags = workspace.flags.size
  live pictures = workspace.undescribed.size
  live left_alone = mending.count_left_alone(workspace.blocks)

  <div class="to-do">
    <p role="status">
      if @offers > 0 {
        <span class="offers">"{@offers.with_noun("repair", "repairs")} "</span>
      }
      if @flags > 0 {
        <span class="flags">{@flags.with_noun("link", "links")}</span>
      }
      if @pictures > 0 {
        <span class="pictures">" {@pictures.with_noun("picture", "pictures")}"</span>
      }
      if workspace.notes.is_empty() and not workspace.parts.is_empty() {
        <span class="done"><Icon name={icons.circle_check}/>"Nothing left to mend"</span>
      }
    </p>
    if workspace.offers.any(offer => not offer.is_unclear) {
      <button class="small primary" on.click={repair_all()}>
        <Icon name={icons.wand_sparkles}/>"Repair all"
      </button>
    } else if @flags > 0 {
      <button class="small" on.click={commands.go_to_next_link()}>"Next link"</button>
    }
    if @left_alone > 0 {
      <button class="small ghost" on.click={workspace.change(it => mending.offer_again(edit it))}>
        "Review {@left_alone} left"
      </button>
    }
  </div>
}

// Links and pictures aren't included, since only the author can say which words are right.
fn repair_all() {
  taken = workspace.offers.filter(offer => not offer.is_unclear)
  first = taken.first()?.first else return
  workspace.change(it => mending.repair_all(edit it, first))
  toasts.show(
    "Made {taken.size.with_noun("repair", "repairs")}, without changing a word.",
    kind: :success,
  )
}
