// The draft that's open, its history, and all that's worked out from it.
import extra/undo as steps
import ../editing/draft as drafts { Draft }
import ../editing/selection { Selection }
import ../rules/findings
import ../rules/links
import ../rules/speech
import ../rules/structure
import ../sample { sample_post }
import ./painting
import ./surface

pub var draft = Draft.of(sample_post())
var history = steps.History<Draft>.new(max_steps: 300)
var is_mid_word = false

pub live blocks = @draft.blocks
pub live parts = structure.parts_of(@blocks)
pub live frames = speech.frames_of(@blocks)
pub live offers = findings.offers_in(@blocks)
pub live checked_links = links.check(@blocks)
pub live flags = findings.flags_in(@blocks, @checked_links)
pub live can_undo = @history.can_undo()
pub live can_redo = @history.can_redo()

// Makes one step that can be undone. Letters that are typed in a row share a step.
pub fn change(make: fn(edit Draft), is_typing: Bool = false) {
  record(make, is_typing)
  show()
}

pub fn set_title(title: Str) {
  record(it => it.title = title.replace("\n", " "), not title.ends_with(" "))
}

fn record(make: fn(edit Draft), is_typing: Bool) {
  var changed = @draft
  make(edit changed)
  if changed.post() != @draft.post() {
    if not (is_typing and @is_mid_word) { @history.record(@draft) }
    @is_mid_word = is_typing
  }

  @draft = changed
}

// Notes where the author has put the cursor.
pub fn follow(selection: Selection) {
  if selection == @draft.selection { return }
  @draft.select(selection)
  @is_mid_word = false
}

pub fn go_to(selection: Selection) {
  follow(selection)
  surface.place_cursor(@draft.selection)
}

pub fn undo() {
  @is_mid_word = false
  if @history.undo(edit @draft) { show() }
}

pub fn redo() {
  @is_mid_word = false
  if @history.redo(edit @draft) { show() }
}

// This is done at once, and not at the next frame, so that a quick next key finds the cursor in
// the right place.
fn show() {
  paint()
  surface.place_cursor(@draft.selection)
}

pub fn paint() { surface.show(painting.lines_of(@blocks, @offers, @flags)) }
