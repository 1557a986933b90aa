// The draft that's open, its history, and all that's worked out from it.
import storage
import extra/undo as steps
import ../editing/draft as drafts { Draft }
import ../editing/selection { Selection }
import ../formats/saved { SavedPost }
import ../rules/findings
import ../rules/links
import ../rules/speech
import ../rules/structure
import ../sample { sample_post }
import ./painting
import ./surface

type Field = title | body

live kept =
  storage.slot("post", SavedPost.of(sample_post()), area: :unsent, on.outside_change: take_saved())

pub var draft = Draft.of(@kept.value.opened())
var history = steps.History<Draft>.new(max_steps: 300)
var mid_word_in: Field? = none

pub live blocks = @draft.blocks
pub live parts = structure.parts_of(@blocks)
pub live frames = speech.frames_of(@blocks)
pub live offers = findings.offers_in(@blocks)
pub live checked_links = links.check(@blocks)
pub live flags = findings.flags_in(@blocks, @checked_links)
pub live undescribed = findings.undescribed_in(@blocks, @flags)
pub live notes = findings.in_order(@offers, @flags, @undescribed)
pub live can_undo = @history.can_undo()
pub live can_redo = @history.can_redo()

// Makes one step that can be undone. Letters that are typed in a row, in one field, share a step.
pub fn change(make: fn(edit Draft), is_typing: Bool = false) {
  record(make, :body, is_typing)
  show()
}

pub fn set_title(title: Str) {
  record(it => it.title = title.replace("\n", " "), :title, not title.ends_with(" "))
}

fn record(make: fn(edit Draft), field: Field, is_typing: Bool) {
  var changed = @draft
  make(edit changed)
  before = replace(edit @draft, changed)
  if before.post() == @draft.post() { return }
  if not (is_typing and @mid_word_in == field) { @history.record(before) }
  @mid_word_in = if is_typing { field } else { none }
  save()
}

fn save() { @kept.set(SavedPost.of(@draft.post())) }

// Another tab has changed the post. Undoing past that would erase its work, so the history goes.
fn take_saved() {
  selection = @draft.selection
  @draft = Draft.of(@kept.value.opened())
  @draft.select(selection)
  @history.clear()
  @mid_word_in = none
  paint()
  if surface.has_focus() { surface.place_cursor(@draft.selection) }
}

// Notes where the author has put the cursor.
pub fn follow(selection: Selection) {
  if selection == @draft.selection { return }
  @draft.select(selection)
  @mid_word_in = none
}

// The same for the letters that a key is about to replace, as a spelling's correction does.
pub fn aim(target: Selection) {
  if target == @draft.selection { return }
  @draft.aim(target)
  @mid_word_in = none
}

pub fn go_to(selection: Selection) {
  follow(selection)
  surface.place_cursor(@draft.selection)
}

pub fn undo() {
  if @history.undo(edit @draft) { show_restored() }
}

pub fn redo() {
  if @history.redo(edit @draft) { show_restored() }
}

fn show_restored() {
  @mid_word_in = none
  save()
  show()
}

// This is done at once, and not at the next frame, so that a quick next key finds the cursor in
// the right place.
fn show() {
  paint()
  surface.place_cursor(@draft.selection)
}

pub fn paint() { surface.show(painting.lines_of(@blocks, @offers, @flags)) }
