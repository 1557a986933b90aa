// The keyboard's way round the notes, and the help that lists it.
import icons { Icon }
import widgets/menus
import widgets/shortcuts { Command }
import widgets/toasts
import ../editing/mending
import ../rules/findings { Finding }
import ./aloud
import ./link_dialog
import ./typing
import ./workspace

type Errand = next_note | accept | listen | link

var keys = shortcuts.Listener()

live commands: List<Command<Errand>> = [
  Command { id: :next_note, label: "Go to the next note", keys: "mod+." },
  Command { id: :accept, label: "Accept the note at the cursor", keys: "mod+enter" },
  Command { id: :listen, label: "Listen from this line, or stop", keys: "mod+shift+enter" },
  Command { id: :link, label: "Add or change a link", keys: "mod+k" },
]

pub fn press(event: KeyEvent) {
  errand = @keys.press(event, @commands) else return
  typing.follow_cursor()
  match errand {
    :next_note => go_to_next(workspace.notes)
    :accept => accept_at_cursor()
    :listen => aloud.toggle(workspace.draft.selection.focus.block)
    :link => link_dialog.open()
  }
}

pub fn go_to_next_link() { go_to_next(workspace.notes.filter(it => it is :flag(_))) }

fn go_to_next(notes: [Finding]) {
  places = notes.map(mending.place_of).sorted_by(place => place.start())
  next = places.first_where(place => place.start() > workspace.draft.selection.start())
  workspace.go_to(next else places.first() else return)
}

fn accept_at_cursor() {
  cursor = workspace.draft.selection.focus
  note = workspace.notes.last_where(it => mending.can_accept_at(it, cursor))
    else return toasts.show("There’s nothing to accept at the cursor.")
  workspace.change(it => mending.accept(edit it, note))
}

pub view Help() {
  <menus.Popover class="ghost icon" aria-label="Help" popup_label="Help" popup_class="help">
    view label() { <Icon name={icons.circle_question_mark}/> }
    <p>
      "A screen reader announces headings, lists and quotations, but usually says nothing of bold or size. The notes in the margin turn what you meant into something that can be heard."
    </p>
    <p>"Your post is kept in this browser, and isn’t uploaded."</p>
    <shortcuts.Sheet commands={@commands}/>
  </menus.Popover>
}
