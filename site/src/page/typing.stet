// Hears what the browser is about to do to the editable text, and does it to the draft instead.
import browser
import ../editing/catching_up
import ../editing/deleting
import ../editing/describing
import ../editing/formatting
import ../editing/inserting
import ../editing/selection as places
import ../editing/splitting
import ../formats/parsing
import ./clipboard
import ./surface
import ./workspace

var is_composing = false

pub fn attach(element: HTMLElement) {
  element.content_editable = "true"
  workspace.paint()
  document.on_selectionchange(_ => {
    follow_cursor()
    surface.mark_selected_labels()
  })

  element.on_mousedown(event => select_picture(event))

  // The browser may not say that the cursor has moved until the next key has moved it back.
  element.on_keydown(_ => follow_cursor())
  element.on_beforeinput(event => intercept(event))
  element.on_input(_ => if not @is_composing { catch_up() })
  element.on_compositionstart(_ => begin_composing())
  element.on_compositionend(_ => catch_up())
  element.on_copy(event => {
    follow_cursor()
    clipboard.copy_selection(event)
  })

  element.on_cut(event => {
    follow_cursor()
    clipboard.copy_selection(event)
    workspace.change(it => deleting.delete_selection(edit it))
  })

  element.on_paste(event => {
    event.prevent_default()
    follow_cursor()
    if event.clipboard_data is some(board) { paste(board) }
  })

  // A drag would carry what's drawn, and so lose its links.
  element.on_dragstart(event => event.prevent_default())
}

pub fn follow_cursor() {
  if not @is_composing and surface.read_selection() is some(selection) {
    workspace.follow(selection)
  }
}

// The browser would put its cursor inside the label, where it can't be seen or typed at.
fn select_picture(event: MouseEvent) {
  at = surface.label_at(event.target?.as<Node>() else return) else return
  if event.shift_key or describing.picture_at(workspace.blocks, at) is none { return }
  event.prevent_default()
  if event.detail <= 1 { workspace.go_to(places.letter_at(at)) }
}

// The browser can't compose over a label, so a selection that has one is deleted first.
fn begin_composing() {
  follow_cursor()
  if workspace.draft.selected().any(block => block.letters.any(it => it.embed is not none)) {
    workspace.change(it => deleting.delete_selection(edit it), is_typing: true)
  }

  @is_composing = true
}

fn catch_up() {
  @is_composing = false
  (lines, selection) = (surface.read_lines(), surface.read_selection())
  surface.distrust()
  workspace.change(is_typing: true, it => {
    catching_up.catch_up(edit it, lines)
    it.aim(selection else it.selection)
  })
}

fn intercept(event: InputEvent) {
  // A composition gets no ending if its line is redrawn, so each event says whether one goes on.
  @is_composing = event.is_composing
  follow_cursor()
  if @is_composing or not event.cancelable { return }
  event.prevent_default()

  // The browser says which letters it means, so words and emoji are deleted as they are elsewhere.
  target = target_of(event) else workspace.draft.selection
  text = event.data else event.data_transfer?.get_data("text/plain") else ""
  match event.input_type {
    "insertParagraph" => workspace.change(it => splitting.split(edit it))
    "insertLineBreak" => workspace.change(it => splitting.split(edit it, is_line_break: true))
    "formatBold" => workspace.change(it => formatting.toggle(edit it, :bold))
    "formatItalic" => workspace.change(it => formatting.toggle(edit it, :italic))
    "formatUnderline" => workspace.change(it => formatting.toggle(edit it, :underline))
    "historyUndo" => workspace.undo()
    "historyRedo" => workspace.redo()
    kind if kind.starts_with("insert") => type_at(target, text)
    kind if kind.starts_with("delete") => {
      workspace.change(
        it => deleting.delete(edit it, target, kind.ends_with("Backward")),
        is_typing: true,
      )
    }
    else => {}
  }
}

fn target_of(event: InputEvent) -> places.Selection? {
  surface.read_range(try event.get_target_ranges().first())
}

fn type_at(target: places.Selection, text: Str) {
  workspace.aim(target)
  if text.has('\n') { return paste_text(text) }
  workspace.change(it => inserting.type_text(edit it, text), is_typing: text != " ")
}

fn paste(board: DataTransfer) {
  if clipboard.own_lines(board) is some(own) and not own.is_empty() {
    return workspace.change(it => inserting.insert(edit it, own))
  }

  blocks = parsing.from_pasted(board.get_data("text/html"))
  if blocks.is_empty() { return paste_text(board.get_data("text/plain")) }
  workspace.change(it => inserting.insert_foreign(edit it, blocks))
}

fn paste_text(text: Str) {
  if text.has('\n') {
    (before, after) = (text.cut('\n').0.is_blank(), text.cut_last('\n').1?.is_blank() == true)
    workspace.change(
      it => inserting.insert_with_breaks(edit it, parsing.from_text(text), before, after)
    )
  } else if not text.is_empty() {
    workspace.change(it => inserting.type_text(edit it, text))
  }
}
