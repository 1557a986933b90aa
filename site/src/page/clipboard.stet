// Copies from the post itself. The browser would copy what's drawn, whose links lead nowhere.
import browser
import widgets/toasts
import ../formats/writing
import ../rules/links { wording }
import ../rules/post { Block }
import ./workspace

fn plain_text(blocks: [Block]) -> Text { blocks.map(block => wording(block.letters)).join("\n") }

pub fn copy_selection(event: ClipboardEvent) {
  event.prevent_default()
  board = event.clipboard_data else return
  if workspace.draft.selection.is_caret() { return }
  blocks = workspace.draft.selected()
  board.set_data("text/plain", plain_text(blocks))
  board.set_data("text/html", writing.to_fragment(blocks))
}

pub fn copy_post() {
  (html, text) = (writing.to_html(workspace.blocks), plain_text(workspace.blocks))
  if await write(html, text) {
    toasts.show("Copied.", kind: :success)
  } else {
    toasts.show("This browser wouldn’t copy it.", kind: :error)
  }
}

fn write(html: Str, text: Str) -> Bool {
  if not window.supports("ClipboardItem") { return false }
  item = ClipboardItem([("text/html", html), ("text/plain", text)])
  await navigator.clipboard.write([item]) catch _ { return false }
  true
}
