// Copies from the post itself. The browser would copy what's drawn, whose links lead nowhere.
import browser
import codec
import json
import sha256
import widgets/toasts
import ../formats/saved { SavedPost }
import ../formats/writing
import ../original/origins
import ../rules/links { wording }
import ../rules/post { Block, Post }
import ./workspace

// Clean HTML has no ranks, languages or links' attributes, and drops the spaces at a line's ends,
// so lines are also copied as they're saved.
const own_format = "application/x-heard-aloud"

// This names the HTML that their origins are in, since another post may be open by the paste.
const source_format = "application/x-heard-aloud-source"

fn source_name() -> Text { codec.hex(sha256.sha256(workspace.draft.source else "")) }

fn plain_text(blocks: [Block]) -> Text { blocks.map(block => wording(block.letters)).join("\n") }

pub fn copy_selection(event: ClipboardEvent) {
  event.prevent_default()
  board = event.clipboard_data else return
  if workspace.draft.selection.is_caret() { return }
  blocks = workspace.draft.selected()
  board.set_data("text/plain", plain_text(blocks))
  board.set_data("text/html", writing.to_fragment(blocks))

  lines: List<Block> = if blocks is [only] { [as_words(only)] } else { blocks }
  board.set_data(own_format, json.encode(SavedPost.of(Post { blocks: lines })))
  board.set_data(source_format, source_name())
}

// Words from one line don't take its kind along, nor its origin unless they're the whole of it.
fn as_words(selected: Block) -> Block {
  is_whole = selected == workspace.blocks[workspace.draft.selection.focus.block]
  Block { letters: selected.letters, origin: if is_whole { selected.origin } else { none } }
}

// The lines that this page put on the clipboard, if it did.
pub fn own_lines(board: DataTransfer) -> List<Block>? {
  blocks = (try json.try_decode<SavedPost>(board.get_data(own_format))).post().blocks

  // Any site can write this format, and counting on from a huge number would overflow.
  if blocks.any(it => it.kind is :heading(n) | :numbered(n, _) and i32.of(n) is none)
      or blocks.any(
        block => block.letters.any(it => it.link is some(link) and i32.of(link.number) is none)
      ) {
    return none
  }

  origins.as_pasted(blocks, board.get_data(source_format) == source_name())
}

pub fn copy_post() {
  (html, text) = (writing.to_html(workspace.blocks), plain_text(workspace.blocks))
  if await write(html, text) {
    toasts.show("Copied.", kind: :success)
  } else {
    toasts.show("This browser wouldn’t copy it.", kind: :error)
  }
}

fn write(html: Str, text: Str) -> Bool {
  if not window.supports("ClipboardItem") { return false }
  item = ClipboardItem([("text/html", html), ("text/plain", text)])
  await navigator.clipboard.write([item]) catch _ { return false }
  true
}
