// The post as the author sees it.
import browser
import ./margin { Margin }
import ./strip { Strip }
import ./surface
import ./typing
import ./workspace

pub view Sheet() {
  <article class="paper" on.keydown={undo_by_key(event)} on.mousedown={margin.press(event)}>
    <textarea
      id="title"
      aria-label="Title"
      placeholder="Title"
      rows="1"
      value={workspace.draft.title}
      on.input={workspace.set_title(value)}
      on.keydown.enter.prevent={Window.focus("post")}
    ></textarea>
    <div class="lines" style.--rows={surface.row_of(workspace.blocks.size - 1)}>
      <Editable/>
      <Strip/>
      <Margin/>
    </div>
  </article>
}

view Editable() {
  <div
    id="post"
    role="textbox"
    aria-multiline="true"
    aria-label="Post"
    on.mount={typing.attach(element)}
  ></div>
}

// The browser has made none of the edits, so it has nothing to undo and sends no event for that.
fn undo_by_key(event: KeyEvent) {
  if not (event.ctrl or event.meta) or event.alt { return }
  match (event.key.lower_ascii(), event.shift) {
    ("z", false) => workspace.undo()
    ("z", true) | ("y", false) => workspace.redo()
    else => return
  }

  event.prevent_default()
}
