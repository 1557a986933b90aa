// Everything that would be announced, from the top.
import browser
import ../editing/selection { caret }
import ../rules/speech { Frame }
import ../rules/post { Block }
import ./aloud
import ./strip { Phrases }
import ./workspace

pub view Transcript() {
  live current = aloud.place else workspace.draft.selection.focus.block

  task keep_in_view {
    restart on @current

    await next_draw()
    reveal_current()
  }

  if workspace.parts.is_empty() and workspace.draft.title.is_blank() {
    <p class="hint">"Silence, so far. Write something, or paste a post."</p>
  }

  <ol class="transcript">
    if not workspace.draft.title.is_blank() {
      <li>
        <button class="plain" on.click={Window.focus("title")}>
          <Phrases phrases={speech.announce_title(workspace.draft.title)}/>
        </button>
      </li>
    }
    for index, block in workspace.blocks key index {
      if speech.is_silent(block, workspace.frames[index]) { continue }
      <li class.current={index == @current}>
        <button class="plain" on.click={workspace.go_to(caret(index, 0))}>
          <Announcement block={block} frame={workspace.frames[index]}/>
        </button>
      </li>
    }
  </ol>
}

view Announcement(block: Block, frame: Frame) { <Phrases phrases={speech.announce(block, frame)}/> }

// Only the panel is scrolled, so that the post never moves under the author.
fn reveal_current() {
  line = document.query_selector(".transcript li.current") else return
  panel = document.element("div.way")
  (inner, outer) = (line.get_bounding_client_rect(), panel.get_bounding_client_rect())
  if inner.top < outer.top or inner.bottom > outer.bottom {
    panel.scroll_by(0, inner.top - outer.top - outer.height / 4.0)
  }
}
