// Reads the post aloud a sentence at a time, and shows where it has got to.
import icons { Icon }
import widgets/toasts
import ../editing/selection { across }
import ../rules/sentences
import ../rules/speech { Phrase }
import ./speaker { Speaker }
import ./surface
import ./workspace

const time_for_word = 330ms

var block_reached = 0
var is_silent = false

// The block that's being read, if any is.
pub live place: Int? = if read_from.running { @block_reached } else { none }

action read_from(first: Int) {
  restart if running

  Speaker.hush()
  (@block_reached, @is_silent) = (first, false)
  if first == 0 { await say(speech.announce_title(workspace.draft.title)) }
  for index in first..workspace.blocks.size { await read_block(index) }
  surface.preview(none)
}

fn read_block(index: Int) {
  (block, frame) = (workspace.blocks[index], workspace.frames[index])
  @block_reached = index
  for span in sentences.all_in(block.letters) {
    surface.preview(across(index, span))
    surface.scroll_to(across(index, span).start())
    await say(speech.announce_span(block, frame, span))
  }
}

fn say(phrases: [Phrase]) {
  script = speech.script(phrases)
  if script.is_empty() { return }
  if not @is_silent and await Speaker.say(script) is not :said {
    @is_silent = true
    Speaker.hush()
    toasts.show("This browser has no voice, so the reading is shown in silence.")
  }

  if @is_silent {
    await sleep(time_for_word * (script.words().list().size + 1))
  }
}

fn stop() {
  if not read_from.running { return }
  read_from.stop()
  Speaker.hush()
  surface.preview(none)
}

task stop_at_any_edit {
  restart on workspace.blocks

  stop()
}

pub fn toggle(first: Int) {
  if read_from.running { stop() } else { read_from(first) }
}

pub view ListenButton() {
  <button class="listen" class.playing={read_from.running} on.click={toggle(0)}>
    <Icon name={if read_from.running { icons.square } else { icons.play }}/>
    if read_from.running { "Stop" } else { "Listen" }
  </button>
}
