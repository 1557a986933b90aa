// The strip that says what would be announced at the cursor. It hangs in the gap under the
// cursor's paragraph or list, so that it hides none of the words that are being edited.
import icons { Icon }
import ../rules/speech { Phrase }
import ./surface { row_of }
import ./workspace

pub view Strip() {
  var height = 0.0
  var pointer_x = 0.0

  live cursor = workspace.draft.selection.focus
  live neighbors = blocks_around(@cursor.block)
  live phrases = speech.announce_near(
    workspace.blocks[@cursor.block],
    workspace.frames[@cursor.block],
    @cursor.offset,
  )

  task measure {
    restart on workspace.draft

    loop {
      await next_draw()
      @height = surface.height_of(@neighbors.0, @neighbors.1)
      @pointer_x = surface.distance_across(@cursor)
      await Window.wait_for(["resize"])
    }
  }

  <div class="strip-rail" style.--row={row_of(@neighbors.0)} style.--text-height="{@height}px">
    <div class="strip-hook">
      <p
        class="strip"
        role="note"
        aria-label="Announced at the cursor"
        style.--pointer-x="{@pointer_x}px"
      >
        <Icon name={icons.ear}/>
        <span><Phrases phrases={@phrases}/></span>
      </p>
    </div>
  </div>
}

// The first and last blocks of the paragraph, list or quotation that a block is in.
fn blocks_around(block: Int) -> (Int, Int) {
  for part in workspace.parts {
    inside = part.blocks()
    (first, last) = (inside[0], inside[inside.size - 1])
    if first <= block <= last { return (first, last) }
  }

  (block, block)
}

pub view Phrases(phrases: [Phrase]) {
  for i, phrase in phrases key i {
    if i > 0 and not speech.is_pause(phrase.text[0]) { " " }
    <span class="said-{phrase.voice.name}">{phrase.text}</span>
  }
}
