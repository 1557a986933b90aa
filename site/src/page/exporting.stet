// Hands the post back, for the author to take to her blog.
import browser
import icons { Icon }
import extra/code_view
import widgets/dialog
import ../formats/writing
import ../original/as_it_came
import ../rules/words
import ./clipboard
import ./workspace

pub view ExportButton() {
  var is_open = false

  <button on.click={@is_open = true}><Icon name={icons.code_xml}/>"Export"</button>
  if @is_open { <ExportDialog on.close={@is_open = false}/> }
}

fn clean_document() -> Text {
  post = workspace.draft.post()
  writing.to_document(post, as_it_came.title_readings(post))
}

view ExportDialog(on.close) {
  var wants_clean = false

  live own = as_it_came.export(workspace.draft.post())
  live shown = if @wants_clean { none } else { @own }

  notes = workspace.notes.size

  <dialog.Dialog class="roomy" aria-label="Take it to your blog" on.close={on.close()}>
    <form on.submit={on.close()}>
      <h2>"Take it to your blog"</h2>
      <div class="row" role="radiogroup" aria-label="Kind of export">
        if @own is not none {
          <label>
            <input
              type="radio"
              name="export"
              checked={@shown is not none}
              on.change={@wants_clean = false}
            />
            "As it came"
          </label>
        }
        <label>
          <input
            type="radio"
            name="export"
            checked={@shown is none}
            on.change={@wants_clean = true}
          />
          "Clean"
        </label>
      </div>
      <p class="muted">
        if @shown is none {
          "Paste this HTML into your blog’s code view, or copy it as formatted text for a visual editor. Only the download includes the title."
        } else {
          "This is your own HTML, with only your changes. Paste it into your blog’s code view. Formatted text is always Clean."
        }
      </p>
      if notes > 0 {
        <p class="alert warning">"The margin still has {notes.with_noun("note", "notes")}."</p>
      }
      <code_view.Code
        text={@shown?.text else writing.to_html(workspace.blocks)}
        title="HTML"
        line_numbers={false}
        wrap
      />
      if @shown is some(export) { <Rewritten pieces={export.rewritten}/> }
      <footer>
        <button type="button" on.click={await clipboard.copy_post()}>"Copy formatted text"</button>
        <button type="button" on.click={download(@shown?.text else clean_document())}>
          "Download"
        </button>
        <button class="primary" autofocus>"Done"</button>
      </footer>
    </form>
  </dialog.Dialog>
}

view Rewritten(pieces: [Text]) {
  <div class="rewritten">
    if pieces.is_empty() {
      <p class="muted">"No piece was written anew."</p>
    } else {
      <p>"Written anew: {pieces.size.with_noun("piece", "pieces")}"</p>
      <ul aria-label="Written anew" tabindex="0">
        for at, piece in pieces key at { <li>{piece}</li> }
      </ul>
    }
  </div>
}

fn download(text: Str) {
  name = words.split(workspace.draft.title).join("-")
  Files.download(File([text], "{if name.is_empty() { "post" } else { name }}.html"))
}
