// Hands the post back, for the author to take to her blog.
import browser
import icons { Icon }
import extra/code_view
import widgets/dialog
import ../formats/writing
import ../rules/words
import ./clipboard
import ./workspace

pub view ExportButton() {
  var is_open = false

  <button on.click={@is_open = true}><Icon name={icons.code_xml}/>"Export"</button>
  if @is_open { <ExportDialog on.close={@is_open = false}/> }
}

view ExportDialog(on.close) {
  notes = workspace.offers.size + workspace.flags.size

  <dialog.Dialog class="roomy" aria-label="Take it to your blog" on.close={on.close()}>
    <form on.submit={on.close()}>
      <h2>"Take it to your blog"</h2>
      <p class="muted">
        "Paste this HTML into your blog’s code view, or copy it as formatted text for a visual editor. Only the download includes the title."
      </p>
      if notes > 0 {
        <p class="alert warning">"The margin still has {notes.with_noun("note", "notes")}."</p>
      }
      <code_view.Code
        text={writing.to_html(workspace.blocks)}
        title="HTML"
        line_numbers={false}
        wrap
      />
      <footer>
        <button type="button" on.click={await clipboard.copy_post()}>"Copy formatted text"</button>
        <button type="button" on.click={download()}>"Download"</button>
        <button class="primary" autofocus>"Done"</button>
      </footer>
    </form>
  </dialog.Dialog>
}

fn download() {
  post = workspace.draft.post()
  name = words.split(post.title).join("-")
  Files.download(
    File([writing.to_document(post)], "{if name.is_empty() { "post" } else { name }}.html")
  )
}
