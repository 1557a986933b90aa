// Brings a post in, in place of the one that's open.
import icons { Icon }
import uploads
import extra/code_view
import widgets/dialog
import widgets/toasts
import ../editing/draft { Draft }
import ../original/origins
import ../rules/post { Post }
import ../sample { sample_post }
import ./workspace

var is_open = false
var source = ""
var problem: Text? = none

action open(post: Post) {
  queue if running

  (@is_open, @source) = (false, "")
  await next_draw()
  workspace.change(it => it = Draft.of(post))
  toasts.show("Undo brings back the post that was here.")
}

fn open_source(text: Str) {
  post = origins.open_post(text)
  if post.blocks.is_empty() and post.title.is_empty() {
    @problem = "There’s no post in that."
  } else {
    open(post)
  }
}

action open_file(file: File) {
  restart if running

  match await Files.read_text(file) {
    some(text) => open_source(text)
    none => @problem = "That isn’t HTML or plain text. Open it, and paste its words into the post."
  }
}

pub view OpenButton() {
  <button on.click={(@is_open, @problem) = (true, none)}>
    <Icon name={icons.folder_open}/>"Open"
  </button>
  if @is_open { <OpenDialog/> }
}

view OpenDialog() {
  <dialog.Dialog class="roomy" aria-label="Open a post" on.close={@is_open = false}>
    <form on.submit={open_source(@source)}>
      <h2>"Open a post"</h2>
      <p>
        "To bring formatted text from a document or a web page, start a blank post and paste into it."
      </p>
      <div class="row">
        <button type="button" on.click={open(Post {})}>"Start a blank post"</button>
        <uploads.FileButton
          accept=".html,.htm,.txt"
          multiple={false}
          on.files={for file in value { open_file(file) }}
        >
          "Choose a file"
        </uploads.FileButton>
        <button type="button" on.click={open(sample_post())}>"Use the sample"</button>
      </div>
      <p>"Or paste the HTML from your blog’s code view:"</p>
      <code_view.CodeField
        aria-label="HTML or plain text"
        line_numbers={false}
        autofocus
        value={edit @source}
      />
      if @problem is some(problem) { <p class="danger" role="alert">{problem}</p> }
      <footer>
        <button type="button" on.click={@is_open = false}>"Cancel"</button>
        <button class="primary" disabled={@source.is_blank()}>"Open this post"</button>
      </footer>
    </form>
  </dialog.Dialog>
}
