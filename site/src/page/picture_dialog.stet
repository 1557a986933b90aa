// Asks what a picture shows. It gives the picture's name and caption, since none is ever loaded.
import widgets/dialog
import widgets/toasts
import ../editing/describing
import ../editing/selection { Point }
import ../formats/picture_tags
import ../original/captions
import ../rules/post { Embed }
import ./workspace

data Subject { at: Point, picture: Embed, caption: Text }

var subject: Subject? = none

pub fn open_selected() {
  open(
    describing.selected_picture(workspace.draft) else return toasts.show("Select a picture first.")
  )
}

pub fn open(at: Point) {
  picture = describing.picture_at(workspace.blocks, at) else return
  workspace.go_to(selection.letter_at(at))
  @subject = Subject {
    at,
    picture,
    caption: captions.caption_for(workspace.draft.post(), at.block),
  }
}

// The dialog took the browser's selection, which can't be put back until the dialog has gone.
action finish(alt: Text?) {
  skip if running

  Subject { at, picture, .. } = @subject.take() else return
  await next_draw()
  workspace.go_to(workspace.draft.selection)
  chosen = alt else return
  if describing.picture_at(workspace.blocks, at) != picture {
    return toasts.show("Another tab has changed the post, so that wasn’t saved.", kind: :error)
  }

  workspace.change(it => describing.set_alt(edit it, at, chosen))
}

pub view PictureDialog() {
  if @subject is some(subject) {
    <PictureForm picture={subject.picture} caption={subject.caption}/>
  }
}

view PictureForm(picture: Embed, caption: Str) {
  var typed: Text = picture.description
  var is_refused = false

  fn submit() {
    description = describing.description_from(@typed)
    if description is none { @is_refused = true } else { finish(description) }
  }

  <dialog.Dialog class="picture" aria-label="Describe this picture" on.close={finish(none)}>
    <form on.submit={submit()}>
      <h2>"Describe this picture"</h2>
      <dl>
        <dt>"File"</dt>
        <dd>{picture_tags.file_name(picture.source) else "It has no name."}</dd>
        if not caption.is_empty() {
          <dt>"Caption"</dt>
          <dd>{caption}</dd>
        }
      </dl>
      <label>"Description" <input autofocus value={edit @typed}/></label>
      if @is_refused {
        <p class="danger" role="alert">"Say what the picture shows, or call it decoration."</p>
      }
      <footer>
        <button type="button" on.click={finish("")}>"It's decoration"</button>
        <button type="button" on.click={finish(none)}>"Cancel"</button>
        <button class="primary">"Save"</button>
      </footer>
    </form>
  </dialog.Dialog>
}
