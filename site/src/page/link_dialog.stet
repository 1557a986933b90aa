// Asks where the selected words should lead.
import widgets/dialog
import widgets/toasts
import ../editing/formatting
import ./workspace

const file_endings: List<Text> = [".html", ".htm", ".php", ".pdf", ".jpg", ".jpeg", ".png", ".gif"]
const ends_name = ascii_set("/?#")

var is_open = false

pub fn open() {
  words = formatting.words_to_link(workspace.draft)
    else return toasts.show("Select the words to link first.")
  workspace.go_to(words)
  @is_open = true
}

// The dialog took the browser's selection, which can't be put back until the dialog has gone.
fn close() {
  words = workspace.draft.selection
  @is_open = false
  await next_draw()
  workspace.go_to(words)
}

action cancel() {
  skip if running

  await close()
}

action finish(destination: Text?) {
  skip if running

  await close()
  workspace.change(it => formatting.set_link(edit it, destination))
}

// Someone who types "example.com" means that site, and not a file on her own.
fn destination_for(typed: Str) -> Text? {
  address = typed.trim()
  if address.is_empty() or safe_href(address) is none { return none }
  host = address.cut('/').0
  is_bare_host = host.has('.') and not host.has(':') and host[0] is not '.' | '#'
  if not is_bare_host or names_file(address) { return address }
  if host.has('@') { "mailto:{address}" } else { "https://{address}" }
}

fn names_file(address: Str) -> Bool {
  name = address[..address.find_in(ends_name) else address.size].lower_ascii()
  file_endings.any(ending => name.ends_with(ending))
}

expect destination_for(" example.com/a ") == "https://example.com/a"
expect destination_for("ann@example.com") == "mailto:ann@example.com"
expect destination_for("../a.html") == "../a.html"
expect destination_for("recipes.html") == "recipes.html"
expect destination_for("Menu.PDF#wine") == "Menu.PDF#wine"
expect destination_for("example.com/recipes.html") == "https://example.com/recipes.html"

pub view LinkDialog() {
  if @is_open {
    <LinkForm existing={workspace.draft.pen().link?.destination}/>
  }
}

view LinkForm(existing: Text?) {
  var address: Text = existing else ""
  var is_refused = false

  fn submit() {
    destination = if @address == existing { existing } else { destination_for(@address) }
    if destination is none { @is_refused = true } else { finish(destination) }
  }

  <dialog.Dialog aria-label="Link these words" on.close={cancel()}>
    <form on.submit={submit()}>
      <h2>"Link these words"</h2>
      <label>
        "Address" <input autofocus inputmode="url" placeholder="https://" value={edit @address}/>
      </label>
      if @is_refused {
        <p class="danger" role="alert">"Enter a web or email address."</p>
      }
      <footer>
        if existing is not none {
          <button type="button" on.click={finish(none)}>"Remove link"</button>
        }
        <button type="button" on.click={cancel()}>"Cancel"</button>
        <button class="primary">"Save link"</button>
      </footer>
    </form>
  </dialog.Dialog>
}
