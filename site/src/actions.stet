// The buttons under the settings.
import browser
import icons { Icon }
import widgets/toasts
import ./export { ExportDialog }
import ./icon_button { IconButton }
import ./studio

action copy_link() {
  restart if running

  studio.put_in_address()
  here = window.location
  if await Clipboard.write("{here.origin}{here.pathname}{studio.query()}") {
    toasts.show("Copied. That link weaves this same cloth.", kind: :success)
  } else {
    toasts.show("This browser wouldn't copy it. The link is in the address bar.", kind: :warning)
  }
}

pub view Actions() {
  var is_exporting = false

  <footer>
    <IconButton label="Undo" disabled={not studio.can_undo} on.click={studio.undo()}>
      <Icon name={icons.undo_2}/>
    </IconButton>
    <IconButton label="Redo" disabled={not studio.can_redo} on.click={studio.redo()}>
      <Icon name={icons.redo_2}/>
    </IconButton>
    <IconButton label="Copy a link" on.click={copy_link()}><Icon name={icons.link}/></IconButton>
    <button class="ghost" aria-label="Surprise me" on.click={studio.surprise()}>
      <Icon name={icons.dices}/><span>"Surprise me"</span>
    </button>
    <button class="primary" on.click={@is_exporting = true}>
      <Icon name={icons.scissors}/>"Export"
    </button>
  </footer>
  if @is_exporting { <ExportDialog on.close={@is_exporting = false}/> }
}
