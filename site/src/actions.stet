// The buttons under the settings.
import icons { Icon }
import ./export { ExportDialog }

pub view Actions() {
  var is_exporting = false

  <footer>
    <button class="primary" on.click={@is_exporting = true}>
      <Icon name={icons.scissors}/>"Export the cloth"
    </button>
  </footer>
  if @is_exporting { <ExportDialog on.close={@is_exporting = false}/> }
}
