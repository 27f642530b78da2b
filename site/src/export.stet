// The dialog that shows the cloth as it tiles, and downloads it.
import browser
import icons { Icon }
import extra/zoomable { Zoomable }
import widgets/dialog { Dialog }
import ./dye { tile_length }
import ./studio
import ./tile { Layout, tile_svg, why_tile_is_long }
import ./yardage { Yardage, sheet_scale }

var layout = Layout.strip

pub view ExportDialog(on.close) {
  live length = tile_length(studio.design)
  var shows_joins = false

  fn download() {
    svg = tile_svg(studio.design, @layout)
    Files.download(File([svg], "one-thread-{@layout.name}.svg", type: "image/svg+xml"))
  }

  <Dialog class="export" aria-label="Export the cloth" on.close={on.close()}>
    <h2>"Your cloth, by the yard"</h2>
    <p class="muted">
      "The file is one tile of {@layout.width} × {@length}, which joins up on every side."
      if why_tile_is_long(studio.design) is some(why) { " {why}" }
    </p>
    <Zoomable label="The tiled cloth" most={8.0 * F64(sheet_scale(studio.design))}>
      <Yardage design={studio.design} layout={@layout} shows_joins={@shows_joins}/>
    </Zoomable>
    <div class="row">
      <div class="segmented" role="group" aria-label="Layout">
        for choice in Layout.all {
          <button aria-pressed={@layout == choice} on.click={@layout = choice}>
            {choice.title}
          </button>
        }
      </div>
      <label><input type="checkbox" checked={edit @shows_joins}/>"Show the joins"</label>
      <button class="ghost end" on.click={on.close()}>"Close"</button>
      <button class="primary" autofocus on.click={download()}>
        <Icon name={icons.download}/>"Download SVG"
      </button>
    </div>
  </Dialog>
}
