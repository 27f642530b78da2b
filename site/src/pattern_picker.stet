// A row of swatches, one for each design to start from.
import ./design { Design }
import ./dye { DyePlan }
import ./palettes { cotton }
import ./paths { outline, thread_path }
import ./patterns { samples }
import ./print { patches }
import ./studio
import ./thread { canyon_width, throws }

pub view Patterns() {
  <div class="patterns" role="group" aria-label="Patterns to start from">
    for pattern in samples {
      <button
        class="plain pattern"
        aria-pressed={studio.design == pattern.design}
        on.click={studio.choose(pattern.design)}
      >
        <Swatch design={pattern.design}/>
        {pattern.title}
      </button>
    }
  </div>
}

// It's too small for fillings, so it has just the dyes.
view Swatch(design: Design) {
  live laid = throws(design, -18, 42)

  <svg
    viewBox="0 0 {canyon_width} 640"
    aria-hidden="true"
    style.background-color="{design.palette.ink.css()}"
  >
    for patch in patches(@laid, DyePlan(design)) key patch.id() {
      <path d={outline(patch.space)} fill="{design.palette.color(patch.vat).css()}"/>
    }
    <path d={thread_path(@laid)} fill="none" stroke="{cotton.css()}" stroke-width="3"/>
  </svg>
}
