// How many dyes are in use, and the palette's eight colors, each with a picker and a field.
import browser
import icons { Icon }
import ./commands { shortcut_for }
import ./dye { RingSize }
import ./entry { Entry, pick_color, type_color }
import ./palettes { Pot, matching_neighbors, pots }
import ./studio

const ring_sizes: List<RingSize> = [2, 3, 4, 5, 6]

pub view Mixer() {
  <div class="mixer">
    <InUse/>
    for number, pot in pots key number {
      if pot == :ink {
        <button class="small" on.click={studio.turn_dyes()}>
          <Icon name={icons.rotate_cw}/>"Turn the dyes"
        </button>
      }
      <PotRow number={number} pot={pot}/>
    }
  </div>
}

// After any step, a refusal may no longer be true, so `on.outdated` comes then.
view Refusal(why: Str, on.outdated) {
  task watch_steps {
    restart on studio.settled

    on.outdated()
  }

  <p class="refusal" role="alert">{why}</p>
}

view InUse() {
  var refusal = ""

  fn choose(size: RingSize) {
    if studio.design.palette.using(size) is some(palette) {
      @refusal = ""
      studio.set_palette(palette)
    } else {
      (vat, next) = matching_neighbors(studio.design.palette.dyes, size) else panic("none match")
      @refusal = "Can't use {size}, since dyes {vat + 1} and {next + 1} match."
    }
  }

  <div class="pot" role="group" aria-labelledby="in-use" aria-describedby="about-in-use">
    <span id="in-use">"In use"</span>
    <div class="segmented">
      for size in ring_sizes {
        <button
          class="small"
          aria-label="Use {size} dyes"
          aria-pressed={studio.design.palette.in_use == size}
          on.click={choose(size)}
        >
          "{size}"
        </button>
      }
    </div>
    <div id="about-in-use" class="about">
      <Refusal why={@refusal} on.outdated={@refusal = ""}/>
    </div>
  </div>
}

fn title_of(pot: Pot) -> Text {
  match pot {
    :dye(vat) => "Dye {vat + 1}"
    :ink => "Ink"
    :ground => "Ground"
  }
}

// An entry shows as it's made, and becomes a step when it's finished.
view PotRow(number: Int, pot: Pot) {
  live hex = studio.design.palette.in_pot(pot).hex()
  live is_unused = pot is :dye(vat) and vat >= studio.design.palette.in_use

  var entry = Entry.idle

  fn type_in(text: Str) {
    before = copy @hex
    @entry = type_color(pot, text)

    // Six digits look finished, so they have to outlast a reload even without Enter.
    if @hex != before { studio.put_in_address() }
  }

  fn finish_typing() {
    if @entry.typed() is none { return }
    @entry = @entry.finished(@hex)
    studio.settle()
  }

  // Text that the cloth hasn't taken is cleared first, with no step undone.
  fn undo() {
    only_clears = @entry is :incomplete(_) | :refused(_, _)
    @entry = :idle
    if not only_clears { studio.undo() }
  }

  // The browser must never have the keys for Undo and Redo, since its own history knows only of
  // typing, and would take that back out of order.
  fn press(event: KeyEvent) {
    if event.key == "Enter" { return finish_typing() }
    match shortcut_for(event) {
      some(:undo) => undo()
      some(:redo) => studio.redo()
      else => return
    }

    event.prevent_default()
  }

  // The browser's menus reach that history too.
  fn intercept(event: browser.Event?) {
    if event?.as<InputEvent>() is some(input) and input.input_type == "historyUndo" {
      input.prevent_default()
      undo()
    }
  }

  <div class="pot" class.unused={@is_unused} role="group" aria-label="{title_of(pot)} color">
    <label for="hex-{number}">{title_of(pot)}</label>
    <input
      type="color"
      aria-label="{title_of(pot)} picker"
      aria-describedby="about-{number}"
      value={@hex}
      on.input={@entry = pick_color(pot, value)}
      on.change={studio.settle()}
      on.blur={studio.settle()}
    />
    <input
      id="hex-{number}"
      class="hex"
      autocomplete="off"
      autocapitalize="off"
      spellcheck="false"
      aria-describedby="about-{number}"
      aria-invalid={@entry is :refused(_, _)}
      value={@entry.typed() else @hex}
      on.input={type_in(value)}
      on.keydown={press(event)}
      on.beforeinput={intercept(browser.event_of(event.handle))}
      on.change={finish_typing()}
      on.blur={finish_typing()}
    />
    <div id="about-{number}" class="about">
      if @is_unused { <p>"Unused"</p> }
      if pot == :ground { <p>"Shows only in the export and its preview."</p> }
      <Refusal why={@entry.refusal()} on.outdated={@entry = :idle}/>
    </div>
  </div>
}
