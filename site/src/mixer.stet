// How many dyes are in use, and the palette's eight colors, each with a picker and a field.
import browser
import icons { Icon }
import widgets/shortcuts
import ./color { Color }
import ./dye { RingSize }
import ./palettes { Pot, least_ink_contrast, matching_neighbors, pots }
import ./studio

const ring_sizes: List<RingSize> = [2, 3, 4, 5, 6]

pub view Mixer() {
  <div class="mixer">
    <InUse/>
    for number, pot in pots key number {
      if pot == :ink {
        <button class="small" on.click={studio.turn_dyes()}>
          <Icon name={icons.rotate_cw}/>"Turn the dyes"
        </button>
      }
      <PotRow number={number} pot={pot}/>
    }
  </div>
}

view InUse() {
  var refusal = ""

  task forget_at_each_step {
    restart on studio.settled

    @refusal = ""
  }

  fn choose(size: RingSize) {
    if studio.design.palette.using(size) is some(palette) {
      @refusal = ""
      studio.set_palette(palette)
    } else {
      (vat, next) = matching_neighbors(studio.design.palette.dyes, size) else panic("none match")
      @refusal = "Can't use {size}, since dyes {vat + 1} and {next + 1} match."
    }
  }

  <div class="pot" role="group" aria-labelledby="in-use" aria-describedby="about-in-use">
    <span id="in-use">"In use"</span>
    <div class="segmented">
      for size in ring_sizes {
        <button
          class="small"
          aria-label="Use {size} dyes"
          aria-pressed={studio.design.palette.in_use == size}
          on.click={choose(size)}
        >
          "{size}"
        </button>
      }
    </div>
    <div id="about-in-use" class="about"><p class="refusal" role="alert">{@refusal}</p></div>
  </div>
}

fn title_of(pot: Pot) -> Text {
  match pot {
    :dye(vat) => "Dye {vat + 1}"
    :ink => "Ink"
    :ground => "Ground"
  }
}

fn why_refused(pot: Pot, entry: Color) -> Text {
  match pot {
    :dye(vat) => {
      size = studio.design.palette.in_use
      (before, after) = ((vat + size - 1) % size, (vat + 1) % size)
      neighbors: List<Int> = if before == after { [after] } else { [before, after] }
      same = neighbors.filter(it => studio.design.palette.color(it) == entry).map(it => "{it + 1}")
      whom = if same.size == 1 { "neighbor, dye" } else { "neighbors, dyes" }
      "That matches its {whom} {same.join(" and ")}."
    }
    :ink => "Too pale. Ink needs {least_ink_contrast}:1 contrast with cotton."
    :ground => panic("the ground can be any color")
  }
}

// An entry shows as it's made, and becomes a step when it's finished.
view PotRow(number: Int, pot: Pot) {
  live hex = studio.design.palette.in_pot(pot).hex()
  live is_unused = pot is :dye(vat) and vat >= studio.design.palette.in_use

  // The field keeps a refused entry, so that it can be corrected.
  var typed: Text? = none
  var refusal = ""

  fn forget_entry() {
    @typed = none
    @refusal = ""
  }

  // After any step, a refusal may no longer be true.
  task forget_at_each_step {
    restart on studio.settled

    forget_entry()
  }

  fn offer(entry: Color?) {
    is_taken = studio.try_color(pot, entry)
    @refusal = if entry is some(refused) and not is_taken { why_refused(pot, refused) } else { "" }
  }

  fn pick(text: Str) {
    @typed = none
    offer(Color.parse(text))
  }

  fn type_in(text: Str) {
    before = copy @hex
    @typed = text
    offer(Color.parse(text.trim()))

    // Six digits look finished, so they have to outlast a reload even without Enter.
    if @hex != before { studio.put_in_address() }
  }

  fn finish_typing() {
    text = @typed else return
    if Color.parse(text.trim()) is none { @refusal = "Use six hex digits, such as {@hex}." }
    if @refusal.is_empty() { @typed = none }
    studio.settle()
  }

  fn undo() {
    is_bad_entry =
      @typed is some(text) and (Color.parse(text.trim()) is none or not @refusal.is_empty())
    forget_entry()
    if not is_bad_entry { studio.undo() }
  }

  // The page's shortcuts leave these keys to a text field. The browser must never have them, since
  // its own history knows only of typing, and would take that back out of order.
  fn press(event: KeyEvent) {
    match shortcuts.keys_of(event) else "" {
      "mod+z" => undo()
      "mod+shift+z" => studio.redo()
      else => {
        if event.key == "Enter" { finish_typing() }
        return
      }
    }

    event.prevent_default()
  }

  // The browser's menus reach that history too.
  fn intercept(event: browser.Event?) {
    if event?.as<InputEvent>() is some(input) and input.input_type == "historyUndo" {
      input.prevent_default()
      undo()
    }
  }

  <div class="pot" class.unused={@is_unused} role="group" aria-label="{title_of(pot)} color">
    <label for="hex-{number}">{title_of(pot)}</label>
    <input
      type="color"
      aria-label="{title_of(pot)} picker"
      aria-describedby="about-{number}"
      value={@hex}
      on.input={pick(value)}
      on.change={studio.settle()}
      on.blur={studio.settle()}
    />
    <input
      id="hex-{number}"
      class="hex"
      autocomplete="off"
      autocapitalize="off"
      spellcheck="false"
      aria-describedby="about-{number}"
      aria-invalid={@typed is not none and not @refusal.is_empty()}
      value={@typed else @hex}
      on.input={type_in(value)}
      on.keydown={press(event)}
      on.beforeinput={intercept(browser.event_of(event.handle))}
      on.change={finish_typing()}
      on.blur={finish_typing()}
    />
    <div id="about-{number}" class="about">
      if @is_unused { <p>"Unused"</p> }
      if pot == :ground { <p>"Shows only in the export and its preview."</p> }
      <p class="refusal" role="alert">{@refusal}</p>
    </div>
  </div>
}
