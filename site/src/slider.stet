// A slider that a finger can scroll from. A browser's own is set as soon as a finger lands on it.
import browser

// A browser has decided whether to scroll by the time that a finger has gone this many pixels.
const deciding_distance = 16.0

// Not every browser says when a scroll ends, so one that's been still for this long has ended too.
const longest_frame_ms = 500.0

// A touch may be a tap until it goes along the slider, or the browser takes it for scrolling. One
// that lands while the page is still gliding is a brake, and only a drag can come of that.
type Gesture = tap | brake | drag | scroll

// `before` is the slider's amount when the finger landed, and `offered` is the one under it.
data Touch {
  finger: Int,
  x: F64,
  y: F64,
  before: Int,
  offered: Int,
  is_sideways: Bool = false,
  gesture: Gesture,
}

fn moves(scroll: browser.Event, slider: HTMLElement) -> Bool {
  scroll.target?.as<Node>()?.contains(slider) == true
}

// A browser sends no change event for a drag that's cut short, nor for the move that next puts the
// slider back. So `on.finish` also comes whenever the slider is let go.
pub view Slider(label: Str, least: Int, most: Int, amount: Int, on.move: Int, on.finish) {
  var touch: Touch? = none

  // When what's round the slider last moved, unless it has come to rest.
  var scrolled_at: F64? = none

  fn watch_scrolling(slider: HTMLElement) {
    document.on_scroll(it => if moves(it, slider) { @scrolled_at = it.time_stamp }, capture: true)
    document.on_scrollend(it => if moves(it, slider) { @scrolled_at = none }, capture: true)
  }

  fn land(event: PointerEvent) {
    is_gliding = @scrolled_at is some(time) and event.time_stamp - time < longest_frame_ms
    @touch = if event.touch or event.pen {
      gesture = if is_gliding { Gesture.brake } else { Gesture.tap }
      (x, y) = (event.client_x, event.client_y)
      Touch { finger: event.id, x, y, before: amount, offered: amount, gesture }
    } else {
      none
    }
  }

  fn become(gesture: Gesture) {
    if edit @touch is some(touch) { touch.gesture = gesture }
  }

  fn offer(offered: Int) {
    if edit @touch is some(touch) { touch.offered = offered }
    if @touch is none or @touch?.gesture == :drag { on.move(offered) }
  }

  fn take_offer() {
    if @touch is some(touch) and touch.offered != touch.before { on.move(touch.offered) }
  }

  fn follow(event: PointerEvent) {
    last = @touch else return
    if event.id != last.finger { return }
    along = (event.client_x - last.x).abs()
    is_sideways = along > (event.client_y - last.y).abs()
    @touch = Touch { ..last, is_sideways }
    if last.gesture is :tap | :brake and is_sideways and along >= deciding_distance {
      become(:drag)
      take_offer()
    }
  }

  fn lift() {
    if @touch?.gesture == :tap { take_offer() }
    @touch = none
    on.finish()
  }

  // A browser cancels a touch to scroll. So does a phone call, but then the drag so far is kept.
  // The browser's slider may go on following a finger that scrolls, until that's lifted.
  fn cancel() {
    if @touch is some(touch) and touch.gesture == :drag and not touch.is_sideways {
      on.move(touch.before)
    }

    become(:scroll)
    on.finish()
  }

  <input
    type="range"
    aria-label={label}
    min={least}
    max={most}
    value={amount}
    on.mount={watch_scrolling(element)}
    on.pointerdown={land(event)}
    on.input={offer(value)}
    on.pointermove={follow(event)}
    on.pointerup={lift()}
    on.pointercancel={cancel()}
    on.touchend={@touch = none}
    on.touchcancel={@touch = none}
    on.keydown={@touch = none}
    on.change={on.finish()}
    on.keyup={on.finish()}
  />
}
