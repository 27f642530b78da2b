// A slider that a finger can scroll from. A browser's own is set as soon as a finger lands on it.
// This passes the browser's events on to a Touch, which decides. A mouse or a key sets it at once.
import browser
import ./gesture { Touch }

// Not every browser says when a scroll ends, so one that's been still for this long has ended too.
const longest_frame_ms = 500.0

fn is_moved_by(slider: HTMLElement, scroll: browser.Event) -> Bool {
  scroll.target?.as<Node>()?.contains(slider) == true
}

// A browser sends no change event for a drag that's cut short, nor for the move that next puts the
// slider back. So `on.finish` also comes whenever the slider is let go.
pub view Slider(label: Str, least: Int, most: Int, amount: Int, on.move: Int, on.finish) {
  var touch: Touch? = none

  // When what's round the slider last moved, unless it has come to rest.
  var scrolled_at: F64? = none

  fn watch_scrolling(slider: HTMLElement) {
    document.on_scroll(
      it => if is_moved_by(slider, it) { @scrolled_at = it.time_stamp },
      capture: true,
    )
    document.on_scrollend(it => if is_moved_by(slider, it) { @scrolled_at = none }, capture: true)
  }

  fn set(decided: Int?) {
    if decided is some(wanted) { on.move(wanted) }
  }

  fn land(event: PointerEvent) {
    is_gliding = @scrolled_at is some(time) and event.time_stamp - time < longest_frame_ms
    @touch = if event.touch or event.pen {
      Touch(event.id, event.client_x, event.client_y, amount, is_gliding)
    } else {
      none
    }
  }

  fn offer(offered: Int) {
    if edit @touch is some(touch) { set(touch.offer(offered)) } else { set(offered) }
  }

  fn follow(event: PointerEvent) {
    if edit @touch is some(touch) and touch.finger == event.id {
      set(touch.move_to(event.client_x, event.client_y))
    }
  }

  fn lift() {
    if edit @touch is some(touch) { set(touch.lift()) }
    forget_touch()
    on.finish()
  }

  // The touch is kept, since the browser's slider may go on following a finger that scrolls.
  fn cancel() {
    if edit @touch is some(touch) { set(touch.cancel()) }
    on.finish()
  }

  // A canceled touch gets no pointerup, and would hold back every later offer. So it's also
  // forgotten when the finger leaves, by touchend or touchcancel. A pen may send neither, so a key
  // forgets it too.
  fn forget_touch() { @touch = none }

  <input
    type="range"
    aria-label={label}
    min={least}
    max={most}
    value={amount}
    on.mount={watch_scrolling(element)}
    on.pointerdown={land(event)}
    on.input={offer(value)}
    on.pointermove={follow(event)}
    on.pointerup={lift()}
    on.pointercancel={cancel()}
    on.touchend={forget_touch()}
    on.touchcancel={forget_touch()}
    on.keydown={forget_touch()}
    on.change={on.finish()}
    on.keyup={on.finish()}
  />
}
