// What a finger on a slider turns out to be doing, and when that sets the slider.

// A browser has decided whether to scroll by the time that a finger has gone this many pixels.
const deciding_distance = 16.0

// A touch begins as a tap, or as a brake if it lands while the page is still gliding.
type Gesture = tap | brake | drag | scroll | ended

type Sign =
  // The browser's slider has put another amount under the finger.
  | offer
  // The finger has gone the deciding distance along the slider.
  | slide
  | lift
  // The browser took the touch while it was mostly up or down from where it landed.
  | taken_to_scroll
  // It took one that was mostly sideways, as for a phone call.
  | interruption

// What to do with the slider's amount. To catch up is to take an offer that was held back.
type Effect = leave | take_offer | catch_up | put_back

table next(gesture: Gesture, sign: Sign) -> (Gesture, Effect) {
  :tap           | :lift                             => (:ended, :catch_up)
  :tap or :brake | :slide                            => (:drag, :catch_up)
  :drag          | :offer                            => (:drag, :take_offer)
  :drag          | :taken_to_scroll                  => (:scroll, :put_back)
  _              | :taken_to_scroll or :interruption => (:scroll, :leave)
  _              | :lift                             => (:ended, :leave)
  _              | :offer or :slide                  => (gesture, :leave)
}

// `x` and `y` are where the finger landed. `before` is the slider's amount then, and `offered` is
// the one that's under the finger now.
pub type Touch {
  pub readonly finger: Int,
  x: F64,
  y: F64,
  before: Int,
  offered: Int,
  is_sideways: Bool = false,
  gesture: Gesture,
}

pub fn Touch.new(finger: Int, x: F64, y: F64, amount: Int, is_gliding: Bool) -> Touch {
  gesture = if is_gliding { Gesture.brake } else { Gesture.tap }
  Touch { finger, x, y, before: amount, offered: amount, gesture }
}

// This and the next three each return the amount to set the slider to, or none to leave it.
pub fn Touch.offer(edit self, amount: Int) -> Int? {
  @offered = amount
  @heed(:offer)
}

pub fn Touch.move_to(edit self, x: F64, y: F64) -> Int? {
  along = (x - @x).abs()
  @is_sideways = along > (y - @y).abs()
  if @is_sideways and along >= deciding_distance { @heed(:slide) } else { none }
}

pub fn Touch.lift(edit self) -> Int? { @heed(:lift) }

pub fn Touch.cancel(edit self) -> Int? {
  @heed(if @is_sideways { :interruption } else { :taken_to_scroll })
}

fn Touch.heed(edit self, sign: Sign) -> Int? {
  (gesture, effect) = next(@gesture, sign)
  @gesture = gesture
  match effect {
    :leave => none
    :take_offer => @offered
    :catch_up => if @offered != @before { @offered } else { none }
    :put_back => @before
  }
}
