// How far the weaving has got, and how fast it's going.
import ./weaving { Tick, last_tick, throws_done, throws_in_gorge, ticks_a_throw }

pub table Tempo | title: Str | ms_a_throw: F64 {
  linger        | "Linger"   | 6000.0
  steady        | "Steady"   | 2000.0
  hurry         | "Hurry"    | 400.0
}

// The page opens with some cloth to look at, or all of it for someone who asks for less motion.
pub var tick: Tick = if Window.matches_media("(prefers-reduced-motion: reduce)") {
  last_tick
} else {
  24 * ticks_a_throw
}

pub var tempo = Tempo.steady

// Whether the view keeps up with the shuttle. It stops when someone looks around for themselves.
pub var is_following = true

var stop_at: Tick = last_tick

pub live done = throws_done(@tick)
pub live is_playing = @tick < @stop_at
pub live is_finished = @tick == last_tick

task weave {
  run while @is_playing

  var last_frame = await Window.next_frame()
  loop {
    now = await Window.next_frame()

    // A hidden tab gets no frames, and the weavers wait for it.
    throws = min(now - last_frame, 250.0) / @tempo.ms_a_throw
    last_frame = now
    @tick = min(@tick + (throws * F64(ticks_a_throw)).to_int_clamped(0), @stop_at)
  }
}

pub fn play_or_pause() {
  if @is_playing {
    @stop_at = @tick
  } else {
    if @is_finished { @tick = 0 }
    play_until(throws_in_gorge)
  }
}

// Asking again while that throw is in the air lands it at once, so every press counts.
pub fn play_one_throw() {
  if @is_playing and throws_done(@stop_at) == @done + 1 { @tick = @stop_at }
  play_until(min(@done + 1, throws_in_gorge))
}

fn play_until(throws: Int) {
  @stop_at = throws * ticks_a_throw
  follow()
}

pub fn skip_to(throws: Int) {
  play_until(throws)
  @tick = @stop_at
}

pub fn set_tempo(chosen: Tempo) { @tempo = chosen }

pub fn look_around() { @is_following = false }

pub fn follow() { @is_following = true }
