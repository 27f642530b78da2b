// The spot on the thread that someone is holding, and the round that lights up about it.
import ./gorge
import ./labels { stacked }
import ./paths { Point, along, thread_path }
import ./playback
import ./thread { Throw, canyon_width }
import ./tracing { Spot }

var chosen: Spot? = none

// Going back in time can take the thread out from under the spot.
pub live held: Spot? = if @chosen is some(spot) and gorge.trail.has(spot) { spot } else { none }

// The view keeps still for as long as this runs, so that the thread doesn't slide away.
pub action steady() {
  restart if running

  await sleep(4s)
}

pub fn point_at(point: Point) {
  @chosen = gorge.trail.follow(point, @held)
  if @chosen is not none { steady() }
}

// The keys begin at the shuttle.
pub action slide(shares: F64) {
  restart if running

  @chosen =
    gorge.trail.slide(@held else Spot { number: gorge.trail.throws.size, share: 0.0 }, shares)
  playback.look_around()
  await next_draw()
  Window.scroll_into_view("bead")
}

pub fn let_go() {
  @chosen = none
  steady.stop()
}

pub view Highlight() {
  spot = @held else return
  round = gorge.trail.round_about(spot)
  bead = along(gorge.trail.throws[spot.number], spot.share)

  for (throw, share) in round key throw.number {
    <g class="lit" class.held={throw.number == spot.number}>
      <path class="edging" d={thread_path([throw], share)}/>
      <path d={thread_path([throw], share)} stroke={throw.thrower.color}/>
    </g>
  }
  <g id="bead" transform="translate({bead.text()})">
    <circle r="90" fill="none"/>
    <circle class="bead" r="11" fill={gorge.trail.throws[spot.number].thrower.color}/>
  </g>
}

// Each tag lies on its weaver's ledge, and is tied to the peg by a string that passes under the
// rest.
pub view Tags(spot: Spot) {
  round = gorge.trail.round_about(spot).map(((throw, _)) => throw)
  depths = stacked(Map.of(round, throw => (throw.thrower, throw.start().1)))

  for throw in round {
    (x, y) = throw.start()
    <path
      class="string"
      d="M{x} {y}L{tag_x(throw)} {depths[throw.thrower]}"
      stroke={throw.thrower.color}
    />
  }
  for throw in round {
    <g class="tag" transform="translate({tag_x(throw)} {depths[throw.thrower]})">
      <rect x="-25" y="-12" width="50" height="24" rx="12" fill={throw.thrower.color}/>
      <text y="5">{throw.thrower.title}</text>
    </g>
  }
}

fn tag_x(throw: Throw) -> Int {
  back = 28 + 47 * throw.thrower.ledge
  if throw.thrower.side == :west { -back } else { canyon_width + back }
}

pub view Caption() {
  live is_bare = gorge.trail.throws.is_empty()

  <p class="caption" class.hint={@held is none} role="status">
    if @held is some(spot) {
      throw = gorge.trail.throws[spot.number]
      "Throw {throw.number + 1}, from {throw.thrower.title} to {throw.catcher.title}"
    } else if @is_bare {
      "Ama has the shuttle, and is ready to throw"
    } else {
      "Point at the thread to follow it from hand to hand"
    }
  </p>
}
