// The weavers, their names, their pegs and their shuttle.
import ./gorge
import ./labels { stacked }
import ./paths { along }
import ./playback
import ./poses { Pose, pose }
import ./scenery { ledge_width }
import ./studio
import ./thread { canyon_width, throws }
import ./weavers { Weaver }

pub view Party() {
  for weaver in Weaver.all {
    <Figure weaver={weaver} now={pose(studio.design, weaver, playback.tick)}/>
  }
}

const arm_length = 26.0

fn standing_x(weaver: Weaver, now: Pose) -> F64 {
  back = arm_length + (F64(weaver.ledge) + 0.8) * ledge_width * (1.0 - now.reach)
  if weaver.side == :west { -back } else { F64(canyon_width) + back }
}

pub view Names() {
  poses = Map.of(Weaver.all, weaver => (weaver, pose(studio.design, weaver, playback.tick)))
  depths = stacked(Map.of(Weaver.all, weaver => (weaver, poses[weaver].depth - 51)))

  for weaver in Weaver.all {
    <text class="name" x={standing_x(weaver, poses[weaver])} y={depths[weaver]}>
      {weaver.title}
    </text>
  }
}

view Figure(weaver: Weaver, now: Pose) {
  x = standing_x(weaver, now)
  facing = if weaver.side == :west { 1 } else { -1 }

  <g class="figure {weaver.name}" transform="translate({x.to_fixed(1)} {now.depth})">
    <g transform="scale({facing} 1)"><Body color={weaver.color} now={now}/></g>
  </g>
}

// A body faces east, and has its chest at the origin.
view Body(color: Literal, now: Pose) {
  step = 8.0 * now.stride
  hands = arm_length * now.reach
  apart = (15.0 + step / 2.0) * (1.0 - now.reach)
  drop = 14.0 * (1.0 - now.reach)

  <ellipse class="shadow" cy="49" rx="18" ry="5"/>
  <path class="limbs" d="M-4 30L{step - 4.0} 47h4M4 30L{4.0 - step} 47h4"/>
  <path class="limbs" d="M6 -9Q15 -3 {hands + apart} {drop - 2.0}"/>
  <path class="clothes" fill={color} d="M-8 -11Q0 -16 8 -11L7 3L15 33Q0 39 -15 33L-7 3Z"/>
  <path class="hem" d="M-12 28l4 -6l4 7l4 -7l4 7l4 -7l4 6M-7 4h14M-4 13h.1M4 13h.1"/>
  <path class="limbs" d="M-6 -9Q{hands / 2.0 - 14.0} {8.0 - drop} {hands - apart} {drop + 2.0}"/>
  <circle class="head" cx="1" cy="-22" r="8.5"/>
  <path class="clothes" fill={color} d="M-8 -21Q-18 -33 -13 -43L-6 -38Q-2 -47 4 -44Q13 -36 9 -27Z"/>
}

// Each peg has the color of the weaver who threw from it.
pub view Pegs() {
  for throw in throws(studio.design, 0, playback.done + 1) {
    <circle
      class="peg"
      cx={throw.start().0}
      cy={throw.start().1}
      r="5.5"
      fill={throw.thrower.color}
    />
  }
}

pub view Shuttle() {
  at = along(gorge.throw_at_hand, gorge.flown)
  degrees = gorge.throw_at_hand.curve.slope(at.x).atan().to_degrees()

  // It looks larger at the top of its flight.
  size = 1.0 + 2.0 * gorge.flown * (1.0 - gorge.flown)

  <g class="shuttle" transform="translate({at.text()}) rotate({degrees}) scale({size})">
    <path d="M-27 0Q0 -16 27 0Q0 16 -27 0Z"/>
    <rect x="-11" y="-3" width="22" height="6" rx="3"/>
  </g>
}
