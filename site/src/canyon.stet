// The scene, in two layers, so that the dyed cloth isn't painted again for each move of the
// shuttle.
import browser
import page
import ./cloth { Blooming, Marks, Printed }
import ./figures { Names, Party, Pegs, Shuttle }
import ./gorge
import ./marks { thread_marks }
import ./paths { Point, thread_path }
import ./playback
import ./scenery { Scenery }
import ./studio
import ./thread { canyon_width }
import ./tracer

const left = -150
const top = -290
const width = canyon_width - 2 * left
const height = 4250

pub view Canyon() {
  <div class="gorge" on.wheel={playback.look_around()} on.pointerdown={playback.look_around()}>
    <div class="layers">
      <svg
        class="land"
        class.dimmed={tracer.held is not none and tracer.steady.running}
        viewBox="{left} {top} {width} {height}"
        aria-hidden="true"
      >
        <Scenery/>
        <Dyed/>
      </svg>
      <Weaving/>
    </div>
  </div>
  <div class="focus-ring"></div>
  <div class="notices above" role="status">
    if studio.shapes.is_empty() {
      <p>"This thread closes nothing to dye, so try giving one weaver more slack than the rest."</p>
    }
  </div>
  <div class="notices">
    if not playback.is_following {
      <button class="small" on.click={playback.follow()}>"Keep up with the weavers"</button>
    }
    <tracer.Caption/>
  </div>
}

view Weaving() {
  <svg
    class="weaving"
    viewBox="{left} {top} {width} {height}"
    role="application"
    aria-label="The canyon. The left and right arrows follow the thread."
    tabindex="0"
    on.pointerdown={point(event)}
    on.pointermove={point(event)}
    on.pointerleave={if not event.touch { tracer.let_go() }}
    on.pointercancel={tracer.let_go()}
    on.blur={tracer.let_go()}
    on.keydown={press(event)}
  >
    <Blooms/>
    <Thread/>
    <Pegs/>
    <Party/>
    <tracer.Highlight/>
    <Shuttle/>
    // These are painted last, so that nothing covers them.
    if tracer.held is some(spot) { <tracer.Tags spot={spot}/> } else { <Names/> }
    <Lookout/>
  </svg>
}

fn point(event: PointerEvent) {
  scale = F64(width) / event.width
  tracer.point_at(Point { x: F64(left) + event.x * scale, y: F64(top) + event.y * scale })
}

fn press(event: KeyEvent) {
  is_shortcut = event.alt or event.ctrl or event.meta
  step = if event.shift { 1.0 } else { 0.125 }
  match event.key {
    "ArrowRight" if not is_shortcut => tracer.slide(step)
    "ArrowLeft" if not is_shortcut => tracer.slide(-step)
    "ArrowUp" | "ArrowDown" | "PageUp" | "PageDown" | "Home" | "End" | " " => playback.look_around()
    else => {}
  }
}

view Dyed() {
  <g class="dyed">
    for patch in gorge.dyed key patch.id() {
      <Printed patch={patch} palette={studio.design.palette} fillings={studio.design.fillings}/>
    }
  </g>
}

view Blooms() {
  for number, bloom in gorge.blooms key number {
    spread = bloom.spread(playback.tick)
    if spread > 0.0 {
      <Blooming number={number} space={bloom.patch.space} spread={spread}>
        <Printed
          patch={bloom.patch}
          palette={studio.design.palette}
          fillings={studio.design.fillings}
        />
      </Blooming>
    }
  }
}

view Thread() {
  live path = thread_path(gorge.trail.throws, gorge.trail.last_share)

  <g class="thread"><Marks marks={thread_marks(@path, studio.design.palette)}/></g>
}

// Neither way can do for both. Only the browser's pans a view that's been pinched larger, where the
// shuttle could be in the gorge's box and still off the screen. But it scrolls a small window's
// page too, which would drag someone back up from the settings.
fn show_lookout() {
  if window.scroll_y == 0.0 { Window.scroll_into_view("lookout") } else { scroll_only_gorge() }
}

fn scroll_only_gorge() {
  scroller = document.query_selector(".gorge") else panic("there's no gorge")
  frame = scroller.get_bounding_client_rect()
  box = page.rect("#lookout") else panic("there's no lookout")

  // Of staying put, lining up the tops and lining up the bottoms, the middle one is just enough.
  ways = [0.0, box.y - frame.top, box.y + box.height - frame.bottom]
  scroller.scroll_by(0.0, ways.sorted()[1])
}

// An unseen box round the throw at hand, which is kept in view.
view Lookout() {
  live depths = [0.0, 0.5, 1.0]
    .map(share => gorge.throw_at_hand.curve.depth(share * F64(canyon_width)))
    .sorted()

  task keep_up {
    run while playback.is_following and not tracer.steady.running
    restart on playback.done

    loop {
      await next_draw()
      show_lookout()
      await Window.wait_for(["resize"])
    }
  }

  <rect
    id="lookout"
    y={@depths[0] - 140.0}
    width="1"
    height={@depths[2] - @depths[0] + 360.0}
    fill="none"
  />
}
