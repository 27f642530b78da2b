// The scene, in two layers, so that the dyed cloth isn't painted again for each move of the
// shuttle.
import ./cloth { Blooming, Marks, Printed }
import ./figures { Party, Pegs, Shuttle }
import ./gorge
import ./marks { thread_marks }
import ./paths { thread_path }
import ./playback
import ./scenery { Scenery }
import ./studio
import ./thread { canyon_width }

const left = -150
const top = -290
const width = canyon_width - 2 * left
const height = 4250

pub view Canyon() {
  <div class="gorge" on.wheel={playback.look_around()} on.pointerdown={playback.look_around()}>
    <div class="layers">
      <svg viewBox="{left} {top} {width} {height}" aria-hidden="true">
        <Scenery/>
        <Dyed/>
      </svg>
      <svg viewBox="{left} {top} {width} {height}" role="img" aria-label="The canyon">
        <Blooms/>
        <Thread/>
        <Pegs/>
        <Party/>
        <Shuttle/>
        <Lookout/>
      </svg>
    </div>
  </div>
}

view Dyed() {
  <g class="dyed">
    for patch in gorge.dyed key patch.id() {
      <Printed patch={patch} palette={studio.design.palette}/>
    }
  </g>
}

view Blooms() {
  for number, bloom in gorge.blooms key number {
    spread = bloom.spread(playback.tick)
    if spread > 0.0 {
      <Blooming number={number} space={bloom.patch.space} spread={spread}>
        <Printed patch={bloom.patch} palette={studio.design.palette}/>
      </Blooming>
    }
  }
}

view Thread() {
  live path = thread_path(gorge.laid, gorge.last_share)

  <g class="thread"><Marks marks={thread_marks(@path, studio.design.palette)}/></g>
}

// An unseen box round the throw at hand, which is kept in view.
view Lookout() {
  live depths = [0.0, 0.5, 1.0]
    .map(share => gorge.throw_at_hand.curve.depth(share * F64(canyon_width)))
    .sorted()

  task keep_up {
    run while playback.is_following
    restart on playback.done

    await next_draw()
    Window.scroll_into_view("lookout")
  }

  <rect
    id="lookout"
    y={@depths[0] - 60.0}
    width="1"
    height={@depths[2] - @depths[0] + 280.0}
    fill="none"
  />
}
