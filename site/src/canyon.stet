import ./cloth { Marks, Printed }
import ./dye { DyePlan }
import ./marks { thread_marks }
import ./paths { thread_path }
import ./print { patches }
import ./scenery { Scenery }
import ./studio
import ./thread { throws }

pub view Canyon() {
  live laid = throws(studio.design, 0, 72)

  <div class="gorge">
    <svg viewBox="-130 -300 980 3600" role="img" aria-label="The canyon">
      <Scenery/>
      for patch in patches(@laid, DyePlan(studio.design)) key patch.id() {
        <Printed patch={patch} palette={studio.design.palette}/>
      }
      <g class="thread"><Marks marks={thread_marks(thread_path(@laid), studio.design.palette)}/></g>
    </svg>
  </div>
}
