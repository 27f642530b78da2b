import ./cloth { Marks, Printed }
import ./dye { DyePlan }
import ./marks { thread_marks }
import ./paths { thread_path }
import ./patterns { first_design }
import ./print { patches }
import ./scenery { Scenery }
import ./thread { throws }

pub view Canyon() {
  live laid = throws(first_design, 0, 72)

  <svg viewBox="-130 -300 980 3600" role="img" aria-label="The canyon">
    <Scenery/>
    for patch in patches(@laid, DyePlan(first_design)) key patch.id() {
      <Printed patch={patch} palette={first_design.palette}/>
    }
    <g class="thread"><Marks marks={thread_marks(thread_path(@laid), first_design.palette)}/></g>
  </svg>
}
