import widgets/tooltips
import ./actions { Actions }
import ./canyon { Canyon }
import ./panel { Panel }
import ./transport { Transport }

view Page() {
  <main class="dark">
    <header>
      <h1>"One Thread " <em>"Across the Canyon"</em></h1>
      <p>"Six weavers share one shuttle. Change a habit, and see what opens down the gorge."</p>
    </header>
    <div class="stage"><Canyon/><Transport/></div>
    <Panel/>
    <Actions/>
    <tooltips.Tooltips/>
  </main>
}
