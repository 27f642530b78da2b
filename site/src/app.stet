import widgets/tooltips
import ./canyon { Canyon }
import ./panel { Panel }
import ./transport { Transport }

view Page() {
  <main class="dark">
    <header>
      <h1>"One Thread " <em>"Across the Canyon"</em></h1>
      <p>"Six weavers share one shuttle. Change a habit, and see what opens down the gorge."</p>
    </header>
    <div class="stage"><Canyon/><Transport/></div>
    <Panel/>
    <tooltips.Tooltips/>
  </main>
}
