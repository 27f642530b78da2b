import widgets/shortcuts
import widgets/toasts
import widgets/tooltips
import ./actions { Actions }
import ./canyon { Canyon }
import ./commands { Shortcut, commands }
import ./panel { Panel }
import ./playback
import ./studio
import ./transport { Transport }

fn run(shortcut: Shortcut) {
  match shortcut {
    :undo => studio.undo()
    :redo => studio.redo()
    :play_or_pause => playback.play_or_pause()
    :one_throw => playback.play_one_throw()
  }
}

view Page() {
  var listener = shortcuts.Listener()

  <main class="dark" on.keydown={if @listener.press(event, commands) is some(id) { run(id) }}>
    <header>
      <h1>"One Thread " <em>"Across the Canyon"</em></h1>
      <p>"Six weavers share one shuttle. Change a habit, and see what opens down the gorge."</p>
    </header>
    <div class="stage"><Canyon/><Transport/></div>
    <Panel/>
    <Actions/>
    <toasts.ToastList/>
    <tooltips.Tooltips/>
  </main>
}
