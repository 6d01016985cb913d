import widgets/dialog
import widgets/shortcuts { Command }
import widgets/toasts
import widgets/tooltips
import ./controls
import ./game { Phase }
import ./rules/atlas { Atlas }
import ./rules/hauls { Hauls }
import ./rules/laws
import ./rules/voyage { Voyage }
import ./stage { Stage }
import ./views/atlas_page { AtlasPage }
import ./views/dashboard { Dashboard }
import ./views/menus

// Leaving a planet loses its roads and its atlas, so no handler may do that without asking.
claim before game.settle_new_planet() { dialog.confirm returned true }

// Nor may any give up a finished atlas or a finished village for a new one.
claim before Voyage.successor(lost, _) {
  not (lost.atlas.is_complete() or lost.hauls.is_finished()) or dialog.confirm returned true
}

// Nor a village that has charted anything, while a second try could still save it.
claim before Voyage.successor(lost, _) {
  not (laws.is_for_trying_again(lost) and lost.atlas.charted_count() > 0)
    or dialog.confirm returned true
}

// There's no third way to begin a voyage.
claim never uses game.begin except [game.set_out_again, game.settle_new_planet]

// No handler can load or build anything. Only the voyage's own steps do.
claim never uses Hauls.arrive except [Voyage.advance]

// Nor can any start a year afresh, except by the second try that the voyage allows.
claim never uses Atlas.restart_year except [Voyage.try_again]

const commands = [
  Command { id: Phase.paused, label: "Pause", keys: "escape" },
  Command { id: Phase.paused, label: "Pause", keys: "p" },
  Command { id: Phase.atlas, label: "Atlas", keys: "m" },
]

var listener = shortcuts.Listener()

fn press_key(event: KeyEvent) {
  if game.phase is not (:waiting | :driving) { return }
  if @listener.press(event, commands) is some(phase) {
    if not event.repeat { game.show(phase) }
  } else {
    controls.press_key(event)
  }
}

view Page() {
  <main class="dark" on.keydown={press_key(event)} on.keyup={controls.lift_key(event)}>
    <Stage/>
    if game.phase != :title { <Dashboard/> }
    match game.phase {
      :title => <menus.Title/>
      :waiting | :driving => {}
      :paused => <menus.Paused/>
      :atlas => <AtlasPage/>
      :lost => if game.voyage.lost_to is some(peril) { <menus.Lost peril={peril}/> }
    }
    <dialog.ConfirmDialog/>
    <toasts.ToastList/>
    <tooltips.Tooltips/>
  </main>
}
