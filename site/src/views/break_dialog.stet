import widgets/dialog { Dialog }
import widgets/shortcuts
import ../game

// A dialog for a break from driving. Escape, a click outside it or its own key ends the break.
pub view BreakDialog(own_key: Str, children: view(), ...Dialog) {
  <Dialog
    on.close={game.resume()}
    on.keydown={if shortcuts.keys_of(event) == own_key and not event.repeat { game.resume() }}
    ...
  >
    children()
  </Dialog>
}
