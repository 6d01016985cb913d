// The title, and the dialogs that stop the game.
import widgets/dialog { AlertDialog, Dialog }
import widgets/shortcuts
import ../game
import ../presses
import ../rules/ground { baking_point, freezing_point, laden_percent }
import ../rules/landmark { Landmark }
import ../rules/sun { Course }
import ../rules/village { Peril }
import ../rules/voyage { Voyage }

pub view Title() {
  live is_new = game.voyage.elapsed_ms == 0 and not game.voyage.atlas.draft.is_second_try

  <section class="title">
    <h1>"Keeping Up " <span>"with Dusk"</span></h1>
    <p class="lede">
      "The day scorches and the night freezes, so the village rolls west forever, in the twilight between. Chart the planet's {Landmark.all.size} landmarks, and don't let the {game.voyage.sun_course().twilight} get away."
    </p>
    <button class="primary" autofocus on.click={game.resume()}>
      if @is_new { "Set out" } else { "Continue the voyage" }
    </button>
    <Primer/>
  </section>
}

view Primer() {
  <ul class="primer">
    <li class="ice">
      <b>"Lakes"</b> " freeze solid at {freezing_point} °C, so cross one at the cold edge."
    </li>
    <li class="clay">
      <b>"Mud"</b> " bakes firm at {baking_point} °C, so cross it at the warm edge."
    </li>
    <li class="fruit"><b>"Fruit trees"</b> " fill your stores as you pass close by."</li>
    <li class="road"><b>"Your tracks"</b> " are fast roads on the next lap."</li>
    <li class="stone"><b>"The poles"</b> " are the short way round, but rough and bare."</li>
  </ul>
}

// On a small phone, the focus on "Roll on" would leave this scrolled to its foot.
pub view Paused() {
  <Dialog
    id="paused"
    class="paused"
    on.mount={Window.scroll("paused", 0, 0)}
    aria-label="Paused"
    on.close={game.resume()}
    on.keydown={if shortcuts.keys_of(event) == "p" and not event.repeat { game.resume() }}
  >
    <h2>"The sun is waiting"</h2>
    <p>
      "Steer with the arrow keys or W, A, S and D, or hold the pointer where you want to go. Stay between the dashed lines."
    </p>
    <Primer/>
    <p class="hauling">
      <b>"Hauls"</b>
      " build up the village. Chart both ends of one, choose it in the atlas, and follow the pink beam to fetch its load and deliver it. A load slows you to {laden_percent}%, except on a firm road."
    </p>
    <footer>
      <NewPlanet/>
      <button class="primary" autofocus on.click={game.resume()}>"Roll on"</button>
    </footer>
  </Dialog>
}

// Call this from a view's task. That stops with its view, so the question goes if another tab
// replaces the voyage.
fn ask(question: Str, detail: Str, accept: Str, decline: Str) -> Bool {
  // A question brings up its answers, and then brings back the buttons that it covered.
  presses.drop_held()
  is_sure = await dialog.confirm(
    question,
    detail: detail,
    accept: accept,
    decline: decline,
    is_destructive: true,
  )
  presses.drop_held()
  is_sure
}

view NewPlanet() {
  var is_asking = false

  task ask_before_leaving {
    run while @is_asking

    is_sure = await ask(
      "Leave this planet?",
      detail: "Its roads and its atlas will be lost.",
      accept: "Leave",
      decline: "Stay",
    )
    @is_asking = false
    if is_sure { game.settle_new_planet() }
  }

  <button on.click={@is_asking = true}>"New planet"</button>
}

table epitaph(peril: Peril, sun: Course) -> Str {
  :heat   | :setting => "You caught up with the day"
  :heat   | :rising  => "The day caught up with you"
  :cold   | :setting => "The sunset got away"
  :cold   | :rising  => "You outran the dawn"
  :wading | _        => "The ground gave way"
  :hunger | _        => "The stores ran out"
}

// The question that "Set out again" asks first, if any, and its detail.
fn doubt_about(lost: Voyage) -> (Text, Text)? {
  if lost.atlas.is_complete() { return ("Give up the finished atlas?", "") }
  if lost.hauls.is_finished() { return ("Give up the finished village?", "") }
  if lost.may_try_again() and lost.atlas.charted_count() > 0 {
    return ("Give up this village?", "It can still try the year again.")
  }

  none
}

pub view Lost(peril: Peril) {
  live years = game.voyage.atlas.lines.size.with_noun("full year", "full years")
  live may_try_again = game.voyage.may_try_again()
  var is_asking = false

  fn abandon_village() {
    if doubt_about(game.voyage) is none { game.set_out_again() } else { @is_asking = true }
  }

  task ask_before_setting_out {
    run while @is_asking

    (question, detail) = doubt_about(game.voyage) else return
    is_sure = await ask(question, detail: detail, accept: "Set out", decline: "Keep it")
    @is_asking = false
    if is_sure { game.set_out_again() }
  }

  <AlertDialog class="lost" aria-label="The village is lost" on.close={}>
    <h2>{epitaph(peril, game.voyage.sun_course())}</h2>
    <p>
      "The village lasted {@years}, and charted {game.voyage.atlas.charted_count()} of {Landmark.all.size} landmarks."
    </p>
    <p>
      "Its tracks remain, as roads for whoever sets out next. Its atlas will be lost when they do."
    </p>
    if game.voyage.atlas.draft.is_second_try { <p>"This year has had its second try."</p> }
    <footer>
      if @may_try_again {
        <button class="primary second-try" autofocus on.click={game.try_again()}>
          "Try the year again"
        </button>
      }
      <NewPlanet/>
      <button on.click={game.show(:atlas)}>"Read its atlas"</button>
      <button
        class.primary={not @may_try_again}
        autofocus={not @may_try_again}
        on.click={abandon_village()}
      >
        "Set out again"
      </button>
    </footer>
  </AlertDialog>
}
