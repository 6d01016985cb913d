// The title, and the dialogs that stop the game.
import widgets/dialog { AlertDialog }
import ../game
import ../rules/ground { baking_point, freezing_point, laden_percent }
import ../rules/landmark { Landmark }
import ../rules/sun { Course }
import ../rules/village { Peril }
import ./break_dialog { BreakDialog }
import ./questions { DiscardButton }

pub view Title() {
  live is_new = game.voyage.elapsed_ms == 0 and not game.voyage.atlas.draft.is_second_try

  <section class="title">
    <h1>"Keeping Up " <span>"with Dusk"</span></h1>
    <p class="lede">
      "The day scorches and the night freezes, so the village rolls west forever, in the twilight between. Chart the planet's {Landmark.all.size} landmarks, and don't let the {game.voyage.sun_course().twilight} get away."
    </p>
    <button class="primary" autofocus on.click={game.resume()}>
      if @is_new { "Set out" } else { "Continue the voyage" }
    </button>
    <Primer/>
  </section>
}

view Primer() {
  <ul class="primer">
    <li class="ice">
      <b>"Lakes"</b> " freeze solid at {freezing_point} °C, so cross one at the cold edge."
    </li>
    <li class="clay">
      <b>"Mud"</b> " bakes firm at {baking_point} °C, so cross it at the warm edge."
    </li>
    <li class="fruit"><b>"Fruit trees"</b> " fill your stores as you pass close by."</li>
    <li class="road"><b>"Your tracks"</b> " are fast roads on the next lap."</li>
    <li class="stone"><b>"The poles"</b> " are the short way round, but rough and bare."</li>
  </ul>
}

// On a small phone, the focus on "Roll on" would leave this scrolled to its foot.
pub view Paused() {
  <BreakDialog
    own_key="p"
    id="paused"
    class="paused"
    aria-label="Paused"
    on.mount={Window.scroll("paused", 0, 0)}
  >
    <h2>"The sun is waiting"</h2>
    <p>
      "Steer with the arrow keys or W, A, S and D, or hold the pointer where you want to go. Stay between the dashed lines."
    </p>
    <Primer/>
    <p class="hauling">
      <b>"Hauls"</b>
      " build up the village. Chart both ends of one, choose it in the atlas, and follow the pink beam to fetch its load and deliver it. A load slows you to {laden_percent}%, except on a firm road."
    </p>
    <footer>
      <DiscardButton what={:planet}/>
      <button class="primary" autofocus on.click={game.resume()}>"Roll on"</button>
    </footer>
  </BreakDialog>
}

table epitaph(peril: Peril, sun: Course) -> Str {
  :heat   | :setting => "You caught up with the day"
  :heat   | :rising  => "The day caught up with you"
  :cold   | :setting => "The sunset got away"
  :cold   | :rising  => "You outran the dawn"
  :wading | _        => "The ground gave way"
  :hunger | _        => "The stores ran out"
}

pub view Lost(peril: Peril) {
  live years = game.voyage.atlas.lines.size.with_noun("full year", "full years")
  live may_try_again = game.voyage.may_try_again()

  <AlertDialog class="lost" aria-label="The village is lost" on.close={}>
    <h2>{epitaph(peril, game.voyage.sun_course())}</h2>
    <p>
      "The village lasted {@years}, and charted {game.voyage.atlas.charted_count()} of {Landmark.all.size} landmarks."
    </p>
    <p>
      "Its tracks remain, as roads for whoever sets out next. Its atlas will be lost when they do."
    </p>
    if game.voyage.atlas.draft.is_second_try { <p>"This year has had its second try."</p> }
    <footer>
      if @may_try_again {
        <button class="primary second-try" autofocus on.click={game.try_again()}>
          "Try the year again"
        </button>
      }
      <DiscardButton what={:planet}/>
      <button on.click={game.show(:atlas)}>"Read its atlas"</button>
      <DiscardButton
        what={:village}
        class.primary={not @may_try_again}
        autofocus={not @may_try_again}
      />
    </footer>
  </AlertDialog>
}
