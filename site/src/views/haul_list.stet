// The atlas's list of hauls, where the player chooses one or gives it up.
import ../game
import ../rules/hauls { Haul }
import ../rules/voyage { Voyage }

fn state_of(voyage: Voyage, haul: Haul) -> Text {
  if voyage.hauls.built.get(haul) is some(year) { return "Built in Year {year + 1} ✓" }
  if voyage.hauls.errand is some(errand) and errand.haul == haul {
    return if errand.is_aboard { "Aboard" } else { "Chosen" }
  }

  if voyage.is_open(haul) { return "Open" }
  uncharted = [haul.from, haul.to].filter(landmark => not voyage.atlas.has_charted(landmark))
  if uncharted is [last] { "Chart {last.title} to open it" } else { "Chart both to open it" }
}

pub view HaulList() {
  <ul class="hauls">
    for haul in Haul.all {
      is_chosen = game.voyage.hauls.errand?.haul == haul
      <li class.chosen={is_chosen}>
        <p class="prize"><b>{haul.builds.title}</b> " " <small>{haul.builds.effect}</small></p>
        <small class="ends">"The {haul.load}, from {haul.from.title} to {haul.to.title}"</small>
        <small class="state">{state_of(game.voyage, haul)}</small>
        if is_chosen {
          <button
            class="small"
            disabled={game.voyage.lost_to is not none}
            on.click={game.give_up()}
          >
            "Give it up"
          </button>
        } else if not game.voyage.hauls.built.has(haul) {
          <button
            class="small"
            aria-label="Choose the {haul.load}"
            disabled={not game.voyage.may_choose(haul)}
            on.click={game.choose(haul)}
          >
            "Choose"
          </button>
        }
      </li>
    }
  </ul>
}
