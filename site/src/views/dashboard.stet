// The readings that lie over the picture.
import icons { Icon }
import ../chimes
import ../game
import ../rules/ground { baking_point, coldest_safe, freezing_point, hottest_safe }
import ../rules/landmark { Landmark }
import ../rules/lookout
import ../rules/village { percent }
import ./maps { StripMap }

// How many degrees the thermometer shows beyond each edge of the band.
const scale_margin = 15

pub view Dashboard() {
  live peril = game.voyage.peril(game.planet)

  <div class="dashboard">
    if @peril is some(peril) { <div class="vignette {peril.name}"></div> }
    <Fortunes/>
    <Buttons/>
    <Goal/>
    <Thermometer/>
    <StripMap/>
    <Advice/>
  </div>
}

view Buttons() {
  <nav aria-label="Game">
    <button data-tip="Open the atlas" data-tip-keys="M" on.click={game.show(:atlas)}>
      <Icon name={icons.map}/>"Atlas"
    </button>
    <button
      aria-label="Pause"
      data-tip="Pause and help"
      data-tip-keys="P"
      on.click={game.show(:paused)}
    >
      <Icon name={icons.pause}/>
    </button>
    <button
      aria-label="Sound"
      aria-pressed={chimes.is_on}
      data-tip="Sound"
      on.click={chimes.toggle()}
    >
      <Icon name={if chimes.is_on { icons.volume_2 } else { icons.volume_x }}/>
    </button>
  </nav>
}

view Fortunes() {
  live circling = lookout.circling(game.voyage)

  <section class="fortunes">
    <h1>"Year {game.voyage.atlas.calendar.years() + 1}"</h1>
    <Gauge class="circuit" label="Circuit" share={game.voyage.atlas.calendar.percent()}/>
    if @circling is some(way) { <p class="circling" role="status">{way.text}</p> }
    <Gauge class="health" label="Health" share={percent(game.voyage.village.health)}/>
    <Gauge class="stores" label="Stores" share={percent(game.voyage.village.stores)}/>
  </section>
}

view Gauge(label: Str, share: Int, ...div) {
  <div class="gauge" ...>
    <span>{label}</span>
    <span class="bar"><span style.width="{max(share, 0)}%"></span></span>
    <b>"{share}%"</b>
  </div>
}

view Goal() {
  live next =
    lookout.haul_stop(game.planet, game.voyage) else lookout.next_site(game.planet, game.voyage)

  <section class="goal">
    <p class="tally">
      "{game.voyage.atlas.charted_count()} of {Landmark.all.size} landmarks charted"
    </p>
    if @next is some(site) {
      if game.voyage.hauls.errand is some(errand) {
        <h2 class="errand">{errand.text()}</h2>
      } else {
        <h2>"Next: {site.landmark.title}"</h2>
      }
      <p>"{lookout.km_to(site, game.voyage)} km away, at {lookout.latitude_label(site.place)}"</p>
    }
  </section>
}

// Like the picture, the scale has the heat at the top.
view Thermometer() {
  live degrees = lookout.thermometer(game.planet, game.voyage)

  <section class="thermometer" aria-label="Temperature">
    <div class="scale">
      <div class="scorching" style.flex-grow={scale_margin}>"Scorching"</div>
      <div class="baking" style.flex-grow={hottest_safe - baking_point}>"Mud is firm"</div>
      <div class="mild" style.flex-grow={baking_point - freezing_point}>"Mild"</div>
      <div class="icy" style.flex-grow={freezing_point - coldest_safe}>"Ice bears"</div>
      <div class="freezing" style.flex-grow={scale_margin}>"Freezing"</div>
      <span class="needle" style.bottom="{height_on_scale(@degrees)}%"></span>
    </div>
    <p class="degrees">"{@degrees} °C"</p>
    <p class="ground">{lookout.ground_label(game.planet, game.voyage)}</p>
    <p class="latitude">{lookout.latitude_label(game.voyage.crawler.place)}</p>
  </section>
}

fn height_on_scale(degrees: Int) -> F64 {
  (low, high) = (coldest_safe - scale_margin, hottest_safe + scale_margin)
  100.0 * F64(degrees.clamp(low, high) - low) / F64(high - low)
}

view Advice() {
  live warning = lookout.warning(game.planet, game.voyage)

  <div class="advice" role="status">
    if game.phase == :waiting {
      <p>
        "The sun waits until you steer. Hold an arrow key, or press and hold where you want to go."
      </p>
    } else if game.phase == :driving and @warning is some(warning) {
      <p>{warning.text}</p>
    }
  </div>
}
