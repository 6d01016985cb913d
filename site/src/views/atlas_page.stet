// The village's atlas: the map, the hauls, a line for each year, and the landmarks.
import extra/zoomable { Zoom, Zoomable }
import ../draw/chart
import ../game
import ../rules/atlas { Line }
import ../rules/ground { Material }
import ../rules/landmark { note }
import ../rules/lookout
import ./break_dialog { BreakDialog }
import ./haul_list { HaulList }
import ./maps { WholeMap }

pub view AtlasPage() {
  var zoom = Zoom()

  <BreakDialog own_key="m" class="atlas" aria-label="The atlas">
    <header>
      <h2>
        if game.voyage.atlas.is_complete() { "The atlas is complete" } else { "The village atlas" }
      </h2>
      <button class="primary" autofocus on.click={game.resume()}>"Close"</button>
    </header>
    <div class="pages">
      <Triumphs/>
      <div class="journey">
        <Zoomable label="Map" most={4.0} zoom={edit @zoom}>
          <WholeMap scale={@zoom.scale}/>
        </Zoomable>
        <p class="key">
          "The white dot is the village, and the shaded half is the night. Lakes are blue, mud is brown, crags are purple and roads are gray. A haul's next stop is pink."
        </p>
      </div>
      <section><h3>"Hauls"</h3><HaulList/></section>
      <Years/>
      <Landmarks/>
    </div>
  </BreakDialog>
}

view Triumphs() {
  <div>
    if game.voyage.hauls.is_finished() { <p class="triumph">"The village is finished."</p> }
    if game.voyage.atlas.is_complete() {
      <p class="triumph">
        if game.voyage.lost_to is none {
          "Every landmark is charted, and the village will tell of you for as long as it rolls. The {game.voyage.sun_course().twilight} still needs following, if you'd like to go on."
        } else {
          "Every landmark is charted."
        }
      </p>
    }
  </div>
}

view Years() {
  <section>
    <h3>"Years"</h3>
    <ol class="years">
      for year, line in game.voyage.atlas.lines key year {
        <Year year={year} line={line} title={line.title()}/>
      }
      <Year
        year={game.voyage.atlas.lines.size}
        line={game.voyage.atlas.draft}
        title={if game.voyage.lost_to is none { "Under way" } else { "Never finished" }}
      />
    </ol>
  </section>
}

view Year(year: Int, line: Line, title: Str) {
  live built = game.voyage.hauls.built_in(year)

  <li style.border-color={chart.ink(year)}>
    <b>"Year {year + 1}: {title}"</b>
    <small>{line.summary()}</small>
    if line.is_second_try { <small>"Second try"</small> }
    if not line.landmarks.is_empty() {
      <small>"Charted: {line.landmarks.map(landmark => landmark.title).join(", ")}"</small>
    }
    if not @built.is_empty() {
      <small>"Built: {@built.map(building => building.title).join(", ")}"</small>
    }
  </li>
}

table approach(setting: Material) -> Str {
  :meadow         => "In open meadow."
  :scree or :crag => "Out on the scree. Bring full stores."
  :mud            => "Ringed by mud. Cross at the warm edge."
  :lake           => "On an island. Cross at the cold edge."
}

view Landmarks() {
  <section>
    <h3>"Landmarks"</h3>
    <ul class="landmarks">
      for site in game.planet.sites key site.tile {
        is_charted = game.voyage.atlas.has_charted(site.landmark)
        <li class.charted={is_charted}>
          <b>
            "{site.landmark.title}, {lookout.latitude_label(site.place)}" if is_charted { " ✓" }
          </b>
          <small>
            if is_charted { "{note(site.landmark)}" } else { "{approach(site.landmark.setting)}" }
          </small>
        </li>
      }
    </ul>
  </section>
}
