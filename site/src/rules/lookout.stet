// What the village's lookout can tell the driver.
import ./calendar { full_turn }
import ./ground { baking_point, freezing_point }
import ./planet { Planet, Site }
import ./sphere { Vector }
import ./village
import ./voyage { Voyage }

// The lookout sees 9 km ahead, which is more than a tile, and checks the ground every 500 m.
const sight = 0.045
const glances = 18

const low_stores_percent = 25

// A landmark that's this many degrees behind is still worth turning back for.
const turning_back = 10.0

// Beyond this, it's a short way round the pole.
const polar_latitude = 75.0

pub table Warning | text: Str {
  heat            | "Too hot! Stop, or drive away from the sun."
  rising_heat     | "Too hot! Drive away from the sun."
  cold            | "Too cold! Drive toward the sun."
  wading          | "The ground has given way! Wade to firm ground."
  hunger          | "The village is starving! Find a fruit tree."
  water_ahead     | "Open water ahead. It's only frozen near the cold edge."
  mud_ahead       | "Soft mud ahead. It's only firm near the warm edge."
  crag_ahead      | "A crag is in the way. Go round."
  low_stores      | "Stores are low. Pass close to a fruit tree."
  dawn            | "This is the dawn side, so the sun is chasing you."
}

// The most urgent warning, if there's any.
pub fn warning(planet: Planet, voyage: Voyage) -> Warning? {
  spec is_too_hot = voyage.degrees() > 40
  claim (result == :rising_heat) == (is_too_hot and voyage.sun_course() == :rising)
  claim (result == :heat) == (is_too_hot and voyage.sun_course() == :setting)

  // It speaks of each other harm just when that's the most pressing one.
  spec is_mild = -10 <= voyage.degrees() <= 40
  spec is_borne = voyage.ground(planet).bears()
  claim (result == :cold) == (voyage.degrees() < -10)
  claim (result == :wading) == (is_mild and not is_borne)
  claim (result == :hunger) == (is_mild and is_borne and voyage.village.stores == 0)

  // It never says that the sun is chasing a village where the sun is setting.
  claim if result == :dawn { voyage.sun_course() == :rising }

  // Whatever the warning, it doesn't keep a village standing under a rising sun.
  claim if result is some(said) and voyage.sun_course() == :rising {
    not said.text.contains("Stop")
  }

  if voyage.peril(planet) is some(peril) {
    return match peril {
      :heat => if voyage.sun_course() == :rising { :rising_heat } else { :heat }
      :cold => :cold
      :wading => :wading
      :hunger => :hunger
    }
  }

  if obstacle(planet, voyage) is some(found) { return found }
  if village.percent(voyage.village.stores) <= low_stores_percent { return :low_stores }
  if is_dawn(voyage) { :dawn } else { none }
}

// Whether the village is well onto the dawn side. The margin keeps the small map from flipping to
// and fro at a pole. The sun rises within that margin too, so go by `sun_course` for what it does.
pub fn is_dawn(voyage: Voyage) -> Bool { voyage.crawler.place.cross(voyage.sun()).z > 0.1 }

// The nearest ground ahead that won't bear the crawler.
fn obstacle(planet: Planet, voyage: Voyage) -> Warning? {
  (crawler, sun) = (voyage.crawler, voyage.sun())
  for glance in 1..=glances {
    ahead = sphere.moved(crawler.place, crawler.heading, sight * F64(glance) / F64(glances))
    ground = planet.ground(planet.globe.tile_at(ahead, near: crawler.tile), sun)
    if ground.bears() { continue }
    return match ground.material {
      :lake => :water_ahead
      :mud => :mud_ahead
      :crag => :crag_ahead
      :meadow | :scree => none
    }
  }

  none
}

// Which way round a Spindle is west, as it looks from above.
pub table Circling | text: Str {
  clockwise        | "Circle the Spindle clockwise to make up lost ground."
  counterclockwise | "Circle the Spindle counterclockwise to make up lost ground."
}

// Passing a pole on one side and coming back on the other can cost a whole turn. This says how to
// win it back.
pub fn circling(voyage: Voyage) -> Circling? {
  spec north = sphere.latitude_of(voyage.crawler.place)
  spec is_behind = voyage.atlas.calendar.progress < voyage.atlas.calendar.farthest - 90_000
  claim (result == :clockwise) == (is_behind and north > 75.0)
  claim (result == :counterclockwise) == (is_behind and north < -75.0)

  if voyage.atlas.calendar.lost_ground() <= full_turn / 4 { return none }
  latitude = sphere.latitude_of(voyage.crawler.place)
  if latitude > polar_latitude { return :clockwise }
  if latitude < -polar_latitude { :counterclockwise } else { none }
}

// The first uncharted landmark to the west. A pole is on every meridian, so the poles come last,
// unless the village is near one.
pub fn next_site(planet: Planet, voyage: Voyage) -> Site? {
  here = voyage.crawler.place
  uncharted = planet.sites.filter(site => not voyage.atlas.has_charted(site.landmark))
  uncharted.min_by(site => {
    if not site.landmark.is_pole() {
      return (sphere.longitude_of(site.place) - sphere.longitude_of(here) + turning_back).floor_mod(
        360.0
      )
    }

    away = sphere.arc(here, site.place).to_degrees()
    if away < 30.0 { -1.0 } else { 360.0 + away }
  })
}

// Where the chosen haul's load is to be fetched from, or delivered to.
pub fn haul_stop(planet: Planet, voyage: Voyage) -> Site? {
  errand = try voyage.hauls.errand
  planet.sites.first_where(site => site.landmark == errand.stop())
}

pub fn km_to(site: Site, voyage: Voyage) -> Int {
  (sphere.arc(voyage.crawler.place, site.place) * sphere.radius_km).round().to_int_clamped()
}

pub fn latitude_label(place: Vector) -> Text {
  degrees = sphere.latitude_of(place).round().to_int_clamped()
  if degrees == 0 { "0°" } else if degrees > 0 { "{degrees}° N" } else { "{-degrees}° S" }
}

// The air's temperature. But a tile bears by the temperature of its center, so on a lake or on mud
// the reading keeps to that side of the mark.
pub fn thermometer(planet: Planet, voyage: Voyage) -> Int {
  spec air = voyage.degrees()
  spec under = voyage.ground(planet)
  claim match under.material {
    :lake => (result <= 0) == under.bears()
    :mud => (result >= 30) == under.bears()
    :meadow | :scree | :crag => result == air
  }

  // It leaves the band just when the air does, which is what harms the village. A tile is too small
  // for its center to be ten degrees from the air on it, but that's only tested.
  claim if (air - under.degrees).abs() <= 10 {
    (result > 40) == (air > 40) and (result < -10) == (air < -10)
  }

  // It's a temperature that's really found between the crawler and the center of its tile.
  claim min(air, under.degrees) <= result <= max(air, under.degrees)

  (degrees, ground) = (voyage.degrees(), voyage.ground(planet))
  match ground.material {
    :lake if ground.bears() => min(degrees, freezing_point)
    :lake => max(degrees, freezing_point + 1)
    :mud if ground.bears() => max(degrees, baking_point)
    :mud => min(degrees, baking_point - 1)
    :meadow | :scree | :crag => degrees
  }
}

pub fn ground_label(planet: Planet, voyage: Voyage) -> Text {
  ground = voyage.ground(planet)
  if voyage.is_on_road and ground.bears() { "{ground.label()} road" } else { "{ground.label()}" }
}
