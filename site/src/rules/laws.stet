// What a voyage has to do: in each step of time, when a haul is chosen or given up, and in a second
// try. The last part says what it must never do. voyage.stet claims these, and none of them ever
// runs. Most compare the voyage as it `was` with the voyage as it is `now`.
//
// They spell out their own numbers and don't call the voyage's methods, so that a slip there can't
// change them too.
import ./atlas { Line, Stretch }
import ./crawler { Crawler }
import ./globe { TileId }
import ./ground { Ground }
import ./hauls { Errand, Haul, Hauls }
import ./landmark { Landmark }
import ./planet { Planet, Site }
import ./sphere { Vector }
import ./sun
import ./village { Step }
import ./voyage { Event, Voyage }

spec fn ground_under(planet: Planet, now: Voyage) -> Ground {
  planet.ground(now.crawler.tile, sun.position(now.elapsed_ms))
}

spec fn degrees_aboard(now: Voyage) -> Int {
  sun.degrees_at(now.crawler.place, sun.position(now.elapsed_ms))
}

// The crawler is driven as the player wishes, under the present sun, at a road's pace just if it's
// on one, and laden just if a load is aboard.
pub spec fn is_driven(planet: Planet, was: Voyage, now: Voyage, wish: Vector, ms: Step) -> Bool {
  var crawler = was.crawler
  is_laden = any haul: Haul { is_carrying(was, haul) }
  crawler.drive(
    planet,
    sun.position(now.elapsed_ms),
    wish,
    was.is_on_road,
    is_laden,
    F64(ms) / 1000.0,
  )
  identical(now.crawler, crawler)
}

// The tile that the crawler comes onto is a road from then on, whatever it's made of, and no other
// tile changes. The crawler is on a road just if the tile was one already.
pub spec fn is_tracked(was: Voyage, now: Voyage) -> Bool {
  here = now.crawler.tile
  if here == was.crawler.tile {
    return identical(now.roads, was.roads) and now.is_on_road == was.is_on_road
  }

  now.is_on_road == was.roads.has(here)
    and every tile: TileId { now.roads.has(tile) == (tile == here or was.roads.has(tile)) }
}

// The calendar follows the crawler, and the year's line gains the move, over the ground that the
// crawler is really on.
pub spec fn is_recorded(planet: Planet, was: Voyage, now: Voyage) -> Bool {
  (from, to) = (was.crawler.place, now.crawler.place)
  stretch = Stretch { from, to, ground: ground_under(planet, now), is_road: now.is_on_road }
  line = now.atlas.lines.get(was.atlas.lines.size) else now.atlas.draft
  now.atlas.calendar == was.atlas.calendar.moved_to(atlas.longitude_of(to))
    and line.is_extension(was.atlas.draft, stretch)
}

// A grove can be picked from its own tile or the next, once every 90 seconds.
pub spec fn is_for_picking(planet: Planet, was: Voyage, now: Voyage, tile: TileId) -> Bool {
  here = planet.globe.tiles.get(now.crawler.tile) else return false
  is_near = tile == now.crawler.tile or here.neighbors.has(tile)
  is_near
    and tile < planet.terrain.size
    and planet.terrain[tile].has_grove
    and (if was.picked.get(tile) is some(at) { now.elapsed_ms - at >= 90_000 })
}

// Every ripe grove in reach is picked, and no other.
pub spec fn is_harvested(planet: Planet, was: Voyage, now: Voyage) -> Bool {
  every tile: TileId {
    if is_for_picking(planet, was, now, tile) {
      now.picked.get(tile) == now.elapsed_ms
    } else {
      now.picked.get(tile) == was.picked.get(tile)
    }
  }
}

pub spec fn finds_fruit(planet: Planet, was: Voyage, now: Voyage) -> Bool {
  any tile: TileId { is_for_picking(planet, was, now, tile) }
}

// The jars build the Granary.
pub spec fn yield_of_grove(was: Voyage) -> Int {
  if was.hauls.built.has(:jars) { 25_000 } else { 15_000 }
}

// A twentieth of the planet's radius is 10 km.
pub spec fn is_in_range(site: Site, place: Vector) -> Bool { sphere.arc(site.place, place) < 0.05 }

// Every landmark in range is charted, no other is, and none is forgotten.
pub spec fn is_surveyed(planet: Planet, was: Voyage, now: Voyage) -> Bool {
  every landmark: Landmark {
    now.atlas.has_charted(landmark)
      == (was.atlas.has_charted(landmark) or any site in planet.sites {
        site.landmark == landmark and is_in_range(site, now.crawler.place)
      })
  }
}

spec fn is_at(planet: Planet, now: Voyage, landmark: Landmark) -> Bool {
  any site in planet.sites {
    site.landmark == landmark and is_in_range(site, now.crawler.place)
  }
}

spec fn is_fetching(now: Voyage, haul: Haul) -> Bool {
  now.hauls.errand == Errand { haul, is_aboard: false }
}

spec fn is_carrying(now: Voyage, haul: Haul) -> Bool {
  now.hauls.errand == Errand { haul, is_aboard: true }
}

// The chosen load comes aboard in range of its first landmark. In range of its second it's built,
// in the year that's under way, and then no haul is chosen. Nothing else moves a load.
pub spec fn is_hauled(planet: Planet, was: Voyage, now: Voyage) -> Bool {
  every haul: Haul {
    is_loaded = is_fetching(was, haul) and is_at(planet, now, haul.from)
    is_built = is_carrying(was, haul) and is_at(planet, now, haul.to)
    is_fetching(now, haul) == (is_fetching(was, haul) and not is_loaded)
      and is_carrying(now, haul) == (is_loaded or (is_carrying(was, haul) and not is_built))
      and (if is_built {
        now.hauls.built.get(haul) == now.atlas.lines.size
      } else {
        now.hauls.built.get(haul) == was.hauls.built.get(haul)
      })
  }
}

// The village eats as time passes, and only fruit adds to its stores.
pub spec fn has_eaten(planet: Planet, was: Voyage, now: Voyage, ms: Step) -> Bool {
  if finds_fruit(planet, was, now) {
    now.village.stores >= min(was.village.stores + yield_of_grove(was), 100_000) - ms
  } else {
    now.village.stores == max(was.village.stores - ms, 0)
  }
}

// Which way health goes. The village mends if it's fed, in the twilight and on ground that bears
// it, and is harmed if it isn't. Roads and buildings don't come into it, so this would catch a rate
// in `has_exact_health` that made a harm harmless.
pub spec fn is_harmed_just_when_unsafe(planet: Planet, was: Voyage, now: Voyage) -> Bool {
  is_safe = -10 <= degrees_aboard(now) <= 40
    and ground_under(planet, now).bears()
    and (was.village.stores > 0 or finds_fruit(planet, was, now))
  if is_safe {
    now.village.health > was.village.health or now.village.health == 100_000
  } else {
    now.village.health < was.village.health or now.village.health == 0
  }
}

spec fn halved_by(hauls: Hauls, haul: Haul, harm: Int) -> Int {
  if hauls.built.has(haul) { (harm + 1) / 2 } else { harm }
}

// Just how health changes. The hull plates build against heat, the bronze against cold and the
// bones against wading, and the lenses speed recovery. The rates are in percent a second.
pub spec fn health_after(
  health: Int,
  hauls: Hauls,
  degrees: Int,
  is_borne: Bool,
  is_fed: Bool,
  ms: Step,
) -> Int {
  opaque
  heat = if degrees > 40 { 1 + (degrees - 40) / 4 } else { 0 }
  cold = if degrees < -10 { 1 + (-10 - degrees) / 4 } else { 0 }
  harm = halved_by(hauls, :plates, heat)
    + halved_by(hauls, :bronze, cold)
    + halved_by(hauls, :bones, if is_borne { 0 } else { 6 })
    + (if is_fed { 0 } else { 3 })
  recovery = if hauls.built.has(:lenses) { 4 } else { 2 }
  if harm > 0 { max(health - harm * ms, 0) } else { min(health + recovery * ms, 100_000) }
}

// Just how far health goes. The buildings that count are those from before the step.
pub spec fn has_exact_health(planet: Planet, was: Voyage, now: Voyage, ms: Step) -> Bool {
  is_borne = ground_under(planet, now).bears()
  is_fed = was.village.stores > 0 or finds_fruit(planet, was, now)
  now.village.health
    == health_after(was.village.health, was.hauls, degrees_aboard(now), is_borne, is_fed, ms)
}

// A village is lost just when its health runs out, and to something that really was harming it.
pub spec fn is_judged(planet: Planet, now: Voyage) -> Bool {
  peril = now.lost_to else return now.village.health > 0
  now.village.health == 0 and match peril {
    :heat => degrees_aboard(now) > 40
    :cold => degrees_aboard(now) < -10
    :wading => not ground_under(planet, now).bears()
    :hunger => now.village.stores == 0
  }
}

// The calendar is where the crawler is, less than a turn into the year, with no ground to make up.
spec fn is_at_new_year(now: Voyage) -> Bool {
  progress = now.atlas.lines.size * 360_000 + atlas.longitude_of(now.crawler.place)
  now.atlas.calendar.progress == progress and now.atlas.calendar.farthest == progress
}

// The year is at its first try, and a second would come back to this moment.
pub spec fn is_first_try_from_here(now: Voyage) -> Bool {
  began = now.year_start else return false
  began.elapsed_ms == now.elapsed_ms
    and identical(began.crawler, now.crawler)
    and (every haul: Haul { (began.aboard == haul) == is_carrying(now, haul) })
    and not now.atlas.draft.is_second_try
}

// The step that begins a year is remembered as it ends. No other step changes where the year began,
// and none changes which try a line was.
pub spec fn is_remembered(was: Voyage, now: Voyage) -> Bool {
  line = now.atlas.lines.get(was.atlas.lines.size) else now.atlas.draft
  if line.is_second_try != was.atlas.draft.is_second_try { return false }
  if now.atlas.lines.size == was.atlas.lines.size {
    return identical(now.year_start, was.year_start)
  }

  is_first_try_from_here(now) and is_at_new_year(now)
}

pub spec fn is_step(planet: Planet, was: Voyage, now: Voyage, wish: Vector, ms: Step) -> Bool {
  opaque
  now.seed == was.seed
    and now.elapsed_ms == was.elapsed_ms + ms
    and is_driven(planet, was, now, wish, ms)
    and is_tracked(was, now)
    and is_recorded(planet, was, now)
    and is_harvested(planet, was, now)
    and is_surveyed(planet, was, now)
    and has_eaten(planet, was, now, ms)
    and is_harmed_just_when_unsafe(planet, was, now)
    and has_exact_health(planet, was, now, ms)
    and is_judged(planet, now)
    and is_hauled(planet, was, now)
    and is_remembered(was, now)
}

// Steps take 25 ms, apart from a shorter one that ends at `end_ms`, and none follows a loss.
pub spec fn is_next(planet: Planet, was: Voyage, now: Voyage, wish: Vector, end_ms: Int) -> Bool {
  was.lost_to is none
    and was.elapsed_ms < end_ms
    and is_step(planet, was, now, wish, min(end_ms - was.elapsed_ms, 25))
}

// A voyage as it was at first, and then after each step.
pub spec data Run { moments: List<Voyage> }

// Between steps, a living village with no load may choose a haul that it hasn't built, if it has
// charted both its landmarks.
pub spec fn is_for_choosing(now: Voyage, haul: Haul) -> Bool {
  now.lost_to is none
    and (every other: Haul { not is_carrying(now, other) })
    and not now.hauls.built.has(haul)
    and now.atlas.has_charted(haul.from)
    and now.atlas.has_charted(haul.to)
}

pub spec fn changes_only_the_errand(was: Voyage, now: Voyage) -> Bool {
  identical(now, Voyage { ..was, hauls: now.hauls }) and identical(now.hauls.built, was.hauls.built)
}

// A lost village may try its year again, if it knows where that began and hasn't done so already.
pub spec fn is_for_trying_again(now: Voyage) -> Bool {
  now.lost_to is not none and now.year_start is not none and not now.atlas.draft.is_second_try
}

// The village is back where and when its year began, at rest, restored, and with no grove picked.
// The same haul is chosen, and its load is aboard just if it was both at the loss and back then.
pub spec fn is_tried_again(was: Voyage, now: Voyage) -> Bool {
  began = was.year_start else return false
  line = Line {
    route: [began.crawler.place],
    landmarks: was.atlas.draft.landmarks,
    is_second_try: true,
  }

  now.seed == was.seed
    and now.elapsed_ms == began.elapsed_ms
    and identical(now.crawler, Crawler { ..began.crawler, speed: 0.0 })
    and now.village.health == 100_000
    and now.village.stores == 100_000
    and now.lost_to is none
    and now.picked.is_empty()
    and is_at_new_year(now)
    and identical(now.atlas.draft, line)
    and identical(now.atlas.lines, was.atlas.lines)
    and identical(now.roads, was.roads)
    and now.is_on_road == was.roads.has(began.crawler.tile)
    and identical(now.year_start, was.year_start)
    and identical(now.hauls.built, was.hauls.built)
    and now.hauls.errand?.haul == was.hauls.errand?.haul
    and every haul: Haul {
      is_carrying(now, haul) == (is_carrying(was, haul) and began.aboard == haul)
    }
}

// The rest says what a player must never find, however many steps have passed.

// No road, building, charted landmark or finished line of the atlas is ever lost, and no line is
// rewritten.
pub spec fn loses_nothing(was: Voyage, now: Voyage) -> Bool {
  (every tile: TileId {
    if was.roads.has(tile) { now.roads.has(tile) }
  })
    and (every landmark: Landmark {
      if was.atlas.has_charted(landmark) { now.atlas.has_charted(landmark) }
    })
    and was.atlas.lines.size <= now.atlas.lines.size
    and (every year, line in was.atlas.lines { identical(now.atlas.lines[year], line) })
    and every haul, year in was.hauls.built { now.hauls.built.get(haul) == year }
}

// A year that has had its second try never gets another.
pub spec fn gains_no_try(was: Voyage, now: Voyage) -> Bool {
  if was.atlas.draft.is_second_try and now.atlas.lines.size == was.atlas.lines.size {
    now.atlas.draft.is_second_try
  }
}

spec fn is_on_track(planet: Planet, now: Voyage, tile: TileId) -> Bool {
  now.roads.has(tile) and planet.terrain.get(tile)?.material != :crag
}

// The crawler is never off its own track or on a crag, nor would a second try put it there, and the
// calendar is never anywhere else.
pub spec fn is_sound(planet: Planet, now: Voyage) -> Bool {
  is_on_track(planet, now, now.crawler.tile)
    and (if now.year_start is some(began) { is_on_track(planet, now, began.crawler.tile) })
    and now.atlas.calendar.longitude() == atlas.longitude_of(now.crawler.place)
}

// Each new year, landmark, load and building is announced, and nothing is that didn't happen.
pub spec fn is_announced(was: Voyage, now: Voyage, events: [Event]) -> Bool {
  events.count(event => event == :new_year) == now.atlas.lines.size - was.atlas.lines.size
    and (every haul: Haul {
      events.has(:built(haul)) == (now.hauls.built.has(haul) and not was.hauls.built.has(haul))
        and events.has(:loaded(haul)) == (is_fetching(was, haul) and not is_fetching(now, haul))
        and (if is_fetching(now, haul) { is_fetching(was, haul) })
    })
    and every landmark: Landmark {
      events.has(:charted(landmark))
        == (now.atlas.has_charted(landmark) and not was.atlas.has_charted(landmark))
    }
}
