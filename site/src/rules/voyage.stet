// One village's voyage. This is all that changes as the game is played, since the planet doesn't.
import json { Json }
import ./atlas { Atlas, Stretch }
import ./crawler { Crawler, top_speed }
import ./globe { TileId }
import ./ground { Ground }
import ./hauls { Errand, Haul, Hauls }
import ./landmark { Landmark }
import ./laws
import ./planet { Planet, Site, start }
import ./roads { Roads }
import ./sphere { Vector }
import ./sun { Course }
import ./village { Peril, Step, Village, longest_step }

// How near the crawler has to come to a landmark to chart it, or to load or unload there.
pub const landmark_range = 0.05

const ripening_ms = sun.day_ms / 2

pub type Event = harvested(TileId) | charted(Landmark) | new_year | loaded(Haul) | built(Haul)

// When and where a year began, and the load that was aboard then.
pub data YearStart is Json { elapsed_ms: Size, crawler: Crawler, aboard: Haul? }

pub data Voyage is Json {
  seed: u32,
  elapsed_ms: Size = 0,
  crawler: Crawler,
  village: Village = Village {},
  atlas: Atlas,
  roads: Roads,

  // Whether the crawler's tile was a road before the crawler came onto it.
  is_on_road: Bool = false,

  // When each grove was last picked.
  picked: Map<TileId, Size> = Map(),
  lost_to: Peril? = none,
  hauls: Hauls = Hauls(),

  // A save from before there were second tries has none, until its next new year.
  year_start: YearStart? = none,
}

pub fn Voyage.new(planet: Planet) -> Voyage {
  // A reload makes the planet again from this.
  claim result.seed == planet.seed
  claim result.hauls.errand is none and result.hauls.built.is_empty()
  claim laws.is_first_try_from_here(result)

  crawler = Crawler(planet, start, sun.position(0))
  Voyage {
    seed: planet.seed,
    crawler,
    atlas: Atlas(start),
    roads: Roads(crawler.tile, start),
    year_start: YearStart { elapsed_ms: 0, crawler, aboard: none },
  }
}

// A new village follows in the tracks of the old.
pub fn Voyage.successor(self, planet: Planet) -> Voyage {
  claim identical(result.roads, @roads) and result.is_on_road == @roads.has(result.crawler.tile)
  claim result.village == Village { health: 100_000, stores: 100_000 } and result.lost_to is none
  claim result.elapsed_ms == 0
    and result.atlas.calendar.progress == 0
    and result.atlas.lines.is_empty()
  claim result.hauls.errand is none and result.hauls.built.is_empty()
  claim every haul: Haul { not result.is_open(haul) }
  claim laws.is_first_try_from_here(result)

  fresh = Voyage(planet)
  Voyage { ..fresh, roads: @roads, is_on_road: @roads.has(fresh.crawler.tile) }
}

// Saved text may have been damaged. Reading it checks the types' rules, which leaves the floats.
pub fn read_saved(text: Str) -> Voyage? {
  voyage = try json.try_decode<Voyage>(text)
  if voyage.year_start is some(began) and not is_possible(began.crawler) { return none }
  if is_possible(voyage.crawler) { voyage } else { none }
}

fn is_possible(crawler: Crawler) -> Bool {
  are_units = [crawler.place, crawler.heading].all(vector => vector.length().is_near(1.0, 1e-6))
  are_units and 0.0 <= crawler.speed <= top_speed
}

pub fn Voyage.sun(self) -> Vector { sun.position(@elapsed_ms) }

pub fn Voyage.sun_course(self) -> Course { sun.course_at(@crawler.place, @sun()) }

pub fn Voyage.degrees(self) -> Int { sun.degrees_at(@crawler.place, @sun()) }

pub fn Voyage.ground(self, planet: Planet) -> Ground { planet.ground(@crawler.tile, @sun()) }

pub fn Voyage.peril(self, planet: Planet) -> Peril? {
  @village.peril(@degrees(), @ground(planet).bears())
}

pub fn Voyage.is_ripe(self, planet: Planet, tile: TileId) -> Bool {
  if not planet.terrain[tile].has_grove { return false }
  picked_at = @picked.get(tile) else return true
  @elapsed_ms - picked_at >= ripening_ms
}

pub fn Voyage.is_open(self, haul: Haul) -> Bool {
  @atlas.has_charted(haul.from) and @atlas.has_charted(haul.to) and not @hauls.built.has(haul)
}

pub fn Voyage.may_choose(self, haul: Haul) -> Bool {
  claim result == laws.is_for_choosing(self, haul)

  @lost_to is none and @is_open(haul) and @hauls.aboard() is none
}

pub fn Voyage.choose(edit self, haul: Haul) {
  claim if laws.is_for_choosing(old self, haul) {
    @hauls.errand == Errand { haul, is_aboard: false }
  } else {
    @hauls.errand == old @hauls.errand
  }

  claim laws.changes_only_the_errand(old self, self)

  if @may_choose(haul) { @hauls.choose(haul) }
}

// Any load goes back to its landmark.
pub fn Voyage.give_up(edit self) {
  claim if @lost_to is none { @hauls.errand is none } else { @hauls.errand == old @hauls.errand }
  claim laws.changes_only_the_errand(old self, self)

  if @lost_to is none { @hauls.give_up() }
}

pub fn Voyage.may_try_again(self) -> Bool {
  claim result == laws.is_for_trying_again(self)

  @lost_to is not none and @year_start is not none and not @atlas.draft.is_second_try
}

// Puts a lost village back at the start of its year.
pub fn Voyage.try_again(edit self) {
  claim if laws.is_for_trying_again(old self) {
    laws.is_tried_again(old self, self)
  } else {
    identical(self, old self)
  }

  claim laws.loses_nothing(old self, self)
  claim every planet: Planet {
    if laws.is_sound(planet, old self) { laws.is_sound(planet, self) }
  }

  if not @may_try_again() { return }
  began = copy (@year_start else return)
  @elapsed_ms = began.elapsed_ms
  @crawler = Crawler { ..began.crawler, speed: 0.0 }
  @village = Village {}
  @atlas.restart_year(@crawler.place)
  @is_on_road = @roads.has(@crawler.tile)
  @picked.clear()
  @lost_to = none

  // A load that hadn't been carried this far can't come back with the village.
  if @hauls.aboard() != began.aboard { @hauls.put_back() }
}

// Time passes in short steps however slow the frames are, so that the crawler can't skip a tile.
pub fn Voyage.advance(edit self, planet: Planet, wish: Vector, ms: Int) -> List<Event> {
  // It takes lawful steps, and does nothing else.
  spec end_ms = old @elapsed_ms + ms
  claim any run: laws.Run {
    identical(run.moments.first(), some(old self))
      and identical(run.moments.last(), some(self))
      and every i in 1..run.moments.size {
        laws.is_next(planet, run.moments[i - 1], run.moments[i], wish, end_ms)
      }
  }

  // All of the time passes, unless the village is lost. After that, nothing happens.
  claim if ms >= 0 and @lost_to is none { @elapsed_ms == end_ms }
  claim if old @lost_to is not none { identical(self, old self) and result.is_empty() }

  claim laws.loses_nothing(old self, self)
  claim laws.gains_no_try(old self, self)
  claim if laws.is_sound(planet, old self) { laws.is_sound(planet, self) }
  claim laws.is_announced(old self, self, result)

  // A village that has chosen no haul is never saddled with a load, nor given a building.
  claim if old @hauls.errand is none { identical(@hauls, old @hauls) }

  var events = List<Event>(), left = ms
  spec var run = laws.Run { moments: [self] }
  while left > 0 and @lost_to is none {
    invariant @elapsed_ms + left == end_ms
    invariant identical(run.moments.first(), some(old self))
      and identical(run.moments.last(), some(self))
    invariant every i in 1..run.moments.size {
      laws.is_next(planet, run.moments[i - 1], run.moments[i], wish, end_ms)
    }

    step: Step = min(left, longest_step)
    left -= step
    events.append(@take_step(planet, wish, step))
    spec run = laws.Run { moments: run.moments + [self] }
  }

  events
}

fn Voyage.take_step(edit self, planet: Planet, wish: Vector, ms: Step) -> List<Event> {
  proved require @lost_to is none
  claim laws.is_step(planet, old self, self, wish, ms)
  claim laws.loses_nothing(old self, self)
  claim laws.gains_no_try(old self, self)
  claim if laws.is_sound(planet, old self) { laws.is_sound(planet, self) }
  claim laws.is_announced(old self, self, result)

  @elapsed_ms += ms
  var events = @travel(planet, wish, ms)
  is_new_year = events.has(:new_year)
  spec moved = self
  events.append(@harvest(planet))
  events.append(@survey(planet))

  // `survey` and `harvest` speak of the voyage as it was after the move. These restate what they
  // did from the step's start, as the laws do, and so say whether the village is fed in this step.
  prove laws.is_surveyed(planet, old self, self)
  prove laws.finds_fruit(planet, old self, self) == laws.finds_fruit(planet, moved, self)
  prove (@village.stores > 0)
    == (old @village.stores > 0 or laws.finds_fruit(planet, old self, self))
  @endure(planet, ms)
  if @village.health == 0 { @lost_to = @peril(planet) }

  // Health and the stores are settled here, while the buildings are still those of the step's
  // start.
  prove laws.is_harmed_just_when_unsafe(planet, old self, self)
    and laws.has_eaten(planet, old self, self, ms)
  prove laws.has_exact_health(planet, old self, self, ms)

  // This comes after the harm and the harvest, so a building works from the next step on.
  events.append(@run_errand(planet))

  // This comes last, since a load that has just come aboard was aboard when the year began.
  if is_new_year {
    @year_start = YearStart { elapsed_ms: @elapsed_ms, crawler: @crawler, aboard: @hauls.aboard() }
  }

  events
}

fn Voyage.travel(edit self, planet: Planet, wish: Vector, ms: Step) -> List<Event> {
  claim laws.is_driven(planet, old self, self, wish, ms)
  claim laws.is_tracked(old self, self)
  claim laws.is_recorded(planet, old self, self)
  claim laws.loses_nothing(old self, self)
  claim if laws.is_sound(planet, old self) { laws.is_sound(planet, self) }
  claim laws.is_announced(old self, self, result)

  (from, from_tile, years) = (@crawler.place, @crawler.tile, @atlas.lines.size)
  is_laden = @hauls.aboard() is not none
  @crawler.drive(planet, @sun(), wish, @is_on_road, is_laden, F64(ms) / 1000.0)
  if @crawler.tile != from_tile {
    @is_on_road = @roads.has(@crawler.tile)
    @roads.lay(from_tile, @crawler.tile, @crawler.place)
  }

  @atlas.record(Stretch { from, to: @crawler.place, ground: @ground(planet), is_road: @is_on_road })
  if @atlas.lines.size > years { [:new_year] } else { [] }
}

fn Voyage.harvest(edit self, planet: Planet) -> List<Event> {
  claim laws.is_harvested(planet, old self, self)
  claim if laws.finds_fruit(planet, old self, self) {
    @village.stores >= min(old @village.stores + laws.yield_of_grove(old self), 100_000)
  } else {
    @village.stores == old @village.stores
  }

  claim every event in result { event is :harvested(_) }

  var events = List<Event>()
  spec was = self
  reach = planet.globe.tiles[@crawler.tile].neighbors + [@crawler.tile]
  for at, tile in reach {
    invariant every event in events { event is :harvested(_) }
    invariant identical(self, Voyage {
      ..was,
      picked: @picked,
      village: Village { ..was.village, stores: @village.stores },
    })

    invariant every grove: TileId {
      if reach[..at].has(grove) and laws.is_for_picking(planet, was, was, grove) {
        @picked.get(grove) == @elapsed_ms
      } else {
        @picked.get(grove) == was.picked.get(grove)
      }
    }

    invariant if any grove in reach[..at] { laws.is_for_picking(planet, was, was, grove) } {
      @village.stores >= min(was.village.stores + laws.yield_of_grove(was), 100_000)
    } else {
      @village.stores == was.village.stores
    }

    if not @is_ripe(planet, tile) { continue }
    @picked[tile] = @elapsed_ms
    @village.take_in_harvest(@hauls.buildings())
    events.push(:harvested(tile))
  }

  events
}

fn Voyage.is_at(self, site: Site) -> Bool {
  sphere.arc(site.place, @crawler.place) < landmark_range
}

fn Voyage.survey(edit self, planet: Planet) -> List<Event> {
  claim laws.is_surveyed(planet, old self, self)
  claim laws.is_announced(old self, self, result)

  var events = List<Event>()
  for site in planet.sites {
    invariant laws.is_announced(old self, self, events)

    if @is_at(site) and @atlas.chart(site.landmark) { events.push(:charted(site.landmark)) }
  }

  events
}

fn Voyage.endure(edit self, planet: Planet, ms: Step) {
  spec was = old @village
  claim @village.stores == max(was.stores - ms, 0)
  claim @village.health == laws.health_after(
    was.health,
    @hauls,
    @degrees(),
    @ground(planet).bears(),
    was.stores > 0,
    ms,
  )

  @village.endure(@degrees(), @ground(planet).bears(), @hauls.buildings(), ms)
}

fn Voyage.run_errand(edit self, planet: Planet) -> List<Event> {
  claim laws.is_hauled(planet, old self, self)
  claim identical(self, Voyage { ..old self, hauls: @hauls })
  claim laws.is_announced(old self, self, result)

  errand = copy (@hauls.errand else return [])
  if not planet.sites.any(site => site.landmark == errand.stop() and @is_at(site)) { return [] }
  @hauls.arrive(@atlas.lines.size)
  if errand.is_aboard { [:built(errand.haul)] } else { [:loaded(errand.haul)] }
}
