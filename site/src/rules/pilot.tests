// A pilot that plays by trying moves and keeping the best, which shows that the game can be won.
import math { tau }
import ./hauls { Haul }
import ./lookout
import ./planet { Planet, home_seed }
import ./sphere
import ./voyage { Voyage }

const move_ms = 2000
const voyages_kept = 24

// Each move is one that the arrow keys could make.
fn moves_from(planet: Planet, voyage: Voyage) -> List<Voyage> {
  List.filled_by(9, choice => {
    var next = voyage
    place = voyage.crawler.place
    direction = sphere.turned(place, sphere.tangent(place, voyage.sun()), F64(choice) * tau / 8.0)
    _ = next.advance(planet, direction * (if choice < 8 { 1.0 } else { 0.0 }), move_ms)
    next
  })
}

fn promise(planet: Planet, voyage: Voyage) -> F64 {
  latitude = sphere.latitude_of(voyage.crawler.place)
  landmark = voyage.hauls.errand?.stop() else lookout.next_site(planet, voyage)?.landmark
  goal = landmark?.latitude else latitude
  stops = voyage.atlas.charted_count()
    + 2 * voyage.hauls.built.size
    + (if voyage.hauls.aboard() is none { 0 } else { 1 })
  fortunes = F64(3 * voyage.village.health + voyage.village.stores / 2) / 1000.0
  strain = F64((voyage.degrees() - 15).abs()) / 10.0
  F64(300 * stops) + fortunes - strain - (goal - latitude).abs()
}

// Keeps no two that are close together, so that they don't all run into the same dead end.
fn best_of(planet: Planet, take voyages: List<Voyage>) -> List<Voyage> {
  voyages.sort_by(voyage => -promise(planet, voyage))
  var kept = List<Voyage>()
  for voyage in take voyages {
    is_apart = kept.all(other => (other.crawler.place - voyage.crawler.place).length() > 0.08)
    if is_apart and voyage.lost_to is none and kept.size < voyages_kept { kept.push(voyage) }
  }

  kept
}

fn play(planet: Planet) -> Voyage? {
  var voyages: List<Voyage> = [Voyage(planet)]
  loop {
    best = try voyages.first()
    if best.atlas.is_complete() or best.elapsed_ms > 900_000 { return best }
    voyages = best_of(planet, voyages.flat_map(voyage => moves_from(planet, voyage)))
  }
}

test "every landmark can be charted within a quarter of an hour" {
  set_time_limit(5m)
  voyage = play(Planet(each(home_seed, 2, 3))) else panic("every village was lost")
  expect voyage.atlas.is_complete()
}

// Chooses the haul whose load is the first to the west.
fn choose_next(planet: Planet, edit voyage: Voyage) {
  if voyage.hauls.errand is not none { return }
  here = sphere.longitude_of(voyage.crawler.place)
  first = Haul.all.filter(haul => voyage.may_choose(haul)).min_by(haul => {
    (sphere.longitude_of(planet.sites[Int(haul.from)].place) - here + 3.0).floor_mod(360.0)
  })

  if first is some(haul) { voyage.choose(haul) }
}

fn play_hauls(planet: Planet, take charted: Voyage) -> Voyage? {
  var voyages: List<Voyage> = [charted]
  loop {
    for edit voyage in voyages { choose_next(planet, edit voyage) }

    best = try voyages.first()
    if best.hauls.is_finished() or best.elapsed_ms > 1_800_000 { return best }
    voyages = best_of(planet, voyages.flat_map(voyage => moves_from(planet, voyage)))
  }
}

test "on the first planet, one village can complete the atlas and all five hauls in half an hour" {
  set_time_limit(10m)
  planet = Planet(home_seed)
  charted = play(planet) else panic("every village was lost while charting")
  voyage = play_hauls(planet, charted) else panic("every village was lost while hauling")
  expect voyage.atlas.is_complete() and voyage.hauls.is_finished()
}
