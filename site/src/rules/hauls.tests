import random
import ./crawler { Crawler }
import ./fixtures { carrying, choosing, having_built, paved }
import ./planet { Planet, home_seed, start }
import ./sphere { Vector }
import ./village { Village }
import ./voyage { Event, Voyage, read_saved }

// Sets the crawler down this far from a landmark, and lets one step pass.
fn Voyage.visit(edit self, planet: Planet, landmark: Landmark, km: F64 = 0.0) -> List<Event> {
  site = planet.sites[Int(landmark)]
  place = sphere.moved(site.place, sphere.tangent(site.place, start), km / 200.0)
  @crawler = Crawler(planet, place, site.place)
  @village = Village {}
  @advance(planet, Vector.zero(), 25).filter(event => event is :loaded(_) | :built(_))
}

test "a load comes aboard within 10 km of one landmark, and is built within 10 km of the other" {
  planet = paved(_ => :meadow)
  for haul in Haul.all {
    var voyage = choosing(Voyage(planet), haul)
    expect [10.1, 9.9, 0.0].map(km => voyage.visit(planet, haul.from, km))
      == [[], [:loaded(haul)], []]
    expect voyage.hauls.aboard() == haul and voyage.hauls.built.is_empty()
    expect [10.1, 9.9, 0.0].map(km => voyage.visit(planet, haul.to, km)) == [[], [:built(haul)], []]
    expect voyage.hauls.errand is none and voyage.hauls.built.keys() == [haul]
  }
}

test "no other landmark does anything to a load, whether it's chosen or aboard" {
  planet = paved(_ => :meadow)
  for haul in Haul.all {
    for (was, stop) in [
      (choosing(Voyage(planet), haul), haul.from),
      (carrying(Voyage(planet), haul), haul.to),
    ] {
      var voyage = copy was
      for other in Landmark.all.filter(landmark => landmark != stop) {
        expect voyage.visit(planet, other).is_empty() and voyage.hauls == was.hauls
      }
    }
  }
}

test "nothing comes aboard until time passes" {
  planet = Planet(home_seed)
  var voyage = Voyage(planet)
  _ = voyage.visit(planet, :landfall)
  voyage = choosing(voyage, :plates)
  expect voyage.advance(planet, Vector.zero(), 0).is_empty() and voyage.hauls.aboard() is none
  expect voyage.advance(planet, Vector.zero(), 1) == [:loaded(:plates)]
}

test "a lost village can neither choose a haul nor give one up" {
  lost = Voyage { ..choosing(choosing(Voyage(Planet(home_seed)), :jars), :plates), lost_to: :cold }
  var voyage = copy lost
  voyage.choose(:jars)
  voyage.give_up()
  expect voyage == lost
}

// Drives toward the sun, as the Up key does, and returns the whole distance that has been driven.
fn Voyage.hold_up(edit self, planet: Planet, seconds: Int) -> F64 {
  for _ in 0..seconds * 40 {
    _ = @advance(planet, sphere.tangent(@crawler.place, @sun()), 25)
  }

  @atlas.draft.km.round()
}

test "a load slows the crawler on the meadow, but not on an earlier village's road" {
  planet = Planet(home_seed)
  var earlier = Voyage(planet)
  _ = earlier.hold_up(planet, 5)
  km = [Voyage(planet), earlier.successor(planet)].map(fresh => {
    var voyages = [fresh, choosing(fresh, :plates), carrying(fresh, :plates)], driven = List<F64>()
    for edit voyage in voyages { driven.push(voyage.hold_up(planet, 3)) }

    driven
  })

  expect km == [[32.0, 32.0, 22.0], [46.0, 46.0, 46.0]]
}

test "a building works from the step after the one that builds it" {
  planet = paved(_ => :meadow)
  var voyage = carrying(Voyage { ..Voyage(planet), village: Village { health: 50_000 } }, :lenses)
  voyage.crawler = Crawler(planet, sphere.north_pole, start)
  expect voyage.advance(planet, Vector.zero(), 25) == [:built(:lenses)]
  expect voyage.village.health == 50_000 + 2 * 25
  _ = voyage.advance(planet, Vector.zero(), 25)
  expect voyage.village.health == 50_000 + 2 * 25 + 4 * 25
}

// The slow model below keeps a place for each load. Its table is copied from README.md and not from
// hauls.stet, so that a slip there can't change both.
table ends_of(haul: Haul) -> (Landmark, Landmark) {
  :plates => (:landfall, :kiln)
  :bronze => (:bell, :stones)
  :jars   => (:kiln, :lighthouse)
  :bones  => (:ribs, :landfall)
  :lenses => (:observatory, :north_spindle)
}

type Place = landmark | aboard | built

data Model {
  charted: Set<Landmark> = Set(),
  chosen: Haul? = none,
  places: Map<Haul, Place> = Map.of(Haul.all, haul => (haul, Place.landmark)),
  order: List<Haul> = [],
  places_at_new_year: Map<Haul, Place> = Map(),
  tries: Int = 1,
}

fn Model.choose(edit self, haul: Haul) {
  (from, to) = ends_of(haul)
  is_open = @charted.has(from) and @charted.has(to) and @places[haul] != :built
  if is_open and not @places.values().has(:aboard) { @chosen = haul }
}

fn Model.give_up(edit self) {
  if @chosen.take() is some(haul) { @places[haul] = :landmark }
}

fn Model.visit(edit self, landmark: Landmark) {
  @charted.add(landmark)
  haul = @chosen else return
  (from, to) = ends_of(haul)
  if @places[haul] == :landmark and landmark == from {
    @places[haul] = :aboard
  } else if @places[haul] == :aboard and landmark == to {
    @places[haul] = :built
    @order.push(haul)
    @chosen = none
  }
}

fn Model.begin_year(edit self) {
  @places_at_new_year = @places
  @tries = 1
}

fn Model.try_again(edit self) {
  @tries += 1
  for haul, edit place in @places {
    if place == :aboard and @places_at_new_year.get(haul) != :aboard { place = :landmark }
  }
}

test "whatever the player does, each load is where a plain model has it, even after a reload" {
  set_time_limit(2m)
  planet = paved(_ => :meadow)
  var rng = random.new(1), finished = 0, loads_returned = 0
  var laden_tries = List<Bool>()
  for _ in 0..20 {
    var voyage = Voyage(planet), model = Model {}
    for _ in 0..400 {
      match rng.below(22) {
        0 => {
          if voyage.hauls.aboard() is not none { loads_returned += 1 }
          voyage.give_up()
          model.give_up()
        }
        1 => voyage = read_saved(json.encode(voyage)) else panic("the save was refused")
        2..=6 => {
          haul = Haul.all[rng.below(5)]
          voyage.choose(haul)
          model.choose(haul)
        }
        7 | 8 => {
          var lost = Voyage { ..voyage, lost_to: :cold }
          lost.try_again()
          expect (lost.lost_to is none) == (model.tries == 1)
          if lost.lost_to is not none { continue }
          if voyage.hauls.aboard() is not none { laden_tries.push(lost.hauls.aboard() is not none) }
          voyage = lost
          model.try_again()
        }
        else => {
          (landmark, years) = (Landmark.all[rng.below(9)], voyage.atlas.lines.size)
          _ = voyage.visit(planet, landmark)
          model.visit(landmark)
          if voyage.atlas.lines.size > years { model.begin_year() }
        }
      }

      expect voyage.hauls.errand?.haul == model.chosen and voyage.hauls.built.keys() == model.order
      expect Haul.all.all(
        haul => (voyage.hauls.aboard() == haul) == (model.places[haul] == :aboard)
      )
      expect voyage.hauls.is_finished() == (model.order.size == 5)
      expect Landmark.all.all(
        landmark => voyage.atlas.has_charted(landmark) == model.charted.has(landmark)
      )
    }

    if voyage.hauls.is_finished() { finished += 1 }
  }

  // The runs did get to the end, and did give up loads on the way. Second tries both kept and lost
  // them.
  expect finished > 3 and loads_returned > 10
  expect laden_tries.has(true) and laden_tries.has(false)
}

test "a save that has a load both aboard and built isn't read" {
  text = json.encode(carrying(having_built(Voyage(Planet(home_seed)), [:plates]), :jars))
  expect read_saved(text) is not none
  expect read_saved(text.replace(`"haul":"jars"`, `"haul":"plates"`)) is none
}

// The game wrote this before it had hauls.
const old_save = `{"seed":1,"elapsed_ms":750,"crawler":{"place":{"x":0.9394570368613451,`
  + `"y":-0.022390701196338524,"z":0.3419343977894561},"tile":8759,"heading":{`
  + `"x":-0.02104037668842151,"y":-0.9997492968239269,"z":-0.0076580708323339425},`
  + `"speed":0.04763333376556159},"village":{"health":100000,"stores":99250},"atlas":{`
  + `"calendar":{"progress":1365,"farthest":1365},"lines":[],"draft":{"route":[{`
  + `"x":0.9396926207859084,"y":-0.0,"z":0.3420201433256687}],"km":4.478514504793424,`
  + `"road_km":0,"ice_km":0,"baked_km":0,"landmarks":["landfall","kiln"]}},"roads":{"ruts":[`
  + `[8932,{"place":{"x":0.9396926207859084,"y":-0.0,"z":0.3420201433256687},"links":[]}],`
  + `[8759,{"place":{"x":0.9396309609237772,"y":-0.011455557772112096,"z":0.3419977009712041},`
  + `"links":[8932]}]]},"is_on_road":false,"picked":[]}`

test "a save from before there were hauls loads with nothing built, and its charting opens them" {
  voyage = read_saved(old_save) else panic("the save was refused")
  expect voyage.elapsed_ms == 750 and voyage.roads.ruts.size == 2 and voyage.hauls == Hauls()
  expect Haul.all.filter(haul => voyage.may_choose(haul)) == [:plates]
}
