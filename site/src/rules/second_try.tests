// A lost village's second try at its year.
import json
import ./atlas { Line }
import ./crawler { Crawler }
import ./fixtures { carrying, choosing, having_built, paved }
import ./planet { Planet, start }
import ./sphere { Vector }
import ./village { Village }
import ./voyage { Voyage, read_saved }

// Drives west along a parallel, unharmed, until the village has come this many degrees in all.
fn Voyage.drive_to(edit self, planet: Planet, west: Int) {
  while @atlas.calendar.progress < west * 1000 {
    @village = Village {}
    _ = @advance(
      planet,
      sphere.tangent(@crawler.place, @crawler.place.cross(sphere.north_pole)),
      25,
    )
  }
}

fn Voyage.perish(edit self, planet: Planet) {
  @village = Village { health: 1, stores: 0 }
  _ = @advance(planet, Vector.zero(), 25)
  expect @lost_to is not none
}

test "a second try at the first year is a new voyage, apart from its roads and its line's mark" {
  var planet = paved(_ => :meadow), voyage = Voyage(planet)
  planet.terrain[voyage.crawler.tile].has_grove = true
  voyage.drive_to(planet, 60)
  voyage.perish(planet)
  expected = voyage.successor(planet)
  expect not voyage.picked.is_empty() and voyage.atlas.draft.km > 90.0
  voyage.try_again()
  expect voyage.atlas.draft == Line { route: [start], is_second_try: true }
  expect voyage.atlas.calendar == expected.atlas.calendar and voyage.atlas.lines.is_empty()
  expect Voyage { ..voyage, atlas: expected.atlas } == expected
}

test "a second try goes back to the step that began the year, and keeps all that the year gained" {
  planet = paved(_ => :meadow)
  var voyage = Voyage(planet)
  voyage.drive_to(planet, 720)
  began = copy voyage
  voyage.drive_to(planet, 900)
  voyage = choosing(having_built(voyage, [:plates]), :bronze)
  voyage.perish(planet)
  lost = copy voyage
  voyage.try_again()
  expect voyage.elapsed_ms == began.elapsed_ms and voyage.atlas.calendar == began.atlas.calendar
  expect began.crawler.speed > 0.06 and voyage.crawler == Crawler { ..began.crawler, speed: 0.0 }
  expect voyage.village == Village { health: 100_000, stores: 100_000 } and voyage.lost_to is none
  expect voyage.roads == lost.roads and voyage.hauls == lost.hauls
  expect voyage.atlas.lines == lost.atlas.lines and lost.atlas.draft.landmarks.size >= 3
  expect voyage.atlas.draft
    == Line { ..began.atlas.draft, landmarks: lost.atlas.draft.landmarks, is_second_try: true }
}

test "a year has one second try, and only after a loss, and the next year has its own" {
  planet = paved(_ => :meadow)
  var voyage = Voyage(planet)
  for year in 1..=2 {
    voyage.drive_to(planet, year * 360 - 300)
    living = copy voyage
    voyage.try_again()
    expect not voyage.may_try_again() and voyage == living

    voyage.perish(planet)
    expect voyage.may_try_again()
    voyage.try_again()
    voyage.drive_to(planet, year * 360 - 1)

    var twice_lost = copy voyage
    twice_lost.perish(planet)
    text = json.encode(twice_lost)
    twice_lost = read_saved(text) else panic("the save was refused")
    twice_lost.try_again()
    expect not twice_lost.may_try_again() and json.encode(twice_lost) == text

    var successor = twice_lost.successor(planet)
    successor.perish(planet)
    expect successor.may_try_again()
  }

  voyage.drive_to(planet, 720)
  expect voyage.atlas.lines.map(line => line.is_second_try) == [true, true]
}

test "a village that's lost in the step that ends a year tries the new year again" {
  planet = paved(_ => :meadow)
  var voyage = Voyage(planet)
  voyage.drive_to(planet, 359)
  while voyage.atlas.lines.is_empty() {
    voyage = Voyage { ..voyage, lost_to: none }
    voyage.village = Village { health: 1, stores: 0 }
    _ = voyage.advance(planet, copy voyage.crawler.heading, 25)
  }

  lost = copy voyage
  voyage.try_again()
  expect voyage.elapsed_ms == lost.elapsed_ms and voyage.crawler.place == lost.crawler.place
  expect voyage.lost_to is none and voyage.atlas.lines == lost.atlas.lines
}

test "a load stays aboard for a second try only if it was aboard when the year began" {
  planet = paved(_ => :meadow)
  var laden = Voyage(planet)
  laden.drive_to(planet, 359)
  laden = carrying(laden, :bones)
  laden.drive_to(planet, 362)
  var unladen = copy laden
  unladen.give_up()

  errands = [
    laden,
    unladen,
    choosing(unladen, :bones),
    carrying(unladen, :jars),
    carrying(Voyage(planet), :bones),
  ].map(was => {
    var voyage = copy was
    voyage.perish(planet)
    voyage.try_again()
    voyage.hauls.errand.map(errand => errand.text())
  })

  expect errands == [
    some("Deliver the bones to First Landfall"),
    none,
    some("Fetch the bones at Giant's Ribs"),
    some("Fetch the jars at Old Kiln"),
    some("Fetch the bones at Giant's Ribs"),
  ]
}

// The game wrote this before it had second tries.
const old_save = `{"seed":1,"elapsed_ms":750,"crawler":{"place":{"x":0.9394570368613451,`
  + `"y":-0.022390701196338524,"z":0.3419343977894561},"tile":8759,"heading":{`
  + `"x":-0.02104037668842151,"y":-0.9997492968239269,"z":-0.0076580708323339425},`
  + `"speed":0.04763333376556159},"village":{"health":100000,"stores":99250},"atlas":{`
  + `"calendar":{"progress":1365,"farthest":1365},"lines":[],"draft":{"route":[{`
  + `"x":0.9396926207859084,"y":-0.0,"z":0.3420201433256687}],"km":4.478514504793424,`
  + `"road_km":0,"ice_km":0,"baked_km":0,"landmarks":["landfall","kiln"]}},"roads":{"ruts":[`
  + `[8932,{"place":{"x":0.9396926207859084,"y":-0.0,"z":0.3420201433256687},"links":[]}],`
  + `[8759,{"place":{"x":0.9396309609237772,"y":-0.011455557772112096,"z":0.3419977009712041},`
  + `"links":[8932]}]]},"is_on_road":false,"picked":[],"hauls":{"errand":{"haul":"plates",`
  + `"is_aboard":false},"built":[]}}`

test "a save from before there were second tries loads, and has one from its next new year on" {
  planet = paved(_ => :meadow)
  var voyage = read_saved(old_save) else panic("the save was refused")
  expect voyage.elapsed_ms == 750 and voyage.hauls.errand?.haul == :plates
  west = each(359, 361)
  voyage.drive_to(planet, west)
  voyage.perish(planet)
  expect voyage.may_try_again() == (west > 360) and not voyage.atlas.draft.is_second_try
}
