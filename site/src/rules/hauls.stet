// The loads that a village can haul from one landmark to another, and what it builds with them.
import json { Json }
import ./landmark { Landmark }

pub table Building | title: Str | effect: Str {
  sunshade         | "Sunshade" | "Halves heat's harm"
  stove            | "Stove"    | "Halves cold's harm"
  granary          | "Granary"  | "Each grove gives 25%"
  pontoons         | "Pontoons" | "Halves wading's harm"
  sunroom          | "Sunroom"  | "Health recovers 4% a second"
}

pub table Haul | load: Str     | from: Landmark | to: Landmark   | builds: Building {
  plates       | "hull plates" | :landfall      | :kiln          | :sunshade
  bronze       | "bronze"      | :bell          | :stones        | :stove
  jars         | "jars"        | :kiln          | :lighthouse    | :granary
  bones        | "bones"       | :ribs          | :landfall      | :pontoons
  lenses       | "lenses"      | :observatory   | :north_spindle | :sunroom
}

pub Haul is Json

// The haul that has been chosen, and how far it has got.
pub data Errand is Json { haul: Haul, is_aboard: Bool }

// Where the crawler has to go next.
pub fn Errand.stop(self) -> Landmark {
  if @is_aboard { @haul.to } else { @haul.from }
}

pub fn Errand.text(self) -> Text {
  if @is_aboard {
    "Deliver the {@haul.load} to {@stop().title}"
  } else {
    "Fetch the {@haul.load} at {@stop().title}"
  }
}

// A load that's neither aboard nor built is at its landmark. `built` has the year of each building,
// where the first year is 0, in the order that they were built.
pub type Hauls { pub readonly errand: Errand? = none, pub readonly built: Map<Haul, Size> = Map() }
  // No load is in two places, and none is fetched once it's built.
  claim if @errand is some(errand) { not @built.has(errand.haul) }

pub Hauls is Json

pub fn Hauls.new() -> Hauls {
  claim result.errand is none and result.built.is_empty()

  Hauls {}
}

pub fn Hauls.aboard(self) -> Haul? {
  if @errand is some(errand) and errand.is_aboard { errand.haul } else { none }
}

pub fn Hauls.buildings(self) -> List<Building> {
  claim every haul: Haul { result.has(haul.builds) == @built.has(haul) }

  @built.keys().map(haul => haul.builds)
}

pub fn Hauls.built_in(self, year: Int) -> List<Building> {
  @built.keys().filter(haul => @built[haul] == year).map(haul => haul.builds)
}

pub fn Hauls.is_finished(self) -> Bool {
  claim result == every haul: Haul { @built.has(haul) }

  Haul.all.all(haul => @built.has(haul))
}

pub fn Hauls.choose(edit self, haul: Haul) {
  require not @built.has(haul) and @aboard() is none

  @errand = Errand { haul, is_aboard: false }
}

pub fn Hauls.give_up(edit self) { @errand = none }

// Any load goes back to its landmark, and its haul is still chosen.
pub fn Hauls.put_back(edit self) {
  if edit @errand is some(errand) { errand.is_aboard = false }
}

// The crawler has reached the errand's stop, so the load comes aboard or is built.
pub fn Hauls.arrive(edit self, year: Size) {
  Errand { haul, is_aboard } = @errand else return
  if is_aboard {
    @errand = none
    @built[haul] = year
  } else {
    @errand = Errand { haul, is_aboard: true }
  }
}
