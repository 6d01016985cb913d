// What the ground is made of, when it bears the crawler, and how fast it can be crossed.

// Temperatures are whole degrees Celsius. The twilight band lies between these two.
pub const coldest_safe = -10
pub const hottest_safe = 40

pub const freezing_point = 0
pub const baking_point = 30

pub type Material = meadow | scree | mud | lake | crag

// A piece of ground at one moment.
pub data Ground { material: Material, degrees: Int }

pub fn is_twilight(degrees: Int) -> Bool { coldest_safe <= degrees <= hottest_safe }

pub fn Ground.bears(self) -> Bool {
  match @material {
    :meadow | :scree => true
    :mud => @degrees >= baking_point
    :lake => @degrees <= freezing_point
    :crag => false
  }
}

pub proof fn bearing_follows_material_and_temperature(degrees: Int) {
  claim Ground { material: :lake, degrees }.bears() == (degrees <= 0)
  claim Ground { material: :mud, degrees }.bears() == (degrees >= 30)
  claim Ground { material: :meadow, degrees }.bears()
  claim Ground { material: :scree, degrees }.bears()
  claim not Ground { material: :crag, degrees }.bears()
}

// Each shortcut can be taken unharmed, but only within ten degrees of an edge of the band.
pub proof fn shortcuts_lie_at_the_edges(material: Material, degrees: Int) {
  require material is :lake | :mud
  claim any safe in -10..=40 {
    is_twilight(safe) and Ground { material, degrees: safe }.bears()
  }

  claim if Ground { material, degrees }.bears() {
    degrees <= coldest_safe + 10 or degrees >= hottest_safe - 10
  }
}

// Ice and baked mud are worth the risk, since they're faster than the open ground round them.
pub proof fn shortcuts_are_fast(shortcut: Ground, around: Ground, latitude: Latitude) {
  require shortcut.material is :lake | :mud, shortcut.bears(), around.material is :meadow | :scree
  claim pace(shortcut, latitude, false) > pace(around, latitude, false)
}

// A crawler whose ground has given way may wade on through more of the same. Otherwise it could
// never reach the shore.
pub fn may_cross(from: Ground, to: Ground) -> Bool {
  claim if to.bears() { result }
  claim if not to.bears() {
    result == (not from.bears() and to.material == from.material)
  }

  claim if from.bears() and result { to.bears() }
  claim if result and to.material == :crag { from.material == :crag }

  to.bears() or (not from.bears() and to.material == from.material)
}

pub fn Ground.label(self) -> Str {
  match @material {
    :meadow => "Meadow"
    :scree => "Scree"
    :mud => if @bears() { "Baked mud" } else { "Soft mud" }
    :lake => if @bears() { "Ice" } else { "Open water" }
    :crag => "Crag"
  }
}

// Whole degrees from the equator, whether north or south.
pub type Latitude = Int where 0 <= it <= 90

pub const road_pace = 145
const wading_pace = 35
pub const laden_percent = 70

table open_pace(material: Material) -> Int {
  :meadow       => 100
  :scree        => 80
  :mud or :lake => 125
  :crag         => 80
}

// The crawler's top speed, as a percentage of its speed on a meadow at the equator.
pub fn pace(ground: Ground, latitude: Latitude, is_road: Bool) -> Int {
  claim result > 0

  if not ground.bears() { return wading_pace }
  if is_road { return road_pace }
  roughness = max(latitude - 20, 0) / 2
  open_pace(ground.material) - roughness
}

// How much of that top speed is left to the crawler, as a percentage.
pub fn share_of_pace(ground: Ground, is_road: Bool, is_laden: Bool) -> Int {
  claim if not is_laden or (is_road and ground.bears()) { result == 100 } else { result == 70 }

  if is_laden and not (is_road and ground.bears()) { laden_percent } else { 100 }
}

pub proof fn poles_are_rough(ground: Ground, lower: Latitude, higher: Latitude) {
  require ground.bears() and lower <= higher
  claim pace(ground, higher, false) <= pace(ground, lower, false)
  claim pace(ground, 90, false) < pace(ground, 45, false) < pace(ground, 0, false)
}

// These compare any two kinds of ground, at any two latitudes.
pub proof fn roads_are_fastest_and_wading_is_slowest(
  firm: Ground,
  other: Ground,
  here: Latitude,
  there: Latitude,
) {
  require firm.bears()
  claim pace(firm, here, true) > pace(other, there, false)
  claim if not other.bears() {
    pace(other, there, true) == pace(other, there, false) < pace(firm, here, false)
  }
}
