// The village's record of where it has been, with a line for each year.
import json { Json }
import ./calendar { Calendar, Longitude, full_turn }
import ./ground { Ground }
import ./landmark { Landmark }
import ./sphere { Vector }

// The distance between the points that a route keeps.
const route_spacing = 0.03

// What's known of one trip round the planet.
pub data Line is Json {
  route: List<Vector>,
  km: F64 = 0.0,
  road_km: F64 = 0.0,
  ice_km: F64 = 0.0,
  baked_km: F64 = 0.0,
  landmarks: List<Landmark> = [],
}

// `draft` is the line for the year that's under way.
pub type Atlas {
  pub readonly calendar: Calendar,
  pub readonly lines: List<Line>,
  pub readonly draft: Line,
}
  claim @lines.size == @calendar.years()

pub Atlas is Json

// `start` is on the first meridian, where the calendar begins.
pub fn Atlas.new(start: Vector) -> Atlas {
  Atlas { calendar: Calendar(), lines: [], draft: Line { route: [start] } }
}

// One small move of the crawler.
pub data Stretch { from: Vector, to: Vector, ground: Ground, is_road: Bool }

pub fn Atlas.record(edit self, stretch: Stretch) {
  // A finished line is never changed or lost.
  claim old @lines.size <= @lines.size <= old @lines.size + 1
  claim every i, line in old @lines { identical(@lines[i], line) }

  @draft.extend(stretch)
  @calendar = @calendar.moved_to(longitude_of(stretch.to))
  if @calendar.years() > @lines.size {
    @draft.route.push(stretch.to)
    @lines.push(replace(edit @draft, Line { route: [stretch.to] }))
  }
}

fn longitude_of(place: Vector) -> Longitude {
  (sphere.longitude_of(place) / 360.0 * F64(full_turn)).to_int_clamped(0, full_turn - 1)
}

fn Line.extend(edit self, stretch: Stretch) {
  km = sphere.arc(stretch.from, stretch.to) * sphere.radius_km
  @km += km
  if stretch.ground.bears() {
    if stretch.is_road { @road_km += km }
    if stretch.ground.material == :lake { @ice_km += km }
    if stretch.ground.material == :mud { @baked_km += km }
  }

  if @route.last() is some(last) and sphere.arc(last, stretch.to) < route_spacing { return }
  @route.push(stretch.to)
}

pub fn Atlas.has_charted(self, landmark: Landmark) -> Bool {
  @draft.landmarks.has(landmark) or @lines.any(line => line.landmarks.has(landmark))
}

pub fn Atlas.charted_count(self) -> Int { Landmark.all.count(landmark => @has_charted(landmark)) }

pub fn Atlas.is_complete(self) -> Bool { @charted_count() == Landmark.all.size }

// Returns false if it was charted already.
pub fn Atlas.chart(edit self, landmark: Landmark) -> Bool {
  if @has_charted(landmark) { return false }
  @draft.landmarks.push(landmark)
  true
}

// The villagers name a year for what stood out in it.
pub fn Line.title(self) -> Str {
  if @km < 250.0 { return "The Dizzy Year" }
  if @route.any(place => sphere.latitude_of(place).abs() > 75.0) { return "The Year of the Pole" }
  if @road_km > @km / 2.0 { return "The Year of Old Roads" }
  if @ice_km > 100.0 and @ice_km >= @baked_km { return "The Year of Thin Ice" }
  if @baked_km > 100.0 { return "The Year of Hot Clay" }
  if @landmarks.size >= 3 { "The Year of Wonders" } else { "The Steady Year" }
}

pub fn Line.summary(self) -> Text {
  var parts: List<Text> = ["{whole_km(@km)} km"]
  for (km, surface) in [(@road_km, "road"), (@ice_km, "ice"), (@baked_km, "baked mud")] {
    if km >= 0.5 { parts.push("{whole_km(km)} on {surface}") }
  }

  parts.join(" · ")
}

fn whole_km(km: F64) -> Text { km.round().to_int_clamped().with_commas() }
