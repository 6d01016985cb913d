// The village's record of where it has been, with a line for each year.
import json { Json }
import ./calendar { Calendar, Longitude, full_turn }
import ./ground { Ground }
import ./landmark { Landmark }
import ./sphere { Vector }

// The distance between the points that a route keeps.
const route_spacing = 0.03

// What's known of one trip round the planet.
pub data Line is Json {
  route: List<Vector>,
  km: F64 = 0.0,
  road_km: F64 = 0.0,
  ice_km: F64 = 0.0,
  baked_km: F64 = 0.0,
  landmarks: List<Landmark> = [],
  is_second_try: Bool = false,
}

// `draft` is the line for the year that's under way.
pub type Atlas {
  pub readonly calendar: Calendar,
  pub readonly lines: List<Line>,
  pub readonly draft: Line,
}
  claim @lines.size == @calendar.years()

pub Atlas is Json

// `start` is on the first meridian, where the calendar begins.
pub fn Atlas.new(start: Vector) -> Atlas {
  claim result.calendar.progress == 0 and result.lines.is_empty()
  claim every landmark: Landmark { not result.has_charted(landmark) }

  Atlas { calendar: Calendar(), lines: [], draft: Line { route: [start] } }
}

// One small move of the crawler.
pub data Stretch { from: Vector, to: Vector, ground: Ground, is_road: Bool }

pub fn Atlas.record(edit self, stretch: Stretch) {
  // A finished line is never changed or lost.
  claim old @lines.size <= @lines.size <= old @lines.size + 1
  claim every i, line in old @lines { identical(@lines[i], line) }

  // The calendar follows the crawler to where the stretch ends.
  claim @calendar == (old @calendar).moved_to(longitude_of(stretch.to))
  claim @calendar.longitude() == longitude_of(stretch.to)

  // The stretch goes on the line of the year in which it began, and a new year's line is blank.
  claim if @lines.size == old @lines.size {
    @draft.is_extension(old @draft, stretch)
  } else {
    @lines[old @lines.size].is_extension(old @draft, stretch)
      and identical(@draft, Line { route: [stretch.to] })
  }

  claim (@lines.get(old @lines.size) else @draft).landmarks == old @draft.landmarks
  claim (@lines.get(old @lines.size) else @draft).is_second_try == old @draft.is_second_try
  claim every landmark: Landmark { @has_charted(landmark) == old @has_charted(landmark) }

  @draft.extend(stretch)
  @calendar = @calendar.moved_to(longitude_of(stretch.to))
  if @calendar.years() > @lines.size {
    @draft.route.push(stretch.to)
    @lines.push(replace(edit @draft, Line { route: [stretch.to] }))
  }
}

// Begins the year's second try, from the place where its first began.
pub fn Atlas.restart_year(edit self, place: Vector) {
  @calendar = @calendar.restarted_at(longitude_of(place))
  @draft = Line { route: [place], landmarks: @draft.landmarks, is_second_try: true }
}

pub fn longitude_of(place: Vector) -> Longitude {
  (sphere.longitude_of(place) / 360.0 * F64(full_turn)).to_int_clamped(0, full_turn - 1)
}

// Whether this line is `shorter` with one more stretch. A lake counts as ice only while it's
// frozen, mud only while it's baked, and a road only on ground that bears the crawler.
pub spec fn Line.is_extension(self, shorter: Line, stretch: Stretch) -> Bool {
  km = sphere.arc(stretch.from, stretch.to) * sphere.radius_km
  is_road = stretch.is_road and stretch.ground.bears()
  is_ice = stretch.ground.material == :lake and stretch.ground.degrees <= 0
  is_baked = stretch.ground.material == :mud and stretch.ground.degrees >= 30
  identical(@km, shorter.km + km)
    and identical(@road_km, if is_road { shorter.road_km + km } else { shorter.road_km })
    and identical(@ice_km, if is_ice { shorter.ice_km + km } else { shorter.ice_km })
    and identical(@baked_km, if is_baked { shorter.baked_km + km } else { shorter.baked_km })
}

fn Line.extend(edit self, stretch: Stretch) {
  km = sphere.arc(stretch.from, stretch.to) * sphere.radius_km
  @km += km
  if stretch.ground.bears() {
    if stretch.is_road { @road_km += km }
    if stretch.ground.material == :lake { @ice_km += km }
    if stretch.ground.material == :mud { @baked_km += km }
  }

  if @route.last() is some(last) and sphere.arc(last, stretch.to) < route_spacing { return }
  @route.push(stretch.to)
}

pub fn Atlas.has_charted(self, landmark: Landmark) -> Bool {
  @draft.landmarks.has(landmark) or @lines.any(line => line.landmarks.has(landmark))
}

pub fn Atlas.charted_count(self) -> Int { Landmark.all.count(landmark => @has_charted(landmark)) }

pub fn Atlas.is_complete(self) -> Bool {
  claim result == every landmark: Landmark { @has_charted(landmark) }

  @charted_count() == Landmark.all.size
}

// Returns false if it was charted already.
pub fn Atlas.chart(edit self, landmark: Landmark) -> Bool {
  claim result == not old @has_charted(landmark)
  claim every other: Landmark {
    @has_charted(other) == (other == landmark or old @has_charted(other))
  }

  claim @calendar == old @calendar and identical(@lines, old @lines)
  claim identical(@draft, Line { ..old @draft, landmarks: @draft.landmarks })

  if @has_charted(landmark) { return false }
  @draft.landmarks.push(landmark)
  true
}

// The villagers name a year for what stood out in it.
pub fn Line.title(self) -> Str {
  if @km < 250.0 { return "The Dizzy Year" }
  if @route.any(place => sphere.latitude_of(place).abs() > 75.0) { return "The Year of the Pole" }
  if @road_km > @km / 2.0 { return "The Year of Old Roads" }
  if @ice_km > 100.0 and @ice_km >= @baked_km { return "The Year of Thin Ice" }
  if @baked_km > 100.0 { return "The Year of Hot Clay" }
  if @landmarks.size >= 3 { "The Year of Wonders" } else { "The Steady Year" }
}

pub fn Line.summary(self) -> Text {
  var parts: List<Text> = ["{whole_km(@km)} km"]
  for (km, surface) in [(@road_km, "road"), (@ice_km, "ice"), (@baked_km, "baked mud")] {
    if km >= 0.5 { parts.push("{whole_km(km)} on {surface}") }
  }

  parts.join(" · ")
}

fn whole_km(km: F64) -> Text { km.round().to_int_clamped().with_commas() }
