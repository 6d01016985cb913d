// Counts the years, which are whole trips westward around the planet's axis.
import json { Json }

// Angles are whole thousandths of a degree, so that no rounding builds up over a long voyage.
pub const full_turn = 360_000
const half_turn = full_turn / 2

// How far west a place is of the meridian where every voyage begins.
pub type Longitude = Int where 0 <= it < full_turn

// `progress` is the angle traveled west less the angle traveled east, and `farthest` is the most
// that it has ever been.
pub type Calendar { pub readonly progress: Int = 0, pub readonly farthest: Int = 0 }
  claim @farthest >= @progress and @farthest >= 0

pub Calendar is Json

pub fn Calendar.new() -> Calendar {
  claim result.progress == 0 and result.years() == 0

  Calendar {}
}

pub fn Calendar.years(self) -> Int { @farthest / full_turn }

pub fn Calendar.longitude(self) -> Longitude { @progress.floor_mod(full_turn) }

// How far east the village is of the farthest west that it has been.
pub fn Calendar.lost_ground(self) -> Int { @farthest - @progress }

// How much of this year's trip is behind the village. It shrinks as the village doubles back, and
// is negative if there's ground to make up, as after going the wrong way round a pole.
pub fn Calendar.percent(self) -> Int {
  claim result < 100
  claim if @progress >= @years() * full_turn { result >= 0 }
  claim if @progress <= @years() * full_turn - 3600 { result < 0 }

  (@progress - @years() * full_turn) * 100 / full_turn
}

// Takes the short way round. A step right over a pole has no short way, and is taken on the side
// that doesn't cross the first meridian, so that the step back undoes it.
pub fn Calendar.moved_to(self, longitude: Longitude) -> Calendar {
  claim result.longitude() == longitude
  claim -half_turn <= result.progress - @progress <= half_turn
  claim result.farthest == max(@farthest, result.progress)

  // A year is added just when one more full turn has been made, and is never taken away.
  spec is_round = result.progress >= (@years() + 1) * 360_000
  claim result.years() == @years() + (if is_round { 1 } else { 0 })

  var step: Int = longitude - @longitude()
  if step > half_turn { step -= full_turn }
  if step < -half_turn { step += full_turn }
  progress = @progress + step
  Calendar { progress, farthest: max(@farthest, progress) }
}

// Forgets all that was traveled this year, for a village that's back where the year began.
pub fn Calendar.restarted_at(self, longitude: Longitude) -> Calendar {
  progress = @years() * full_turn + longitude
  Calendar { progress, farthest: progress }
}

// A move west over lost ground makes up just that much of it. It can't finish the year, so it never
// lowers the Circuit.
pub proof fn going_west_raises_the_circuit(start: Calendar, angle: Int) {
  require 0 < angle < half_turn and angle <= start.lost_ground()

  spec after = start.moved_to((start.longitude() + angle) % full_turn)
  claim after.lost_ground() == start.lost_ground() - angle and after.years() == start.years()
  claim after.percent() >= start.percent()

  // A percent is 3.6°, but the gauge rounds toward zero, so it shows 0 for twice that.
  claim if angle >= 7200 { after.percent() > start.percent() }
}

spec fn followed(start: Calendar, route: [Longitude]) -> Calendar {
  next = route.first() else return start
  followed(start.moved_to(next), route[1..])
}

spec fn followed_and_retraced(start: Calendar, route: [Longitude]) -> Calendar {
  next = route.first() else return start
  followed_and_retraced(start.moved_to(next), route[1..]).moved_to(start.longitude())
}

// Retracing any route adds no year, and gives back all the progress that the route made.
pub proof fn doubling_back_adds_nothing(start: Calendar, route: [Longitude]) {
  // This only keeps the count within an Int, which has room for trillions of years.
  require max(start.progress, -start.progress) + (route.size + 1) * half_turn < Int.max_value()
  claim followed_and_retraced(start, route).progress == start.progress
  claim followed_and_retraced(start, route).farthest == followed(start, route).farthest
  claim followed(start, route).farthest >= start.farthest

  if route.first() is some(next) { doubling_back_adds_nothing(start.moved_to(next), route[1..]) }
}
