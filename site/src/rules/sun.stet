// The sun goes westward round the equator, and the ground is as warm as the sun there is high.
import ./sphere { Vector }

// How long the sun takes to go round.
pub const day_ms = 180_000

const degrees_at_sunset = 15.0
const degrees_gained_by_noon = 130.0

// Where the sun is setting. A voyage begins at sunset on the first meridian.
pub fn dusk_longitude(elapsed_ms: Int) -> F64 { 360.0 * F64(elapsed_ms % day_ms) / F64(day_ms) }

// The place that has the sun overhead.
pub fn position(elapsed_ms: Int) -> Vector {
  sphere.place_at(0.0, dusk_longitude(elapsed_ms) + 90.0)
}

pub fn degrees_at(place: Vector, sun: Vector) -> Int {
  (degrees_at_sunset + degrees_gained_by_noon * place.dot(sun)).round().to_int_clamped()
}

// The sun is rising from midnight until noon, and setting for the rest of the day.
pub table Course | twilight: Str {
  rising         | "sunrise"
  setting        | "sunset"
}

pub fn course_at(place: Vector, sun: Vector) -> Course {
  is_in_the_east = place.cross(sun).z > 0.0
  if is_in_the_east { :rising } else { :setting }
}

// How far from the sun's position the ground has this temperature.
pub fn distance_for(degrees: Int) -> F64 {
  ((F64(degrees) - degrees_at_sunset) / degrees_gained_by_noon).acos()
}

expect degrees_at(sphere.place_at(0.0, 90.0 - distance_for(40).to_degrees()), position(0)) == 40

test "it's mild at sunset, scorching at noon and frozen at midnight" {
  degrees =
    [0.0, 30.0, 90.0, 180.0, 270.0].map(west => degrees_at(sphere.place_at(0.0, west), position(0)))
  expect degrees == [15, 80, 145, 15, -115]
}

test "the sunset moves west, and comes back after a day" {
  expect degrees_at(sphere.place_at(40.0, 90.0), position(day_ms / 4)) == 15
  expect degrees_at(sphere.place_at(0.0, 0.0), position(day_ms / 4)) == -115
  expect position(day_ms) == position(0)
}

test "it's always twilight at the poles" (elapsed_ms: u32) {
  expect degrees_at(sphere.north_pole * each(1.0, -1.0), position(elapsed_ms)) == 15
}
