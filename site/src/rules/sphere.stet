// Geometry on a planet of radius 1. A place is a unit vector, with z toward the north pole, so
// moving about involves no latitude or longitude, and works the same everywhere.
import vectors { vec3 }

pub type Vector = vectors.Vec3<F64>

pub const north_pole: Vector = vec3(0.0, 0.0, 1.0)

pub const radius_km = 200.0

// Both angles are in degrees. Longitude grows westward, the way that the village travels.
pub fn place_at(latitude: F64, longitude: F64) -> Vector {
  (north, west) = (latitude.to_radians(), longitude.to_radians())
  vec3(north.cos() * west.cos(), -north.cos() * west.sin(), north.sin())
}

pub fn latitude_of(place: Vector) -> F64 { place.z.clamp(-1.0, 1.0).asin().to_degrees() }

// It's at least 0 and less than 360.
pub fn longitude_of(place: Vector) -> F64 {
  (-place.y).atan2(place.x).to_degrees().floor_mod(360.0)
}

// The distance over the surface.
pub fn arc(a: Vector, b: Vector) -> F64 { a.cross(b).length().atan2(a.dot(b)) }

// The direction along the ground at `place` that's nearest to `toward`. If that points straight up
// or down, any direction is as near as another.
pub fn tangent(place: Vector, toward: Vector) -> Vector {
  place.cross(toward).cross(place).normalize()
    else place.unit_perpendicular()
    else panic("a place is never the planet's center")
}

// Turns a direction along the ground counterclockwise, as seen from above.
pub fn turned(place: Vector, direction: Vector, angle: F64) -> Vector {
  direction * angle.cos() + place.cross(direction) * angle.sin()
}

// The angle that `turned` needs, to get from one direction to another.
pub fn angle_between(place: Vector, from: Vector, to: Vector) -> F64 {
  from.cross(to).dot(place).atan2(from.dot(to))
}

pub fn moved(place: Vector, direction: Vector, distance: F64) -> Vector {
  (place * distance.cos() + direction * distance.sin()).normalize_or_zero()
}

test "a place has the latitude and longitude that it was made from" {
  (latitude, longitude) = (each(-80.0, 0.0, 35.0), each(0.0, 90.0, 359.0))
  expect latitude_of(place_at(latitude, longitude)).is_near(latitude, 1e-9)
  expect longitude_of(place_at(latitude, longitude)).is_near(longitude, 1e-9)
}

test "west is a left turn from north" {
  start = place_at(0.0, 0.0)
  west = turned(start, north_pole, F64.to_radians(90.0))
  expect arc(moved(start, west, F64.to_radians(10.0)), place_at(0.0, 10.0)) < 1e-9
}

test "going straight over a pole comes down the other side" {
  start = place_at(80.0, 30.0)
  beyond = moved(start, tangent(start, north_pole), F64.to_radians(20.0))
  expect arc(beyond, place_at(80.0, 210.0)) < 1e-9
}
