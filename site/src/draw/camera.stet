// Where places fall on the screen. The camera always looks at the planet's center, so the planet's
// outline is a circle. The sun is always up the screen, which unlike north has a meaning at the
// poles too.
import vectors { vec2 }
import ../rules/sphere { Vector }
import ./color { mix }

pub type Point = vectors.Vec2<F64>

// How the planet is framed. `center` and `radius` are its outline in pixels. The camera is
// `distance` from the planet's center, and `tilt` radians behind its subject.
pub data Shot { center: Point, radius: F64, distance: F64, tilt: F64 }

pub fn driving_shot(size: Point) -> Shot {
  radius = min(size.y * 0.9, size.x * 1.3)
  Shot {
    center: vec2(size.x / 2.0, size.y * 0.52 + radius * 0.65),
    radius,
    distance: 1.75,
    tilt: 0.38,
  }
}

// The whole planet, beside or above the title.
pub fn orbit_shot(size: Point) -> Shot {
  (center, radius) = if size.x > size.y {
    (vec2(size.x * 0.7, size.y * 0.56), min(size.y * 0.37, size.x * 0.25))
  } else {
    (vec2(size.x * 0.5, size.y * 0.25), min(size.y * 0.17, size.x * 0.4))
  }

  Shot { center, radius, distance: 2.6, tilt: 0.05 }
}

pub fn Shot.blended(self, other: Shot, share: F64) -> Shot {
  eased = share * share * (3.0 - 2.0 * share)
  Shot {
    center: @center.mix(other.center, eased),
    radius: mix(@radius, other.radius, eased),
    distance: mix(@distance, other.distance, eased),
    tilt: mix(@tilt, other.tilt, eased),
  }
}

// `out` points from the planet's center to the camera.
pub data Camera {
  shot: Shot,
  size: Point,
  out: Vector,
  up: Vector,
  right: Vector,
  focal_length: F64,
}

pub fn Camera.new(shot: Shot, size: Point, subject: Vector, sun: Vector) -> Camera {
  sunward = sphere.tangent(subject, sun)
  out = sphere.moved(subject, sunward, -shot.tilt)
  right = sunward.cross(subject)
  focal_length = shot.radius * (shot.distance * shot.distance - 1.0).sqrt()
  Camera { shot, size, out, up: out.cross(right), right, focal_length }
}

pub fn Camera.eye(self) -> Vector { @out * @shot.distance }

// How many pixels one unit of length covers at a point.
pub fn Camera.scale_at(self, point: Vector) -> F64 {
  @focal_length / (@shot.distance - point.dot(@out))
}

pub fn Camera.project(self, point: Vector) -> Point {
  scale = @scale_at(point)
  vec2(@shot.center.x + point.dot(@right) * scale, @shot.center.y - point.dot(@up) * scale)
}

// This is positive for a place on the near side of the horizon, and negative beyond it.
pub fn Camera.clearance(self, place: Vector) -> F64 { place.dot(@out) - 1.0 / @shot.distance }

// Things grow from 0 to their full size of 1 as they come over the horizon, so they don't pop up.
pub fn Camera.emergence(self, place: Vector) -> F64 { (@clearance(place) * 14.0).clamp(0.0, 1.0) }

// Whether the camera is near enough to the ground for small things to be worth drawing.
pub fn Camera.is_close(self) -> Bool { @shot.distance < 2.0 }

// Whether any of the tile at `place`, or of what stands on it, could be in the picture.
pub fn Camera.sees(self, place: Vector) -> Bool {
  if @clearance(place) < 0.0 { return false }
  at = @project(place)
  margin = 0.07 * @scale_at(place)
  -margin < at.x < @size.x + margin and -margin < at.y < @size.y + margin
}

test "at dusk, west is up and north is to the right" {
  size = vec2(1280.0, 800.0)
  camera = Camera(driving_shot(size), size, sphere.place_at(0.0, 0.0), sphere.place_at(0.0, 90.0))
  here = camera.project(sphere.place_at(0.0, 0.0))
  expect camera.project(sphere.place_at(0.0, 5.0)).y < here.y
  expect camera.project(sphere.place_at(5.0, 0.0)).x > here.x
  expect camera.sees(sphere.place_at(0.0, 20.0)) and not camera.sees(sphere.place_at(0.0, 180.0))
}

test "the picture doesn't spin as the village passes over a pole" {
  size = vec2(1280.0, 800.0)
  views = [0.0, 180.0].map(longitude => {
    camera = Camera(
      driving_shot(size),
      size,
      sphere.place_at(89.99, longitude),
      sphere.place_at(0.0, 90.0),
    )
    camera.project(sphere.place_at(80.0, 45.0))
  })

  expect (views[0] - views[1]).length() < 1.0
}
