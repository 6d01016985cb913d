// The crawler that carries the village. It's heavy, so it's slow to turn, to start and to stop.
import json { Json }
import ./globe { TileId }
import ./ground
import ./planet { Planet, start }
import ./sphere { Vector }

// In radians a second. At the equator, the sunset moves at 0.035.
const meadow_speed = 0.064
const turning_speed = 2.4

// The time that it takes to get most of the way to a new speed.
const seconds_to_respond = 0.55

// When the way ahead is shut, the crawler scrapes along the edge at the first of these angles
// that's open.
const glancing_angles = [0.0, 0.35, -0.35, 0.7, -0.7, 1.05, -1.05, 1.35, -1.35]

pub data Crawler is Json { place: Vector, tile: TileId, heading: Vector, speed: F64 = 0.0 }

pub fn Crawler.new(planet: Planet, place: Vector, facing: Vector) -> Crawler {
  Crawler { place, tile: planet.globe.tile_at(place), heading: sphere.tangent(place, facing) }
}

// `wish` points where the driver wants to go, and its length, up to 1, is the throttle.
pub fn Crawler.drive(
  edit self,
  planet: Planet,
  sun: Vector,
  wish: Vector,
  is_on_road: Bool,
  seconds: F64,
) {
  // Ground may give way under the crawler, but no steering takes it off firm ground onto soft.
  claim if planet.ground(old @tile, sun).bears() { planet.ground(@tile, sun).bears() }

  latitude = sphere.latitude_of(@place).abs().to_int_clamped(0, 90)
  pace = ground.pace(planet.ground(@tile, sun), latitude, is_on_road)
  throttle = @steer(wish, seconds)
  wanted_speed = throttle * meadow_speed * F64(pace) / 100.0
  @speed += (wanted_speed - @speed) * (1.0 - (-seconds / seconds_to_respond).exp())
  @roll(planet, sun, @speed * seconds)
}

// Returns the throttle, which is eased while there's still far to turn.
fn Crawler.steer(edit self, wish: Vector, seconds: F64) -> F64 {
  claim @tile == old @tile

  throttle = min(wish.length(), 1.0)
  if not (throttle > 0.0) { return 0.0 }

  angle = sphere.angle_between(@place, @heading, wish)
  most = turning_speed * seconds
  @heading = sphere.turned(@place, @heading, angle.clamp(-most, most))
  throttle * max(angle.cos(), 0.0)
}

fn Crawler.roll(edit self, planet: Planet, sun: Vector, distance: F64) {
  claim ground.may_cross(planet.ground(old @tile, sun), planet.ground(@tile, sun))

  for angle in glancing_angles {
    place = sphere.moved(@place, sphere.turned(@place, @heading, angle), distance * angle.cos())
    tile = planet.globe.tile_at(place, near: @tile)
    if ground.may_cross(planet.ground(@tile, sun), planet.ground(tile, sun)) {
      self = Crawler { place, tile, heading: sphere.tangent(place, @heading), speed: @speed }
      return
    }
  }

  @speed = 0.0
}
