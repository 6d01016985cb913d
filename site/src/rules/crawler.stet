// The crawler that carries the village. It's heavy, so it's slow to turn, to start and to stop.
import json { Json }
import ./globe { TileId }
import ./ground
import ./planet { Planet, start }
import ./sphere { Vector }

// In radians a second. At the equator, the sunset moves at 0.035.
const meadow_speed = 0.064
pub const top_speed = meadow_speed * F64(ground.road_pace) / 100.0
const turning_speed = 2.4

// The time that it takes to get most of the way to a new speed.
const seconds_to_respond = 0.55

// When the way ahead is shut, the crawler scrapes along the edge at the first of these angles
// that's open.
const glancing_angles = [0.0, 0.35, -0.35, 0.7, -0.7, 1.05, -1.05, 1.35, -1.35]

pub data Crawler is Json { place: Vector, tile: TileId, heading: Vector, speed: F64 = 0.0 }

pub fn Crawler.new(planet: Planet, place: Vector, facing: Vector) -> Crawler {
  Crawler { place, tile: planet.globe.tile_at(place), heading: sphere.tangent(place, facing) }
}

// `wish` points where the driver wants to go, and its length, up to 1, is the throttle.
pub fn Crawler.drive(
  edit self,
  planet: Planet,
  sun: Vector,
  wish: Vector,
  is_on_road: Bool,
  is_laden: Bool,
  seconds: F64,
) {
  // Ground may give way under the crawler, but no steering takes it off firm ground onto soft.
  claim if planet.ground(old @tile, sun).bears() { planet.ground(@tile, sun).bears() }

  // Nor does any take it onto a crag, even when it's wading.
  claim if planet.terrain[@tile].material == :crag { planet.terrain[old @tile].material == :crag }

  // Its tile keeps up with its place.
  claim @tile == planet.globe.tile_at(@place, near: old @tile)
    or (@tile == old @tile and identical(@place, old @place))

  latitude = sphere.latitude_of(@place).abs().to_int_clamped(0, 90)
  under = planet.ground(@tile, sun)
  pace = ground.pace(under, latitude, is_on_road)
  share = F64(ground.share_of_pace(under, is_on_road, is_laden)) / 100.0
  throttle = @steer(wish, seconds)
  wanted_speed = throttle * meadow_speed * F64(pace) / 100.0 * share
  @speed += (wanted_speed - @speed) * (1.0 - (-seconds / seconds_to_respond).exp())
  @roll(planet, sun, @speed * seconds)
}

// Returns the throttle, which is eased while there's still far to turn.
fn Crawler.steer(edit self, wish: Vector, seconds: F64) -> F64 {
  claim identical(self, Crawler { ..old self, heading: @heading })

  throttle = min(wish.length(), 1.0)
  if not (throttle > 0.0) { return 0.0 }

  angle = sphere.angle_between(@place, @heading, wish)
  most = turning_speed * seconds
  @heading = sphere.turned(@place, @heading, angle.clamp(-most, most))
  throttle * max(angle.cos(), 0.0)
}

// Where the crawler would come to, if it glanced off at this angle.
fn Crawler.glance(self, angle: F64, distance: F64) -> Vector {
  sphere.moved(@place, sphere.turned(@place, @heading, angle), distance * angle.cos())
}

// Firm ground is open to any crawler, and soft ground to one that's already mired in its like.
spec fn Crawler.is_open(self, planet: Planet, sun: Vector, place: Vector) -> Bool {
  here = planet.ground(@tile, sun)
  there = planet.ground(planet.globe.tile_at(place, near: @tile), sun)
  there.bears() or (not here.bears() and there.material == here.material)
}

fn Crawler.roll(edit self, planet: Planet, sun: Vector, distance: F64) {
  claim ground.may_cross(planet.ground(old @tile, sun), planet.ground(@tile, sun))

  // It goes straight on if that way is open, and stops only if every way is shut.
  spec was = old self
  spec ahead = was.glance(0.0, distance)
  claim if was.is_open(planet, sun, ahead) { identical(@place, ahead) }
  claim if any angle in glancing_angles { was.is_open(planet, sun, was.glance(angle, distance)) } {
    was.is_open(planet, sun, @place)
      and @tile == planet.globe.tile_at(@place, near: was.tile)
      and identical(@speed, was.speed)
  } else {
    identical(self, Crawler { ..was, speed: 0.0 })
  }

  for tried, angle in glancing_angles {
    invariant identical(self, was)
    invariant every shut in glancing_angles[..tried] {
      not was.is_open(planet, sun, was.glance(shut, distance))
    }

    place = @glance(angle, distance)
    tile = planet.globe.tile_at(place, near: @tile)
    if ground.may_cross(planet.ground(@tile, sun), planet.ground(tile, sun)) {
      self = Crawler { place, tile, heading: sphere.tangent(place, @heading), speed: @speed }
      return
    }
  }

  @speed = 0.0
}
