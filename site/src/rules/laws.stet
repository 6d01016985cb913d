// What one step of a voyage has to do. voyage.stet claims these, and none of them ever runs. Each
// compares the voyage as it `was` with the voyage as it is `now`.
//
// They spell out their own numbers and don't call the voyage's methods, so that a slip there can't
// change them too.
import ./atlas { Stretch }
import ./crawler { Crawler }
import ./globe { TileId }
import ./ground { Ground }
import ./planet { Planet }
import ./sphere { Vector }
import ./sun
import ./village { Step }
import ./voyage { Voyage }

spec fn ground_under(planet: Planet, now: Voyage) -> Ground {
  planet.ground(now.crawler.tile, sun.position(now.elapsed_ms))
}

// The crawler is driven as the player wishes, under the present sun, and at a road's pace just if
// it's on one.
pub spec fn is_driven(planet: Planet, was: Voyage, now: Voyage, wish: Vector, ms: Step) -> Bool {
  var crawler = was.crawler
  crawler.drive(planet, sun.position(now.elapsed_ms), wish, was.is_on_road, F64(ms) / 1000.0)
  identical(now.crawler, crawler)
}

// The tile that the crawler comes onto is a road from then on, whatever it's made of, and no other
// tile changes. The crawler is on a road just if the tile was one already.
pub spec fn is_tracked(was: Voyage, now: Voyage) -> Bool {
  here = now.crawler.tile
  if here == was.crawler.tile {
    return identical(now.roads, was.roads) and now.is_on_road == was.is_on_road
  }

  now.is_on_road == was.roads.has(here)
    and every tile: TileId { now.roads.has(tile) == (tile == here or was.roads.has(tile)) }
}

// The calendar follows the crawler, and the year's line gains the move, over the ground that the
// crawler is really on.
pub spec fn is_recorded(planet: Planet, was: Voyage, now: Voyage) -> Bool {
  (from, to) = (was.crawler.place, now.crawler.place)
  stretch = Stretch { from, to, ground: ground_under(planet, now), is_road: now.is_on_road }
  line = now.atlas.lines.get(was.atlas.lines.size) else now.atlas.draft
  now.atlas.calendar == was.atlas.calendar.moved_to(atlas.longitude_of(to))
    and line.is_extension(was.atlas.draft, stretch)
}
