// The tracks that the crawler leaves, which are roads whenever it comes that way again.
import json { Json }
import ./globe { TileId }
import ./sphere { Vector }

// `place` is where the crawler first came onto the tile, and `links` has the tiles that it has come
// from. So the roads take no more room after a hundred laps of a route than after one.
pub data Rut is Json { place: Vector, links: List<TileId> = [] }

pub type Roads { pub readonly ruts: Map<TileId, Rut> }

pub Roads is Json

pub fn Roads.new(tile: TileId, place: Vector) -> Roads {
  claim every other: TileId { result.has(other) == (other == tile) }

  var ruts = Map<TileId, Rut>()
  ruts[tile] = Rut { place }
  Roads { ruts }
}

pub fn Roads.has(self, tile: TileId) -> Bool { @ruts.has(tile) }

pub fn Roads.lay(edit self, from: TileId, to: TileId, place: Vector) {
  // The tile becomes a road, no other does, and no road is ever lost.
  claim every tile: TileId { @has(tile) == (tile == to or old @has(tile)) }

  // The track is drawn from where the crawler came, and what was drawn before stays as it was.
  claim @ruts[to].links.has(from)
  claim every tile, was in old @ruts {
    is_new_link = tile == to and not was.links.has(from)
    identical(@ruts[tile], if is_new_link { Rut { ..was, links: was.links + [from] } } else { was })
  }

  edit rut = @ruts.get_or_insert(to, Rut { place })
  if not rut.links.has(from) { rut.links.push(from) }
}
