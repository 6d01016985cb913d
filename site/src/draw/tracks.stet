// The roads that the crawler has left.
import browser
import ../rules/globe { TileId }
import ../rules/planet { Planet }
import ../rules/sphere { Vector }
import ../rules/voyage { Voyage }
import ./color { rgb }
import ./land
import ./scene { Scene }

const road_width = 0.026

pub fn draw(scene: Scene, planet: Planet, voyage: Voyage) {
  pieces = pieces_in_view(scene, voyage)
  for piece in pieces {
    ground = planet.ground(piece.tile, scene.sun)

    // A road only just shows through ground that won't bear the crawler.
    color = land.color_of(ground).mixed(rgb(0xf0cfa8), if ground.bears() { 0.45 } else { 0.1 })
    scene.pen.begin_path()
    scene.trace([piece.from, piece.to])
    scene.stroke(color.css(), width_at(scene, piece.to))
  }

  scene.pen.begin_path()
  for piece in pieces {
    side = piece.from.cross(piece.to).normalize_or_zero() * (road_width * 0.22)
    scene.trace([piece.from + side, piece.to + side])
    scene.trace([piece.from - side, piece.to - side])
  }

  scene.stroke("rgba(60,30,50,0.25)", scene.camera.shot.radius / 300.0)
}

// A line's round end would stick up over the horizon, so roads narrow to nothing there.
fn width_at(scene: Scene, place: Vector) -> F64 {
  road_width * scene.camera.scale_at(place) * min(scene.camera.clearance(place) * 4.0, 1.0)
}

// A length of road across one tile.
data Piece { tile: TileId, from: Vector, to: Vector }

fn pieces_in_view(scene: Scene, voyage: Voyage) -> List<Piece> {
  var pieces = List<Piece>()
  for _, rut in voyage.roads.ruts {
    if not scene.camera.sees(rut.place) { continue }
    pieces.append(rut.links.filter_map(tile => piece_across(voyage, tile, rut.place)))
  }

  if piece_across(voyage, voyage.crawler.tile, voyage.crawler.place) is some(newest) {
    pieces.push(newest)
  }

  pieces
}

fn piece_across(voyage: Voyage, tile: TileId, to: Vector) -> Piece? {
  Piece { tile, from: (try voyage.roads.ruts.get(tile)).place, to }
}
