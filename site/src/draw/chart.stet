// The atlas's flat map. North is up and west is left, so each year's line runs from right to left.
import browser
import math { tau }
import vectors { vec2 }
import ../rules/globe { Tile, TileId }
import ../rules/ground { Material }
import ../rules/planet { Planet, Site }
import ../rules/roads { Roads }
import ../rules/sphere { Vector }
import ../rules/sun
import ../rules/voyage { Voyage }
import ./camera { Point }

pub const width = 1080.0
pub const height = 540.0

const inks: [Literal; 6] = ["#c8281e", "#5b2fb0", "#0a6a48", "#c01c84", "#1748b8", "#3a2418"]

// The color of a year's line, where the first year is 0.
pub fn ink(year: Int) -> Literal { inks[year % inks.size] }

table wash(material: Material) -> Str {
  :meadow => "#e4dcac"
  :scree  => "#d6c4b4"
  :mud    => "#d29c6c"
  :lake   => "#88b4c8"
  :crag   => "#8c7484"
}

fn x_of(longitude: F64) -> F64 { width * (1.0 - longitude / 360.0) }

pub fn point_of(place: Vector) -> Point {
  vec2(x_of(sphere.longitude_of(place)), height * (0.5 - sphere.latitude_of(place) / 180.0))
}

// The map repeats sideways, and this is the copy of `point` that's nearest to `other`.
fn beside(point: Point, other: Point) -> Point {
  vec2(point.x + width * ((other.x - point.x) / width).round(), point.y)
}

// Paints the land. That's slow, and needs doing only once for each planet.
pub fn paint_sheet(planet: Planet) -> OffscreenCanvas {
  sheet = OffscreenCanvas(width * 2.0, height * 2.0)
  pen = sheet.get_context("2d") else return sheet
  pen.scale(2, 2)
  pen.fill_style = wash(:scree)
  pen.fill_rect(0, 0, width, height)
  for id, tile in planet.globe.tiles {
    if planet.terrain[id].material == :scree { continue }
    pen.fill_style = wash(planet.terrain[id].material)
    fill_tile(pen, tile)
  }

  sheet
}

// A tile that runs off one side of the map is filled at the other side too.
fn fill_tile(pen: OffscreenCanvasRenderingContext2D, tile: Tile) {
  center = point_of(tile.center)
  corners = tile.corners.map(corner => beside(point_of(corner), center))
  for shift in [-width, 0.0, width] {
    if not corners.any(corner => 0.0 < corner.x + shift < width) { continue }
    pen.begin_path()
    for corner in corners { pen.line_to(corner.x + shift, corner.y) }

    pen.fill()
  }
}

// Adds the roads that aren't on the sheet yet, since there may be too many to draw afresh as the
// village moves. `painted` counts the links of each tile that are on it.
pub fn paint_roads(sheet: OffscreenCanvas, roads: Roads, edit painted: Map<TileId, Size>) {
  pen = sheet.get_context("2d") else return
  pen.stroke_style = "#58565c"
  pen.line_width = 4.5
  pen.line_cap = :round
  for tile, rut in roads.ruts {
    done = painted.get(tile) else 0
    if done >= rut.links.size { continue }
    pen.begin_path()
    for from in rut.links[done..].filter_map(link => roads.ruts.get(link)?.place) {
      for stroke in strokes_of([from, rut.place]) {
        pen.move_to(stroke[0].x, stroke[0].y)
        for point in stroke { pen.line_to(point.x, point.y) }
      }
    }

    pen.stroke()
    painted[tile] = rut.links.size
  }
}

// `weight` is the width of a line, and the other marks are sized to match.
pub fn draw_marks(
  pen: CanvasRenderingContext2D,
  planet: Planet,
  voyage: Voyage,
  weight: F64,
  pole_x: F64,
) {
  pen.line_width = weight
  for year, line in voyage.atlas.lines { draw_route(pen, line.route, ink(year)) }

  draw_route(pen, voyage.atlas.draft.route + [voyage.crawler.place], ink(voyage.atlas.lines.size))
  for site in planet.sites {
    style = if voyage.atlas.has_charted(site.landmark) { "#2a1c40" } else { "#5cffe0" }
    draw_dot(pen, site_point(site, pole_x), weight * 2.2, style)
  }
}

pub fn draw_village(pen: CanvasRenderingContext2D, voyage: Voyage, weight: F64) {
  draw_dot(pen, point_of(voyage.crawler.place), weight * 2.6, "#ffffff")
}

// Rings a haul's next stop. If that's outside the part of the map that shows, which is from `west`
// to `east`, an arrow at the west end points on to it.
pub fn draw_stop(pen: CanvasRenderingContext2D, stop: Point, west: F64, east: F64, weight: F64) {
  radius = weight * 4.0
  (x, y) = (west + (stop.x - west).floor_mod(width), stop.y.clamp(radius, height - radius))
  pen.begin_path()
  if x <= east {
    pen.arc(x, y, radius, 0, tau)
  } else {
    pen.move_to(west + radius * 1.5, y - radius)
    pen.line_to(west + radius * 0.5, y)
    pen.line_to(west + radius * 1.5, y + radius)
  }

  for (style, thickness) in [("#2a1c40", 2.6), ("#ff5ce1", 1.6)] {
    pen.stroke_style = style
    pen.line_width = weight * thickness
    pen.stroke()
  }
}

// The half that's in the night is shaded.
pub fn draw_land(pen: CanvasRenderingContext2D, sheet: OffscreenCanvas, voyage: Voyage) {
  pen.draw_image(sheet, 0, 0, width, height)
  dusk = x_of(sun.dusk_longitude(voyage.elapsed_ms))
  pen.fill_style = "rgba(40,36,110,0.2)"
  pen.fill_rect(dusk, 0, min(width / 2.0, width - dusk), height)
  pen.fill_rect(0, 0, max(dusk - width / 2.0, 0.0), height)
}

fn draw_route(pen: CanvasRenderingContext2D, route: [Vector], style: Str) {
  pen.begin_path()
  for stroke in strokes_of(route) {
    pen.move_to(stroke[0].x, stroke[0].y)
    for point in stroke { pen.line_to(point.x, point.y) }
  }

  pen.stroke_style = style
  pen.stroke()
}

// A route is drawn in one stroke, until it runs off one side of the map and comes on at the other.
fn strokes_of(route: [Vector]) -> List<List<Point>> {
  var strokes = List<List<Point>>(), stroke = List<Point>()
  for point in route.map(point_of) {
    last = copy (stroke.last() else point)
    if beside(point, last) != point {
      stroke.push(beside(point, last))
      strokes.push(replace(edit stroke, [beside(last, point)]))
    }

    stroke.push(point)
  }

  if not stroke.is_empty() { strokes.push(stroke) }
  strokes
}

fn draw_dot(pen: CanvasRenderingContext2D, at: Point, radius: F64, style: Str) {
  pen.begin_path()
  pen.arc(at.x, at.y.clamp(radius, height - radius), radius, 0, tau)
  pen.fill_style = style
  pen.fill()
  pen.line_width = radius * 0.3
  pen.stroke_style = "#2a1c40"
  pen.stroke()
}

// A pole is the whole of the map's top or bottom edge, so its mark goes at `pole_x`.
pub fn site_point(site: Site, pole_x: F64) -> Point {
  at = point_of(site.place)
  if site.landmark.is_pole() { vec2(pole_x, at.y) } else { at }
}

test "a route that crosses the map's edge isn't drawn back across the map" {
  strokes = strokes_of([340.0, 350.0, 10.0].map(west => sphere.place_at(0.0, west)))
  expect strokes.map(stroke => stroke.map(point => point.x.round()))
    == [[60.0, 30.0, -30.0], [1110.0, 1050.0]]
}
