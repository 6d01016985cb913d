// The two canvases that show the chart: all of it in the atlas, and the way ahead while driving.
import browser
import math { pi }
import vectors { vec2 }
import ../canvases { fit }
import ../draw/camera { Point }
import ../draw/chart
import ../game
import ../rules/lookout
import ./map_land

const pole_x = chart.width / 2.0
const strip_size = vec2(150.0, 190.0)
const ms_between_strips = 250

// How much of the strip is west of the village.
const share_ahead = 0.84

live is_dawn = lookout.is_dawn(game.voyage)
live haul_stop = lookout.haul_stop(game.planet, game.voyage)

// Paints a map now, and again whenever its key changes.
fn keep_painted<Key: Equal + Copy + Owned>(key: fn() -> Key, paint: fn()) {
  loop {
    painted = key()
    paint()
    await until key() != painted
  }
}

fn paint_whole(canvas: HTMLCanvasElement) {
  pen = fit(canvas, vec2(chart.width, chart.height)) else return
  chart.draw_land(pen, map_land.up_to_date(), game.voyage)
  chart.draw_marks(pen, game.planet, game.voyage, 3.0, pole_x)
}

// The names are laid over the canvas, so that they needn't shrink with it, and the village is laid
// over the names.
pub view WholeMap(scale: F64) {
  <div class="chart">
    <canvas
      class="whole-map"
      role="img"
      aria-label="The planet's map, with a line for each year"
      on.mount={await keep_painted(() => map_land.edition, () => paint_whole(element))}
    ></canvas>
    <div class="pins" style.--pin-scale={1.0 / scale.sqrt()}>
      if @haul_stop is some(site) {
        <Pin at={chart.site_point(site, pole_x)}><span class="stop"></span></Pin>
      }
      for site in game.planet.sites key site.tile {
        // Below their marks, these would run into a neighbor on a small map, or off the bottom.
        is_above = site.landmark is :bell | :kiln | :stones | :south_spindle
        <Pin at={chart.site_point(site, pole_x)}>
          <span
            class="name"
            class.above={is_above}
            class.wanted={@haul_stop?.landmark == site.landmark}
          >
            {site.landmark.title}
          </span>
        </Pin>
      }
      <Pin at={chart.point_of(game.voyage.crawler.place)}><span class="village"></span></Pin>
    </div>
  </div>
}

view Pin(at: Point, children: view()) {
  <div class="pin" style.--x={at.x / chart.width} style.--y={at.y / chart.height}>children()</div>
}

// The strip is turned to match the main picture, which has the sun at the top.
fn paint_strip(canvas: HTMLCanvasElement) {
  pen = fit(canvas, strip_size) else return
  here = chart.point_of(game.voyage.crawler.place)
  if @is_dawn {
    pen.translate(strip_size.x, strip_size.y)
    pen.rotate(pi)
  }

  pen.translate(strip_size.x, strip_size.y * share_ahead)
  pen.rotate(pi / 2.0)
  pen.scale(strip_size.x / chart.height, strip_size.x / chart.height)
  pen.translate(-here.x, 0)
  land = map_land.up_to_date()
  repeat_sideways(pen, () => chart.draw_land(pen, land, game.voyage))
  repeat_sideways(pen, () => {
    chart.draw_marks(pen, game.planet, game.voyage, 6.5, here.x)
    chart.draw_village(pen, game.voyage, 6.5)
  })

  if @haul_stop is some(site) {
    length = chart.height * strip_size.y / strip_size.x
    west = here.x - length * share_ahead
    chart.draw_stop(pen, chart.site_point(site, here.x), west, west + length, 6.5)
  }
}

fn repeat_sideways(pen: CanvasRenderingContext2D, draw: fn()) {
  for shift in [-chart.width, 0.0, chart.width] {
    pen.save()
    pen.translate(shift, 0)
    draw()
    pen.restore()
  }
}

live strip_key =
  (map_land.edition, game.voyage.elapsed_ms / ms_between_strips, game.voyage.hauls.errand)

pub view StripMap() {
  <figure class="strip">
    <canvas
      role="img"
      aria-label="The way ahead"
      on.mount={await keep_painted(() => @strip_key, () => paint_strip(element))}
    ></canvas>
    <figcaption>
      if @is_dawn {
        <span>"← N"</span><span>"↓ West"</span><span>"S →"</span>
      } else {
        <span>"← S"</span><span>"↑ West"</span><span>"N →"</span>
      }
    </figcaption>
  </figure>
}
