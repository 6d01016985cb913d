// The land and the roads that both maps show. Those are slow to paint, so they're kept on a sheet.
import browser
import ../canvases
import ../draw/chart
import ../game
import ../rules/globe { TileId }

// Roads can be added to a sheet, but not taken off. So it's good only until there's a new planet,
// or a voyage is loaded that may lack some of them, or the browser wipes it.
pub data Edition { seed: u32, loads: Int, wipes: Int }

pub live edition = Edition { seed: game.planet.seed, loads: game.loads, wipes: canvases.wipes }

data Sheet { edition: Edition, canvas: OffscreenCanvas, painted_roads: Map<TileId, Size> = Map() }

var kept: Sheet? = none

// The sheet, with all of the voyage's roads on it.
pub fn up_to_date() -> OffscreenCanvas {
  if @kept?.edition != @edition {
    @kept = Sheet { edition: @edition, canvas: chart.paint_sheet(game.planet) }
  }

  edit sheet = @kept else panic("a sheet has just been painted")
  chart.paint_roads(sheet.canvas, game.voyage.roads, edit sheet.painted_roads)
  sheet.canvas
}
