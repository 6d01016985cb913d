// The main picture, from the back to the front.
import browser
import ../rules/globe { TileId }
import ../rules/planet { Planet, Site }
import ../rules/sphere { Vector }
import ../rules/voyage { Voyage }
import ./blocks
import ./land { Patch }
import ./monuments { Beam }
import ./rolling_village
import ./scene { Scene }
import ./scenery
import ./sky
import ./tracks

type Kind = crag(TileId) | grove(TileId) | monument(Site) | village

// Something that stands up from the ground, and so casts a shadow and hides what's behind it.
data Figure { kind: Kind, place: Vector, width: F64, height: F64 }

pub fn draw(scene: Scene, planet: Planet, voyage: Voyage) {
  patches = land.patches_in_view(scene, planet)
  beams = planet.sites.filter_map(site => (site, try beam_over(site, voyage)))

  sky.draw(scene, voyage.crawler.place)
  for (site, beam) in beams {
    if scene.camera.clearance(site.place) < 0.0 { monuments.draw_beam(scene, site, beam) }
  }

  land.draw(scene, planet, patches)
  if scene.camera.is_close() { scenery.draw_textures(scene, planet, patches) }
  tracks.draw(scene, planet, voyage)
  land.draw_edges(scene)
  for (site, beam) in beams {
    if scene.camera.sees(site.place) { monuments.draw_beam(scene, site, beam) }
  }

  draw_figures(scene, planet, voyage, figures_in_view(scene, planet, voyage, patches))
  for site in planet.sites {
    would_hide_village = (site.place - voyage.crawler.place).length() < 0.1
    if scene.camera.is_close() and scene.camera.sees(site.place) and not would_hide_village {
      monuments.draw_name(scene, site, voyage.atlas.has_charted(site.landmark))
    }
  }
}

fn beam_over(site: Site, voyage: Voyage) -> Beam? {
  if voyage.hauls.errand?.stop() == site.landmark { return :haul }
  if voyage.atlas.has_charted(site.landmark) { none } else { :uncharted }
}

// The farthest come first.
fn figures_in_view(scene: Scene, planet: Planet, voyage: Voyage, patches: [Patch]) -> List<Figure> {
  var figures = patches.filter_map(patch => figure_on(planet, patch.id))
  for site in planet.sites {
    if not scene.camera.sees(site.place) { continue }
    figures.push(Figure { kind: :monument(site), place: site.place, width: 0.026, height: 0.045 })
  }

  figures.push(Figure { kind: :village, place: voyage.crawler.place, width: 0.044, height: 0.036 })
  figures.sort_by(figure => figure.place.dot(scene.camera.out))
  figures
}

fn figure_on(planet: Planet, id: TileId) -> Figure? {
  (terrain, place) = (planet.terrain[id], planet.globe.tiles[id].center)
  if terrain.material == :crag {
    Figure { kind: :crag(id), place, width: 0.034, height: scenery.crag_height(terrain.variety) }
  } else if terrain.has_grove {
    Figure { kind: :grove(id), place, width: 0.012, height: scenery.tree_height }
  } else {
    none
  }
}

fn draw_figures(scene: Scene, planet: Planet, voyage: Voyage, figures: [Figure]) {
  scene.pen.begin_path()
  for figure in figures {
    blocks.trace_shadow(scene, figure.place, figure.width, figure.height)
  }

  blocks.fill_shadows(scene)
  for figure in figures {
    match figure.kind {
      :crag(id) => scenery.draw_crag(scene, planet.globe.tiles[id], planet.terrain[id].variety)
      :grove(id) => scenery.draw_grove(scene, figure.place, voyage.is_ripe(planet, id))
      :monument(site) => monuments.draw(scene, site)
      :village => rolling_village.draw(scene, planet, voyage)
    }
  }
}
