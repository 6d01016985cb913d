// The main picture, from the back to the front.
import ../rules/planet { Planet }
import ../rules/voyage { Voyage }
import ./land
import ./rolling_village
import ./scene { Scene }
import ./sky
import ./tracks

pub fn draw(scene: Scene, planet: Planet, voyage: Voyage) {
  patches = land.patches_in_view(scene, planet)
  sky.draw(scene, voyage.crawler.place)
  land.draw(scene, planet, patches)
  tracks.draw(scene, planet, voyage)
  land.draw_edges(scene)
  rolling_village.draw(scene, voyage)
}
