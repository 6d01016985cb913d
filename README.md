# Keeping Up with Dusk

A game in a web page, drawn on a 2D canvas. You drive a village on a crawler round a small planet,
and keep it in the twilight between the scorching day and the frozen night. The sun goes round in
three minutes. Chart the planet's nine landmarks, two of which are at the poles, to complete the
village's atlas.

It's written in Stet, whose pages are experimental. It has been tried only in Chromium.

    stet run --watch    # serves it at http://127.0.0.1:8080, and needs Node 22.15 or later
    stet test           # runs the tests, some of which need Chromium
    stet prove          # proves the claims
    stet release        # writes the site to site/dist

## Playing

Steer with the arrow keys or W, A, S and D, or hold a pointer or a finger where you want to go. The
sun is always up the screen. M opens the atlas, and P or Escape pauses. The voyage is saved in the
browser at each pause, and every five seconds.

- **Stay between the dashed lines,** at -10 °C and 40 °C. Beyond them the village is harmed.
- **Lakes** bear the crawler at 0 °C or colder, and **mud** at 30 °C or hotter. Crags never do. If
  the ground gives way, the crawler wades slowly, and the village is harmed until it's out.
- **Fruit trees** fill the stores as you pass. None grows near the poles, where the way is short
  but slow.
- **Tracks** are roads, which are faster than any open ground. They outlast a village that's lost.
- **Beams of light** stand over the landmarks that you haven't charted.

## Where the brief was silent

- A year is a full trip **westward**. Travel to the east has to be made up, and the Circuit gauge
  can go below zero.
- A tight circle round a pole is a trip round the axis, so it's a year. That's why the goal is
  landmarks and not years. It's always twilight there, and only hunger drives a village away.
- Beyond a pole is the dawn side, which is as safe as dusk.
- The sun is rising on the whole half of the planet from midnight to noon, right up to the poles.
  There the lookout tells a village that's too hot to drive away from the sun, and never to stop.
  One that burns there is told that the day caught up with it, and one that freezes that it outran
  the dawn.
- A road doesn't make water or soft mud bear the crawler.
- A tile has the temperature of its center. The thermometer is on the crawler, so the two can differ
  by a few degrees.

## The rules, and how they're checked

The proofs are about whole numbers. The geometry that feeds them is in floating point, and is only
tested. A claim says nothing of a call that panics.

| Rule | Proved | Only tested |
|-|-|-|
| Whether ground bears the crawler depends on its material and its present temperature. | Each material bears at just the temperatures above. No steering takes the crawler from a tile that bears it to one that doesn't. | Working out a tile's temperature, finding the tile under the crawler, and that the crawler does get across firm ground. |
| Shortcuts mean flirting with an edge. | Lakes and mud each bear at some safe temperature, and never more than ten degrees inside the band. | That both can be crossed unharmed. |
| A year takes a full trip round the axis, and doubling back never adds one. | A year is added just when the net angle traveled west reaches another full turn, and is never taken away. Retracing any route adds none, even over a pole. | Turning the crawler's place into a longitude. |
| Each circuit adds a line to the atlas. | The atlas has as many finished lines as there have been years, and recording a move changes none of them. | A line's distances, title and drawing. |
| The map has no seam, even at the poles. | In the lattice that the tiles are made from, every border can be crossed both ways. Each cell has six neighbors, apart from six cells that have four. | That the tiles meet corner to corner and cover the sphere once, and that the crawler and the camera pass smoothly over a pole. |
| Tracks remain as roads. | Laying a track makes just that tile a road, and removes none. On firm ground, a road's top speed is higher than open ground's. | That driving lays tracks and gains speed from them. |
| Routes near the poles are rougher. | Off the roads, the same firm ground is never faster nearer a pole, and is slower at the pole than at 45°, and at 45° than at the equator. | That there's more scree and crag there. |
| The twilight is safe. | A fed village on firm ground in the band loses no health, and any other that has some left does. | How quickly. |
| The lookout never advises stopping where that makes an overheated village hotter. | Above 40 °C, it gives one warning under a rising sun and another under a setting sun. No warning under a rising sun says "Stop". | Telling whether the sun is rising, which is compared on every tile with what standing still does. |
| What the game says of the sun is true on the side where the village is. | Only the warnings of heat, as above. | The heading of a loss, and whether the title and the finished atlas say "sunrise" or "sunset". The hints for lakes and mud name an edge of the band, which holds on both sides. |

A pilot that searches for moves completes the atlas on the first planet and two others. A new planet
is random, and isn't checked in that way. Page tests cover the controls, saving and the dialogs, and
read back the gauges, the atlas and pixels of all three canvases. No test listens to the sound.

On the atlas's map, the names are at least 12 pixels high, and the zoom buttons lie below the land.
Tests measure that on three planets, in windows from 320 to 1,280 pixels wide, and check that no
name covers another or is cut off. A device with a wider serif font has less room to spare.

## The code

- site/src/rules has the rules, with no vars or views. voyage.stet puts them together.
- site/src/draw paints the planet and the chart.
- site/src/views has the dashboard, the maps and the dialogs.
- In site/src, game.stet has the state, controls.stet the input and stage.stet the frame loop.

The page uses Stet's look, icons, dialog, toasts, tooltips, shortcuts and zoomable. The steering keys
are handled by hand, since shortcuts hears presses and not keys that are held. The atlas is a short
journal with nothing to sort or filter, so it's a list and not a data_table.
