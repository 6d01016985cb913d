# Keeping Up with Dusk

A game in a web page, drawn on a 2D canvas. You drive a village on a crawler round a small planet,
and keep it in the twilight between the scorching day and the frozen night. The sun goes round in
three minutes. Chart the planet's nine landmarks, two of which are at the poles, to complete the
village's atlas, and haul five loads between them to build up the village.

It's written in Stet, whose pages are experimental. It has been tried only in Chromium.

    stet run --watch    # serves it at http://127.0.0.1:8080, and needs Node 22.15 or later
    stet test --scripts # runs the tests, some of which need Chromium
    stet prove          # proves the claims
    stet release        # writes the site to site/dist

## Playing

Steer with the arrow keys or W, A, S and D, or hold a pointer or a finger where you want to go. The
sun is always up the screen. M opens the atlas, and P or Escape pauses. The voyage is saved in the
browser at each pause, at each choice of a haul, at a second try, and every five seconds.

- **Stay between the dashed lines,** at -10 °C and 40 °C. Beyond them the village is harmed.
- **Lakes** bear the crawler at 0 °C or colder, and **mud** at 30 °C or hotter. Crags never do. If
  the ground gives way, the crawler wades slowly, and the village is harmed until it's out.
- **Fruit trees** fill the stores as you pass. None grows near the poles, where the way is short
  but slow.
- **Tracks** are roads, which are faster than any open ground. They outlast a village that's lost,
  but its atlas and its buildings don't. "Set out again" asks first if that atlas is complete, if
  the village is finished, or if it has charted a landmark and can still try its year again.
- **Green beams of light** stand over the landmarks that you haven't charted.

These always hold:

- **Nothing is discarded, given up or chosen by a press that began before its button came up.** A
  loss, the ninth landmark and the fifth building each open a dialog by themselves, and a press that
  begins in its first half second does nothing either, whenever it ends. Keys work at once.
- **After any break, the sun waits until you mean to steer.** For half a second after a button, or a
  click outside a dialog, returns to the game, a press doesn't steer. If it's still held after that,
  it does. Keys steer at once.

**A village can be saved for about 200 years,** which is some 10 hours of play. Old years' routes are
kept whole, and a winding one adds 20 to 31 KB to the save, until the browser's 5 MB is full. After
that the game goes on, but a notice says that it couldn't be saved, and a reload goes back to the last
save that fitted. A new village or a new planet starts an empty atlas, so saving works again. The
picture also slows as the years and the roads build up.

## Hauls

| Load | From | To | Builds | Effect |
|-|-|-|-|-|
| hull plates | First Landfall | Old Kiln | Sunshade | Halves heat's harm |
| bronze | Drowned Bell | Singing Stones | Stove | Halves cold's harm |
| jars | Old Kiln | Stranded Lighthouse | Granary | Each grove gives 25% |
| bones | Giant's Ribs | First Landfall | Pontoons | Halves wading's harm |
| lenses | Blind Observatory | North Spindle | Sunroom | Health recovers 4% a second |

- **Choose one in the atlas.** A haul is open once this village has charted both its landmarks, until
  it's built. The choice can be changed until the load is aboard. "Give it up" cancels the haul, and
  returns any load to its landmark. A lost village can do none of this.
- **Fetch the load, and deliver it.** While time passes, it comes aboard within 10 km of its first
  landmark, and is built within 10 km of its second. The goal names the next stop, a pink beam stands
  over it, and both maps mark it.
- **A load is heavy.** The crawler's top speed is 70% of what it would be, even when wading, except
  on a road that bears it. Both maps always show every road, including earlier villages'.
- **A building** works from the moment after it's built, and goes on that year's line in the atlas.
  Each halved harm is rounded up to a whole percent a second, and then the harms add up. The fifth
  building finishes the village, and play can go on. The atlas needs only the nine landmarks.
- **The choice, the load and the buildings are saved.** A save from before there were hauls has
  nothing built. A new village starts with no haul and no building.

These always hold:

- Each load is in exactly one place: at its landmark, aboard, or built. At most one is aboard, and a
  village has a building only if it carried that load from the one landmark to the other.
- No load or building changes which ground bears the crawler, or makes a harm harmless.
- A village that never chooses a haul drives and fares exactly as it did before there were any.

## A second try

When the village is lost, "Try the year again" has the focus, and never asks first.

- **The village goes back** to where and when the unfinished year began, facing as it did then, at a
  standstill. Health and stores are full, every grove is ripe, and the sun waits until you steer.
- **It keeps** its roads, charted landmarks and buildings, including that year's. The haul that was
  chosen at the loss is still chosen.
- **A load stays aboard only if it was also aboard when the year began.** Any other goes back to its
  landmark, to be fetched again. Otherwise a loss would move it without its being carried.
- **The year's line** starts its route and distances afresh, and keeps its "Charted" and "Built". It
  says "Second try", also once it's finished.
- **Each year can be tried again once.** After a second loss in one year, the dialog says "This year
  has had its second try.", and "Set out again" has the focus. The next year has its own second try,
  and so does a new village's first.
- **All of this is saved.** A save from before there were second tries doesn't say where its year
  began, so it gets the button from its next new year on.

These always hold:

- A second try never takes away a road, a charted landmark, a building or a finished year's line.
- No year is tried more than twice, even in another tab, or after a reload if that try was saved.
- A village that's never lost drives and fares exactly as it did before there were second tries.

## Settled by the owner

- A press on a notice doesn't steer, though one on a gauge or the small map does.
- A save that can't be read is put aside silently, and a new voyage begins.
- A second try can begin in harm, if the year began in the heat or the cold, or on ground that had
  given way.
- While nothing can be saved, a reload can repeat a second try, since it goes back to the last save
  that fitted. Without a reload, a year still has just one.

## Where the brief was silent

- A year is a full trip **westward**. Travel to the east has to be made up, and the Circuit gauge
  can go below zero.
- A tight circle round a pole is a trip round the axis, so it's a year. That's why the goal is
  landmarks and not years. It's always twilight there, and only hunger drives a village away.
- That holds however tight the turn. Passing on one side of a Spindle and coming back on the other
  is a trip round the axis, which adds a whole turn to the Circuit or takes one off.
- A note by the Circuit gauge says to circle the Spindle, clockwise in the north and
  counterclockwise in the south, to make up lost ground. It's there just while the village is beyond
  75° of latitude, and more than a quarter turn east of the farthest west that it has been. The
  lookout's advice goes on beside it.
- Beyond a pole is the dawn side, which is as safe as dusk.
- The sun is rising on the whole half of the planet from midnight to noon, right up to the poles.
  There the lookout tells a village that's too hot to drive away from the sun, and never to stop.
  One that burns there is told that the day caught up with it, and one that freezes that it outran
  the dawn.
- The dawn side's notice and the small map's turning round keep a margin, so neither happens beyond
  about 84° of latitude.
- A landmark is charted from 10 km away. A grove is picked from its own tile or the next, and ripens
  again in 90 seconds.
- A crawler that meets crags or a shore at a steep slant can lodge in a notch, until it's steered
  away. The lookout names the nearest ground within 9 km ahead that won't bear it.
- The dialog of a loss says that the atlas will be lost. "Keep it" or Escape declines the question
  that "Set out again" asks, and a double click or a held Enter doesn't answer it. Just one is asked:
  about a complete atlas, or else a finished village, or else one that can still try again.
- Any question, including "Leave this planet?", goes unanswered if another tab changes the voyage.
- A dialog that the player brings up takes a new press at once. That includes the dialog of a loss,
  after "Continue the voyage". A new press also steers at once after P, M or Escape closes a dialog.
- If several fingers are down, the latest one steers. But while a pinch has left the page enlarged,
  two fingers on the planet zoom it and don't steer, and one steers once it has been alone for half a
  second.
- A crawler that's wading can go on through the same material, or onto firm ground.
- A road doesn't make water or soft mud bear the crawler.
- A tile bears by the temperature of its center, and the village is harmed by the air round the
  crawler. The two can differ by a few degrees. The thermometer shows the air's, except where that
  would mislead: on a lake it's at 0 °C or colder just when the lake bears the crawler, and on mud
  it's at 30 °C or hotter just when the mud does. It stays as near to the air's as that allows, so
  it's outside -10 to 40 °C just when heat or cold is harming the village.
- The ninth landmark opens the atlas in place of a notice, so a haul that it opens shows only in the
  list there.
- While the village is lost, its complete atlas says only "Every landmark is charted."
- Choosing a haul leaves the atlas open. "Give it up" doesn't ask first, even with a load aboard.
- A second try goes back to the end of the step that began the year. Driving east over the first
  meridian and back doesn't move it.
- After a second try at the first year, the title says "Continue the voyage", though no time has
  passed.
- The pause screen opens at its top, even where that leaves "Roll on", which has the focus, out of
  sight.
- If the browser restarts its graphics, the planet and both maps come back by themselves.
- A haul's stop that's beyond the small map is marked by an arrow at its west end.

## The rules, and how they're checked

For each picture, or *frame*, the game moves on in *steps* of at most 25 ms, until the frame's time
is up or the village is lost. `Voyage.advance` is proved to do just that, and every step is proved
to keep the laws in site/src/rules/laws.stet.

All the rules in the table share three gaps:

- **The proofs are about the rules, and not about how the page uses them.** It's only tested that
  each frame, key and button applies the right rule and changes nothing else. So a second try is
  proved to keep the roads, but that "Try the year again" does just that is only tested. The few
  things that are proved of the page follow the table.
- **Geometry is only tested,** by examples and after every step of random drives. That's the sun's
  place, distances, where a move ends, and a place's temperature, tile and longitude.
- **A proof says nothing of a call that panics,** which is to say one that stops with an error.

| Rule | Proved | Only tested |
|-|-|-|
| Whether ground bears the crawler depends on its material and its present temperature. | Each material bears at just the temperatures above. No steering takes the crawler from a tile that bears it to one that doesn't, or onto a crag. It rolls straight on if the ground there bears it, or if it's wading and that's more of the same. Otherwise it tries four slants to each side, and halts only if all are shut. | Its speed and its turning, and so that it does reach a far shore. |
| The thermometer is true of the ground and of the air. | On a lake or on mud, its reading is on the bearing side of the mark just when that ground bears the crawler. Elsewhere it's the air's. It's outside the band just when the air is, provided that the air is within ten degrees of the tile. | That the air and the tile are within four degrees, at every corner of every tile, and that the number and the needle show the reading. |
| Shortcuts mean flirting with an edge. | Lakes and mud each bear at some safe temperature, and never more than ten degrees inside the band. Their top speed is then higher than meadow's or scree's. | That both can be crossed unharmed, and that planets have them. |
| A year takes a full trip round the axis, and doubling back never adds one. | Each step moves the calendar to the crawler's longitude. A year is added just when the net angle traveled west reaches another full turn, and is never taken away. Retracing a route exactly adds none. Coming back on the other side of a pole can add one, since that goes round the axis. | That the longitudes add up to the turns that were really made, which is compared with another count near each pole. |
| Circling the way that the note says raises the Circuit. | Each note is chosen just when the village is beyond 75° toward its pole, and has lost more than a quarter turn. A move west that stays within the lost ground, and is less than half a turn, makes up just that much. It never lowers the Circuit's whole percent, and raises it if it's 7.2° or more. | That the way which it names is west on the screen, at both poles, and that the note is shown. |
| Each circuit adds a line to the atlas. | The atlas has as many finished lines as there have been years, and no frame changes one. Each step adds its distance to the year's line, and counts as road, ice or baked mud just when the crawler is on that. | A line's route, title, wording and drawing. |
| The map has no seam, even at the poles. | In the grid that the tiles are made from, every border can be crossed both ways. Each cell has six neighbors, apart from six cells that have four. | That the tiles meet corner to corner and cover the sphere once, that the crawler never skips one, and that it and the camera pass smoothly over a pole. |
| Tracks remain as roads. | Each tile that the crawler comes onto becomes a road, whatever it's made of. No other does, and no frame removes one. The crawler is driven as on a road just when its tile was one before it came. On firm ground, a road's top speed is higher than any open ground's. A new village gets all of the lost one's roads. | That the crawler reaches those speeds, and that roads are saved, and drawn on the ground and on both maps. |
| Routes near the poles are rougher. | Off the roads, the same firm ground is never faster nearer a pole, and is slower at the pole than at 45°, and at 45° than at the equator. | That the crawler's speed follows that, and that there's more scree and crag there. |
| The twilight is safe. | A fed village on firm ground in the band loses no health. Any other loses some in each step, even on a road. It's lost just when its health runs out, to something that was harming it, and then time stops. That holds whatever it has built, so no building makes a harm harmless. | That the gauge shows it. |
| Fruit trees fill the stores. | Each step picks just the ripe groves on the crawler's tile and the next ones. Picking adds at least 15% to the stores, or 25% with the Granary, or fills them. Otherwise they fall by 1% a second. | That each grove adds exactly that much, and where groves grow. |
| Landmarks are charted by reaching them. | A step charts just those within 10 km, and that village never forgets one. The atlas is complete just when all nine are charted. A frame reports just the landmarks and the years that it added. | The notices and the beams. On random planets, that crags wall in no landmark, and that none in a lake or in mud can be charted from outside it. |
| A haul can be chosen only while it's open. | A choice takes effect just when the village is alive and has no load aboard, and has charted both ends and not built it. A living village can always give one up, and a lost one can't. Neither loads or builds anything. A new village has no haul, no building and none open. | Which landmarks each haul joins, and the atlas's list and buttons. |
| Each load is in one place, and a building was carried there. | At most one load is aboard, and none is both built and chosen or aboard. A step takes the chosen load aboard just within 10 km of its first landmark, and builds it just when it's aboard within 10 km of its second, in the year under way. No frame removes a building, and a frame reports just what it loaded and built. | The notices, the goal, the beam, the marks, the drawings, and the order of a year's buildings. That all five can be built in one voyage on the first planet. |
| A load is heavy, except on a road that bears the crawler. | The crawler is driven as laden just when a load is aboard. Its share of its top speed is then 70%, or 100% on such a road. No load or building changes which ground bears it. | That its speed follows that share. |
| Each building has its effect, from the step after it's built. | Health changes by just the amount that the buildings allow, with each halved harm rounded up before they're added. For the Granary, see the row on fruit trees. | That the gauges show it. |
| A village that never chooses a haul drives and fares as before. | It never gets a load or a building, so it keeps all its top speed, and is harmed and mends at the old rates. | Nine random drives give the same health, stores and progress as they did before there were hauls. |
| A second try goes back to where and when the year began. | A new village, and each step that begins a year, remember that moment's time, crawler and load, and no other step changes them. A second try restores that time, place, heading and calendar, at a standstill, with full health and stores and no grove picked. The year's line keeps its landmarks, starts its route and distances afresh, and is marked "Second try". No step adds or removes that mark. | That the sun then waits, that the gauges, the maps and the atlas show it, and that an older save gets the button only from its next new year. |
| A second try takes nothing away. | The roads, the charted landmarks, the buildings, the finished lines and the chosen haul are all kept. A load is aboard afterward just if it was both at the loss and when the year began. | That they're drawn and saved. |
| No year is tried more than twice. | A second try takes effect just when the village is lost, knows where its year began, and hasn't had one that year. Until the next year, no frame gives that try back. Each new year and new village starts at its first try. | That this lasts through a reload and holds in another tab, and the dialog's buttons, words and focus. It doesn't last through a reload while nothing can be saved. |
| A village that's never lost drives and fares as before. | A second try does nothing to a living village, and its steps still keep all the rules above. | The nine random drives above, whose figures are unchanged. |
| The lookout never advises stopping where that makes an overheated village hotter. | Above 40 °C, it gives one warning under a rising sun and another under a setting sun. No warning under a rising sun says "Stop". It warns of cold, wading and hunger just when each is the most pressing harm. | Telling whether the sun is rising, which is compared on every tile with what standing still does. That it names whatever has brought the crawler to a halt. |
| What the game says of the sun is true on the side where the village is. | The warnings of heat fit the sun's course, as in the row above. The dawn side's notice never comes under a setting sun. | Where that notice begins, and where the small map turns round. The heading of a loss, and whether the title and the finished atlas say "sunrise" or "sunset". The hints for lakes and mud name an edge of the band, which holds on both sides. |

These are proved of the page itself, by Stet's experimental model of pages:

- A frame doesn't change the voyage at the title or in a dialog.
- "New planet" takes effect only after a yes, and so does "Set out again" if the atlas is complete,
  the village is finished, or it has charted a landmark and can still try its year again. Which
  question was asked, that any other village gets none, and counting the landmarks are only tested.
- The rule that loads and builds is used only as time passes, and the rule that starts a year's line
  afresh only in a second try. That doesn't stop a button from replacing the hauls or the atlas
  outright.
- Loading takes up the whole of the voyage that was read, so it can't ripen a picked grove. Writing
  the save and reading its text are only tested.

It isn't proved that "Set out again" is offered only for a lost village, or that nothing but it and
"New planet" can discard one.

A saved voyage is checked as it's read: its meters, its tiles and its speed have to be in range, its
lines have to match its years, its chosen haul can't be built already, and the crawler's place and
heading have to be unit vectors, both now and at the year's start. One that fails is put aside
without a word, and a new voyage begins. One that was edited by hand can still have any distances,
loads, buildings or second tries, or put the crawler on a crag or away from its calendar's longitude.

A pilot that searches for moves completes the atlas on the first planet and two others, and on the
first it goes on to make all five hauls. A new planet is random, and isn't checked in that way. Page
tests cover the controls, saving and the dialogs, and read back the gauges, the atlas and pixels of
all three canvases. In eleven windows, they check that one piece of news and the advice leave the
village, the gauges and the buttons in sight, and in fifteen, that the note by the Circuit gauge
covers none of those and isn't covered. In ten of phone size, they check that none of the ten goals
of a haul covers anything. At 320 by 570 and 568 by 320, with a mouse and with a finger, they check
that the dialog of a loss opens with all of it in sight. The scripts in test/ check what a page test
can't: the contrast of text, Caps Lock, leaving the window just as a key goes down, undoing a zoom,
and a restart of the browser's graphics. No test listens to the sound.

Which presses count is only tested, and touch is only emulated. Tests hold a mouse and a finger on
each button in sight of each screen that can come up under them, and press just after each of the ten
ways back into the game.

On the atlas's map, the names are at least 12 pixels high, and the zoom buttons lie below the land.
Tests measure that on three planets, in windows from 320 to 1,280 pixels wide, and check that no
name covers another or is cut off. A device with a wider serif font has less room to spare. In
twelve windows, tests check that the atlas opens with the whole map, its buttons and the hauls'
heading in sight.

## The code

- site/src/rules has the rules, with no vars or views. voyage.stet puts them together, and
  laws.stet says what it has to do.
- proofs/found has proofs that took a long search, which `stet prove` writes and reuses.
- site/src/draw paints the planet and the chart.
- site/src/views has the dashboard, the maps and the dialogs.
- In site/src, game.stet has the state, controls.stet the steering and stage.stet the frame loop.
  presses.stet drops the presses that weren't meant for a button.

The page uses Stet's look, icons, dialog, toasts, tooltips, shortcuts and zoomable. The steering keys
are handled by hand, since shortcuts hears presses and not keys that are held. The atlas is a short
journal and five hauls, with nothing to sort or filter, so it has lists and no data_table.
