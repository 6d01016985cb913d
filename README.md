# Keeping Up with Dusk

This is a game in a web page, drawn on a 2D canvas. You drive a village on a crawler round a small
planet, and keep it in the twilight between the scorching day and the frozen night. Chart the
planet's nine landmarks to complete the village's atlas, and haul five loads between them to build
up the village.

It's written in Stet, whose pages are experimental, and it has been tried only in Chromium.

## Start playing

You need Stet, and Node 22.15 or later. Run this in the project's folder:

    stet run --watch

1. Open http://127.0.0.1:8080, and press "Set out". The goal says that First Landfall is 118 km
   away.
2. Hold the Left arrow until the latitude by the thermometer says 17° N, which takes under two
   seconds.
3. Let go, and hold the Up arrow for about nine seconds, until a notice says "First Landfall is
   charted."
4. Press M to see it in the atlas. The sun waits while you read.

Steer with the arrow keys or W, A, S and D, or hold a mouse or a finger where you want to go. M
opens the atlas, and P or Escape pauses. The sun is always up the screen, so drive up if you're too
cold, and down if you're too hot. Stay between the dashed lines, pass close to fruit trees, and make
for the green beams of light, which stand over the landmarks that you haven't charted.

## The rules

This is their only home. A rule in **bold** must always hold, whatever else is changed.

### Heat, cold and food

- The sun goes round in three minutes. The dashed lines are at -10 °C and 40 °C, and the air beyond
  them harms the village. So do wading and empty stores. If nothing harms it, it mends.
- The stores fall by 1% a second. A grove of fruit trees is picked from its own tile or the next,
  adds 15%, and ripens again in 90 seconds. None grows near the poles.
- It's always twilight at a pole, so only hunger drives a village away. Beyond a pole is the dawn
  side, which is as safe as dusk.
- The sun is rising on the whole half of the planet from midnight to noon, right up to the poles.
  There the lookout tells a village that's too hot to drive away from the sun, and never to stop.
  One that burns there is told that the day caught up with it, and one that freezes that it outran
  the dawn.
- On the dawn side the lookout says so, and the small map turns round. Neither happens beyond about
  84° of latitude.

### The ground

- Lakes bear the crawler at 0 °C or colder, and mud at 30 °C or hotter. Crags never do. If the
  ground gives way, the crawler wades slowly, through more of the same or onto firm ground.
- A tile bears by the temperature of its center, which can be a few degrees from the air's round the
  crawler. The thermometer stays as near to the air's as it can while it shows truly whether a lake
  or mud bears the crawler. It's outside -10 to 40 °C just when heat or cold is harming the village.
- The lookout names the nearest ground within 9 km ahead that won't bear the crawler. One that meets
  crags or a shore at a steep slant can lodge in a notch, until it's steered away.
- Tracks are roads, which are faster than any open ground, but don't make water or soft mud bear the
  crawler. Both maps always show every road, including earlier villages'.
- The map has no seam. Near the poles the way round is short, but slow.

### Years and landmarks

- A year is a full trip westward round the axis, and adds a line to the atlas. Travel to the east
  has to be made up, so the Circuit gauge can go below zero.
- Any circle round a pole is a trip round the axis, however tight. So passing on one side and coming
  back on the other adds a whole turn or takes one off. That's why the goal is landmarks and not
  years.
- Beyond 75° of latitude, a village that's more than a quarter turn east of its farthest west gets a
  note by the Circuit gauge, as well as the lookout's advice. It says to make that up by circling
  the Spindle, which is the landmark at each pole, clockwise in the north and counterclockwise in
  the south.
- The village has three houses, and adds one a year until it has seven.
- A landmark is charted from 10 km away, and the nine of them complete the atlas. The ninth opens
  the atlas in place of a notice, so a haul that it opens shows only in the list there.

### Hauls

| Load | From | To | Builds | Effect |
|-|-|-|-|-|
| hull plates | First Landfall | Old Kiln | Sunshade | Halves heat's harm |
| bronze | Drowned Bell | Singing Stones | Stove | Halves cold's harm |
| jars | Old Kiln | Stranded Lighthouse | Granary | Each grove gives 25% |
| bones | Giant's Ribs | First Landfall | Pontoons | Halves wading's harm |
| lenses | Blind Observatory | North Spindle | Sunroom | Health recovers 4% a second |

- A haul is open once this village has charted both its landmarks, until it's built. You choose one
  in the atlas, which stays open, and can choose another until its load is aboard. "Give it up"
  cancels it without asking, and returns any load to its landmark. A lost village can do neither.
- While time passes, the load comes aboard within 10 km of its first landmark, and is built within
  10 km of its second. The goal names the next stop, a pink beam stands over it, and both maps mark
  it. If it's beyond the small map, an arrow at the west end points to it.
- A load cuts the crawler's top speed to 70%, even when wading, except on a road that bears it.
- A building works from the moment after it's built, and goes on that year's line. Each halved harm
  is rounded up to a whole percent a second, and then the harms add up. The fifth building finishes
  the village, and play can go on.
- **Each load is in exactly one place: at its landmark, aboard, or built. At most one is aboard, and
  a village has a building only if it carried that load from the one landmark to the other.**
- **No load or building changes which ground bears the crawler, or makes a harm harmless.**

### A second try

A village is lost when its health runs out, and a dialog opens that only its buttons close. "Try the
year again" has the focus there, and never asks first.

- The village goes back to the time, place and heading at the end of the step that began its
  unfinished year, at a standstill. Driving east over the first meridian and back doesn't move that.
- Health and stores are full, and every grove is ripe. If the year began in heat or cold, or on
  ground that had given way, so does the second try.
- **A second try never takes away a road, a charted landmark, a building or a finished year's
  line.**
- The chosen haul stays chosen. Its load stays aboard only if it was also aboard when the year
  began, and otherwise goes back to its landmark.
- The year's line starts its route and distances afresh, and keeps its "Charted" and "Built". It
  says "Second try", even once it's finished.
- **No year is tried more than twice, even in another tab, or after a reload if that try was
  saved.** After a second loss, the dialog says "This year has had its second try.", and "Set out
  again" has the focus. Each new year has its own second try, and so does a new village's first.

### Starting over

- "Set out again" begins a new village, which has the lost one's roads, but an empty atlas, and no
  haul or building. The dialog of a loss says that the atlas will be lost. Until then it can be
  read, and a complete one says only "Every landmark is charted."
- "Set out again" asks at most one question first. That's about a complete atlas, or else a finished
  village, or else one that has charted a landmark and can still try its year again.
- "New planet" always asks first, since the roads are lost too.
- "Keep it", "Stay" or Escape declines a question, and a double click or a held Enter doesn't answer
  it. It goes unanswered if another tab changes the voyage.

### Presses and the screen

- **Nothing is discarded, given up or chosen by a press that began before its button came up.** A
  loss, the ninth landmark and the fifth building each open a dialog by themselves, and a press that
  begins in its first half second does nothing either, whenever it ends. A dialog that the player
  brings up takes a new press at once, as does that of a loss after "Continue the voyage".
- **After any break, the sun waits until you mean to steer.** For half a second after a button, or a
  click outside a dialog, returns to the game, a press steers only once it has outlasted that time.
  After P, M or Escape closes a dialog, it steers at once. Keys always work at once.
- A press on a gauge or the small map steers, but one on a notice doesn't. A pointer wins over the
  keys, and the latest of several fingers wins. The nearer it is to the village, the slower it
  drives. No key steers with Ctrl, Alt or Command.
- While a pinch has left the page enlarged, two fingers on the planet zoom it and don't steer, and
  one steers once it has been alone for half a second.
- The pause screen opens at its top, even where that leaves "Roll on", which has the focus, out of
  sight.
- The names on the atlas's map are at least 12 pixels high, and its zoom buttons lie below the land.
- If the browser restarts its graphics, the planet and both maps come back by themselves.

### Saving

- The whole voyage is saved in the browser every five seconds, and at each pause, choice of a haul
  and second try. After a second try at the first year, the title says "Continue the voyage", though
  no time has passed.
- A village can typically be saved for 200 years, which is some 10 hours of play. A winding year
  adds 20 to 31 KB, so such years can fill the browser's 5 MB by about Year 165. The picture also
  slows as the years and the roads build up.
- Once storage is full, play goes on, and a notice says that it couldn't be saved. A reload goes
  back to the last save that fitted, so it can repeat a second try. A new village or a new planet
  empties the atlas, so saving works again.
- A save from before there were hauls has nothing built. One from before there were second tries
  gets that button from its next new year on.
- A save that can't be read is put aside silently, and a new voyage begins. So is one whose meters,
  tiles or speed are out of range, whose lines don't match its years, whose chosen haul is already
  built, or whose crawler's place or heading isn't a unit vector, now or at the year's start. One
  that was edited by hand can still have any distances, loads, buildings or second tries, or put the
  crawler on a crag or away from its calendar's longitude.

## What's proved, and what's only tested

Each frame moves the game on in steps of at most 25 ms, and every step is proved to keep the laws in
site/src/rules/laws.stet. These are proved for every input:

- Each material bears at just the temperatures above. No steering takes the crawler off ground that
  bears it onto ground that doesn't, or onto a crag.
- Lakes and mud each bear at a safe temperature near an edge of the band, and then have a higher top
  speed than the meadow or scree beside them. A firm road's is higher still, and the same open
  ground is never faster nearer a pole. A load leaves 70% of it, except on a firm road.
- Each tile that the crawler comes onto becomes a road, and a new village gets them all.
- A year is added just when the net angle traveled west reaches another full turn, and retracing a
  route exactly adds none. The atlas has one finished line for each year.
- A fed village on firm ground in the band loses no health, and any other loses some. Health changes
  by just the amount that its buildings allow, and it's lost just when that runs out.
- A step picks just the ripe groves in reach, which adds at least one grove's yield or fills the
  stores. It charts just the landmarks within 10 km.
- Only a living village with no load can choose a haul, and only an open one. Its load comes aboard,
  and is then built, just within 10 km of each end. No load is in two places.
- A second try goes back to where and when the year began, with full health and stores, and with a
  load only if that was aboard then too. Only a lost village gets one, and only once in a year.
- No frame or second try takes away a road, a charted landmark, a building or a finished line.
- The thermometer agrees with whether a lake or mud bears the crawler. The lookout names the most
  pressing harm, and never says to stop under a rising sun. The note at a pole is chosen just when
  the rules say.
- In the grid that the tiles are made from, every border can be crossed both ways.

Three things are proved of the page itself, by Stet's experimental model of pages. No frame changes
the voyage at the title or in a dialog. "New planet" takes effect only after a yes, and so does "Set
out again" wherever the rules say that it asks. Loading takes up the whole of the voyage that was
read.

A proof says nothing of a call that stops with an error. The rest is only tested:

- Geometry is only tested, though the proofs lean on it. That's the sun's place and whether it's
  rising, distances, where a move ends, a place's temperature, tile and longitude, and that the
  tiles cover the sphere without a seam.
- So are the crawler's real speed and turning, the lookout's sight of the ground ahead, where groves
  grow, and which landmarks each haul joins.
- So is the way that the page uses the rules: that each key and button applies the right one and
  does nothing else, which question is asked and how landmarks are counted for it, and which presses
  count.
- So are saving, reloading and other tabs, and all that's drawn or said. Layout is measured in
  windows from 320 to 1,280 pixels wide, and a device with a wider serif font has less room to
  spare.
- A pilot that searches for moves completes the atlas on three planets, and all five hauls on the
  first. A new planet is random, and isn't checked in that way.

Touch is only emulated, and no test listens to the sound.

## Working on it

    stet test --scripts   # runs the tests, which need Chromium and take about ten minutes
    stet prove            # proves the claims
    stet release          # writes the site to site/dist

The code is in site/src, with its tests beside it.

- rules/ has the rules, with no vars or views, and its voyage.stet puts them together. The laws, the
  spec functions and the tests' slow models look like the code that they check. Keep them apart from
  it, so that one slip can't change both.
- game.stet has the state, stage.stet the frame loop and controls.stet the steering. presses.stet
  decides which presses count, and says what a new button owes it.
- draw/ paints the planet and the chart, and views/ has the dashboard, the maps and the dialogs.
- helpers.tests opens and drives the page, and rules/fixtures.tests builds voyages for tests.

The scripts in test/ check what a page test can't, such as a restart of the browser's graphics.
proofs/found has the proofs that took a long search, which `stet prove` writes and reuses.

The page uses Stet's look, icons, dialog, toasts, tooltips, shortcuts and zoomable. The steering
keys are handled by hand, since shortcuts hears presses and not keys that are held. The atlas has
nothing to sort or filter, so it has lists and no data_table.
