# Reviews

## 2027-01-08, of 844001d

### Bugs

Both were seen in the built site, in headless Chromium, in real time. Touch was emulated, and not
tried on a real phone.

**1. A finger that's steering when the village is lost can press "Set out again", and the village is
gone for good.**

- **Input:** on a touch screen of 390 by 800, tap "Set out". Hold one finger still at (195, 551),
  just below the village. It freezes after about 14 s, and the dialog opens under the finger. Lift
  the finger, at once or 3 s later.
- **Right answer:** the dialog stays, with "Try the year again". Holding a finger is how README.md
  says to steer, and the player has chosen nothing. The ticket gives a lost village a second try so
  that a moment's slip doesn't throw it away.
- **What it did:** lifting the finger pressed "Set out again", and a new village was saved over the
  lost one. From a save with eight landmarks, four buildings and its second try unused, it left no
  landmark and no building, with no question and no way back. That happened with holds of 0.5, 1, 2
  and 4 s. Below the village is also where the lookout sends one that's too hot.
- **With a mouse too:** a fresh press that's meant to steer does the same, even 40 ms after the
  dialog opens, before anyone could have seen it. At 1280 by 800, chart First Landfall, and then
  steer by pressing at (768, 491) for 0.3 s in every 0.7 s until the village is lost. A mouse that's
  held through the loss is harmless, and so is a finger that has slid 40 pixels.

**2. A double click on "Try the year again" sets the sun going.** This one is small.

- **Input:** lose a village in Year 1. Double-click or double-tap "Try the year again", with about
  0.1 s between the presses, and touch nothing more.
- **Right answer:** "The sun waits until you steer", as README.md and the ticket's case 1 say. The
  player only pressed a button, and a double click on "Stay" or "Keep it" does nothing extra.
- **What it did:** time ran, and the advice that the sun waits went. After 3 s it was 2 °C, with
  stores at 97%. At 25 s the village froze, and the dialog said "This year has had its second try."
  A double click on "Roll on" starts the sun too.

### For the owner to decide

- **Should "Set out again" ask while a second try is unused?** Today it discards eight landmarks and
  four buildings at one press, as case 6 says. On an upright phone it comes up where "Continue the
  voyage" was. A true double tap is ignored, but a second tap about 0.6 s after the first discarded
  such a village at 390 by 800, 360 by 740 and 320 by 570.
- **Should a save that can't be read be mentioned?** README.md names this gap. With a save's last 20
  characters cut off, the title says "Set out" and nothing else, and the planet's roads and the
  village seem never to have been. The text is kept under "voyage.unread", out of a player's reach.
- **Should a second try begin in harm's way?** README.md says that it can. Wait 16 s at 20° N, 358° W
  from sunset, and drive on into Year 2. Its second try begins at -49 °C. A searching pilot survived
  that, and five milder starts, so I found none that's hopeless.
- **Is it all right that a year can be tried any number of times while storage is full?** README.md
  names this gap, though the ticket allows no third try "even after a reload". I had three second
  tries at Year 1, by reloading after each. Each reload also loses all play since the last save.

### What else was tried

These showed nothing wrong.

- The ticket's cases 1 and 2, Escape in the dialog of a loss, and a held Enter at the title and in
  the atlas.
- Some 1,100 random moves in the browser, round the North Spindle and on its way, with 24 second tries
  and many reloads. After each, the save was checked against the proved rules of years and of second
  tries, and after each reload, the gauges against what they showed before.
- A second tab, a tab that comes back by the Back button after another's second try, play while
  storage is full or blocked, a reload on a new planet, and windows from 1 by 1 to 3,840 by 2,160.
- Other planets. The pilot completed the atlas on 12 more. On 300, every landmark has a way to it
  that crosses no crag and never steps straight between a lake and mud.

I didn't try a save of 300 years, the sound, or any browser but Chromium.

## 2027-01-08, a second review, of 7e2d1c5

The code is the same as in the review above, so its bugs and questions stand. This one looked
elsewhere: at hauls, the notices, the maps, the sound and a long voyage.

### Bugs

Both were seen in the built site, in headless Chromium, in real time. Touch was emulated.

**1. A finger that steers to the ninth landmark can press "Give it up", and the load is gone.** This
is like bug 1 above, but in the atlas, and with a living village.

- **Input:** on a touch screen of 844 by 390, take up a village that has the hull plates aboard, and
  has charted all but the North Spindle. It's at 86° N, with the Spindle to its right. (I edited the
  landmarks and hauls in one of the pilot's saves to get this.) Hold one finger still at (768, 267).
  After 1.4 s the Spindle is charted, and the atlas opens under the finger. Lift it, at once or 3 s
  later.
- **Right answer:** the plates stay aboard. Holding a finger is how README.md says to steer, and the
  player neither opened the atlas nor chose anything in it.
- **What it did:** lifting the finger pressed "Give it up". The haul went from "Aboard" to "Open",
  and that was saved, so the plates have to be fetched again from First Landfall. At 1024 by 768,
  the same happened to the plates at (940, 303), the bronze at (940, 419) and the jars at (940, 516).
  The finger has to be just where the button comes up, so this will be rare.

**2. After the browser restarts its graphics, the planet is blank, and both maps lose their land and
roads until a reload.** A browser can do that when a graphics driver is reset. Nothing saved is lost.

- **Input:** start Chromium with canvases on its GPU process, by `--use-angle=swiftshader
  --enable-gpu --ignore-gpu-blocklist --enable-gpu-rasterization --enable-unsafe-swiftshader`. Set
  out, hold Up for 4 s, and pause. Send the DevTools command `Browser.crashGpuProcess`, wait 6 s, and
  press "Roll on". I forced the restart in that way, and haven't seen one happen by itself.
- **Right answer:** the planet and the maps come back, since the browser does restore the canvases.
  README.md says that "Both maps always show every road".
- **What it did:** the gauges and "The sun waits until you steer" lay over an empty screen. The
  planet came back only on steering, so the player has to start the sun blind. The small map and the
  atlas's map then showed the routes and marks, but no lakes, mud, crags or roads. They stayed so
  through more driving, reopening the atlas and a second try. A reload mended them.

### For the owner to decide

- **Should a press on a notice steer?** A press on a gauge or the small map does, but one on a notice
  does nothing. At 320 by 570, the news of First Landfall lies below the village for 7 s, which is
  where the lookout sends one that's too hot. A finger held at (160, 500) left the crawler standing.
  README.md says that only one notice at a time is tested. Circling a Spindle stacks up three, which
  cover the right half of the screen from the village down.
- **Should a pinch be able to undo a zoom while driving?** At 390 by 800, pinch to enlarge the
  atlas's text, pan to "Close" and tap it. The game stays enlarged, with the village out of sight.
  Pinching back there doesn't shrink it, but steers and starts the sun. It does work in the atlas.
- **Is "about 300 years" the limit to promise?** README.md reckons 13 KB a year, but the pilot's four
  winding years took 21 to 23 KB each. With such years repeated, a save of 235 years fitted, and one
  of 245 didn't.

### What else was tried

These showed nothing wrong.

- Double clicks and double taps on "Choose" and "Give it up", and on "New planet" in six windows. A
  held Enter on "Choose", and M after a choice or a click on the map.
- Letting go of the mouse over a button or outside the window, Escape with the pointer resting on
  "Pause", and the keys after a click on a notice or on "Sound".
- A frozen tab that wakes after another has played, and "Sound" pressed in another tab. With storage
  full, opening a second tab, and leaving and coming back by the Back button, lost no play.
- Saves of 20, 100 and 235 years. The last loaded in 1.5 s and kept time, at 11 frames a second with
  no GPU, against 27 for three years. A crawler that has all but stopped, at a speed of 1e-107, is
  saved and read back.
- Nine years in 25 s round the North Spindle, forced colors, and a 24-pixel default font. The bells
  start under the browser's rule against autoplay, though I couldn't listen to them.

I didn't try a real phone, a screen reader, or any browser but Chromium.
