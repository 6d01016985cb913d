# Reviews

## 2027-01-08, of 844001d

### Bugs

Both were seen in the built site, in headless Chromium, in real time. Touch was emulated, and not
tried on a real phone.

**1. A finger that's steering when the village is lost can press "Set out again", and the village is
gone for good.**

- **Input:** on a touch screen of 390 by 800, tap "Set out". Hold one finger still at (195, 551),
  just below the village. It freezes after about 14 s, and the dialog opens under the finger. Lift
  the finger, at once or 3 s later.
- **Right answer:** the dialog stays, with "Try the year again". Holding a finger is how README.md
  says to steer, and the player has chosen nothing. The ticket gives a lost village a second try so
  that a moment's slip doesn't throw it away.
- **What it did:** lifting the finger pressed "Set out again", and a new village was saved over the
  lost one. From a save with eight landmarks, four buildings and its second try unused, it left no
  landmark and no building, with no question and no way back. That happened with holds of 0.5, 1, 2
  and 4 s. Below the village is also where the lookout sends one that's too hot.
- **With a mouse too:** a fresh press that's meant to steer does the same, even 40 ms after the
  dialog opens, before anyone could have seen it. At 1280 by 800, chart First Landfall, and then
  steer by pressing at (768, 491) for 0.3 s in every 0.7 s until the village is lost. A mouse that's
  held through the loss is harmless, and so is a finger that has slid 40 pixels.

**2. A double click on "Try the year again" sets the sun going.** This one is small.

- **Input:** lose a village in Year 1. Double-click or double-tap "Try the year again", with about
  0.1 s between the presses, and touch nothing more.
- **Right answer:** "The sun waits until you steer", as README.md and the ticket's case 1 say. The
  player only pressed a button, and a double click on "Stay" or "Keep it" does nothing extra.
- **What it did:** time ran, and the advice that the sun waits went. After 3 s it was 2 °C, with
  stores at 97%. At 25 s the village froze, and the dialog said "This year has had its second try."
  A double click on "Roll on" starts the sun too.

### For the owner to decide

- **Should "Set out again" ask while a second try is unused?** Today it discards eight landmarks and
  four buildings at one press, as case 6 says. On an upright phone it comes up where "Continue the
  voyage" was. A true double tap is ignored, but a second tap about 0.6 s after the first discarded
  such a village at 390 by 800, 360 by 740 and 320 by 570.
- **Should a save that can't be read be mentioned?** README.md names this gap. With a save's last 20
  characters cut off, the title says "Set out" and nothing else, and the planet's roads and the
  village seem never to have been. The text is kept under "voyage.unread", out of a player's reach.
- **Should a second try begin in harm's way?** README.md says that it can. Wait 16 s at 20° N, 358° W
  from sunset, and drive on into Year 2. Its second try begins at -49 °C. A searching pilot survived
  that, and five milder starts, so I found none that's hopeless.
- **Is it all right that a year can be tried any number of times while storage is full?** README.md
  names this gap, though the ticket allows no third try "even after a reload". I had three second
  tries at Year 1, by reloading after each. Each reload also loses all play since the last save.

### What else was tried

These showed nothing wrong.

- The ticket's cases 1 and 2, Escape in the dialog of a loss, and a held Enter at the title and in
  the atlas.
- Some 1,100 random moves in the browser, round the North Spindle and on its way, with 24 second tries
  and many reloads. After each, the save was checked against the proved rules of years and of second
  tries, and after each reload, the gauges against what they showed before.
- A second tab, a tab that comes back by the Back button after another's second try, play while
  storage is full or blocked, a reload on a new planet, and windows from 1 by 1 to 3,840 by 2,160.
- Other planets. The pilot completed the atlas on 12 more. On 300, every landmark has a way to it
  that crosses no crag and never steps straight between a lake and mud.

I didn't try a save of 300 years, the sound, or any browser but Chromium.
