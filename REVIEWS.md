# Reviews

Bugs 1 to 5 below have been fixed. Bug 6 stays, and is among README.md's limits.

## 2027-01-09, at c30cd65

Three bugs were found, and none is in SPEC.md's rules about floss, overlap, production or the needle.
Cloth A and places are as in TICKET.md, and `cloth_a` in site/src/rules/helpers.tests has that cloth.

### What I tried

I drove the built page in a real Chromium, by mouse, keys and emulated touch. These were right:

- 300 random purchases, moves, unpickings, runs and reloads, checked against a separate model of
  places, pennies and floss.
- Double clicks on Move, a card and Pick it up, and a peacock that's finished in the hand or behind
  New cloth's dialog.
- Odd lettering (accents, emoji, markup, unseen characters, 200,000 letters), odd border lengths and a
  long signature.
- A move on a cloth of 479 queued ornaments, which ran at 56 frames a second.
- A tab that comes back by Back, or from being frozen, after another has played. A killed browser kept
  its finished figures.

### Bugs, worst first

**1. New cloth, in a tab that isn't saved, also destroys the other tab's saved sampler.** This is rare,
since it takes a failed save.

- Input: on cloth A in tab 1, fill the browser's storage, then buy a heart, let it finish and pause.
  Free the storage, open tab 2, and finish a poppy there. Press Resume in tab 1, which then says "This
  sampler isn't saved, since another tab has saved a different one." Press New cloth there, and Start
  again.
- Right: only tab 1's sampler goes, or the dialog says that both will. It says just "This sampler will
  be gone for good", and the page has called the other a different one. Resume, in the same state, asks
  before it gives up the other tab's.
- Seen: both tabs went from 11 finished figures to none, and a reload brought nothing back.

**2. A figure is bought or moved out of view if the page is scrolled away from it.**

- Input: on cloth A, on a phone held sideways (844 × 340), pick the heart and tap square (60, 58).
  Scroll up to the guide, and tap Stitch here. Or, in a 683 × 650 window with a heart queued, pick the
  heart's card, scroll down to the queue and press Enter.
- Right: nothing is put down, and the heart is brought into view. README.md and TICKET.md both say that
  nothing is put down out of view.
- Seen: the phone bought a heart at (57, 54), wholly below the screen, and Move here moved one there.
  The window bought one at (0, 0), wholly above it. On a cloth whose first free place is (0, 54), the
  phone needs no tap on the cloth, and the unseen heart was finished for good within six seconds.

**3. In a short, narrow window, the peacock's room is lost with the warning off the screen.**

- Input: on cloth A, in a 960 × 500 window (about a 1920 × 1080 screen at 200%), click the hen's card
  and then square (80, 47).
- Right: "This leaves no room for the peacock." shows before the click, as README.md says, and as it
  does at 960 × 600.
- Seen: picking the card scrolled the cloth into view and left the guide above the window. The hen was
  bought at (75, 42), and the warning was never on the screen.

### For the owner to decide

- **Should the guide suggest a pattern that can only cost the peacock?** On cloth A it suggests the fox
  and marks its card. Each of the fox's 193 places crowds out the peacock or its moth. Each is warned of.
- **Should room be kept for a missing starter?** README.md says that it isn't. I left just the
  peacock's space and a 35 × 12 strip, with the poppy, the bramble and the moth still to come. A second
  marigold went in the strip with no warning, though the four then no longer all fit.
- **Should a move outlast a crash?** README.md says that a crash can undo a minute of play. I moved a
  fox, and killed the browser two seconds later. The fox came back at its old place with no word. The
  game opens running, so a figure can then be finished for good where it wasn't wanted.
- **Should toasts cover the queue?** At 1440 × 900, a refusal's toast can lie over Move and the
  scissors, and takes their clicks until it goes.

## 2027-01-09, second review, at 088235a

Three more bugs were found, and again none is in SPEC.md's rules. The code is as it was for the review
above, so its three bugs are still open.

### What I tried

I drove the built page in a real Chromium, where the first review hadn't been: screens of other pixel
densities, a graphics reset, and two windows that save at once. Screens, touch and the stylus were
emulated. These were right:

- A double click, a double tap and a held Enter on the scissors, which unpick just one figure. Two taps
  half a second apart unpick two.
- Shortcuts with no focus, with Ctrl and in capitals, and Escape in How to play with a figure in hand.
- The peacock's warning at 400 places on 25 cloths strewn with small borders, against a brute-force
  search. 90 lost the peacock's own room, and none lost just its suppliers'. None took over 0.11 s.
- The guide's forecasts at nine widths from 320 to 1440, the border's dialog in dark mode, and a
  download straight after typing a signature.
- Blocked or full storage, which the page tells of, and 15 openings of a second window during play.

### Bugs, worst first

**4. On a high-density screen, a click can put a figure one square above or left of where it's shown.**
That can cost the peacock with no warning.

- Input: on cloth A, in a 1440 × 900 window with a device pixel ratio of 2, as on a MacBook, pick the
  heart. Rest the mouse at (880, 688.5) in CSS pixels, which is the top edge of square (80, 53). Click
  without moving it.
- Right: the heart is bought at (77, 50), where it's drawn and where the guide has no warning.
  README.md says that the guide warns before a placing that ends the peacock's room.
- Seen: it was bought at (77, 49), and the peacock's card went from "Locked" to "No room". Six seconds
  after Resume it was finished for good. At (306.5, 293), a heart that was shown to fit beside the oak
  was refused as an overlap.
- How often: of 200 moves by clicks on random pixels, 8 landed a square off in that window. So did 15
  at a ratio of 1.25 (1536 × 730), and 19 at 1.5 (1280 × 620). At a ratio of 1, none did.

**5. After the browser resets its graphics, the cloth stays black, and an open picture downloads empty.**
A browser does that when its graphics process or driver restarts. The save isn't harmed.

- Input: on cloth A with a few figures queued, open Save picture. Restart the graphics process, as by
  DevTools' `Browser.crashGpuProcess`, and wait for the canvas's `contextrestored`. Type a signature and
  press Download. Then close the dialog and let the game run.
- Right: the cloth and the picture are drawn again, since the browser has given the canvas back.
- Seen: the PNG had its frame, its signature and "10 figures · 701 crosses", but no linen and no cross.
  The cloth was black, with no figure on it, and the needle left smears. Half a minute later it was still
  so, and two more figures had been finished unseen. Nothing said to reload, which mends it. Opening
  Save picture again mends just the picture.

**6. With two windows showing, a move in the paused one is sometimes undone with no word.**

- Input: on cloth A with a peacock queued at (67, 36), open two windows. In the first, turn on Hurry and
  press Resume. In the second, press Move on the peacock, then M and Enter. Repeat from Resume.
- Right: the peacock is mirrored in both, and both pause. TICKET.md says that a move is saved at once,
  and README.md that moving in a paused tab pauses both. README.md allows that two saves at one instant
  miss each other "until they hear of it", but not that one is lost.
- Seen: in 20 of 540 tries the hand was emptied, the peacock faced as before, and the first window
  played on. In the 18 that I timed, that window had saved within 20 ms after the move. With Hurry off,
  none of 300 was lost.

### For the owner to decide

- **Should a stylus tap only move the pattern, as a finger's does?** It buys at once. On cloth A, one tap
  on square (80, 47) with no hover bought a hen that took the peacock's room, before any warning showed.
- **Should the guide keep warning while only a queued figure is in the peacock's way?** With TICKET.md's
  hen queued at (75, 42), a heart at (67, 35) gets just "Helps 1 neighbor." Moving the hen away then no
  longer gives the room back.
- **Should the browser ask before leaving when a save has failed?** It asks only when another tab has
  saved a different cloth. With storage full, the page said that it couldn't save, but a reload asked
  nothing and lost a finished heart. The spare copy didn't bring it back.
- **Should the keys still steer after a click on Pause?** With a figure in hand, the arrows then don't
  move it, and Enter resumes the game with the figure still at its old place.
