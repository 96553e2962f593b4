# Reviews

## 2027-01-09, at c30cd65

Three bugs were found, and none is in SPEC.md's rules about floss, overlap, production or the needle.
Cloth A and places are as in TICKET.md, and `cloth_a` in site/src/rules/helpers.tests has that cloth.

### What I tried

I drove the built page in a real Chromium, by mouse, keys and emulated touch. These were right:

- 300 random purchases, moves, unpickings, runs and reloads, checked against a separate model of
  places, pennies and floss.
- Double clicks on Move, a card and Pick it up, and a peacock that's finished in the hand or behind
  New cloth's dialog.
- Odd lettering (accents, emoji, markup, unseen characters, 200,000 letters), odd border lengths and a
  long signature.
- A move on a cloth of 479 queued ornaments, which ran at 56 frames a second.
- A tab that comes back by Back, or from being frozen, after another has played. A killed browser kept
  its finished figures.

### Bugs, worst first

**1. New cloth, in a tab that isn't saved, also destroys the other tab's saved sampler.** This is rare,
since it takes a failed save.

- Input: on cloth A in tab 1, fill the browser's storage, then buy a heart, let it finish and pause.
  Free the storage, open tab 2, and finish a poppy there. Press Resume in tab 1, which then says "This
  sampler isn't saved, since another tab has saved a different one." Press New cloth there, and Start
  again.
- Right: only tab 1's sampler goes, or the dialog says that both will. It says just "This sampler will
  be gone for good", and the page has called the other a different one. Resume, in the same state, asks
  before it gives up the other tab's.
- Seen: both tabs went from 11 finished figures to none, and a reload brought nothing back.

**2. A figure is bought or moved out of view if the page is scrolled away from it.**

- Input: on cloth A, on a phone held sideways (844 × 340), pick the heart and tap square (60, 58).
  Scroll up to the guide, and tap Stitch here. Or, in a 683 × 650 window with a heart queued, pick the
  heart's card, scroll down to the queue and press Enter.
- Right: nothing is put down, and the heart is brought into view. README.md and TICKET.md both say that
  nothing is put down out of view.
- Seen: the phone bought a heart at (57, 54), wholly below the screen, and Move here moved one there.
  The window bought one at (0, 0), wholly above it. On a cloth whose first free place is (0, 54), the
  phone needs no tap on the cloth, and the unseen heart was finished for good within six seconds.

**3. In a short, narrow window, the peacock's room is lost with the warning off the screen.**

- Input: on cloth A, in a 960 × 500 window (about a 1920 × 1080 screen at 200%), click the hen's card
  and then square (80, 47).
- Right: "This leaves no room for the peacock." shows before the click, as README.md says, and as it
  does at 960 × 600.
- Seen: picking the card scrolled the cloth into view and left the guide above the window. The hen was
  bought at (75, 42), and the warning was never on the screen.

### For the owner to decide

- **Should the guide suggest a pattern that can only cost the peacock?** On cloth A it suggests the fox
  and marks its card. Each of the fox's 193 places crowds out the peacock or its moth. Each is warned of.
- **Should room be kept for a missing starter?** README.md says that it isn't. I left just the
  peacock's space and a 35 × 12 strip, with the poppy, the bramble and the moth still to come. A second
  marigold went in the strip with no warning, though the four then no longer all fit.
- **Should a move outlast a crash?** README.md says that a crash can undo a minute of play. I moved a
  fox, and killed the browser two seconds later. The fox came back at its old place with no word. The
  game opens running, so a figure can then be finished for good where it wasn't wanted.
- **Should toasts cover the queue?** At 1440 × 900, a refusal's toast can lie over Move and the
  scissors, and takes their clicks until it goes.
