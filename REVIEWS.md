# Reviews

## 2027-01-09, of commit 2aa35fc

### Bugs, worst first

All three were seen in Chromium. "Press twice" means two presses 0.2 seconds apart, with the pointer
kept still: `point_at`, then `pointer_down` and `pointer_up` twice. `tab.double_click` didn't show
the first bug.

1. **Pressing "Another game" twice makes your first call for you.**
   - Input: in a window of 1,280 by 800 or 390 by 800, finish game 7313 and see the summary. Type
     7313, and press the middle of "Another game" twice.
   - Right: round 1 waits for a call. The player chose no finger, and a call can't be changed.
   - Seen: the middle finger is marked "your call", and the verdict is "Wrong. The ring finger
     ballooned." It happens with a drawn number too, where the point counts toward the best score.
   - "Next glove" does the same at 390 by 800, once the page is scrolled down 100 pixels. In game
     7313, pressing it twice after round 1 calls the middle finger and loses round 2.
2. **On a phone, pressing "Untie it" twice pours the water away.**
   - Input: at 390 by 800, press "Skip to a filled glove". Scroll to the end of the page, where
     "Untie it" is, and press the middle of it twice.
   - Right: an open glove with its 14,000 drops, as at 1,280 by 800. README.md says that untying
     moves no drop, and the player didn't ask to spill any.
   - Seen: it starts spilling, and six seconds later has 2,491 drops.
3. **On a phone, pressing the left end of "Peel it off" twice throws the glove away.**
   - Input: at 390 by 800, dip once, and scroll until the top of "Peel it off" is 708 pixels down the
     window. Press it twice, 12 pixels from its left edge and halfway down.
   - Right: the glove hangs under the faucet. README.md says that it stays until you start over.
   - Seen: the page is back at "Dip the mold", with every part bare. The glove can't be got back.

### For the owner to decide

README.md names each of these gaps.

- **"Even it out" leaves a banded balloon, and doesn't say why.** With one coat all over and 16,000
  drops, press Squeeze, band the middle finger and press "Even it out". Ten seconds later that finger
  still has 9,383 drops. The ticket says that the balloons are gone, and SPEC.md that a band seals.
  Should the page say to take the band off?
- **Nothing asks before work is lost.** One press of "Back to my glove" abandons a game, and one of
  "Dip a new glove", which is right beside "Untie it", discards a glove. There's no Undo.
- **A near tie can end differently after evening out.** With coats of 4, 1, 5, 5, 1 and 1 and 10,235
  drops, the first Squeeze leaves the thumb and the ring finger, and the second only the thumb. That
  was 1 of 3,000 random gloves.
- **A nearly empty glove doesn't get its shape back.** With one coat all over and 2,400 drops, squeeze
  the thumb and even it out. The thumb had 510 drops, and is left with 304. The ticket allows 30 off.

The last two were run through the page's rules, and not in a browser.

### What else was tried

None of this found a bug.

- **Through the rules, with no browser:** all 2,859 gloves that the 9,999 games deal. Each one's answer
  was its only balloon, and it evened out and ballooned the same finger again. Also 3,000 random
  gloves of 2,000 to 16,000 drops, squeezed, evened out and squeezed again, and 2,500 that were evened
  out after random waves, slaps, drags, drops and bands. Also 1,000 with balloons of up to 13,309
  drops, made by banding, untying and refilling.
- **In Chromium:** every step and a whole game in both windows, odd game numbers, starting a game while
  the pointer is down on the mold, the faucet, the glove or a band, and 400 random steps. Also
  pressing "Which finger?", "Knot the wrist" and "See the summary" twice.

In the rules alone, a glove with a large balloon sometimes never comes quite to rest. With coats of 3,
3, 3, 1, 3 and 3 at the brim, after Squeeze and Drop, part of it still moves by up to 2 mm a frame a
minute later. I didn't look for that on the page, so it isn't counted.
