# Reviews

## 2027-01-09, of commit 2aa35fc

### Bugs, worst first

All three were seen in Chromium. "Press twice" means two presses 0.2 seconds apart, with the pointer
kept still: `point_at`, then `pointer_down` and `pointer_up` twice. `tab.double_click` didn't show
the first bug.

1. **Pressing "Another game" twice makes your first call for you.**
   - Input: in a window of 1,280 by 800 or 390 by 800, finish game 7313 and see the summary. Type
     7313, and press the middle of "Another game" twice.
   - Right: round 1 waits for a call. The player chose no finger, and a call can't be changed.
   - Seen: the middle finger is marked "your call", and the verdict is "Wrong. The ring finger
     ballooned." It happens with a drawn number too, where the point counts toward the best score.
   - "Next glove" does the same at 390 by 800, once the page is scrolled down 100 pixels. In game
     7313, pressing it twice after round 1 calls the middle finger and loses round 2.
2. **On a phone, pressing "Untie it" twice pours the water away.**
   - Input: at 390 by 800, press "Skip to a filled glove". Scroll to the end of the page, where
     "Untie it" is, and press the middle of it twice.
   - Right: an open glove with its 14,000 drops, as at 1,280 by 800. README.md says that untying
     moves no drop, and the player didn't ask to spill any.
   - Seen: it starts spilling, and six seconds later has 2,491 drops.
3. **On a phone, pressing the left end of "Peel it off" twice throws the glove away.**
   - Input: at 390 by 800, dip once, and scroll until the top of "Peel it off" is 708 pixels down the
     window. Press it twice, 12 pixels from its left edge and halfway down.
   - Right: the glove hangs under the faucet. README.md says that it stays until you start over.
   - Seen: the page is back at "Dip the mold", with every part bare. The glove can't be got back.

### For the owner to decide

README.md names each of these gaps.

- **"Even it out" leaves a banded balloon, and doesn't say why.** With one coat all over and 16,000
  drops, press Squeeze, band the middle finger and press "Even it out". Ten seconds later that finger
  still has 9,383 drops. The ticket says that the balloons are gone, and SPEC.md that a band seals.
  Should the page say to take the band off?
- **Nothing asks before work is lost.** One press of "Back to my glove" abandons a game, and one of
  "Dip a new glove", which is right beside "Untie it", discards a glove. There's no Undo.
- **A near tie can end differently after evening out.** With coats of 4, 1, 5, 5, 1 and 1 and 10,235
  drops, the first Squeeze leaves the thumb and the ring finger, and the second only the thumb. That
  was 1 of 3,000 random gloves.
- **A nearly empty glove doesn't get its shape back.** With one coat all over and 2,400 drops, squeeze
  the thumb and even it out. The thumb had 510 drops, and is left with 304. The ticket allows 30 off.

The last two were run through the page's rules, and not in a browser.

### What else was tried

None of this found a bug.

- **Through the rules, with no browser:** all 2,859 gloves that the 9,999 games deal. Each one's answer
  was its only balloon, and it evened out and ballooned the same finger again. Also 3,000 random
  gloves of 2,000 to 16,000 drops, squeezed, evened out and squeezed again, and 2,500 that were evened
  out after random waves, slaps, drags, drops and bands. Also 1,000 with balloons of up to 13,309
  drops, made by banding, untying and refilling.
- **In Chromium:** every step and a whole game in both windows, odd game numbers, starting a game while
  the pointer is down on the mold, the faucet, the glove or a band, and 400 random steps. Also
  pressing "Which finger?", "Knot the wrist" and "See the summary" twice.

In the rules alone, a glove with a large balloon sometimes never comes quite to rest. With coats of 3,
3, 3, 1, 3 and 3 at the brim, after Squeeze and Drop, part of it still moves by up to 2 mm a frame a
minute later. I didn't look for that on the page, so it isn't counted.

## 2027-01-09, a second review, of commit b5b519a

This looked where the first didn't: other windows, a touch screen, long holds and long waits. The
program hasn't changed since then, so the three bugs above weren't tried again. Coats are listed as
the palm, then from the thumb.

### Bugs, worst first

Both were seen in Chromium.

1. **In a small window that's wider than it's tall, there's no glove at all.**
   - Input: open the page at 412 by 380, about half of a phone's split screen. Press "Skip to a
     filled glove", or start game 7313.
   - Right: the scene shows, as it does at 412 by 413. SPEC.md asks for a drawing in which you see
     the finger balloon.
   - Seen: the canvas is 0 by 0 pixels. The game says "Tap a finger", and there's none to tap.
     Outside the game, the hint runs down the left edge a word to a line, over the title, the number
     field and Squeeze.
   - The canvas is also 0 pixels wide at 390 by 380 and at 320 by 200. It's 7 wide at 427 by 267,
     which is what 1,280 by 800 becomes when zoomed to 300%, and 80 wide at 500 by 480.
2. **A dropped glove can wag its thumb for good, with nothing touching it.** This is the tremble that
   the first review didn't count. It loses no water.
   - Input: dip once, soap the middle finger, and dip twice more, for coats of 3, 3, 3, 1, 3 and 3.
     Fill to the brim and knot it. Press Squeeze, and 4, 6 or 10 seconds later Drop. Wait two minutes.
   - Right: it lies still, as most dropped gloves do. Nothing is driving it.
   - Seen: the thumb flaps up and down by about its own width, three times in two seconds. Its
     figure under "Drops" runs from 0 to 69 and back each time, and the palm's from 8,422 to 8,353.
     The swing is as large after two minutes as after one.
   - Through the rules, 54 of 1,000 random gloves of 14,000 or 16,000 drops were still moving a minute
     after Squeeze and Drop. None of 1,000 hanging gloves was, nor of 500 dropped with no squeeze.

### For the owner to decide

All were seen in Chromium. README.md names each gap but the last.

- **You can't band a finger while another of yours holds the palm.** Two hints say to band and keep
  squeezing. On a touch screen, hold the palm, and with a second finger drag a band onto the balloon
  or tap its Band button. Neither does anything. Letting go first works.
- **A tap that slides 9 pixels calls no finger.** At 390 by 800, in round 1 of game 7313, touch the
  middle of the glove's middle finger and slide 9 pixels along it. Nothing is called, though the
  touch never left that finger. A slide of 7 pixels calls it.
- **Holding the palm can leave the biggest balloon on a finger that isn't the lowest.** With coats of
  3, 2, 3, 3, 3 and 1 at the brim, the little finger shows 2.7 kPa and the thumb 3.0. Hold the palm
  for six seconds. The little finger does go first, but the thumb ends with 7,320 drops to its 3,232.
- **A quick press of Dip adds no coat.** Three presses 0.6 seconds apart give two coats.
- **On a phone, the news of a trick covers the glove.** Follow the hint for "Three at once" with the
  table's buttons, having done no trick before. At 844 by 390, three toasts hide nearly all of the
  three balloons. At 390 by 800 they hide the palm.

### What else was tried

None of this found a bug.

- **Through the rules, with no browser:** all 15,625 coatings, each with the least water that the
  panel calls ready. After one Squeeze each kept a balloon, and only on fingers within 0.1 kPa of the
  lowest figure. Each of 3,000 random gloves kept one after a hold of 3 to 14 seconds, if not always
  on that finger. The hint for "Two at once" worked on all 4,096 gloves that it allows, and the first
  four hints on 1,421 gloves, in each of the tests' three ways of squeezing.
- **With a touch screen,** where the text and buttons are larger, and which no test of the project
  turns on: a whole game at 390 by 800 and 1,280 by 800, where the verdict, "Next glove" and "Even it
  out" stayed in view. Also 500 random steps of three fingers at once, some interrupted. The drops
  always added up, and no banded finger changed.
- **Otherwise in Chromium:** 20 sizes of window, dark mode, the keyboard from Dip to the knot and
  through the table, Enter held down through a verdict, letting go outside the canvas, and hiding and
  resizing the tab during a game's squeeze. Memory grew by under 1 KB in 16 rounds of Squeeze, Slap
  and "Even it out".
