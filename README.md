# A Glove Full of Water

A toy on a 2D canvas. Make a rubber glove, fill it, squeeze its palm, and see which finger balloons.

1. **Dip.** Drag the mold into the vat. Each part that goes right under gets a coat. Tap a part to
   soap it, and it takes no more until you tap it again. Then peel the glove off.
2. **Fill.** Run the faucet, and knot the wrist.
3. **Squeeze.** Press and hold a part to squeeze it, or drag it to swing the glove. Drag a band from
   the wall onto a finger, and tap the band to take it off. There are six tricks to try, and a duck.

There are buttons for dipping, soaping, filling, squeezing and banding too, so a keyboard will do.
"Skip to a filled glove" goes straight to step 3. Nothing is saved when you reload.

It's written in Stet, whose pages are experimental, and has been tried only in Chromium.

    stet run --watch    # serves it, with Node 22.15 or later
    stet prove          # proves its claims
    stet test           # runs its tests, some of which need Chromium
    stet release        # writes the site to site/dist

## Its rules

These are proved, for any numbers that don't overflow:

- **A knotted glove holds a fixed whole number of drops.** Its parts always add up to the number
  that it was knotted on, and none holds less than nothing. Pouring, banding and each frame of
  squeezing and swinging leave that number alone.
- **A band seals a finger's share.** Nothing that moves water changes a banded finger, and putting
  a band on or taking it off moves none.
- **There's no favorite finger.** Two fingers with the same measurements, water and band, on the
  same palm and under the same push, have exactly the same water a tick later, whichever fingers
  they are. Water never runs against the pressure, and does run when there's enough.
- **Thin, wide rubber gives way first.** At the same stretch it never pushes back harder than thick,
  narrow rubber, and under the same push it fills at least as fast.
- **Rubber gets easier to inflate once it bulges.** Its pressure rises to a hump, falls to less than
  a fifth of that, and only then rises again.

These are only tested:

- Working out the push on each finger, from the tongs and the weight of the water.
- That a squeeze really does balloon whichever finger is thin, at the others' expense, and that it
  stays swollen until it's squeezed back.
- Which parts a dip coats, and how coats become thickness.
- The dangling, waving and slapping, and that rough play leaves the glove in one piece.
- The gestures, the buttons, the tricks and the figures in the panel. The drawing is checked at a
  few pixels. When a noise happens is tested, but not how it sounds.

## What it decides that the brief doesn't

- The weight of the water counts as pressure. So on an evenly dipped glove the lowest finger tends
  to go first, and a balloon can drain back if it's laid down or held up.
- The palm swells by the same law, but 16,000 drops, which is the brim, are too few to balloon it.
- The glove never bursts. You can untie it to add or spill water, and its bands stay on.

## The code

It's in site/src. The first two folders have no vars or views.

| Folder | What's in it |
|-|-|
| rules | The rubber, the mold and the water, in whole numbers |
| world | Shapes, springs and tongs, which move in 600 ticks a second |
| paint | The drawing on the canvas |
| state | The page's vars, the pointer's gestures and the sound |
| views | The markup |

The page uses Stet's look, icons, toasts and data table. It leaves out the tabs, since its three
steps are passed through in order and can't be picked, and the shortcuts, since it has no keys of
its own.
