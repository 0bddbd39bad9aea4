# A Glove Full of Water

A toy on a 2D canvas. Make a rubber glove, fill it, squeeze its palm, and see which finger balloons.

1. **Dip.** Drag the mold into the vat. Each part that goes right under gets a coat. Tap a part to
   soap it, and it takes no more until you tap it again. Then peel the glove off.
2. **Fill.** Run the faucet, and knot the wrist.
3. **Squeeze.** Press and hold a part to squeeze it, or drag it to swing the glove. Drag a band from
   the wall onto a finger, and tap the band to take it off. There are six tricks to try, and a duck.

There are buttons for dipping, soaping, filling, squeezing and banding too, so a keyboard will do.
"Even it out" takes the balloons down, so that you can try the same glove again.
"Skip to a filled glove" goes straight to step 3. The next trick's hint shows in all three steps,
and so does the button for "Which finger?", a guessing game of ten gloves. Only your best score in
that game is saved when you reload.

It's written in Stet, whose pages are experimental, and has been tried only in Chromium.

    stet run --watch    # serves it, with Node 22.15 or later
    stet prove          # proves its claims
    stet test           # runs its tests, some of which need Chromium
    stet release        # writes the site to site/dist

## Its rules

Water is counted in drops, and moves in ticks, 600 to a second. The push on a finger is what the
tongs and the water's weight add to the palm's pressure.

These are proved, for any numbers that don't overflow:

- **A knotted glove holds a fixed whole number of drops.** Its parts always add up to the number
  that it was knotted on, and none holds less than nothing. Only the "Knot the wrist" and "Untie it"
  buttons change the knot, and neither moves a drop.
- **A band seals a finger's share.** Nothing that moves water changes a banded finger, and putting a
  band on or taking it off moves none and changes no other band.
- **Bands stay as you left them,** even when the glove is untied. Only three things change one: that
  finger's Band button, a press that finds the band, and letting go of a carried band over the
  finger. Finding what's under the pointer is only tested.
- **Your glove stays until you start over.** Only "Clean the mold" and "Dip a new glove" throw one
  away, and nothing puts back an earlier copy. "Keeping the glove" says which edits that rules out.
- **There's no favorite finger.** In each tick, of two fingers with no bands, the one whose push
  beats its rubber's pressure by more gains at least as much water, unless the other has run dry.
  All five go by the same rules:
  - Coats become thickness by one formula.
  - The rubber's pressure depends only on its thickness, width and stretch.
  - The push depends only on the tongs, the swing and where the fingertip is from the palm. While
    the glove is evened out or spilled, the rubber and water of that finger and the palm count too.
    How each finger swings to its position is only tested.
- **Water follows the pressure,** counting the push. It never runs against it, and a harder push
  never sends less into a finger. With no band, it does run when the difference is 60 pascals or
  more, if the finger has a drop to give or the palm has five.
- **Thin, wide rubber is weaker.** At the same stretch it never pushes back harder than thick,
  narrow rubber, and under the same push it fills at least as fast. Each coat makes a finger's
  rubber stronger, and with the same coats a wider finger's is weaker. That doesn't prove which
  finger balloons, since the water's weight counts too. On an evenly dipped glove the middle finger
  goes before the wider thumb.
- **Rubber gets easier to inflate once it bulges.** Its pressure rises to a hump, falls to less than
  a fifth of that, and only then rises again.
- **A finger's "Gives at" figure stays steady** while the glove is knotted, however it's squeezed or
  swung. That the figure is right is only tested.
- **No finger balloons while the glove is being evened out,** however it swings, and each balloon
  with no band shrinks steadily. It loses 9 drops in every tick, or more if its pressure is over 100
  kPa. The glove keeps its rubber, its knot, its bands and its number of drops. That evening out
  lasts three seconds, and that no finger balloons afterward, are only tested.
- **Spilling goes on while there's water that no band seals.** Once the faucet has swung in, each
  tick spills five drops from the palm, or all that it has, and leaves it five for the next, or all
  that's unsealed. No finger swells meanwhile, and none loses more than five drops in a tick unless
  its pressure is over 100 kPa. That assumes that nothing holds the glove, and the page has no way
  to hold an open one. The ten seconds, and when the button works, are only tested.
- **A soaped part takes no coat,** and **the palm never balloons.**
- **Moving the glove and its water through a frame never panics.**

They hold for the game's gloves too. Each of those comes knotted on 14,000 drops, and is never
untied. Only "Next glove", starting a game and leaving one replace it. These are proved of the game
as well:

- **The score is the number of rounds whose call was the answer.** A round takes one call, before
  its squeeze and never for a banded finger, and gets one answer. Neither is ever changed, by
  evening out or by anything else.
- **Your call never steers the water.** Whichever finger you call, and whenever, the same squeeze
  begins on the same glove. Until that's over, nothing that you do reaches it.
- **Each tick of the squeeze is fair.** It moves the glove as it would your own. While there's no
  answer, the first tick with a balloon makes a ballooned finger the answer. It's only tested that
  the game picks no answer in any other way, does nothing to the glove between ticks, and always
  gets an answer.
- **A game never changes your own mold or glove.** Starting one moves no coat, drop, knot or band,
  and no time passes for them until you go back. Their own buttons aren't drawn meanwhile, and that
  none is used is checked on every call. The game earns no tricks.
- **The ten gloves that are dealt for a game all have different coats.** That each round then hangs
  up the right one, with the coats and the band that it was dealt, is only tested.
- **Only a finished game with a drawn number changes your best score,** and it never falls while the
  page is open. Nothing else saves anything. That such a game does get counted, that the score is
  exactly your best, and that it's saved and read back correctly, are only tested.

The rules about the knot and the bands cover every handler and frame on the page, including any
that's added later. They assume Stet's experimental model of pages. No proof says what's drawn, that
a button does anything, or that the rest of the page, such as the painting and the sound, never
panics.

These are only tested:

- How large the push on a finger is, and which way it goes, from the tongs and the weight of the
  water.
- That a squeeze really does balloon the weakest finger, at the others' expense, and all of "Which
  finger goes first" and "When a balloon stays".
- The rest of "Evening it out", on generated gloves, on the one that balloons most easily and on the
  game's.
- Which parts a dip coats, how thick a coat is, and that the ready-made glove favors no part.
- The dangling, waving and slapping, and that rough play leaves the glove in one piece.
- That a glove that's dropped and left alone lies still within half a minute, on 400 drawn gloves.
- That each trick can be done by following its hint, on a glove with enough water, with half a
  second to react. The last two hints say which glove they need. The one for "Three at once" works
  with 0.45 seconds to a second for each band, and someone quicker may need another try.
- The gestures, the buttons, the tricks, and the figures and the chart in the panel. The drawing is
  checked at a few pixels. When a noise happens is tested, but not how it sounds.
- All of "Pressing twice". One test presses each button twice, in two windows, on every screen but
  the summary.
- All of "Small windows", in 108 sizes and with a touch screen too, on every screen but the summary.
- How hard each round is, and how often each finger is the answer. One test deals all 9,999 games.
  Another squeezes all 2,863 gloves that suit a round, and finds that each hangs still and balloons
  the finger with the lowest figure.
- That the game's squeeze is the Squeeze button's, what a round withholds and shows, the summary,
  the verdict's color and mark, which game numbers are refused, the faucet turning off, and what
  fits in a window.

## Which finger goes first

A finger's figure under "Gives at" is what its rubber can bear, less what the water's weight puts on
it when the glove hangs still with no balloon. The palm shows "never", and a banded finger shows
"sealed". On a glove with enough water that hangs still with no bands, a squeeze of the palm
balloons the finger with the lowest figure, or one that's within 0.1 kPa of it. The weights come
from a table of measurements, which a test compares with the hanging glove.

The figures needn't be right for a glove that's swinging, lying down or already has a balloon, and
they don't decide between fingers that are within 0.1 kPa of each other.

The chart shows the race. Each finger has a dot on the curve, and its letter is straight below, in a
lane of its own. A banded finger's letter is in a square, beside the word "sealed".

## When a balloon stays

A balloon with no band stays only while the palm and the water's weight push about as hard as its
rubber pushes back. After one press of Squeeze, on a glove with no bands that's left hanging:

| Drops | Is a balloon left? |
|-|-|
| 14,000 or more | Yes, whatever the coats |
| 10,000 or more | Yes, if some finger has only one or two coats |
| Any other glove | Not always. At 6,000 drops no finger even balloons |

The panel calls a glove ready to knot only in the first two cases.

A thick glove's balloon can drain with nobody touching it. With coats of 3, 4, 4, 5, 4 and 3 (the
palm, then from the thumb) and 12,000 drops, the thumb balloons and is back within 8 seconds. Nor is
one left with five coats all over and 10,000 drops.

A balloon that stays can be squeezed back or evened out. It can also drain if the glove is waved,
slapped, laid down or held up, and when two fingers balloon together, one may take the other's
water. Only a band is sure to keep it.

## Evening it out

"Even it out" is beside Squeeze, Wave, Slap and Drop, and needs no scrolling in windows of 1,280 by
800 and 390 by 800. It sends the water in the swollen fingers back to the palm. They shrink
steadily, and the balloons are gone within three seconds. Once the glove hangs still, each finger is
within 30 drops of what it held before the first squeeze, and Squeeze does what it did then.

It ends any squeeze, wave or slap. Starting one of those, or taking hold of the glove, ends it in
turn. A dropped glove stays on the counter, and tricks stay done. Pressing it twice, or with no
balloon, does no harm.

It never balloons a finger of a glove that hangs still. The glove keeps its coats and its drops, and
a game keeps its calls, answers and score.

A band still seals its finger, so a banded balloon stays, and the other fingers go without its
water. Take the band off first to get the whole hand back.

Two kinds of glove needn't come out the same. If the two lowest figures are within 0.1 kPa, the
least sway can change which of those fingers balloon. And under about 2,700 drops, far too few for a
balloon, the palm is dry, so a finger that you've squeezed flat has nothing to refill it.

## Spilling

"Spill some out" works whenever the open glove has water that no band seals. It goes on at 3,000
drops a second until you stop it or only banded water is left, which takes ten seconds at most. The
palm empties first, and then the fingers drain steadily.

## The game, "Which finger?"

Type a game number from 1 to 9999, or leave it blank to have one drawn, and press "Which finger?".
Anything else gets a message. A number gives everybody the same ten gloves, whatever they call. The
page says that it's a guessing game, and that the number may be left out.

In each round a knotted glove of 14,000 drops hangs still. You see each finger's coats and width,
but no figures, chart or drops, and you can't handle it. Call a finger that has no band, by tapping
it or by its button. The tongs squeeze the palm, the first finger to balloon is the answer, and a
right call scores a point. Then the figures show, and until "Next glove" you may do anything to the
glove but untie it. No call can be changed, and no round counts twice. "Right!" and "Wrong." each
have their own color and mark.

| Rounds | Bands | The lowest figure, as it's shown, is below the next by |
|-|-|-|
| 1 to 3 | None | 0.8 kPa or more |
| 4 to 7 | None | 0.2 to 0.4 kPa |
| 8 to 10 | One, on a finger whose figure would be lowest | 0.2 to 0.4 kPa, among the other four |

No two gloves in a game have the same coats on their fingers. In each round, over all the game
numbers, each finger is the answer 17% to 23% of the time. The game never steers the water.

A summary ends the game. Only a finished game with a drawn number counts toward your best score, and
the game still plays if that can't be saved or read.

"Back to my glove" works at any moment, and abandons an unfinished game. Starting a game turns off
your faucet and lets go of your mold or glove, which then waits untouched. The game earns no tricks.

In windows of 1,280 by 800 and 390 by 800, the glove, the calls, the verdict and "Next glove" need
no scrolling. Outside the game, nor does the hint in the larger one.

## Small windows

In any window of at least 320 by 200, the scene is at least 160 pixels wide and no taller than the
window. No text overlaps other text, and scrolling up and down reaches every control. A window that's
under 480 pixels wide has the panel below the scene, as a phone does. If it's also under 320 high,
the scene scrolls away with the rest.

## Pressing twice

When a press brings up a new step, round or screen, another press on that spot within half a second
does nothing. The spot is 20 pixels in every direction. A press elsewhere, a later press and the
keyboard all work at once, and a button that stays put takes every press.

So a double press never makes a call, spills water or throws a glove away, unless its first press
asked for that. To keep that true, the same half second follows a press on a toast, which may have a
button under it, and on "Stop spilling", which turns back into "Spill some out".

## Keeping the glove

The glove is in a var that only state/keeper.stet can change. This is what stops an edit that would
throw it away, or put back an earlier copy.

| An edit that does so | Is ruled out by |
|-|-|
| By changing the var in any function of state/workshop.stet, old or new, or in any other file | The compiler |
| By calling a function that discards or makes a glove, for any control but those meant for it | The claims in app.stet, which the compiler checks |
| In any function that state/keeper.stet has today, or in a new helper or `Move` of theirs | Proof. Each claims what the glove is afterward, with its water, knot and bands |
| In a new function of state/keeper.stet that other files call, and that has no claim | Only tests, and only if they reach it. They press the buttons, do each trick, and look for the glove |

The keeper's claims are about the glove's rubber, water, knot and bands. Where it hangs and how it's
held are only tested. The game and its glove are kept in the same way, by state/referee.stet.

Each function that changes the player's glove or mold claims to do so only outside a game. A new one
in state/keeper.stet or state/workshop.stet needs that claim too, or only tests would catch it.

## What it decides that the brief doesn't

- The water's weight counts as pressure, so a finger that hangs low has a head start. On an evenly
  dipped glove the middle finger goes, though the thumb is wider.
- A glove with too little water needn't keep its balloon (see "When a balloon stays").
- A glove isn't saved, there's no Undo, and the buttons for starting over don't ask first.
- A part takes one coat from each dip, and a new dip begins only once the whole mold has left the
  latex.
- A Squeeze button holds on for three seconds. Pressing it again makes the same squeeze last longer.
- Evening out lasts three seconds, and draws no tongs. It drains each finger that's past the chart's
  hump by 5,400 drops a second. It ends a drag too, and a pointer that was holding the glove has to
  press again. Untying the glove or starting a game ends it, and Drop or a band doesn't.
- Where fingers overlap, a press finds the one in front, and of two bands it finds the nearer. Only
  the first pointer that's down counts.
- "Leave a balloon" takes a balloon with no band, and a second and a half in which the glove isn't
  held and no band is changed.
- The palm swells by the same law, but 16,000 drops, which is the brim, are too few to balloon it.
- A glove that's dropped and left alone starts sticking to the counter after 8 seconds, and is stuck
  fast after 14. Handling it, changing a band or hanging it up frees it at once.
- The glove never bursts. You can untie it to add or spill water, and its bands stay on.
- The game's number is typed beside its button, so one press starts it. Spaces around the number and
  zeros before it are ignored, and a sign is refused.
- A game's glove has three coats on its palm, and is the color that you chose for your own.
- The verdict comes when the tongs let go, three seconds after the call. A press that moves off calls
  no finger.
- The five call buttons keep the round's figures and marks. The table below them follows any bands
  that you change afterward.
- A game is finished at its tenth verdict, where "See the summary" takes the place of "Next glove".
- A best score that can't be saved shows until you reload, marked "not saved". One that can't be read
  is taken for none, and is replaced by the next.
- On a phone the hint comes below the panel, and takes scrolling to reach.

## The code

It's in site/src. The first two folders have no vars or views.

| Folder | What's in it |
|-|-|
| rules | The rubber, the mold and the water, in whole numbers |
| world | Shapes, springs and tongs, which move in 600 ticks a second, and the game's rules |
| paint | The drawing on the canvas |
| state | The glove's keeper, the game's referee, the page's other vars, the pointer's gestures, double presses and the sound |
| views | The markup |

The page uses Stet's look, icons, toasts and data table. It leaves out the tabs, since its three
steps are passed through in order and can't be picked, and the shortcuts, since it has no keys of
its own. It has no dialog for the game's number, since the faucet would run on behind one. The best
score isn't in a storage slot, which would also save a copy of one that it couldn't read.
