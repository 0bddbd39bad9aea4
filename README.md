# A Glove Full of Water

This is a toy for a web page. You make a rubber glove, fill it with water and squeeze its palm, and
one finger balloons at the others' expense. The fun is in working out which finger will go, and in
making a glove on which another one does. There are also six tricks to try, a duck, and a guessing
game called "Which finger?".

## Running it

It's written in Stet, whose pages are experimental, and it has been tried only in Chromium.

    stet run --watch    # serves it, with Node 22.15 or later
    stet prove          # proves its claims
    stet test           # runs its tests in about ten minutes, and needs Chromium
    stet release        # writes the site to site/dist

Run the first of those, open the address that it prints, and try this:

1. Press "Dip", and wait for the mold to come back up. Every part now has one coat.
2. Press the ring finger's button, which says "soap it". Then dip twice more, waiting each time.
3. Press "Peel it off" and then "Run the faucet", which stops by itself at 16,000 drops.
4. Press "Knot the wrist", and let the glove settle. Under "Gives at", the ring finger has the
   lowest figure, 2.2 kPa.
5. Press "Squeeze". Six seconds later the page says "Look at the ring finger go!", and that finger
   holds about 7,000 drops.

## What's proved, and what's only tested

The proofs are about where the water can go and who can change what. They cover the knot, the bands,
the rubber, the fairness of the pressure, and the game's calls and score. In the rules below, **a
paragraph that begins in bold is proved,** apart from anything that it says is only tested or
checked. The proofs hold for the game's gloves as well as yours, and for any numbers that don't
overflow. Those about the knot and the bands cover every handler and frame, including any that's
added later, and they assume Stet's experimental model of pages.

The other rules have no proof, and rest on tests. Above all, it's only tested that a squeeze really
does balloon the weakest finger, and that the balloon stays. So are the swinging, the gestures, the
buttons, the tricks, the figures, the chart and the layout. The drawing is checked at a few pixels,
and when a noise happens is tested, but not how it sounds. Moving the glove and its water through a
frame is proved never to panic, but the rest of the page, such as the painting, is not.

## The rules

Water is counted in drops, and moves in ticks, 600 to a second. Coats are listed as the palm, and
then from the thumb.

### Making a glove

You dip, fill and squeeze in that order, unless you press "Skip to a filled glove", whose coats
favor no part. There are buttons for dipping, soaping, filling, squeezing and banding, so a keyboard
will do.

Drag the mold into the vat, and each part that goes right under takes one coat. A new dip begins
only once the whole mold has left the latex. Tap a part to soap it, and again to wash it.

**A soaped part takes no coat,** and coats become thickness by one formula for every part.

The faucet fills the glove to the brim, which is 16,000 drops, and the glove never bursts. You can
untie it to add or spill water.

**Your glove stays until you start over,** for as long as the page is open. Only "Clean the mold"
and "Dip a new glove" throw one away. Nothing changes its rubber, or puts back an earlier copy.

Those two buttons don't ask first, and there's no Undo.

### The knot and the bands

**A knotted glove holds a fixed whole number of drops.** Its parts always add up to the number that
it was knotted on, and none holds less than nothing. Only "Knot the wrist" and "Untie it" change the
knot, and neither moves a drop.

**A band seals a finger's share.** Nothing that moves water changes a banded finger. Putting a band
on or taking it off moves no water, and changes no other band.

**Bands stay as you left them,** even when the glove is untied. Only three things change one: that
finger's Band button, a press that finds the band, and letting go of a band from the wall over the
finger. Finding what's under the pointer is only tested.

Where fingers overlap, a press finds the one in front, and of two bands it finds the nearer. Only
the first pointer that's down counts.

### Water and rubber

The push on a finger is what the tongs and the water's weight add to the palm's pressure. How large
it is, and which way it goes, are only tested.

**Water follows the pressure,** counting the push. It never runs against it, and a harder push never
sends less into a finger. With no band, it does run when the difference is 60 pascals or more, if
the finger has a drop to give or the palm has five.

**There's no favorite finger.** In each tick, of two fingers with no bands, the one whose push beats
its rubber's pressure by more gains at least as much water, unless the other has run dry. The
rubber's pressure depends only on its thickness, width and stretch. The push depends only on the
tongs, the swing and where the fingertip is from the palm. While the glove is evened out or spilled,
the rubber and water of that finger and the palm count too. How a finger swings to its position is
only tested.

**Thin, wide rubber is weaker.** At the same stretch it never pushes back harder than thick, narrow
rubber, and under the same push it fills at least as fast. Each coat makes a finger's rubber
stronger, and with the same coats a wider finger's is weaker.

**Rubber gets easier to inflate once it bulges.** Its pressure rises to a hump, falls to less than a
fifth of that, and only then rises again.

**The palm never balloons.** It swells by the same law, but the brim is too little water for it.

### Squeezing

Press and hold a part to squeeze it, or drag it to swing the glove, which stays in one piece however
rough you are. A Squeeze button holds on for three seconds, and pressing it again makes the same
squeeze last longer.

A finger's figure under "Gives at" is what its rubber can bear, less what the water's weight puts on
it when the glove hangs still with no balloon. The palm shows "never", and a banded finger shows
"sealed". A finger that hangs low has a head start, so on an evenly dipped glove the middle finger
goes before the wider thumb.

**A finger's figure stays steady** while the glove is knotted, however it's squeezed or swung. That
the figure is right is only tested.

On a glove with enough water that hangs still with no bands, a squeeze of the palm balloons the
finger with the lowest figure, or one that's within 0.1 kPa of it. Between those, the least sway can
decide. The figures needn't be right for a glove that's swinging, is lying down or has a balloon.

The chart shows the race. Each finger has a dot on the curve, and its letter is straight below, in a
lane of its own. A banded finger's letter is in a square, beside the word "sealed".

A balloon with no band stays only while the palm and the water's weight push about as hard as its
rubber pushes back. This is what one press of Squeeze leaves on a hanging glove with no bands:

| Drops | Is a balloon left? |
|-|-|
| 14,000 or more | Yes, whatever the coats. |
| 10,000 or more | Yes, if some finger has only one or two coats. |
| Any other glove | Not always. At 6,000 drops no finger even balloons. |

The panel calls a glove ready to knot only in the first two cases. In the last, a thick glove's
balloon can drain with nobody touching it. With coats of 3, 4, 4, 5, 4 and 3 and 12,000 drops, the
thumb balloons and is back within 8 seconds.

Only a band is sure to keep a balloon. One with no band can be squeezed back. It can also drain if
the glove is waved, slapped, laid down or held up, and when two fingers balloon together, one may
take the other's water.

### Evening it out

"Even it out" sends the water in the swollen fingers back to the palm, so that you can try the same
glove again. It lasts three seconds and draws no tongs, and by its end only a banded balloon is
left. It works on a dropped glove where it lies, and pressing it twice, or with no balloon, does no
harm.

**No finger balloons meanwhile,** however the glove swings, and each balloon with no band shrinks
steadily. It loses 9 drops in every tick, or more if its pressure is over 100 kPa. It's only tested
that no finger of a still glove balloons afterward. A finger that's past the chart's hump, but isn't
a balloon, drains at the same pace, which isn't proved either.

Once a glove with no bands hangs still again, each finger is within 30 drops of what it held before
the first squeeze, and Squeeze does what it did then, unless two figures are within 0.1 kPa. Under
about 2,700 drops the palm is dry, so a finger that you've squeezed flat has nothing to refill it.

It ends any squeeze, wave, slap or drag, and a pointer that was holding the glove has to press
again. Starting one of those ends it in turn, and so does untying the glove or starting a game. Drop
and the bands don't.

### Spilling

"Spill some out" works whenever the open glove has water that no band seals. It goes on at 3,000
drops a second until you stop it or only banded water is left, which takes ten seconds at most. The
palm empties first, and then the fingers drain.

**Spilling neither stalls nor jumps.** Once the faucet has swung in, each tick spills five drops
from the palm, or all that it has, and leaves it five for the next, or all that's unsealed. No
finger swells meanwhile, and none loses more than five drops in a tick unless its pressure is over
100 kPa. That assumes that nothing holds the glove, and the page has no way to hold an open one.

### Dropping

A glove that's dropped and left alone lies still within half a minute, which is tested on 400 drawn
gloves. It starts sticking to the counter after 8 seconds, and is stuck fast after 14, when the duck
stops too. Handling it, changing a band or hanging it up frees it at once.

### The tricks

A trick stays done from one glove to the next, and the next trick's hint shows in all three steps.
Each can be done by following its hint, on a glove with enough water, with half a second to react.
The last two hints say which glove they need. The one for "Three at once" works with 0.45 seconds to
a second for each band, and someone quicker may need another try.

"Leave a balloon" takes a balloon with no band, and a second and a half in which the glove isn't
held and no band is changed.

### The game

In any of the three steps, type a number from 1 to 9999 beside "Which finger?", or leave it blank to
have one drawn, and press that button. The page says that it's a guessing game, and that the number
may be left out. Spaces around the number and zeros before it are ignored. Anything else, even a
sign, gets a message. A number gives everybody the same ten gloves.

Starting a game turns off your faucet, stops any spilling, and lets go of your mold or glove. "Back
to my glove" works at any moment, and abandons an unfinished game.

**A game never changes your own mold or glove.** Starting one moves no coat, drop, knot or band, and
no time passes for them until you go back. Their own buttons aren't drawn meanwhile, and that none
is used is checked on every call. The game earns no tricks.

In each round a glove hangs still, with three coats on its palm, in the color that you chose. You
see each finger's coats and width, but no figures, chart or drops. Call a finger by its button or by
tapping it, though a press that moves off calls none. The tongs then squeeze the palm as the Squeeze
button does, and the verdict comes when they let go. "Right!" and "Wrong." each have their own color
and mark.

Then the figures show, and you may play with the glove until "Next glove". The five call buttons
keep the round's figures and marks, while the table below them follows any bands that you change.
The tenth verdict finishes the game, and "See the summary" takes the place of "Next glove".

**A game's glove is knotted on 14,000 drops,** and is never untied. Only "Next glove", starting a
game and leaving one replace it.

**The score is the number of rounds whose call was the answer.** A round takes one call, before its
squeeze and never for a banded finger, and gets one answer. Neither is ever changed.

**Your call never steers the water.** Whichever finger you call, and whenever, the same squeeze
begins on the same glove. Until that's over, nothing else that you do reaches the glove.

**The answer is the first finger to balloon.** Each tick moves the glove as it would your own, and
while there's no answer, the first tick with a balloon makes a ballooned finger the answer. It's
only tested that the game picks no answer in any other way, does nothing to the glove between ticks,
and always gets an answer.

**The ten gloves that are dealt all have different coats** on their fingers. That each round then
hangs up the right one, with the coats and the band that it was dealt, is only tested.

| Rounds | Bands | The lowest figure, as it's shown, is below the next by |
|-|-|-|
| 1 to 3 | None | 0.8 kPa or more |
| 4 to 7 | None | 0.2 to 0.4 kPa |
| 8 to 10 | One, on a finger whose figure would be lowest | 0.2 to 0.4 kPa, among the other four |

In each round, over all the game numbers, each finger is the answer 17% to 23% of the time. One test
deals all 9,999 games, and another squeezes all 2,863 gloves that suit a round.

**Only a finished game with a drawn number changes your best score,** and it never falls while the
page is open. Nothing else saves anything. That such a game does get counted, that the score is
exactly your best, and that it's saved and read back correctly, are only tested.

The game still plays if the best score can't be saved or read. One that can't be saved shows until
you reload, marked "not saved". One that can't be read is taken for none, and is replaced by the
next.

### Pressing twice

When a press brings up a new step, round or screen, another press on that spot within half a second
does nothing. The spot is 20 pixels in every direction. The same half second follows a press on a
toast, which may have a button under it, and on "Stop spilling", which turns back into "Spill some
out". A press elsewhere, a later press and the keyboard all work at once, and any other button that
stays put takes every press.

So a double press never makes a call, spills water or throws a glove away, unless its first press
asked for that. One test presses each button twice, in two windows, on every screen but the summary.

### The layout

In any window of at least 320 by 200, the scene is at least 160 pixels wide and no taller than the
window. No text overlaps other text, and scrolling up and down reaches every control. That's tested
in 108 sizes, and with a touch screen too, on every screen but the summary. That's only tested not
to scroll sideways, in three windows.

A window that's under 480 pixels wide has the panel below the scene, as a phone does, and the hint
below the panel. If it's also under 320 high, the scene scrolls away with the rest.

In windows of 1,280 by 800 and 390 by 800, the row of buttons from "Squeeze" to "Even it out" needs
no scrolling. Nor do a game's glove, calls, verdict and "Next glove", or the hint in the larger one.

## The code

The code is in site/src. The first two folders have no vars or views.

| Folder | What's in it |
|-|-|
| rules | The rubber, the mold and the water, in whole numbers |
| world | The shapes, springs and tongs, and the game's rules. The toy's moves and proofs are in world/toy |
| paint | The drawing on the canvas |
| state | The page's vars, the pointer's gestures, double presses and the sound |
| views | The markup |
| page_tests | The tests that use the page as a player does, in a file for each subject |

A test that needs no page is beside its module, or in world under the name of its subject. The
page's tests share their helpers in page_tests/player.tests, and the others in samples.tests.

Only state/keeper.stet can change the player's glove, only state/mold_keeper.stet the mold, and only
state/referee.stet the game. The compiler sees to that, and the claims in app.stet say which
controls may make or discard a glove. Each function of the keeper claims what becomes of the glove's
rubber, water, knot and bands, which covers any new helper or `Move` too. Where the glove hangs and
how it's held are only tested. A new pub function in one of these files needs the claims that the
file's first comment asks for, or only tests would catch its mistakes.

The page uses Stet's look, icons, toasts and data table. It leaves out the tabs, since its three
steps are passed through in order and can't be picked, and the shortcuts, since it has no keys of
its own. It has no dialog for the game's number, since the faucet would run on behind one. The best
score isn't in a storage slot, which would also save a copy of one that it couldn't read.
