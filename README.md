# The Great Saucepan Getaway

A coconut crab drags a stolen saucepan round a yard, and each lap is four bars of music. Its claw is the drum, its tail is the bass, and the pan is the tune. Each knock spills water and kicks something, which rewrites the next lap. In about a minute the pan empties, lands on the thief and is filled by the rain. The page synthesizes all of its sound, and paints its own picture.

- Press **Start the getaway**, with your sound on.
- Choose a duck, a bottle, a coconut, a spoon or a shell, and click the yard to drop it. Click a thing to take it back. Each place on the path has its own note.
- The strip at the bottom is the same lap, unrolled. You can drop things there too, by mouse or keyboard.
- **1** to **5** toss a thing just ahead of the crab, **S** sweeps, and **P** plays or pauses.

It's written in Stet, whose pages are experimental. It has only been tried in Chromium. Its sound needs https or localhost, and elsewhere the page says that the sound couldn't start, and goes on in silence.

    stet run --watch       # serves the page
    stet prove             # proves the claims
    stet test --scripts    # needs Node 22.15 or later, and Chromium
    stet release           # writes the site to site/dist

## The rules that it keeps

**Every sound has a visible cause at that instant.** Each sixteenth note has one list of events, from which both the sound and the picture are made.
- Proved: the synthesizer is asked for no sound without an event, and only at that event's time. Every event has a mark to draw. A thing is knocked exactly when it's lying on the spot that's reached.
- Only tested: which spot that is, and that the pan or the tail is touching it. Each foot, the claw, the tail and the handle meet the ground as they're heard. Marks are drawn on time and inside the canvas. The synthesizer plays on time, and skips a sound that's over 60 ms late.
- Only measured by hand: the real page's first beat was within 20 ms of its picture, by Chromium's own clocks.

**The pan's pitch always follows its water level, wobbling as it sloshes.**
- Proved: less water always means a higher pitch, which is within 12 cents of the note that it's named for. Every knock of a pan that has water raises it, and only rain lowers it.
- Only tested: the samples really have that pitch, even in a note that's already ringing, and the slosh both bends it and tilts the water.

**There's always a pulse you could dance to.**
- Proved: the claw stomps on every beat and at no other time, whatever else is going on. The tempo stays from 104 to 156 beats a minute, and moves by at most 2 a beat.
- Only tested: the beats are evenly spaced in seconds, and each has more bass than anything between them, in a bare yard and in a crammed one.

**Each lap rewrites the next.**
- Proved: all the water that a knock loses becomes a stain, which is still wet a lap later. Reaching a wet patch squelches, and nothing else does. Whatever is kicked goes to a different beat of the bar, and the crab moves nothing else. The pan flips only when it's empty, and stays on the crab until it rains.
- Only tested: where a stain lands, and that the pan does flip and fill again, however you meddle.

The controls, the gauges and the strip are only tested. The sound has been checked by measuring its samples, and nobody has judged it by ear.

## What the brief left open

- The scale is D major pentatonic, from D3 to D6, over the chords D, B minor, G and A. Each knock sharpens the pan by a few cents, and every 80 ml it steps to the next note.
- A stain has the color of the note that spilled it, and squelches that note. It's wet for two laps, and has faded after fourteen.
- A light pan rattles after a knock. The rattle spills no more water.
- The crab hauls backward, so under the pan it meets things tail first.
- Roots never move. The yard holds 16 loose things, and several on one spot spill as one knock.
- A thing that's picked up too late to cancel its sound stays until it has been heard.
- The getaway waits while its tab is hidden, since nobody could see the causes.

## The code

In site/src, `rules/` is the getaway itself, with no sound or pixels. Start at `getaway.stet`, and then `show.stet`. `music/` turns events into samples, and `picture/` turns them into drawings. The files beside those folders are the page's state and views. test/listen.mjs listens to the built page in real time.

The page uses Stet's look, icons, shortcuts, toasts and tooltips. It leaves extra/sortable, since the strip's slots are fixed places in time, and not a list to put in order.
