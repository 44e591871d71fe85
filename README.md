# The Great Saucepan Getaway

A coconut crab drags a stolen saucepan round a yard, and each lap is four bars of music. Its claw is the drum, its tail is the bass, and the pan is the tune. Each knock spills water and kicks something, which rewrites the next lap. In about a minute the pan empties, lands on the thief and is filled by the rain. The page synthesizes all of its sound, and paints its own picture.

- Press **Start the getaway**, with your sound on.
- Choose a duck, a bottle, a coconut, a spoon or a shell, and click the yard to drop it. Click a thing to take it back. Each place on the path has its own note.
- The strip at the bottom is the same lap, unrolled. You can drop things there too, by mouse or keyboard. **Shift+Enter** piles a thing on a slot that already has one.
- Turn on **Peg**, and what you drop stays where it lands, lap after lap. It's still there when you come back.
- **1** to **5** toss a thing just ahead of the crab, **G** turns Peg on or off, **S** sweeps, and **P** plays or pauses.
- **Earlier** and **Later**, or **E** and **L**, shift everything that's pegged by one spot.
- **Share** copies a link to the yard, and **Pull pegs** frees everything. All four are in the **⋯** menu.

**Shifting a link's pegged things, or pulling its pegs, replaces your own remembered groove,** as any change to its pegs does. Nothing warns you, and it can't be undone, so Share your groove first and keep that link.

It's written in Stet, whose pages are experimental. It has only been tried in Chromium. Its sound needs https or localhost, and elsewhere the page says that the sound couldn't start, and goes on in silence.

    stet run --watch       # serves the page
    stet prove             # proves the claims
    stet test --scripts    # needs Node 22.15 or later, and Chromium
    stet release           # writes the site to site/dist

## The owner's decisions

1. **A flip may skip ten spots,** for the sake of its hush. "Next time around" means the next time that a spot is reached, so a patch or a thing that the pan flies over waits for another lap.
2. **A freeze stays as it is.** The sound plays on for 0.2 seconds with no picture, and then waits.
3. **The pitch is stepped.** Being in tune matters more than an even rise, so most knocks raise it by 5 to 10 cents, and about one in three steps to the next note.
4. **Sweep clears everything that's loose during a pause,** once the picture is at rest.
5. **A link needs no checksum,** and nine words in ten needn't last in every story.
6. **Shifts stay as they are,** even though one can take over a second with a very slow speaker.
7. **These limits stay too.** REVIEWS.md has an example of each.
   - A shift during play can double or skip a note, and one in a pause clears away a thing that was taken back too late.
   - With a slow speaker, Play can lose a beat.
   - In a pause, a thing that was pegged too late is loose in the strip and in Share, but is remembered as pegged where its kick would land.
   - A click on the crab or the pan acts on any thing that it hides.
   - A slot's tooltip can lie over the tray, or the tray's over a slot, and take a click.
   - If the browser won't save, the page doesn't say so, and a change of pegs still takes the link out of the address.
   - A damaged link's notice can come and go unseen in a background tab.
   - Once "Nothing is pegged." is closed, it doesn't show again until four seconds after it first did.
   - In a high-contrast theme, the caption and "The Great" can't be read.

## Pegs, links and coming back

| Clicking a thing, or its slot | Peg on | Peg off |
|-|-|-|
| Loose | pegs it | takes it back |
| Pegged | takes it back | frees it |

- A click or a tap on the yard acts on the thing whose drawing or peg is in front at that point, and passes through the crab and the pan. A near miss acts on the nearest thing.
- A slot acts on its top thing. A pegged thing is knocked, plays its note and spills, but shudders in place. Sweep leaves it, even as it falls, and it counts toward the 16.
- A thing that's in the air, or whose kick is too late to cancel, is pegged only where it lands. One that's freed too late stays for that knock. Once a paused picture is at rest, nothing is too late.
- A link holds each thing's kind, spot, peg and place in its pile, and the luck of the kicks to come, in at most 120 characters. A thing in the air counts as landed. It opens that yard, waiting for Start, even in a tab that's playing.
- A link that's cut short or impossible gets a notice, and any other fragment, such as `#top`, is ignored. In a tab that's already open, neither changes the yard or the getaway, and nor does going Back from either. A page that's loaded with one opens as if there were no link.
- Without a link, the page opens with the roots and what was last left pegged. If that's nothing, or can't be read, it has the opening yard.
- Opening a link forgets nothing. A change to what's pegged is remembered, and takes the link out of the address. Between two tabs, the last change wins.
- From 568 by 320 up, Peg is in sight, and Start covers neither the caption nor any thing. Each comic word is in type of at least 9 pixels.
- On an upright phone, a peg in the strip is plain to see, and leaves at least three quarters of its thing showing.

## Shifting the groove

- Each press slides every pegged thing one spot, even one that's in the air, and it's knocked there from then on. The lap wraps. Holding the key down is one press.
- Shifted things keep their pegs and their order, and go on top of whatever is on the new spot. Roots, loose things and stains stay put. The slide is silent, and spills nothing.
- Before Start, or once a paused picture is at rest, it shows at once and starts nothing. During play it takes effect within a second, on the first tick that isn't planned yet.
- It's a change to what's pegged, so it's remembered and Share has the new spots, both from the press.
- If nothing is pegged, nothing changes, and a notice says "Nothing is pegged."

## The rules that it keeps

A *tick* is a sixteenth note, and a lap has 64 ticks and 32 *spots*. Each tick has one list of *events*, such as a knock, from which both the sound and the picture are made. Ticks are *planned* about 0.2 seconds early, plus the time that the speaker takes. After Pause, the picture runs on briefly and is then *at rest*. If you then remove, peg, free or shift anything, the next ticks are planned again.

These gaps are shared by all of the rules:
- The proofs stop short of samples, pixels and real time. A thing that's *in sight* is among those to be drawn, though the crab or a pile may cover it.
- That the page plays each tick with all of its events, and plans ticks again correctly, is only tested, unless a rule says more.
- The controls, the gauges and the strip are only tested. So no proof says that a click or a key does what you meant.
- The proofs are about calls that return. Indexes and sums that the compiler couldn't prove safe are checked at run time, and so is that there's a tick for the present moment.
- The sound has been checked by measuring its samples, and nobody has judged it by ear.

**A click on a thing that you can see acts on that thing, and on no other.**
- Proved of the choice, given how far the click is from each drawing and peg, and their order: it's the frontmost one that the click is on, or else a nearest one. Nothing is chosen exactly when the click is on none and in reach of none.
- Only tested: those distances and that order are the picture's, and the reach is right. That's for every two kinds, loose and pegged, on one spot or on neighboring ones, in a large window and on a phone, and for a spoon in the air.

**A thing that lies pegged stays on its spot, and sounds whenever that spot is reached,** until it's freed, taken back or shifted.
- Proved: whatever else is dropped, swept, pegged or freed, it stays, is knocked exactly when its spot is reached, and isn't heard to land. After a shift, the same holds of its new spot. A thing that shows a peg is still pegged after the planned ticks, and has moved only by shifts.
- Only tested: what happens if it's pegged or freed too late, its shudder, and the drawing of its peg.

**The pegged things all shift together, once for each press.** A shift adds, removes and frees nothing, and moves only what's pegged.
- Proved: each thing that stays pegged moves one spot for each shift, even in the air. A shift leaves the same things and pegs, and puts the pegged ones on top, in their order. It changes no root, loose thing, stain or water, and no time of landing.
- Proved of Earlier and Later: a press is refused exactly when nothing is pegged, and then changes nothing. Before Start or during play, it's one shift, which comes after the planned ticks. At rest, it's only proved to keep the same things and pegs.
- Only tested: a press at rest moves the pegged things by one spot, and nothing else. They're all seen to move in the same frame, at once or within a second. Share and what's remembered have the new spots.
- Not kept: with a speaker that takes over about 0.65 seconds, a shift during play can take over a second, since a sound that's planned has to keep its cause. A shift in a pause also clears away any thing that had already been taken back too late.

**A link opens exactly the yard that was shared.** Left alone, it plays the same getaway every time.
- Proved: the link of any possible yard reads back as the same kinds, spots, pegs, order and luck. It adds at most 120 characters, and reads as damaged wherever it's cut short. A getaway that's opened from a yard starts with just those things, on tick 0, with a full pan and no stains.
- Checked on every call: a yard that's read or shared has the four roots, and at most 16 other things.
- Only tested: Share writes down the yard that's seen and the luck that's to come, and the page opens what's in its address. A link has the same events with a slow speaker. One link is written out in a test, with where its things end up, so that later versions have to play it the same. All of coming back is only tested.
- Not kept: a link has no checksum, so one with a letter changed may open another possible yard.

**An address that can't be opened never costs you the yard that you have.**
- Only tested: in a pause, during play, and through drawn walks of Back, Forward, good links, damaged links and other fragments.

**Every sound has a visible cause at that instant,** even when the graphics restart.
- Proved of the events: each happens exactly when its cause does.
  - A thing is knocked when it's lying on the spot that's reached. It lands, and a spill splashes, when its flight ends.
  - The pan whooshes as it takes off, crashes as it comes down, and rattles only while it's bouncing from a knock.
  - Drizzle is heard while it's raining, and big drops only then.
  - The legs, the claw, the tail and the handle sound on their own ticks.
- Proved of the sound: a tick asks for the sounds of its events, at its time, and no others. It asks for the pan to be struck exactly when there's a knock, a rattle, a crash or a big drop. By its own clock, the synthesizer never starts a sound early, and skips one that's over 60 ms late. That a sound is played at all is only tested.
- Proved of the picture:
  - Each event of a recent tick has a comic-strip mark, from its instant and not before. A frame draws as many sets of rays as there are marks, after the crab, the pan and the things.
  - A thing, a stain or a shower that's heard on a tick is in that tick's yard.
  - From Play until a pause is at rest, a thing stays in sight while it has a sound that's planned or being heard, whatever you do. That leaves out only the tick that the picture last rested in. Where the thing is seen is only tested.
- Only tested:
  - The picture shows the tick whose time it is, and keeps each one for long enough to draw its marks.
  - Every kind of event is audible, at its instant. Each kind of blow leaves the pan ringing.
  - A paused picture runs on for as long as the speaker takes. A thing that's heard is seen on that spot, or leaving it, whenever it was pegged, freed or shifted.
  - Each part of the crab meets the ground as it's heard, and the pan or the tail is touching what's knocked. Each mark is on its cause and inside the canvas, and its rays outlast the longest frame. In 70 sizes of window, none is under the gauges, the controls or a notice.
  - Through a lap at 568 by 320, where the crab crosses the title and the caption, the screen shows every solid pixel of the crab and the marks.
  - Through one whole story, the canvas has the mark and the cause of each kind of event, in the frame that it sounds in. That includes the falling rain, and whatever is knocked. Settled stains never cover a root.
  - In real time, each stomp of the built page is heard within 90 ms of its picture, and most within 50 ms, apart from the wait for a frame. That's from the start, across a pause, after a freeze, across a pasted link and after being hidden, by Chromium's own clocks, and again with a simulated wireless speaker.
  - Hiding the tab, or losing the picture, calls back the sound that's planned.
  - After Chromium's graphics restart, the yard has the very pixels that it would have had, and the getaway is playing, paused or waiting as before. In real time, it goes on in step within two seconds.
- Not kept: if the page freezes, the 0.2 seconds of sound that are planned still play. Nothing can call back what's on its way out of the speaker, and a note that has begun rings on.

**The pan's pitch always follows its water level, wobbling as it sloshes.**
- Proved, apart from the wobble: each milliliter that's lost raises the pitch by at least 0.3 cents, and it stays within 12 cents of the note that it's named for. Every knock of a pan that has water raises it, nothing else does, and only rain lowers it.
- Proved of the water: the synthesizer is given the level and the last knock of each tick that it plays. Any water that's drawn is given those of the tick that's shown.
- Only tested: the samples really have that pitch, even in a note that's already ringing, and the slosh both bends it and tilts the water.

**There's always a pulse you could dance to.**
- Proved: every beat has a stomp and no other tick does, whatever else is going on. The plan skips no tick and has none twice, and each starts when the last one ends. The tempo stays from 104 to 156 beats a minute, and moves by at most 2 a beat.
- Only tested: the beats are evenly spaced in seconds, and each has more bass than anything between them, in a bare yard, in a crammed one and under a pile of 16 things. The built page keeps its tempo while it's being resized.
- Not kept: after a pause, Play is silent for as long as the speaker takes, so a stomp or a knock can be seen and never heard.

**A pause skips no tick and plays none twice, and at rest it lets you clear the yard.**
- Proved: at rest, a thing that's picked up is out of sight at once, unless it's a root, and a sweep leaves only the roots and what's pegged. No tick that's still to come knocks or lands a thing that's out of sight. Planning again leaves the ticks that have happened as they were, with their water and stains. Picking up, pegging, freeing or shifting changes a planned tick only at rest.
- Only tested: the getaway then goes on just as if nothing had been planned early, whether a thing was removed, pegged, freed or shifted, and the other things stay where they were. What's removed while the picture is running on is gone once it rests. A story with a pause in every tick has the same events as one with none. These tests follow the events and the gauges. That the synthesizer drops its plan in a pause, and is sent it afresh on Play, is only listened to for the stomps.

**The comic words can be read.** Each is given a *room*, a rectangle that allows for its floating up. Other rooms are kept for the pan's water, wherever it may be dragged in the meantime.
- Proved: the words' rooms are inside the picture, and clear of each other and of the water's. The pan's word is always given a room, and only the pan's sends another word away to make room. The color that's worked out for a word has a contrast of at least 3 to 1 with its halo.
- Checked on every call: the yard has somewhere to put the pan's word.
- Only tested: the letters and the water really keep to those rooms, through whole stories in five sizes of window, and no word is under the gauges or a notice, or in type of under 9 pixels. The pan's newest word shows from its instant, and through a resize. No word jumps or comes back. In the untouched story that's tested, nine in ten are shown until they fade. With other luck it can be slightly fewer.

**Each lap rewrites the next.**
- Proved: all the water that a knock loses becomes a stain, one spot behind that knock, and there are no other stains. However you meddle, that very stain squelches next time around: 62 ticks later if the pan is being dragged then, and 50 if the crab is wearing it. Reaching a wet patch squelches, and nothing else does. Whatever is kicked goes to a different beat of the bar, and the crab moves nothing else.
- A flip reaches no spot, so the things and patches on the ten that it skips wait for another lap.

**The tune climbs and grows more frantic, until the empty pan flips.**
- Proved, from a full pan until its flip: the pitch never falls, apart from the wobble. The tempo moves by 2 a beat toward a pace that rises evenly, from 104 for a full pan to 156 for an empty one.
- Proved of the flip: it comes within a bar of the pan's emptying, and never before. The pan stays on the crab until it rains, and the climb starts again only when it's full.
- Only tested: the pan does empty, the rain does come and fill it, however you meddle, and the samples are muffled in between.

## What the brief left open

- The scale is D major pentatonic, from D3 to D6, over the chords D, B minor, G and A. Each knock sharpens the pan by a few cents, and every 80 ml it steps to the next note.
- A stain has the color of the note that spilled it, and squelches that note. It's wet for two laps, and has faded after fourteen.
- A word moves a little from its cause to find room. If there's none nearby, the pan's word sends older ones away, and any other is left out. A pile has one word for the pan. A pale "squelch" is darkened.
- Where small words are enlarged to 9 pixels, all may move further to find room. In a yard that's under about 220 pixels wide or 145 high, they shrink with it.
- Words keep off the title, except in a low yard. When the window is resized, a word that no longer fits goes, but the pan's newest moves.
- A miss is near if it's inside a circle that would just hold a thing, or a peg's head. The nearest thing is then the one whose outline or peg is closest.
- A light pan rattles after a knock. The rattle spills no more water.
- The crab hauls backward, so under the pan it meets things tail first.
- Roots never move. The yard holds 16 other things, and several on one spot spill as one knock. Things that sound together are no louder than three of them.
- During play, a thing that's picked up too late to cancel its sound stays until it has been heard. A pause alone doesn't change that, but it goes with anything that's swept, picked up, pegged, freed or shifted in the pause. In the same way, such a change pegs in place a thing that was pegged too late and hasn't yet been kicked.
- A peg goes at once when its thing is freed, even too late. One that comes too late shows once the thing has been kicked. A thing in the air has its peg waiting where it will land.
- A shift moves what was pegged at the press, whatever is pegged or freed before it shows. A thing that was pegged too late is shifted where it lands. If a pause comes first, the shift shows once the picture is at rest, and counts as a change in that pause.
- Things jump to their new spots between one tick and the next. So during play, one that's shifted just as the pan passes may be knocked on both spots, or wait a lap.
- A short peg stands above its thing wherever the strip's slots are under 30 pixels wide, which includes a large phone on its side.
- A link is the yard as it's seen, without anything that was taken back and is only waiting to be heard, and with any shift of its pegged things that's still to show. Its first tick has the luck of the sharer's next.
- A link that's pasted in during play first lets the picture come to rest, as a pause does. Back and Forward open their address's yard in the same way. Back from an address that can't be opened never does, even if another link has been opened since, so the address may then be of a different yard.
- Only the newest notice shows.
- A pause can't call back sound that's on its way out of the speaker, so the picture runs on for that long, and 40 ms more. When play resumes, it's silent for as long as the speaker takes.
- The getaway waits while its tab is hidden, or the browser has lost its picture, since nobody could see the causes. When the graphics return, the whole picture does, with the dry stains too.
- The gauges are in the yard's corner only if the window is wide enough that they hide nothing.
- From 568 by 320 up, Pause, Sweep, Peg, the menu and the tray are in sight without scrolling, and no notice covers them. That's tested in 66 sizes of window, and in 172 with the browser's font from 16 to 24 pixels. On a small phone that's on its side, the hint and the strip need a scroll, and a notice lies over the gauges.
- In a window under 568 wide, from 320 by 550 up, Start is wholly in sight, and covers no thing, nor the crab, the pan or the caption. It's below the path if the yard is tall enough, and otherwise lies over the gauges until the getaway starts. That's tested in 205 sizes of window and font.
- The page's text and controls grow with the browser's font, as far as the window has room. So a font of 24 counts in full at 1280 by 720, as about 20 at 1024 by 600, and as 16 at 568 by 320, apart from the hint. A larger font also takes the labels off the tray sooner, and the gauges out of the corner.
- The backdrop is slow to paint, so it's stretched while the window is resized. Painting it afterward is one short freeze.

## The code

In site/src, `rules/` is the getaway itself, with no sound or pixels. Start at `getaway.stet`, and then `show.stet`. `promises.stet` proves what the ticks add up to over a lap, and `link.stet` has the form of a link. `music/` turns events into samples, and `picture/` turns them into drawings. The files beside those folders are the page's state and views. test/listen.mjs listens to the built page in real time, test/timing.mjs times its sound against its picture, test/window.mjs hides and resizes it, test/graphics.mjs restarts the graphics under it, test/words.mjs reads its words, test/sharing.mjs uses it in a browser that won't copy or save, test/clicks.mjs clicks on things that overlap, test/fonts.mjs enlarges its font, test/start.mjs looks under Start, test/strip.mjs measures how much of a thing its peg hides, and test/title.mjs looks for anything that covers the crab.

The page uses Stet's look, icons, menus, shortcuts, toasts and tooltips. It leaves extra/sortable, since the strip's slots are fixed places in time, and not a list to put in order. It leaves the dialog for a link that couldn't be copied, since that would cover the getaway.
