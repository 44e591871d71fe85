# The Great Saucepan Getaway

This web page is a musical toy. A coconut crab drags a stolen saucepan round a yard, and each lap is four bars of music. Its claw is the drum, its tail is the bass, and the pan is the tune. Each knock spills water and kicks something, which rewrites the next lap. In about a minute the pan empties, lands on the thief and is filled by the rain. You can drop things in its way, and peg them down to make a groove of your own. The page synthesizes all of its sound, and paints its own picture.

## Running it

The page is written in Stet, whose pages are experimental, and it has only been tried in Chromium. You need Stet and Node 22.15 or later, and the tests need Chromium.

    stet run --watch       # serves the page at http://127.0.0.1:8080
    stet prove             # proves the claims
    stet test --scripts    # runs the tests
    stet release           # writes the site to site/dist

The sound needs https or localhost. Elsewhere, the page says that the sound couldn't start, and goes on in silence.

## Making, keeping and sharing a groove

1. Turn your sound on, and press **Start the getaway**. **P** plays and pauses.
2. Choose a duck, a bottle, a coconut, a spoon or a shell from the tray, and click the yard to drop it. Each spot on the path has its own note. The keys **1** to **5** toss a thing just ahead of the crab.
3. You can also drop things on the strip at the bottom, which is the same lap, unrolled, with a slot for each spot. It works by keyboard too, and **Shift+Enter** piles a thing on a slot that already has one.
4. A thing is *loose* until it's pegged, and each knock kicks it elsewhere. Turn on **Peg** (**G**), and what you drop stays put. **Sweep** (**S**) clears away what's loose.
5. In the **⋯** menu, **Earlier** (**E**) and **Later** (**L**) shift all that's pegged by one spot, and **Pull pegs** frees it all.
6. The browser remembers what's pegged for your next visit. **Share**, in that menu, copies a link to the yard.

**Shifting a link's pegged things, or pulling its pegs, replaces your own remembered groove,** as any change to its pegs does. Nothing warns you, and it can't be undone, so Share your groove first and keep that link.

For an example, run the page and open this link, which has four roots and a pegged bottle on the third beat of each bar:

    http://127.0.0.1:8080/#yard-7-r00r11r16r24B04B12B20B28z

Press Start. The first lap knocks each root and each bottle once, which takes the water from 1200 ml to 980 ml, and the pitch from D3 to F♯3. The bottles are still in their places, and the second lap squelches through the eight stains.

## The rules, and how each is checked

A *tick* is a sixteenth note, and a lap has 64 ticks and 32 *spots*. Each tick has one list of *events*, such as a knock, from which both the sound and the picture are made. Ticks are *planned* about 0.2 seconds early, plus the time that the speaker takes, so a change can come *too late* for one. After Pause, the picture runs on for as long as the speaker takes and 40 ms more, and is then *at rest*.

What's called proved below holds for every input, and everything else is only tested, at most. Each limit is a known shortcoming that's meant to stay. The proofs share these gaps:

- They stop short of samples, pixels and real time. A thing that's *in sight* is among those to be drawn, though the crab or a pile may cover it. The sound has been measured, but nobody has judged it by ear.
- None covers the controls, the gauges or the strip, so none says that a click or a key does what you meant.
- That the page plays each tick with all of its events, and plans ticks again correctly, is only tested, unless a rule says more.
- They're about calls that return. Indexes and sums that the compiler couldn't prove safe are checked at run time, and so is that there's a tick for the present moment.

### Each lap rewrites the next

Roots never move, and the yard holds 16 other things, loose or pegged. Several on one spot spill as one knock, and things that sound together are no louder than three of them. A light pan rattles after a knock, without spilling more. The crab hauls backward, so under the pan it meets things tail first. A stain has the color of the note that spilled it, and squelches that note. It's wet for two laps, and has faded after fourteen.

- **Proved:** All the water that a knock loses becomes a stain, one spot behind that knock, and there are no other stains. However you meddle, that very stain squelches 62 ticks later if the pan is being dragged then, and 50 if the crab is wearing it. Reaching a wet patch squelches, and nothing else does. Whatever is kicked goes to a different beat of the bar, and the crab moves nothing else.
- **Limit:** For the sake of its hush, a flip skips ten spots, so the things and patches on them wait for another lap.

### The pitch follows the water, and the tune climbs until the pan flips

The scale is D major pentatonic, from D3 to D6, over the chords D, B minor, G and A. Being in tune matters more than an even rise, so most knocks sharpen the pan by 5 to 10 cents, and every 80 ml, or about one knock in three, it steps to the next note.

- **Proved of the pitch, apart from its wobble:** Each milliliter that's lost raises it by at least 0.3 cents, and it stays within 12 cents of the note that it's named for. Every knock of a pan that has water raises it, nothing else does, and only rain lowers it. The synthesizer is given the level and the last knock of each tick that it plays, and any water that's drawn is given those of the tick that's shown.
- **Proved of the story:** From a full pan until its flip, the pitch never falls, and the tempo moves by 2 a beat toward a pace that rises evenly as the pan empties. The flip comes within a bar of its emptying, and never before. The pan stays on the crab until it rains, and the climb starts again only when it's full.
- **Only tested:** The samples really have that pitch, even in a note that's already ringing, and the slosh both bends it and tilts the water. However you meddle, the pan does empty, and the rain does come and fill it. The samples are muffled in between.

### There's always a pulse you could dance to

- **Proved:** Every beat has a stomp, and no other tick does. The plan skips no tick and has none twice, and each starts when the last one ends. The tempo stays from 104 beats a minute, the pace of a full pan, to 156, that of an empty one, and moves by at most 2 a beat.
- **Only tested:** The beats are evenly spaced in seconds, and each has more bass than anything between them, in a bare yard, in a crammed one and under a pile of 16 things. The page keeps its tempo while it's being resized.
- **Limit:** The backdrop is slow to paint, so it's stretched during a resize, and painting it afterward is one short freeze.

### Every sound has a visible cause at that instant

The getaway waits while its tab is hidden, or the browser has lost its picture, since nobody could see the causes.

- **Proved of the events:** Each happens exactly when its cause does. A thing is knocked when it's lying on the spot that's reached. It lands, and a spill splashes, when its flight ends. The pan whooshes as it takes off, crashes as it comes down, and rattles only while it's bouncing from a knock. Drizzle is heard while it's raining, and big drops only then. The legs, the claw, the tail and the handle sound on their own ticks.
- **Proved of the sound:** A tick asks for the sounds of its events, at its time, and no others. It asks for the pan to be struck exactly when there's a knock, a rattle, a crash or a big drop. By its own clock, the synthesizer never starts a sound early, and skips one that's over 60 ms late.
- **Proved of the picture:** Each event of a recent tick has a comic-strip mark, from its instant and not before. A frame draws as many sets of rays as there are marks, after the crab, the pan and the things. A thing, a stain or a shower that's heard on a tick is in that tick's yard. From Play until a pause is at rest, a thing stays in sight while it has a sound that's planned or being heard, even if you take it back. That leaves out only the tick that the picture last rested in.
- **Only tested:**
  - Every kind of event is audible at its instant, and each kind of blow leaves the pan ringing.
  - The picture shows the tick whose time it is, and keeps each for long enough to draw its marks. Through one whole story, the canvas has the mark and the cause of each kind of event in the frame that it sounds in, including the rain and whatever is knocked.
  - Each part of the crab meets the ground as it's heard, and the pan or the tail is touching what's knocked. A thing that's heard is seen on that spot, or leaving it, whatever has been done to it.
  - Each mark is on its cause and inside the canvas, and its rays outlast the longest frame. None is under the gauges, the controls or a notice, in 70 sizes of window. The title and the caption cover none of the crab or the marks at 568 by 320, and old stains never cover a root.
  - By Chromium's own clocks, each stomp is heard within 90 ms of its picture, and most within 50 ms, apart from the wait for a frame. That holds across a pause, a freeze, a pasted link and a hidden tab, and with a simulated wireless speaker.
  - Hiding the tab, or losing the picture, calls back the sound that's planned. After the graphics restart, the yard has the very pixels that it would have had, and the getaway is playing, paused or waiting as it was. It goes on in step within two seconds.
- **Limits:** If the page freezes, the 0.2 seconds of sound that are planned play with no picture, and then it waits. Nothing can call back what's on its way out of the speaker, and a note that has begun rings on.

### A click acts on the thing that you can see

| A click on a thing, or its slot | Peg on | Peg off |
|-|-|-|
| The thing is loose. | It's pegged. | It's taken back. |
| The thing is pegged. | It's taken back. | It's freed. |

A slot acts on its top thing. In the yard, a near miss counts if it's *in reach*, which is inside a circle that would just hold a thing or a peg's head.

- **Proved:** Given how far a click is from each drawing and peg, and their order, it acts on the frontmost one that it's on, or else on a nearest one. It acts on nothing exactly when it's on none and in reach of none.
- **Only tested:** Those distances are to the outlines that are drawn, and the order and the reach are right. That's tried for every two kinds, loose and pegged, on one spot or on neighboring ones, in a large window and on a phone, and for a spoon in the air.
- **Limits:** A click passes through the crab and the pan, so it can act on a thing that they hide. A slot's tooltip can lie over the tray, or the tray's over a slot, and take a click.

### What's pegged stays and sounds, and shifts as one

A pegged thing is knocked, plays its note and spills, but shudders in place. Sweep leaves it, even as it falls. A thing that's in the air is pegged only where it lands, and its peg waits there. So is one whose kick is too late to cancel, and its peg shows once it has been kicked. A peg goes at once when its thing is freed, but one that's freed too late stays for that knock.

A shift is silent and starts nothing, it wraps round the lap, and a key that's held down is one press. It moves what was pegged at the press, whatever is pegged or freed before it shows, and a thing that was pegged too late is shifted where it lands. With nothing to shift, a notice says "Nothing is pegged."

- **Proved of pegs:** Until it's freed, taken back or shifted, a thing that lies pegged stays on its spot, is knocked exactly when that's reached, and isn't heard to land. After a shift, the same holds of its new spot. A thing that shows a peg is still pegged after the planned ticks, and has moved only by shifts.
- **Proved of shifts:** Each thing that stays pegged moves one spot for each shift, even in the air. A shift leaves the same things and pegs, and puts the pegged ones on top, in their order. It changes no root, loose thing, stain or water, and no time of landing. A press is refused exactly when nothing is pegged, and then changes nothing. Before Start or during play, it's one shift, which comes on the first tick that isn't planned. At rest, it's only proved to keep the same things and pegs.
- **Only tested:** A press at rest moves the pegged things by one spot, and nothing else. They're all seen to jump in the same frame, at once before Start or at rest, and within a second during play. The shudder, the drawing of a peg, and pegging or freeing too late are only tested too.
- **Limits:** A thing that's shifted just as the pan passes may be knocked on both spots, or on neither until the next lap. With a speaker that takes over about 0.65 seconds, a shift during play can take over a second to show. If you close the notice that nothing is pegged, it doesn't show again until four seconds after it first did.

### A pause loses no tick, and at rest nothing is too late

If you sweep, take back, peg, free or shift anything in a pause, the next ticks are planned again once the picture is at rest. So they are if a shift is still to show. That also takes in whatever was done too late before the pause, which a pause alone leaves waiting. A thing that was taken back too late then goes, even if all you did was shift, and one that was pegged too late is pegged in place if it hasn't been kicked.

- **Proved:** At rest, a thing that's taken back is out of sight at once, unless it's a root, and a sweep leaves only the roots and what's pegged. No tick that's still to come knocks or lands a thing that's out of sight. Planning again leaves the ticks that have happened as they were, with their water and stains. No change of yours alters a planned tick unless the picture is at rest.
- **Only tested:** The getaway then goes on just as if nothing had been planned early, and the other things stay where they were. A story with a pause in every tick has the same events as one with none. These tests follow the events and the gauges. That the synthesizer drops its plan in a pause, and is sent it afresh on Play, is only listened to for the stomps.
- **Limits:** After a pause, Play is silent for as long as the speaker takes, so with a slow one a stomp or a knock can be seen and never heard. Until a pause plans again, a thing that was pegged too late is loose in the strip and in Share, but is remembered as pegged where its kick would land.

### A link opens the yard that was shared, and your pegs come back

A link holds the yard as it's seen, and the luck of the kicks from the sharer's next tick on. A thing in the air counts as landed, one that was taken back and is only waiting to be heard is left out, and a shift counts from its press. Pasting a link, or going Back or Forward to one, lets the picture come to rest, and then opens that yard, waiting for Start.

Without a link, the page opens with the roots and what was last left pegged. If that's nothing, or can't be read, it has the opening yard. Opening a link forgets nothing. Any change to what's pegged is remembered at once, and takes the link out of the address. Between two tabs, the last change wins.

A link that's cut short or impossible gets a notice, and any other fragment, such as `#top`, is ignored. Neither changes the yard or the getaway in a tab that's open, and nor does going Back from either. A page that's loaded with one opens as if it had no link.

- **Proved:** The link of any possible yard reads back as the same kinds, spots, pegs, order and luck. It adds at most 120 characters, and reads as damaged wherever it's cut short. A getaway that's opened from a yard starts with just those things, on tick 0, with a full pan and no stains.
- **Checked on every call:** A yard that's read or shared has the four roots, and at most 16 other things.
- **Only tested:** Everything in the three paragraphs above is only tested, which includes random walks through the tab's history. Left alone, a link plays the same getaway every time, with any speaker. One link is written out in a test, with where its things end up, so that later versions have to play it the same.
- **Limits:**
  - A link has no checksum, so one with a letter changed may open another possible yard.
  - Back from an address that can't be opened keeps your yard even if it arrives at another's link, so the address may then name a different yard.
  - If the browser won't save, the page doesn't say so. A change of pegs still takes the link out of the address, so a reload loses that groove.
  - A damaged link's notice can come and go unseen in a background tab.

### The comic words can be read

Each word is given a *room*, which is a rectangle that allows for its floating up, and other rooms are kept for the pan's water. A word moves a little from its cause to find room, or further in a small yard, where the smallest words are enlarged. If there's none nearby, the pan's word sends older ones away, and any other is left out. A pile has one word for the pan. Words keep off the title, except in a low yard. After a resize, a word that no longer fits goes, but the pan's newest moves.

- **Proved:** The words' rooms are inside the picture, and clear of each other and of the water's. The pan's word is always given a room, and only it sends another away. A word's color is darkened until it has a contrast of at least 3 to 1 with its halo.
- **Checked on every call:** The yard has somewhere to put the pan's word.
- **Only tested:** The letters and the water really keep to those rooms, through whole stories in five sizes of window, with the browser's usual font. In those, no word is under the gauges or a notice, is in type of under 9 pixels, jumps or comes back. The pan's newest word shows from its instant, and through a resize.
- **Limits:** Nine words in ten are shown until they fade in the untouched story that's tested, but with other luck it can be slightly fewer. In a yard that's under about 220 pixels wide or 145 high, the words shrink with it.

### The page fits the window

All of these are only tested. The first two are tried in over 170 sizes of window, with the browser's font from 16 to 24 pixels.

- From 568 by 320 up, Pause, Sweep, Peg, the menu and the tray are in sight without scrolling, and no notice covers them. Start covers neither the caption nor any thing. On a small phone that's on its side, the hint and the strip need a scroll, and a notice lies over the gauges.
- In a narrower window, from 320 by 550 up, Start is wholly in sight, and covers no thing, nor the crab, the pan or the caption. It's below the path if the yard is tall enough, and otherwise lies over the gauges until the getaway starts.
- The gauges are in the yard's corner only if the window is wide enough that they hide nothing. Only the newest notice shows.
- In the strip, a peg is plain to see on a phone, and leaves at least three quarters of its thing showing. Wherever the slots are under 30 pixels wide, a short peg stands above its thing.
- The text and the controls grow with the browser's font, as far as the window has room. So a font of 24 counts in full at 1280 by 720, as about 20 at 1024 by 600, and as 16 at 568 by 320, apart from the hint. A larger font also takes the labels off the tray sooner, and the gauges out of the corner.
- **Limit:** In a high-contrast theme, the caption and the title's "The Great" can't be read.

## The code

In site/src, `rules/` is the getaway itself, with no sound or pixels. Start at `getaway.stet`, which plays one tick, and then read `show.stet`, which lays the ticks out in seconds, and its parts `pausing.stet`, `meddling.stet` and `sight.stet`. `promises.stet` proves what the ticks add up to. `music/` turns events into samples, and `picture/` turns them into drawings. The files beside those folders are the page's state and views. The top of site/style.css lists the layouts.

A module's tests are beside it, in a .tests file of the same name. The shared helpers are in `page.tests`, `rules/playing.tests`, `picture/watching.tests` and `music/listening.tests`. `rules/moves.tests` tries random runs of moves, and `style.tests` tries sizes of window. The scripts in test/ use the built page in a real Chromium, and each says at its top what it checks.

The page uses Stet's look, icons, menus, shortcuts, toasts and tooltips. It doesn't use extra/sortable, since the strip's slots are fixed places in time, and not a list to put in order. Nor does it use a dialog for a link that couldn't be copied, since that would cover the getaway.
