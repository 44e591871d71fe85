# Reviews

## 2027-01-08, of bb89c76

Spots count from 0, and "the bottles" is `#yard-7-r00r11r16r24B04B12B20B28z`.

I used the built page in Chromium, with real key presses, clicks and touches. I tried held keys and the open menu, odd and huge links, Back and Forward, leaving the page and returning, phones with piles in the strip, a full yard for a minute in 14 extreme windows, and simulated slow speakers. To try the proved rules, I ran 200 random sessions of 1,500 steps, which mixed shifts, pegs, drops, sweeps, pauses and links. No proved rule broke, and nothing panicked. I didn't try another browser or a real phone, and didn't judge the sound by ear.

### Bugs, worst first

1. **A click on one thing can take back another.**
   - Input: at 1280 by 800, open `#yard-7-r00r11r16r24C26D25z`, and turn on Peg. Click pixel 944, 446, which is on the upper part of the coconut. The coconut is in front there, and the duck is on the spot behind it.
   - Right: the coconut goes and the duck stays, since README.md says "Click a thing to take it back".
   - Seen: the duck goes and the coconut stays. That's remembered at once and the link leaves the address, so a reload doesn't bring the duck back. Of 60 clicks spread over the coconut's brown, 14 did this.
   - It happens with loose things too, and in a pile. Open `#yard-7-r00r11r16r24c14D13z`, press L, and with Peg off click the coconut at 514, 232. That frees the duck, as did 34 of 60 clicks on the coconut.
2. **A fragment that isn't a link throws away the yard that's in the tab.**
   - Input: open the page with nothing remembered, sweep, drop three loose ducks, and pause after a few seconds. Add `#top` to the address.
   - Right: nothing changes, since README.md says "A fragment that doesn't start like a link is ignored".
   - Seen: with no notice, the ducks and the getaway are replaced by the opening yard, waiting for Start. Back doesn't restore them. A tab that's playing is reset too.
3. **On a small upright phone, Start lies on the path and hides things.**
   - Input: at 320 by 568 or 375 by 553, open `#yard-7-r00r11r16r24C29C30C31C00C01z`.
   - Right: README.md says that in a window under 568 wide, "Start is below the path".
   - Seen: Start covers over half of the coconuts' brown at each size, and at 375 by 553 little but their pegs shows. At 320 by 640 and 375 by 667 it covers none.
4. **Once "Nothing is pegged." is closed, the next press gets no notice.**
   - Input: open `#yard-7-r00r11r16r24d05z`, press L, close the notice by its ×, and press L again within four seconds of the first press.
   - Right: the notice shows again, since README.md and the ticket give one whenever nothing is pegged.
   - Seen: nothing happens.

### For the owner to decide

README.md allows each of these, and I saw each one.

1. **Should trying a shift on a friend's link erase my own groove?** Peg the opening yard's spoon, open the bottles, and press L and then E. The spoon is gone for good, with no warning, and Back opens the bottles. Pull pegs on the link erases it too, and leaves nothing remembered.
2. **Should a damaged link replace the yard that's in the tab?** Pasting `#yard-7-r00r1` says that the link "wasn't opened", but it also resets the yard, so a tune of loose things is lost. A full stop after a good link counts as damage.
3. **May Play lose a beat?** With a speaker that's 0.3 seconds late, the picture moves on at once and that much sound is never played. Over 12 pauses, 37 stomps were seen and 31 were heard. With no added delay, it was 30 and 29.
4. **May a shift during play double or skip a note?** With one pegged bottle on spot 4, L pressed 1.32 seconds after Start has it knocked on both 4 and 5. E at 1.12 seconds has it knocked on neither 4 nor 3 in that lap.
5. **May a shift in a pause make a thing vanish?** Open `#yard-7-r00r11r16r24h03B20z`, take the shell back 1.08 seconds after Start, and pause. It stays in sight, since that was too late, and L then removes it. The ticket says that a shift removes nothing.
6. **May a shift take over a second with a very slow speaker?** It took about 0.35 seconds with no added delay, 0.65 with 0.3 added, and 1.2 with 0.9 added.

## 2027-01-08, of 82c5f91

The code is the same as in the review above, so its bugs and questions stand, and aren't repeated.

I looked at what the browser and the device can do to the built page, in Chromium: lost graphics, background tabs, larger fonts, high contrast, blocked storage, plain http, and a synthesizer that loads late, fails or is suspended. These I tried and found no fault in:
- Double clicks and taps, a click outside the menu, Caps Lock, and the keys while the volume or Peg has the focus.
- The pulse at sample rates from 8 to 192 kHz, and at 7 frames a second. In 20 minutes of a full yard, beats were never over 0.6 seconds apart, and the heap stayed under 6 MB.
- The controls and Start in 260 sizes of window with a notice up, and the room for the pan's word in 357 sizes of yard.
- 16 random sessions of 1,200 steps in the built page, which compared the strip with Share and with what's remembered in 872 pauses. Nothing panicked. They differed in 16, which all look like a thing that was taken back or pegged too late (question 1), though I didn't trace each.

I didn't try another browser, a real phone or a screen reader, and didn't judge the sound by ear.

### Bugs, worst first

1. **After the browser's graphics restart, the yard is blank and the music plays on.**
   - Input: at 1280 by 800, open the bottles and start. Restart Chromium's GPU process, as a driver's reset does. I used the DevTools call `Browser.crashGpuProcess`. The browser gives all four canvases back, with `contextrestored`.
   - Right: the picture comes back, since SPEC.md says "Every sound has a visible cause at that instant".
   - Seen: the ground, the roots and the stains are gone. The rest is drawn round the window's top left corner, so about three quarters of the lap is out of sight. The sound goes on, with no notice. Pausing or pasting a link doesn't mend it. Resizing brings back all but the stains, and even new spills then leave none.
2. **A damaged link that's opened in a background tab gives no warning.**
   - Input: open `#yard-7-r00r11r16r24B04B1` in a background tab, as a middle click does, and go to that tab ten seconds later.
   - Right: the notice is there to be read, since README.md says "A link that's cut short or impossible gets a notice".
   - Seen: it came and went while the tab was hidden. The opening yard waits for Start with the link in the address, so it passes for the friend's yard.
3. **With a larger font in the browser's settings, the controls leave the window.**
   - Input: set the browser's font size to 24 pixels, which is "Very large", and open the page at 1024 by 600. Or set it to 20, which is "Large", and open it at 844 by 390.
   - Right: README.md says "From 568 by 320 up, Pause, Sweep, Peg, the menu and the tray are in sight without scrolling".
   - Seen: in both, that whole row is below the window, and the hint is a column of a word or two to a line. With 24 at 1280 by 720, the hint is 422 pixels high, the strip is below the window, and most of the volume is off its right side.
4. **In a high-contrast theme, the caption can't be read.**
   - Input: open the page with `forced-colors: active`, which I emulated in both light and dark, and start.
   - Right: the caption can be read, as the gauges and the buttons can.
   - Seen: its letters run together into solid blots, and so do those of "The Great".

### For the owner to decide

README.md allows each of these, and I saw each one.

1. **Should Share and coming back agree on a thing that was pegged too late?** Open `#yard-7-r00r11r16r24h03z`, turn on Peg, click the shell's slot 1.03 seconds after Start, and pause at once. The strip and Share have a loose shell on spot 3, so the friend gets no peg. A reload has a pegged shell on spot 22, where it was never seen.
2. **Should a click on the crab take back a thing that it hides?** At 1280 by 800, open the bottles, turn on Peg, and click the crab's body at 410, 500. The bottle on spot 4, which is almost wholly under the crab, is taken back, and that's remembered at once.
3. **Should the page say when it can't save?** With storage refused, open the bottles and press L. The link leaves the address though nothing was saved, so a reload has the opening yard, and neither groove.
4. **May a tooltip take a click?** At 1280 by 800, open the bottles, rest the mouse on slot 20, move up to Shell, and click. The slot's tooltip stays over the tray and takes the click, so Duck is still held. Going from Bottle down to slot 13 loses a click in the same way.
