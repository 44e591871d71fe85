# Reviews

## 2027-01-08, of bb89c76

Spots count from 0, and "the bottles" is `#yard-7-r00r11r16r24B04B12B20B28z`.

I used the built page in Chromium, with real key presses, clicks and touches. I tried held keys and the open menu, odd and huge links, Back and Forward, leaving the page and returning, phones with piles in the strip, a full yard for a minute in 14 extreme windows, and simulated slow speakers. To try the proved rules, I ran 200 random sessions of 1,500 steps, which mixed shifts, pegs, drops, sweeps, pauses and links. No proved rule broke, and nothing panicked. I didn't try another browser or a real phone, and didn't judge the sound by ear.

### Bugs, worst first

1. **A click on one thing can take back another.**
   - Input: at 1280 by 800, open `#yard-7-r00r11r16r24C26D25z`, and turn on Peg. Click pixel 944, 446, which is on the upper part of the coconut. The coconut is in front there, and the duck is on the spot behind it.
   - Right: the coconut goes and the duck stays, since README.md says "Click a thing to take it back".
   - Seen: the duck goes and the coconut stays. That's remembered at once and the link leaves the address, so a reload doesn't bring the duck back. Of 60 clicks spread over the coconut's brown, 14 did this.
   - It happens with loose things too, and in a pile. Open `#yard-7-r00r11r16r24c14D13z`, press L, and with Peg off click the coconut at 514, 232. That frees the duck, as did 34 of 60 clicks on the coconut.
2. **A fragment that isn't a link throws away the yard that's in the tab.**
   - Input: open the page with nothing remembered, sweep, drop three loose ducks, and pause after a few seconds. Add `#top` to the address.
   - Right: nothing changes, since README.md says "A fragment that doesn't start like a link is ignored".
   - Seen: with no notice, the ducks and the getaway are replaced by the opening yard, waiting for Start. Back doesn't restore them. A tab that's playing is reset too.
3. **On a small upright phone, Start lies on the path and hides things.**
   - Input: at 320 by 568 or 375 by 553, open `#yard-7-r00r11r16r24C29C30C31C00C01z`.
   - Right: README.md says that in a window under 568 wide, "Start is below the path".
   - Seen: Start covers over half of the coconuts' brown at each size, and at 375 by 553 little but their pegs shows. At 320 by 640 and 375 by 667 it covers none.
4. **Once "Nothing is pegged." is closed, the next press gets no notice.**
   - Input: open `#yard-7-r00r11r16r24d05z`, press L, close the notice by its ×, and press L again within four seconds of the first press.
   - Right: the notice shows again, since README.md and the ticket give one whenever nothing is pegged.
   - Seen: nothing happens.

### For the owner to decide

README.md allows each of these, and I saw each one.

1. **Should trying a shift on a friend's link erase my own groove?** Peg the opening yard's spoon, open the bottles, and press L and then E. The spoon is gone for good, with no warning, and Back opens the bottles. Pull pegs on the link erases it too, and leaves nothing remembered.
2. **Should a damaged link replace the yard that's in the tab?** Pasting `#yard-7-r00r1` says that the link "wasn't opened", but it also resets the yard, so a tune of loose things is lost. A full stop after a good link counts as damage.
3. **May Play lose a beat?** With a speaker that's 0.3 seconds late, the picture moves on at once and that much sound is never played. Over 12 pauses, 37 stomps were seen and 31 were heard. With no added delay, it was 30 and 29.
4. **May a shift during play double or skip a note?** With one pegged bottle on spot 4, L pressed 1.32 seconds after Start has it knocked on both 4 and 5. E at 1.12 seconds has it knocked on neither 4 nor 3 in that lap.
5. **May a shift in a pause make a thing vanish?** Open `#yard-7-r00r11r16r24h03B20z`, take the shell back 1.08 seconds after Start, and pause. It stays in sight, since that was too late, and L then removes it. The ticket says that a shift removes nothing.
6. **May a shift take over a second with a very slow speaker?** It took about 0.35 seconds with no added delay, 0.65 with 0.3 added, and 1.2 with 0.9 added.
