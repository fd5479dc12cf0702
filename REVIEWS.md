# Reviews

## 2027-01-08, at 56d424d

One small bug, and three things for the owner to decide.

**Tried.** Whole races on the built site in Chromium, in real time: page I, every letter, a hasty race on a phone 320 wide, and 36 g's, which ran at about 47 frames a second. The arrow keys, two fingers at once, keys pressed while the help is open, phones held sideways, odd and damaged links, full storage, no storage, and closing the tab at the finish. On the rules alone: every letter with the arrow keys and with an exact pointer, and whether the nib stays in view on a phone. The ink sum was right wherever it was read. Sound and other browsers weren't tried.

### Bug

**Some boxed and circled letters and numbers are left out of own words, and the rest is accepted.**
- *Input:* type "🅐nna", "🅷🅴🅻🅻🅾 anna", "l🅾️ve" or "🔟 years", or open `/?words=🅷🅴🅻🅻🅾-anna`. 🅾️ and 🔟 are on a phone's emoji keyboard.
- *Right answer:* they're written or refused, since README.md says "No letter or digit is silently left out". "Ⓐnna" and "🄰nna" do give "anna", and "❿ years" is refused as a number.
- *What it did:* it accepted them as "nna", "anna", "l ve" and "years". The form's "It will read" line shows the result, with no warning. The link races "anna", and says nothing.

### For the owner to decide

1. **With the arrow keys, going back up the stem of a p can smear with no warning.** On page I, hold Down to the foot of the p in "dip", hold Up, and add Right 10 to 30 above the baseline, which is where the red line bears right. The nib skids and Spotless is lost, though no "wet" sign shows and the advice is still "Follow the red line". Adding Right earlier or later was clean. The keyboard player in controls.tests, which waits for every warning, smears there too, and on both p's of "happy". The nib is about 3 off the guide and cuts the stem at about 22°, so this keeps README.md's rule of 19°. But the help says "Going back along a wet stem is safe". Should it be safe here?
2. **Finishing a friend's link replaces your own kept words, without asking.** Finish "hello", and then finish `/?words=i`. Only "i" is left, and "hello" can't be got back. README.md gives this rule, but the game never tells the player.
3. **A page is lost if its tab is closed at the instant of the finish,** as README.md says. Closing at once lost "i", and closing 50 ms later kept "o", so a person is unlikely to meet it.
