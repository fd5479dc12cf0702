# Reviews

## 2027-01-08, at 56d424d

One small bug, and three things for the owner to decide.

**Tried.** Whole races on the built site in Chromium, in real time: page I, every letter, a hasty race on a phone 320 wide, and 36 g's, which ran at about 47 frames a second. The arrow keys, two fingers at once, keys pressed while the help is open, phones held sideways, odd and damaged links, full storage, no storage, and closing the tab at the finish. On the rules alone: every letter with the arrow keys and with an exact pointer, and whether the nib stays in view on a phone. The ink sum was right wherever it was read. Sound and other browsers weren't tried.

### Bug

**Some boxed and circled letters and numbers are left out of own words, and the rest is accepted.**
- *Input:* type "🅐nna", "🅷🅴🅻🅻🅾 anna", "l🅾️ve" or "🔟 years", or open `/?words=🅷🅴🅻🅻🅾-anna`. 🅾️ and 🔟 are on a phone's emoji keyboard.
- *Right answer:* they're written or refused, since README.md says "No letter or digit is silently left out". "Ⓐnna" and "🄰nna" do give "anna", and "❿ years" is refused as a number.
- *What it did:* it accepted them as "nna", "anna", "l ve" and "years". The form's "It will read" line shows the result, with no warning. The link races "anna", and says nothing.

### For the owner to decide

1. **With the arrow keys, going back up the stem of a p can smear with no warning.** On page I, hold Down to the foot of the p in "dip", hold Up, and add Right 10 to 30 above the baseline, which is where the red line bears right. The nib skids and Spotless is lost, though no "wet" sign shows and the advice is still "Follow the red line". Adding Right earlier or later was clean. The keyboard player in controls.tests, which waits for every warning, smears there too, and on both p's of "happy". The nib is about 3 off the guide and cuts the stem at about 22°, so this keeps README.md's rule of 19°. But the help says "Going back along a wet stem is safe". Should it be safe here?
2. **Finishing a friend's link replaces your own kept words, without asking.** Finish "hello", and then finish `/?words=i`. Only "i" is left, and "hello" can't be got back. README.md gives this rule, but the game never tells the player.
3. **A page is lost if its tab is closed at the instant of the finish,** as README.md says. Closing at once lost "i", and closing 50 ms later kept "o", so a person is unlikely to meet it.

## 2027-01-08, second review, at c0e3b30

Two small bugs, and three things for the owner to decide. The code hasn't changed since the review above, so its findings stand.

**Tried,** on the built site in Chromium, with the stylus, fingers and keyboard layouts emulated:
- *Saved work.* Pages and records written by real builds of the older games (73939ff and 987528b) open with the same figures, and save as the same picture, byte for byte. Two tabs racing one page at once, Back into a race, a kept page replaced while it's open, storage cleared while the game is open, damaged records, and a killed browser.
- *Sound,* by measuring its level: it's silent when muted, paused or idle. Nobody listened to it.
- *Play.* Running dry back across the end of a line, a stylus, other keyboard layouts, dead keys, a pasted megabyte, windows from 280 to 3,840 wide, and forced colors. On a processor slowed six times, 36 g's take under 7 s to open.
- *On the rules alone.* All 676 pairs of letters can be finished, and the trial pen is marked 100 on each. A pointer that heeds the warnings and wobbles by 3 each way smeared on no letter, and one that wobbles by 6 smeared once in 260 races.

Other browsers and real devices weren't tried.

### Bugs

**1. On a French keyboard, A doesn't twist the nib.**
- *Input:* with an AZERTY layout, begin a race and hold A (key "a", code "KeyQ"). Or with Dvorak, hold D (key "d", code "KeyH").
- *Right answer:* the key that the game names twists the nib. README.md, the help and the two buttons all say A and D, and nothing says that they mean places on a US keyboard.
- *What it did:* the nib didn't turn. On AZERTY it turns for Q, which the game never mentions.

**2. A few symbols are written as letters, joined to the word beside them.**
- *Input:* type "anna™", "calligraphy™" or "ℹ️ love".
- *Right answer:* "anna", "calligraphy" and "love", since README.md says "Punctuation, symbols and emoji become spaces".
- *What it did:* "annatm", a refusal with "A word can have up to 12 letters", and "i love". The form shows this before the race, so it does little harm.

### For the owner to decide

1. **On a phone, the nib goes on after the finger has stopped, even into wet ink.** The page is still sliding under the finger. On page I at 390 by 740, lead the nib at 100 steps a second, and then keep the finger down and still. Stopped on top of the first flourish (step 110), the nib went 31 steps past it, which is nearly a small letter's height. Stopped 6 pixels short of the first wet crossing (step 310), it crossed and smeared, both times. Stopping 10 pixels short was clean. In a window where the whole line fits, the nib stopped at the finger each time. Should a still finger hold the nib?
2. **A hand resting on a tablet locks the stylus out.** Lead the nib with a stylus, and touch the sheet anywhere else. The nib stops, the clock runs on, and the advice is "You've left the nib behind", until the hand is lifted. If the hand is down first, the stylus can't take up the nib. README.md promises only a mouse, a finger and keys, and some tablets filter out a palm themselves. Should a stylus come before a touch?
3. **If the browser crashes just after a finish, the page can be kept and its record lost.** Finish page I in a new browser, and kill the browser about a second later. The list then offers "See your page", with no time or mark beside it. Killed after 10 s, it had both. README.md warns only that the page may be lost.
