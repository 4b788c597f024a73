# Reviews

## 2027-01-08, of 371bdc8

I played the built site in Chromium, with keys, a mouse and emulated touch. I had no real phone, and didn't listen to the sound. There's one bug. I found no wrong answer, paper, book or vote.

### Bug: on a touch screen, Pause does nothing while a thumb is walking

**Input.** At 390 by 844 with touch, start Market Day and keep one thumb on "Hold to walk". Past No. 1, when the clerk says "2 m", tap Pause with the other thumb. (These were two touch points sent by DevTools' `Input.dispatchTouchEvent`. The same second touch does work a Sidestep button.)

**The right answer.** The pause screen shows, and he stays 2 m short of No. 2, as he does if P is pressed at that moment. README.md offers the game to two thumbs, and the owner's ticket "A pause shouldn't pass a law" asks that a pause change no answer, on a phone too.

**What it did.** The tap was ignored. He walked on, and No. 2 was stamped. Three taps in a row were ignored too, and at 844 by 390 as well. So was a second thumb's tap on Mute.

So a phone's player can pause only by first lifting the walking thumb, which brakes. I lifted it at the same spot, tapped Pause a tenth of a second later, tapped "March on" and walked on. No. 2, a bad idea, was **Approved**, a blunder. With P, or with no pause, it's Undecided.

### For the owner to decide

- **Should reaching Pause with a mouse cost a nod?** One pointer has to leave "Hold to walk" to get there, and letting go for a tenth of a second is a nod, as above. Only P, Escape or leaving the window pauses him in his stride.
- **Should two thumbs be able to go on with two moves at once?** README.md says to hold both before the pause ends. But "Hold to walk" and Sidestep take no touch while the pause screen shows, so that takes a keyboard.
- **Should a term that can't be read vanish without a word?** README.md says that rewording a plea ends any term that has it. With three parades saved and one letter of one plea changed, the poster offered "Serve a term", and said nothing. Every term has 33 of the 34 pleas, so mending one typo would end nearly every player's term.

### What I tried, and found right

- The ticket's cases 1 to 4, at 320 by 568 in dark mode: each paper's order, appeal lines and approval, the book's marks, and the vote.
- Ten whole terms of random moves, pauses and reloads, against a model of my own that took only the stamps and the count of geese from play. The appeals, the order of the stories, the headlines, the appeal lines, the number of laws, every row of the book and every sum agreed. No stamp changed or contradicted its printed nod and shake. In one paper an appeal led.
- Two tabs: one stayed on a paper while the other finished the next parade, resigned and began a new term. The old paper's buttons and book follow the current term. Also Back, to a parade that another tab had finished meanwhile.
- Storage that's full or refused. The term goes on in memory, and a reload goes back to the last parade saved. A notice says that it couldn't save, and covers some of the paper's buttons until it's dismissed.
- Seven damaged terms, each of which counted as none.
- Double clicks and taps where "End the term" comes up under the pointer. None ended the term.
- A walking button that's let go during a pause, Escape in the book, and the look of windows from 320 by 568 and 480 by 320 to 3440 by 1440.

## 2027-01-08, of 541aad3

I looked where the review above didn't: the keyboard and its focus, the browser's own settings, printing, sound and a long visit. I played the built site in headless Chromium, so layouts, touch and settings were all emulated. There's one new bug, in the layout. I found no wrong answer, paper, book or vote, and lost no saved work. The code hasn't changed, so the bug above is still open.

### Bug: with the browser's font set to "Very large", the gauges and "Hold to walk" run off a laptop's screen

**Input.** Set Chromium's default font size to 24 px, which is "Very large" in its settings, and leave the zoom at 100%. (I used DevTools' `Page.setFontSizes`.) In a window of 1366 by 657, start Lantern Night.

**The right answer.** The gauges, their names and the three buttons all show, as they do at 16 px. README.md says that the street's screen fits windows down to 320 by 568 and 480 by 320.

**What it did.** The strip under the street overflowed on both sides, and the page grew two scroll bars. "Nod", "Shake" and "Band" were wholly past the left edge, where no scrolling reaches, so the three gauges had no names. Half of "Hold to walk" was past the right edge. At 1280 by 720 the gauges' 20% marks were gone too, and only 34 of the button's 160 px showed. At 390 by 664 the street was 88 px tall, the prompt was cut off at "Hold → to", and the clerk's advice ran over the buttons. The strip stayed inside the window at 1536 wide, and at 20 px ("Large").

### For the owner to decide

- **Should a paper that's printed, or saved as a PDF, have every story?** It says "Please save this paper", and a term's paper can't be opened again. I held → through a term and printed Polling Day's to a PDF. That was one page, headed "all 11 decisions", with six stories, a scroll bar and the buttons. The other five, with the whole Court of Appeal, were missing.
- **Should P, R and M work on a keyboard that isn't typing Latin letters?** With a Russian, Greek or Hebrew layout, the key marked D walks, but those marked P, R and M do nothing, though the tooltips name P and M. Escape still pauses. On Colemak, R is the key that sidesteps, so it doesn't restart.
- **Should the gauges show in a high-contrast theme?** With forced colors, all three bars are invisible. Their numbers remain.

### What I tried, and found right

- The ticket's cases 5 and 6.
- Keys after a click on the street, the pause screen or its backdrop, and after tabbing through the street and the pause screen. Also Caps Lock, Dvorak, the right mouse button, and reaching the book's last row by keyboard. No move stuck.
- Double clicks and taps on Resign, at sizes where "Yes, resign" comes up under the pointer, and Enter held on it. The term was kept. A double click or tap on Pause stays paused.
- A second finger dragged on the street, and turning the phone, while a thumb walks. He walked on, and nothing zoomed.
- Playing on after a damaged term, ratings or sound setting. What was earned next was there after a reload.
- Terms with every proposal approved, which put 6, 13 and 22 laws on the streets. The last ran at 46 frames a second with the processor slowed four times. Also votes of 95, 94, and 0 less 10 geese.
- All 34 pleas in the clerk's note, in 31 windows, with a mouse and with touch, at the usual font size.
- The notes that the page plays, counted but not heard: none while it's paused, waiting or muted, or after a restart.
- Seventeen hours on the poster, by a fast clock. Memory stayed level, the street was still drawn right, and Market Day then gave its usual 40%.
- README.md's table of moves, tick by tick, in a copy of the physics that I wrote out from the code. It holds, if a sidestep ends when he reaches the curb and not when the key is let go.
